// Renders scripts the size of a long book, including shapes that could make splitting slow.
import speech { Engine, Lexicon, Piece, Pronunciation, Tag }

// Renders a script, and checks that the requests fit and hold `part` this many times.
fn check(
  name: Str,
  script: [Piece],
  part: Str,
  count: Int,
  lexicon: Lexicon = Lexicon.empty(),
  tags: List<Tag> = Tag.all,
  max_bytes: Size = 5000,
  opening_bytes: Size? = none,
) {
  engine = Engine { tags, max_bytes, opening_bytes }
  start = Clock.monotonic()
  requests = speech.render(script, engine, lexicon)
  Console.print("{name}: {requests.size} requests in {(Clock.monotonic() - start).ms()} ms")

  if requests.any(request => request.size > engine.max_bytes) { panic("a request is too large") }
  if requests.sum(request => request.count(part)) != count { panic("something was lost") }
}

fn main() {
  check_prose()
  check_opening_sizes()
  check_scripts_without_spaces()
  check_pronunciations()
  check_added_marks()
  check_values()
}

fn book() -> Text {
  "It was a bright, cold day in April, and term77 struck thirteen. ".repeat(50_000)
}

fn long_word() -> Text { "z".repeat(3_000_000) }

fn symbols() -> Lexicon {
  Lexicon([
    Pronunciation { written: "&", spoken: "and" },
    Pronunciation { written: "Ave.", spoken: "Avenue" },
  ])
}

fn check_prose() {
  check("prose", [:text(book())], "thirteen.", 50_000)
  check("no sentence ends", [:text("word ".repeat(600_000))], "word", 600_000)
  check("one word", [:text(long_word())], "z", 3_000_000)
}

fn check_opening_sizes() {
  check("prose with an opening size", [:text(book())], "thirteen.", 50_000, opening_bytes: 200)
  check("one word with an opening size", [:text(long_word())], "z", 3_000_000, opening_bytes: 200)

  silence = "* ".repeat(1_500_000) + "Go"
  check("a long silence with an opening size", [:text(silence)], "*", 1_500_000, opening_bytes: 200)
}

fn check_scripts_without_spaces() {
  chinese = "您的订单已经发货,气温是-5度!您需要支付１２，８００元吗?".repeat(40_000)
  check("Chinese with ASCII marks", [:text(chinese)], "１２，８００", 40_000)
  check("one Thai number", [:text("๑，".repeat(500_000))], "๑", 500_000)
  check("a run of ASCII marks", [:text("は" + "?\u{200b}".repeat(750_000))], "?", 750_000)
}

fn check_pronunciations() {
  large = Lexicon(List.filled_by(10_000, n => Pronunciation { written: "term{n}", spoken: "term" }))
  check("prose with a lexicon", [:text(book())], "</sub>", 50_000, large)

  pasted = book().replace("term77 ", "\u{feff}te\u{ad}rm77\u{a0}")
  check("pasted prose with a lexicon", [:text(pasted)], "</sub>", 50_000, large)

  unspaced = "word&".repeat(600_000)
  check("respellings with no spaces", [:text(unspaced)], "and", 600_000, symbols(), tags: [])

  queries = Lexicon([Pronunciation { written: "?", spoken: "query" }])
  check("a run of listed marks", [:text("?".repeat(300_000))], "query", 300_000, queries, tags: [])
}

fn check_added_marks() {
  question = Piece.voice("Ann", [:sentence([:text("Go")]), :text("”"), :text("?")])
  questions = List.filled(50_000, question)
  check("sentences that their own marks end", questions, "Go”?", 50_000, tags: [])

  paused = List.filled_by(50_000, n => Piece.sentence([
    :code(n.zero_pad(6)),
    :pause(1s),
    :number(n),
    :text("Elm Ave."),
    :pause(1s),
    :text("Go"),
  ]))
  check("pauses with no tags", paused, "...", 100_000, symbols(), tags: [])
}

fn check_values() {
  lines = List.filled_by(50_000, n => Piece.voice("v{n % 3}", [
    :sentence([:text("Code"), :rate(80, [:code(n.zero_pad(6))]), :pause(1s)]),
  ]))
  check("styled values", lines, "</say-as>", 50_000)

  bills = List.filled_by(50_000, n => Piece.sentence([
    :money("USD", n, 2),
    :grouped_code(n.zero_pad(8), 4),
    :phone(n.zero_pad(7)),
  ]))
  check("bills", bills, "</say-as>", 200_000)
  check("bills with no tags", bills, "...", 200_000, tags: [])

  gigabyte = 1 << 30
  digits = "7".repeat(3_000_000)
  check("one grouped code", [:grouped_code(digits, 4)], "7", 3_000_000, max_bytes: gigabyte)
  check("one phone number", [:phone(digits)], "seven", 3_000_000, tags: [], max_bytes: gigabyte)
}
