// Renders scripts the size of a long book, including shapes that could make splitting slow.
import speech { Engine, Lexicon, Piece, Pronunciation, Tag }

// Renders a script, and checks that the requests fit and hold `part` this many times.
fn check(
  name: Str,
  script: [Piece],
  lexicon: Lexicon,
  part: Str,
  count: Int,
  tags: List<Tag> = Tag.all,
  max_bytes: Size = 5000,
  opening_bytes: Size? = none,
) {
  engine = Engine { tags, max_bytes, opening_bytes }
  start = Clock.monotonic()
  requests = speech.render(script, engine, lexicon)
  Console.print("{name}: {requests.size} requests in {(Clock.monotonic() - start).ms()} ms")

  if requests.any(request => request.size > engine.max_bytes) { panic("a request is too large") }
  if requests.sum(request => request.count(part)) != count { panic("something was lost") }
}

fn main() {
  empty = Lexicon.empty()
  large = Lexicon(List.filled_by(10_000, n => Pronunciation { written: "term{n}", spoken: "term" }))
  book = "It was a bright, cold day in April, and term77 struck thirteen. ".repeat(50_000)
  check("prose", [:text(book)], empty, "thirteen.", 50_000)
  check("prose with a lexicon", [:text(book)], large, "</sub>", 50_000)
  pasted = book.replace("term77 ", "\u{feff}te\u{ad}rm77\u{a0}")
  check("pasted prose with a lexicon", [:text(pasted)], large, "</sub>", 50_000)
  check("no sentence ends", [:text("word ".repeat(600_000))], empty, "word", 600_000)
  check("one word", [:text("z".repeat(3_000_000))], empty, "z", 3_000_000)
  check("prose with an opening size", [:text(book)], empty, "thirteen.", 50_000, opening_bytes: 200)
  check(
    "one word with an opening size",
    [:text("z".repeat(3_000_000))],
    empty,
    "z",
    3_000_000,
    opening_bytes: 200,
  )

  silence = "* ".repeat(1_500_000) + "Go"
  check(
    "a long silence with an opening size",
    [:text(silence)],
    empty,
    "*",
    1_500_000,
    opening_bytes: 200,
  )

  chinese = "您的订单已经发货,气温是-5度!您需要支付１２，８００元吗?".repeat(40_000)
  check("Chinese with ASCII marks", [:text(chinese)], empty, "１２，８００", 40_000)
  check("one Thai number", [:text("๑，".repeat(500_000))], empty, "๑", 500_000)
  check("a run of ASCII marks", [:text("は" + "?\u{200b}".repeat(750_000))], empty, "?", 750_000)

  lines = List.filled_by(50_000, n => Piece.voice("v{n % 3}", [
    :sentence([:text("Code"), :rate(80, [:code(n.zero_pad(6))]), :pause(1s)]),
  ]))
  check("styled values", lines, empty, "</say-as>", 50_000)

  symbols = Lexicon([
    Pronunciation { written: "&", spoken: "and" },
    Pronunciation { written: "Ave.", spoken: "Avenue" },
  ])
  check("respellings with no spaces", [:text("word&".repeat(600_000))], symbols, "and", 600_000, [])

  queries = Lexicon([Pronunciation { written: "?", spoken: "query" }])
  check("a run of listed marks", [:text("?".repeat(300_000))], queries, "query", 300_000, [])

  question = Piece.voice("Ann", [:sentence([:text("Go")]), :text("”"), :text("?")])
  questions = List.filled(50_000, question)
  check("sentences that their own marks end", questions, empty, "Go”?", 50_000, [])

  groups = List.filled_by(50_000, n => Piece.sentence([
    :code(n.zero_pad(6)),
    :pause(1s),
    :number(n),
    :text("Elm Ave."),
    :pause(1s),
    :text("Go"),
  ]))
  check("pauses with no tags", groups, symbols, "...", 100_000, [])

  bills = List.filled_by(50_000, n => Piece.sentence([
    :money("USD", n, 2),
    :grouped_code(n.zero_pad(8), 4),
    :phone(n.zero_pad(7)),
  ]))
  check("bills", bills, empty, "</say-as>", 200_000)
  check("bills with no tags", bills, empty, "...", 200_000, [])

  digits = "7".repeat(3_000_000)
  check("one grouped code", [:grouped_code(digits, 4)], empty, "7", 3_000_000, max_bytes: 1 << 30)
  check("one phone number", [:phone(digits)], empty, "seven", 3_000_000, [], max_bytes: 1 << 30)
}
