// Sentence ends as different languages and web pages write them.
import speech { Lexicon, Piece, Pronunciation, Tag }
import time { Date }
import ./helpers { accepting, bodies, having, limited, with_room }

// Returns the requests for a text that's just too long for one.
fn halves(text: Str) -> List<Text> { bodies([:text(text)], with_room(text.size - 1, Tag.all)) }

test "a sentence may end in the stop of any script" {
  expect halves("晴れだ．明日は，雨だ．") == ["晴れだ．", "明日は，雨だ．"]
  expect halves("សួស្តី។ សុខ សប្បាយ ទេ។") == ["សួស្តី។", "សុខ សប្បាយ ទេ។"]
  expect halves("はい．値は３．５だ") == ["はい．", "値は３．５だ"]
}

test "what closes a sentence doesn't hide its stop" {
  first = each("„Nein.“", "»Nein.«", "«\u{a0}Non\u{a0}!\u{a0}»", "Done.\u{a0}", "Done.\u{200f}")
  expect halves("{first} Then, go home.") == [first, "Then, go home."]
  expect bodies([:sentence([:text(first)])], accepting([])) == [first]
}

test "a sentence may begin with a mark" {
  second = each("»Nein, sagte sie.«", "—Hola, dijo ella.", ".NET, we hear, is in.", "’Tis, it is.")
  expect halves("Done. {second}") == ["Done.", second]
  expect halves("Он ушёл. — Да, конечно.") == ["Он ушёл. —", "Да, конечно."]
  expect halves("他走了。……好，再见。") == ["他走了。……", "好，再见。"]
}

test "each character that Unicode says ends a sentence does" {
  for stop in having("Sentence_Terminal") {
    // Burmese uses this one as a comma.
    if stop == '၊' { continue }
    expect halves("Done{stop} Then, go home.") == ["Done{stop}", "Then, go home."]
  }
}

// What may stand between a stop and the space after it.
table Closer | text: Str {
  bracket    | ")"
  straight   | "'"
  english    | "”"
  german     | "“"
  single     | "‘"
  french     | "\u{202f}»"
  danish     | "«"
  no_break   | "\u{a0}"
  direction  | "\u{200e}"
  zero_width | "\u{200b}"
}

// What may stand before a sentence's first word.
table Opener | text: Str {
  bracket    | "("
  straight   | "'"
  english    | "“"
  german     | "„"
  danish     | "»"
  swedish    | "”"
  french     | "«\u{a0}"
  dash       | "—"
  held_dash  | "—\u{a0}"
  question   | "¿"
  dots       | "..."
  ellipsis   | "…"
  no_break   | "\u{a0}"
  direction  | "\u{200e}"
}

type Closers = List<Closer> where it.size <= 3
type Openers = List<Opener> where it.size <= 3

test "a split falls between two sentences, whatever closes one and opens the next" (
  closers: Closers,
  openers: Openers,
) {
  first = "It is done" + each(".", "?!", "\u{a0}?") + closers.map(closer => closer.text).join("")
  second = openers.map(opener => opener.text).join("") + "Then, go home."
  expect halves("{first} {second}") == [first, second]
  expect bodies([:sentence([:text(first)])], accepting([])) == [first]
}

test "the stop after a piece is found, though a no-break space touches it" {
  stop = each(".\u{a0}", "\u{a0}?", "\u{202f}!\u{a0}»", ".\u{200e}")
  script: List<Piece> = [:text("Done"), :text("{stop} Then, go home.")]
  expect bodies(script, with_room(stop.size + 18, Tag.all)) == ["Done{stop}", "Then, go home."]
}

test "a quotation's stop before its speaker loses to a sentence end" {
  second = each("„Nein!“ rief er.", "—¡No! —dijo él.", "Да! — сказал он.", "« Non ! », dit-il.")
  expect halves("Hi. {second}") == ["Hi.", second]
}

test "a Chinese quote that follows a stop opens the next sentence" {
  expect halves("他走了。“你好，朋友。”") == ["他走了。", "“你好，朋友。”"]
}

test "a request doesn't end between a month or a No. and its number" {
  expect bodies([:text("Hi. It comes on Jan. 5 at noon.")], limited(43))
    == ["Hi.", "It comes on Jan. 5 at noon."]
  expect bodies([:text("Hi. Your order No."), :number(5), :text("is here.")], limited(43))
    == ["Hi.", "Your order No. five is here."]
}

test "a month still ends a sentence if a word comes next" {
  expect bodies([:text("Hi. It came in Jan. Then it broke.")], limited(43))
    == ["Hi. It came in Jan.", "Then it broke."]
}

const labels = "Jan Feb Mar Apr Jun Jul Aug Sep Sept Oct Nov Dec No".words().map(word => Text(word))

table Next | piece: Piece {
  digit    | :text("5")
  ordinal  | :text("21st")
  arabic   | :text("٥")
  held     | :text("\u{a0}\u{200e}5")
  styled   | :rate(50, [:text("5")])
  number   | :number(5)
  code     | :code("A")
  grouped  | :grouped_code("AB", 1)
  phone    | :phone("+1")
  money    | :money("USD", -5, 0)
  date     | :date(Date { year: 2027, month: 1, day: 5 })
}

// Returns how many letters each request has.
fn letter_counts(script: [Piece], room: Size) -> List<Int> {
  bodies(script, with_room(room)).map(body => body.bytes.count(byte => byte.is_letter()))
}

test "the period of a month or a No. before a number is split just as a title's is" {
  label = each(labels)
  next = each(Next.all)
  lead = each("Hi.", "Hi,", "Hi")
  is_marked = each(false, true)

  // The padding makes the two scripts the same size.
  requests = [label, "Dr"].map(word => {
    text = Piece.text("{lead} {"z".repeat(40 - word.size)} {word}.")
    pieces = [text, next.piece, :text("is here.")]
    letter_counts(if is_marked { [:sentence(pieces)] } else { pieces }, 48)
  })

  expect requests[0] == requests[1]
}

test "a listed month's period is a gap between words too, if a number comes next" {
  lexicon = Lexicon([Pronunciation { written: each("Jan.", "Jan"), spoken: "January" }])
  expect bodies([:text("Well, it comes Jan. 5 at noon.")], limited(43), lexicon)[0] == "Well,"
}

test "any other stop before a number still ends a sentence" {
  first = each("May.", "no.", "JAN.", "January.", "No!", "“No.”", "(No).", "No. Go.")
  second: List<Piece> = [each(Next.all).piece, :text("is here.")]
  script = [Piece.text("Hi. {"z".repeat(40 - first.size)} {first}")] + second
  expect bodies(script, with_room(46))[0].ends_with(first)
}

test "a marked end or a blank line after a month still ends a sentence" {
  first = each(Piece.sentence([:text("It came in Jan.")]), Piece.text("It came in Jan.\n\n"))
  expect bodies([:text("Hi."), first, :number(5), :text("more, we hear.")], limited(43))
    == ["Hi. It came in Jan.", "five more, we hear."]
}
