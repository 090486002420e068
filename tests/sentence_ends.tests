// Sentence ends as different languages and web pages write them.
import speech { Engine, Piece }
import unicode
import ./helpers { accepting, bodies, with_room }

// Returns the requests for a text that's just too long for one.
fn halves(text: Str) -> List<Text> { bodies([:text(text)], with_room(text.size - 1)) }

test "a sentence may end in the stop of any script" {
  expect halves("晴れだ．明日は，雨だ．") == ["晴れだ．", "明日は，雨だ．"]
  expect halves("សួស្តី។ សុខ សប្បាយ ទេ។") == ["សួស្តី។", "សុខ សប្បាយ ទេ។"]
  expect halves("はい．値は３．５だ") == ["はい．", "値は３．５だ"]
}

test "what closes a sentence doesn't hide its stop" {
  first = each("„Nein.“", "»Nein.«", "«\u{a0}Non\u{a0}!\u{a0}»", "Done.\u{a0}", "Done.\u{200f}")
  expect halves("{first} Then, go home.") == [first, "Then, go home."]
  expect bodies([:sentence([:text(first)])], accepting([])) == [first]
}

test "a sentence may begin with a mark" {
  second = each("»Nein, sagte sie.«", "—Hola, dijo ella.", ".NET, we hear, is in.", "’Tis, it is.")
  expect halves("Done. {second}") == ["Done.", second]
  expect halves("Он ушёл. — Да, конечно.") == ["Он ушёл. —", "Да, конечно."]
  expect halves("他走了。……好，再见。") == ["他走了。……", "好，再见。"]
}

test "each character that Unicode says ends a sentence does" {
  ranges = unicode.property_ranges("Sentence_Terminal") else panic("Unicode has this property")
  for range in ranges.chunks(2) {
    for code in range[0]..=range[1] {
      stop = Char.of(u32(code)) else panic("a stop is a character")

      // Burmese uses this one as a comma.
      if stop == '၊' { continue }
      expect halves("Done{stop} Then, go home.") == ["Done{stop}", "Then, go home."]
    }
  }
}

// What may stand between a stop and the space after it.
table Closer | text: Str {
  bracket    | ")"
  straight   | "'"
  english    | "”"
  german     | "“"
  single     | "‘"
  french     | "\u{202f}»"
  danish     | "«"
  no_break   | "\u{a0}"
  direction  | "\u{200e}"
  zero_width | "\u{200b}"
}

// What may stand before a sentence's first word.
table Opener | text: Str {
  bracket    | "("
  straight   | "'"
  english    | "“"
  german     | "„"
  danish     | "»"
  swedish    | "”"
  french     | "«\u{a0}"
  dash       | "—"
  held_dash  | "—\u{a0}"
  question   | "¿"
  dots       | "..."
  ellipsis   | "…"
  no_break   | "\u{a0}"
  direction  | "\u{200e}"
}

type Closers = List<Closer> where it.size <= 3
type Openers = List<Opener> where it.size <= 3

test "a split falls between two sentences, whatever closes one and opens the next" (
  closers: Closers,
  openers: Openers,
) {
  first = "It is done" + each(".", "?!", "\u{a0}?") + closers.map(closer => closer.text).join("")
  second = openers.map(opener => opener.text).join("") + "Then, go home."
  expect halves("{first} {second}") == [first, second]
  expect bodies([:sentence([:text(first)])], accepting([])) == [first]
}

test "the stop after a piece is found, though a no-break space touches it" {
  stop = each(".\u{a0}", "\u{a0}?", "\u{202f}!\u{a0}»", ".\u{200e}")
  script: List<Piece> = [:text("Done"), :text("{stop} Then, go home.")]
  expect bodies(script, with_room(stop.size + 18)) == ["Done{stop}", "Then, go home."]
}

test "a quotation's stop before its speaker loses to a sentence end" {
  second = each("„Nein!“ rief er.", "—¡No! —dijo él.", "Да! — сказал он.", "« Non ! », dit-il.")
  expect halves("Hi. {second}") == ["Hi.", second]
}

test "a Chinese quote that follows a stop opens the next sentence" {
  expect halves("他走了。“你好，朋友。”") == ["他走了。", "“你好，朋友。”"]
}

// This has a `max_bytes` of 43.
const plain = Engine { ..with_room(28), tags: [] }

test "a request doesn't end between a month or a No. and its number" {
  expect bodies([:text("Hi. It comes on Jan. 5 at noon.")], plain)
    == ["Hi.", "It comes on Jan. 5 at noon."]
  expect bodies([:text("Hi. Your order No."), :number(5), :text("is here.")], plain)
    == ["Hi.", "Your order No. five is here."]
}

test "a month still ends a sentence if a word comes next" {
  expect bodies([:text("Hi. It came in Jan. Then it broke.")], plain)
    == ["Hi. It came in Jan.", "Then it broke."]
}
