// Sentence ends as different languages and web pages write them.
import ./helpers { accepting, bodies, with_room }

// Returns the requests for a text that's just too long for one.
fn halves(text: Str) -> List<Text> { bodies([:text(text)], with_room(text.size - 1)) }

test "a sentence may end in the stop of any script" {
  expect halves("晴れだ．明日は，雨だ．") == ["晴れだ．", "明日は，雨だ．"]
  expect halves("សួស្តី។ សុខ សប្បាយ ទេ។") == ["សួស្តី។", "សុខ សប្បាយ ទេ។"]
  expect halves("はい．値は３．５だ") == ["はい．", "値は３．５だ"]
}

test "what closes a sentence doesn't hide its stop" {
  first = each("„Nein.“", "»Nein.«", "«\u{a0}Non\u{a0}!\u{a0}»", "Done.\u{a0}", "Done.\u{200f}")
  expect halves("{first} Then, go home.") == [first, "Then, go home."]
  expect bodies([:sentence([:text(first)])], accepting([])) == [first]
}

test "a sentence may begin with a mark" {
  second = each("»Nein, sagte sie.«", "—Hola, dijo ella.", ".NET, we hear, is in.", "’Tis, it is.")
  expect halves("Done. {second}") == ["Done.", second]
  expect halves("Он ушёл. — Да, конечно.") == ["Он ушёл. —", "Да, конечно."]
}
