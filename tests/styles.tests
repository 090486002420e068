import speech { Engine, Piece, Tag }
import ./helpers { accepting, bodies, roomy, with_room }

// Returns a word inside these rates, of which the first is the innermost.
fn at_rates(percents: [Int]) -> List<Piece> {
  var script: List<Piece> = [:text("go")]
  for percent in percents { script = [:rate(percent, script)] }
  script
}

fn spoken_at(percent: Int) -> List<Text> { ["<prosody rate=\"{percent}%\">go</prosody>"] }

test "a voice resumes after another one inside it" {
  expect bodies([:voice("Ann", [:text("a"), :voice("B&B", [:text("b")]), :text("c")])])
    == [`<voice name="Ann">a</voice> <voice name="B&amp;B">b</voice> <voice name="Ann">c</voice>`]
}

test "an emphasis resumes after another one inside it" {
  pieces: List<Piece> = [:text("a"), :emphasis(:reduced, [:text("b")]), :text("c")]
  expect bodies([:emphasis(:strong, pieces)], accepting([:emphasis])) == [
    `<emphasis level="strong">a</emphasis> <emphasis level="reduced">b</emphasis> `
      + `<emphasis level="strong">c</emphasis>`,
  ]
}

test "a voice goes outside the rate and the emphasis that are in force" {
  expect bodies([:emphasis(:strong, [:rate(80, [:voice("Ann", [:text("a")])])])]) == [
    `<voice name="Ann"><prosody rate="80%"><emphasis level="strong">a</emphasis></prosody></voice>`,
  ]
}

test "neighbors in one style share their tags, and a style with no words has none" {
  expect bodies([:voice("Ann", [:text("a")]), :rate(50, []), :voice("Ann", [:text("b")])])
    == [`<voice name="Ann">a b</voice>`]
}

test "nested rates multiply, and are rounded once" {
  expect bodies(at_rates([50, 150])) == spoken_at(75)
  expect bodies(at_rates([50, 200])) == ["go"]
  expect bodies(at_rates([75, 150])) == spoken_at(113)
  expect bodies(at_rates([1000, 50, 25])) == spoken_at(125)
}

test "only the final rate is held to the engine's range" {
  expect bodies(at_rates([200, 200])) == spoken_at(200)
  expect bodies(at_rates([10])) == spoken_at(20)
  expect bodies(at_rates([30, 400])) == spoken_at(120)
  expect bodies(at_rates([400]), Engine { ..roomy, fastest_rate: 300 }) == spoken_at(300)
  expect bodies(at_rates([Int.max_value(), Int.max_value()])) == spoken_at(200)
}

test "a thousand nested rates can cancel out exactly" {
  expect bodies(at_rates(List.filled(500, 1) + List.filled(500, 10_000))) == ["go"]
}

test "the words are kept when the engine lacks their style" {
  script: List<Piece> = [
    :voice("Ann", [:rate(80, [:emphasis(:reduced, [:text("a")])])]),
    :text("."),
  ]
  expect bodies(script, accepting([])) == ["a."]
  expect bodies(script, accepting([:rate])) == [`<prosody rate="80%">a.</prosody>`]
}

test "each request resumes with the voice and rate then in force" {
  script: List<Piece> = [
    :voice("Ann", [:rate(50, [:text("One. Two."), :rate(150, [:text("Three.")])]), :text("Four.")]),
  ]

  expect bodies(script, with_room(63, Tag.all)) == [
    `<voice name="Ann"><prosody rate="50%">One.</prosody></voice>`,
    `<voice name="Ann"><prosody rate="50%">Two.</prosody></voice>`,
    `<voice name="Ann"><prosody rate="75%">Three.</prosody></voice>`,
    `<voice name="Ann">Four.</voice>`,
  ]
}

test "a voice needs a name that XML can hold" {
  expect bodies([:voice(" ", [:text("a")])]) fails :blank_voice
  expect bodies([:voice("A\u{1}", [:text("a")])]) fails :bad_character('\u{1}')
}

test "punctuation takes the style of its word, but the next word doesn't" {
  expect bodies([:voice("Ann", [:text("a")]), :voice("Bob", [:text(". b")])])
    == [`<voice name="Ann">a.</voice> <voice name="Bob">b</voice>`]
  expect bodies([:voice("Ann", [:text("a")]), :text(".\u{a0}b")])
    == ["<voice name=\"Ann\">a</voice> .\u{a0}b"]
  expect bodies([:voice("Ann", [:text("?")])]) == [`<voice name="Ann">?</voice>`]
}

// Punctuation as it follows a word, with the words that may come next in its language.
table Sequel | marks: Str | words: Str {
  period     | "."        | " Then"
  quoted     | "?”)"      | " then"
  possessive | "'s,"      | " then"
  last       | "!"        | ""
  chinese    | "，"       | "请"
  japanese   | "。"       | "つぎ"
  bracket    | "」"       | "と"
  opening    | "。"       | "「つぎ」"
  latin      | "、"       | "SQL"
  wide_quote | "”"        | "是"
  narrow     | ","        | "请"
  thai       | ")"        | "ครับ"
}

test "a text's first marks have the voice before it, and its words their own, in any script" {
  (before, markup) =
    each((Piece.text("Go"), "Go"), (Piece.text("東"), "東"), (Piece.number(7), "seven"))

  sequel = each(Sequel.all)
  script: List<Piece> = [
    :voice("Ann", [before]),
    :voice("Bob", [:text(sequel.marks + sequel.words)]),
  ]
  gap = if sequel.words.starts_with(" ") { " " } else { "" }
  rest = if sequel == :last { "" } else { "{gap}<voice name=\"Bob\">{sequel.words.trim()}</voice>" }
  expect bodies(script, accepting([:voice]))
    == ["<voice name=\"Ann\">{markup}{sequel.marks}</voice>{rest}"]
}

test "a mark that opens a text's first word keeps that word's voice" {
  text = each(".NET", "'Tis", "’90s", "»Nein«", "—Hola", "「はい」", "“是”", "'是'")
  expect bodies([:text("Go"), :voice("Bob", [:text(text)])])
    == ["Go <voice name=\"Bob\">{text}</voice>"]
}
