// Draws codes of letters, digits, symbols and spaces, and checks what's said for each character.
import speech { Lexicon, Piece, Pronunciation, Tag }
import unicode
import ./helpers { accepting, bodies, having, limited, no_limit, with_room }
import ./reader

type Printable = u8 where ' ' <= it <= '~'
type Character = ascii(Printable) | zero | space | sharp_s | accented | kanji | emoji

// The names of the printable ASCII characters, in order.
const names = (
  "space|exclamation mark|quotation mark|number sign|dollar sign|percent sign|ampersand|"
    + "apostrophe|left parenthesis|right parenthesis|star|plus|comma|dash|dot|slash|"
    + "zero|one|two|three|four|five|six|seven|eight|nine|"
    + "colon|semicolon|less-than sign|equals sign|greater-than sign|question mark|at sign|"
    + "A|B|C|D|E|F|G|H|I|J|K|L|M|N|O|P|Q|R|S|T|U|V|W|X|Y|Z|"
    + "left bracket|backslash|right bracket|caret|underscore|backtick|"
    + "A|B|C|D|E|F|G|H|I|J|K|L|M|N|O|P|Q|R|S|T|U|V|W|X|Y|Z|"
    + "left brace|vertical bar|right brace|tilde"
).split('|').map(name => Text(name))

fn Character.written(self) -> Text {
  match self {
    :ascii(byte) => "{Char(byte)}"
    :zero => "0"
    :space => " "
    :sharp_s => "ß"
    :accented => "e\u{301}"
    :kanji => "東"
    :emoji => "👍🏽"
  }
}

fn Character.spoken(self) -> Text {
  written = @written()
  if written.size == 1 { names[written[0] - ' '] } else { written }
}

fn written(code: [Character]) -> Text { code.map(character => character.written()).join("") }
fn spoken(code: [Character]) -> Text { code.map(character => character.spoken()).join(", ") }

test "each printable character is said by its name, wherever it is in a code" {
  character = Character.ascii(u8(each(32..127)))
  code: List<Character> = [character, :zero, character, character]
  expect bodies([:code(written(code))], accepting([])) == [spoken(code)]
}

test "a spelled code keeps every character, in one request" (
  code: List<Character>,
  tags: List<Tag>,
  spare: u8,
) {
  // None of these may change the code, or the names of its characters.
  listed = ["0", "A", "&", "zero"].map(word => Pronunciation { written: word, spoken: "wrong" })
  script: List<Piece> = [:text("it is"), :code(written(code)), :text("now")]
  room = max(spoken(code).size, "now".size) + Int(spare) % 12
  engine = with_room(room, tags.filter(tag => tag != :code))

  if written(code).bytes.all(byte => byte == ' ') {
    expect bodies(script, engine, Lexicon(listed)) fails :bad_code
  } else {
    requests = bodies(script, engine, Lexicon(listed))
    expect requests.join(" ") == "it is {spoken(code)} now"
    expect requests.any(request => request.contains(spoken(code)))
  }
}

test "a tagged code reads back as it was written" (
  before: List<Character>,
  after: List<Character>,
) {
  code = "{written(before)}0{written(after)}"
  leaves = speech.render([:code(code)], accepting([:code])).flat_map(reader.leaves)
  expect leaves.map(leaf => leaf.text) == [code]
  expect leaves[0].attribute("say-as", "interpret-as") == "characters"
}

const dashes = having("Dash")

// Returns a code as a listener should write it down.
fn dictated(code: Str) -> Text {
  var noted = ""
  for character in unicode.graphemes(code) {
    visible = character.char_list().filter(c => not unicode.is_default_ignorable(c))
    is_whole = not visible.is_empty()
      and not visible.any(c => c.is_space() or dashes.has(c) or is_punctuation(c))

    for c in if is_whole { character.char_list() } else { visible } {
      noted.push_char(match c {
        '‘' | '’' | '‚' | '‛' => '\''
        '“' | '”' | '„' | '\u{201f}' => '"'
        _ if c.is_space() => ' '
        _ if dashes.has(c) => '-'
        else => c
      })
    }
  }

  noted
}

fn is_punctuation(c: Char) -> Bool { unicode.category(c).label[0] == 'P' }

test "any code that's accepted can be written down from what's said" (code: Text) {
  engine = limited(no_limit)
  expected = dictated(code)
  if code.is_blank() or code.bytes.any(byte => byte < ' ' or byte == 0x7f) {
    expect bodies([:code(code)], engine) fails :bad_code
  } else if code.contains("\u{fffe}") or code.contains("\u{ffff}") {
    expect bodies([:code(code)], engine) fails :bad_character(_)
  } else if expected.is_blank() or expected.char_list().any(c => c > '~' and is_punctuation(c)) {
    expect bodies([:code(code)], engine) fails :bad_code
  } else {
    said = speech.render([:code(code)], engine).flat_map(reader.leaves).map(leaf => leaf.text)
    var noted = ""
    for name in said.join("|").split_text(", ") {
      noted.add(if names.find(name) is some(at) { "{Char(u8(at + 32))}" } else { Text(name) })
    }

    expect noted.upper_ascii() == expected.upper_ascii()
  }
}

// Returns what's said for a code, or none if it's refused as a bad one.
fn spelling(code: Str) -> Text? {
  engine = limited(no_limit)
  requests = speech.render([:code(code)], engine) catch :bad_code { return none }
  requests.flat_map(reader.leaves).map(leaf => leaf.text).join("")
}

test "each character outside ASCII is named, left out, refused or passed on, as its kind is" {
  var expected = Map<Char, Text?>()
  for c in having("Symbol") + having("Number") + having("Greek") { expected[c] = "{c}, one" }
  for c in having("Punctuation") { expected[c] = none }
  for c in having("Dash") { expected[c] = "dash, one" }
  for c in having("White_Space") { expected[c] = "space, one" }
  for c in "‘’‚‛".chars { expected[c] = "apostrophe, one" }
  for c in "“”„\u{201f}".chars { expected[c] = "quotation mark, one" }
  for c in having("Default_Ignorable_Code_Point") { expected[c] = "one" }

  for c, said in expected {
    if Int(c) > 0x7f { expect spelling("{c}1") == said }
  }
}

// Each of these makes one character with what's next to it.
const attachments = ["\u{301}", "\u{200d}", "\u{fe0f}\u{20e3}", "\u{600}"]

test "no punctuation or space is passed on, even if something is attached to it" {
  marks = Set.of(having("Punctuation") + having("White_Space"))
  for mark in marks {
    for attached in attachments {
      for code in ["1{mark}{attached}", "1{attached}{mark}"] {
        said = spelling(code)
        expect (said is none) == (spelling("1{mark}") is none)
        for name in (said else "").split_text(", ") {
          expect names.has(name) or not name.char_list().any(c => marks.has(c))
        }
      }
    }
  }
}

// Those that a spelled code has a name for.
const separators = (dashes + having("White_Space")).filter(c => c >= ' ')

test "each kind of space and dash ends a group, and each invisible character is left out" {
  plain = accepting([])
  for c in separators {
    expect bodies([:grouped_code("1{c}2", 3)], plain) == ["one... two"]
    expect bodies([:phone("1{c}2")], plain) == ["one... two"]
  }

  for c in having("Default_Ignorable_Code_Point") {
    expect bodies([:grouped_code("{c}12", 2)], plain) == ["one, two"]
    expect bodies([:phone("1{c}2")], plain) == ["one, two"]
  }
}

fn without_separators(text: Str) -> List<Char> {
  text.char_list().filter(c => not separators.has(c) and not unicode.is_default_ignorable(c))
}

test "all of any grouped code is said, unless it's refused as a code or has no groups" (
  drawn: Text,
  size: speech.GroupSize,
) {
  code = each(drawn, "-{drawn}", "{drawn}\n")
  engine = limited(no_limit, Tag.all)
  script: List<Piece> = [:grouped_code(code, each(size, 2))]
  _ = bodies([:code(code)], engine) catch _ {
    expect bodies(script, engine) fails :bad_code | :bad_character(_)
    return
  }

  if without_separators(code).is_empty() {
    expect bodies(script, engine) fails :no_groups
  } else {
    said = speech.render(script, engine).flat_map(reader.leaves).map(leaf => leaf.text)
    expect without_separators(said.join("")) == without_separators(code)
  }
}

type Digit = Int where 0 <= it <= 9

test "a code is said digit by digit, whatever zeros lead it" (zeros: Digit, rest: List<Digit>) {
  digits = List.filled(zeros + 1, 0) + rest.map(digit => Int(digit))
  code = digits.map(digit => "{digit}").join("")
  digit_names = "zero one two three four five six seven eight nine".words().list()

  expect bodies([:code(code)], accepting([]))
    == [digits.map(digit => digit_names[digit]).join(", ")]
  expect bodies([:code(code)]) == ["<say-as interpret-as=\"characters\">{code}</say-as>"]
}
