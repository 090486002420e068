// Draws codes of letters, digits, symbols and spaces, and checks what's said for each character.
import speech { Engine, Lexicon, Piece, Pronunciation, Tag }
import ./helpers { accepting, bodies, with_room }
import ./reader

type Printable = u8 where ' ' <= it <= '~'
type Character = ascii(Printable) | zero | space | sharp_s | accented | kanji | emoji

// The names of the printable ASCII characters, in order.
const names = (
  "space|exclamation mark|quotation mark|number sign|dollar sign|percent sign|ampersand|"
    + "apostrophe|left parenthesis|right parenthesis|star|plus|comma|dash|dot|slash|"
    + "zero|one|two|three|four|five|six|seven|eight|nine|"
    + "colon|semicolon|less-than sign|equals sign|greater-than sign|question mark|at sign|"
    + "A|B|C|D|E|F|G|H|I|J|K|L|M|N|O|P|Q|R|S|T|U|V|W|X|Y|Z|"
    + "left bracket|backslash|right bracket|caret|underscore|backtick|"
    + "A|B|C|D|E|F|G|H|I|J|K|L|M|N|O|P|Q|R|S|T|U|V|W|X|Y|Z|"
    + "left brace|vertical bar|right brace|tilde"
).split('|').map(name => Text(name))

fn Character.written(self) -> Text {
  match self {
    :ascii(byte) => "{Char(byte)}"
    :zero => "0"
    :space => " "
    :sharp_s => "ß"
    :accented => "e\u{301}"
    :kanji => "東"
    :emoji => "👍🏽"
  }
}

fn Character.spoken(self) -> Text {
  written = @written()
  if written.size == 1 { names[written[0] - ' '] } else { written }
}

fn written(code: [Character]) -> Text { code.map(character => character.written()).join("") }
fn spoken(code: [Character]) -> Text { code.map(character => character.spoken()).join(", ") }

test "each printable character is said by its name, wherever it is in a code" {
  character = Character.ascii(u8(each(32..127)))
  code: List<Character> = [character, :zero, character, character]
  expect bodies([:code(written(code))], accepting([])) == [spoken(code)]
}

test "a spelled code keeps every character, in one request" (
  code: List<Character>,
  tags: List<Tag>,
  spare: u8,
) {
  // None of these may change the code, or the names of its characters.
  listed = ["0", "A", "&", "zero"].map(word => Pronunciation { written: word, spoken: "wrong" })
  script: List<Piece> = [:text("it is"), :code(written(code)), :text("now")]
  room = max(spoken(code).size, "now".size) + Int(spare) % 12
  engine = Engine { ..with_room(room), tags: tags.filter(tag => tag != :code) }

  if written(code).bytes.all(byte => byte == ' ') {
    expect bodies(script, engine, Lexicon(listed)) fails :bad_code
  } else {
    requests = bodies(script, engine, Lexicon(listed))
    expect requests.join(" ") == "it is {spoken(code)} now"
    expect requests.any(request => request.contains(spoken(code)))
  }
}

test "a tagged code reads back as it was written" (
  before: List<Character>,
  after: List<Character>,
) {
  code = "{written(before)}0{written(after)}"
  leaves = speech.render([:code(code)], accepting([:code])).flat_map(reader.leaves)
  expect leaves.map(leaf => leaf.text) == [code]
  expect leaves[0].attribute("say-as", "interpret-as") == "characters"
}

test "any code that's accepted can be written down from what's said" (code: Text) {
  engine = Engine { ..accepting([]), max_bytes: 1 << 40 }
  if code.is_blank() or code.bytes.any(byte => byte < ' ' or byte == 0x7f) {
    expect bodies([:code(code)], engine) fails :bad_code
  } else if code.contains("\u{fffe}") or code.contains("\u{ffff}") {
    expect bodies([:code(code)], engine) fails :bad_character(_)
  } else {
    said = speech.render([:code(code)], engine).flat_map(reader.leaves).map(leaf => leaf.text)
    var noted = ""
    for name in said.join("|").split_text(", ") {
      noted.add(if names.find(name) is some(at) { "{Char(u8(at + 32))}" } else { Text(name) })
    }

    expect noted.upper_ascii() == code.upper_ascii()
  }
}
