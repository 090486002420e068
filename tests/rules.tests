// Tries the rules in NOTES.md on generated scripts and engines, by reading the requests back.
import speech { Emphasis, Engine, Lexicon, Piece, Pronunciation, Tag, TooLarge }
import time { Date, TimeOfDay }
import unicode
import ./helpers { all_but, no_limit, roomy, sentence, too_large, with_room }
import ./reader { Leaf }
import ./validity { expect_valid }

// Enough for every tag to be open around a word.
type Room = Int where 170 <= it <= 500

// One sound that a listener hears. A break is written as its length.
data Sound { text: Text, voice: Text? = none, percent: Int = 100, emphasis: Text? = none }

fn sound_of(leaf: Leaf, text: Str) -> Sound {
  rate = leaf.attribute("prosody", "rate") else "100%"
  Sound {
    text,
    voice: leaf.attribute("voice", "name"),
    percent: rate.trim_suffix("%").to_int() else panic("a rate is a percentage"),
    emphasis: leaf.attribute("emphasis", "level"),
  }
}

// Returns the sounds of some requests, where `divide` says what counts as one in a text.
fn heard(requests: [Text], divide: fn(Str) -> List<Text>) -> List<Sound> {
  var sounds = List<Sound>()
  for leaf in requests.flat_map(request => reader.leaves(request)) {
    if leaf.attribute("break", "time") is some(length) { sounds.push(sound_of(leaf, length)) }
    for part in divide(leaf.text) { sounds.push(sound_of(leaf, part)) }
  }

  sounds
}

fn characters(text: Str) -> List<Text> {
  text.char_list().filter(c => not c.is_space()).map(c => "{c}")
}

fn words(text: Str) -> List<Text> { text.words().map(word => Text(word)) }

test "any text is accepted, and all that's audible in it is kept" (text: Text, has_room: Bool) {
  engine = if has_room { roomy } else { with_room(60, Tag.all) }
  requests = speech.render([:text(text)], engine)
  for request in requests { expect_valid(request, engine) }

  kept = characters(text).filter(c => c >= " " and c is not "\u{fffe}" | "\u{ffff}")
  if kept.all(c => c.char_list().all(unicode.is_default_ignorable)) {
    expect requests.is_empty()
  } else {
    expect heard(requests, characters).map(sound => sound.text) == kept
  }
}

// A script whose pieces are all valid, and so has to be accepted unless a merged pause is too long.
type Node =
  | words(u8)
  | stop
  | code(u8)
  | number(u16)
  | date(Date)
  | time(TimeOfDay)
  | pause(u8)
  | sentence(List<Node>)
  | emphasis(Emphasis, List<Node>)
  | voice(Name, List<Node>)
  | rate(Speed, List<Node>)

type Name = ann | bob

table Speed | percent: Int {
  crawl     | 10
  half      | 50
  slow      | 75
  same      | 100
  fast      | 150
  double    | 200
}

fn phrase(n: u8) -> Text { "w{n} SQL <&> né ".repeat(Int(n) % 9) }

fn pieces(nodes: [Node]) -> List<Piece> {
  nodes.map(node => match node {
    :words(n) => Piece.text(phrase(n))
    :stop => :text("end.")
    :code(n) => :code("00{n}")
    :number(n) => :number(n)
    :date(day) => :date(day)
    :time(at) => :time(at)
    :pause(n) => :pause(Int(n) * 1ms)
    :sentence(inner) => :sentence(pieces(inner))
    :emphasis(level, inner) => :emphasis(level, pieces(inner))
    :voice(name, inner) => :voice(name.name, pieces(inner))
    :rate(speed, inner) => :rate(speed.percent, pieces(inner))
  })
}

// Returns the size of a request that holds nothing but one pause, for each pause in these.
fn pause_sizes(requests: [Text]) -> List<Int> {
  var sizes = List<Int>(), is_in_pause = false
  for leaf in requests.flat_map(reader.leaves) {
    time = leaf.attribute("break", "time") else {
      is_in_pause = false
      continue
    }

    if not is_in_pause { sizes.push(leaf.path[..leaf.path.size - 1].sum(tags_size)) }
    sizes[sizes.size - 1] += "<break time=\"{time}\"/>".size
    is_in_pause = true
  }

  sizes
}

fn tags_size(element: reader.Tag) -> Int {
  attributes = element.attributes.map((key, value) => " {key}=\"{value}\"").join("")
  "<{element.name}{attributes}></{element.name}>".size
}

fn expect_same_when_split(nodes: [Node], tags: [Tag], room: Room) {
  lexicon = Lexicon([Pronunciation { written: "SQL", spoken: "sequel", ipa: "ˈsiːkwəl" }])
  engine = with_room(room, tags)
  whole = speech.render(pieces(nodes), Engine { ..engine, max_bytes: no_limit }, lexicon)
  if pause_sizes(whole).first_where(size => size > engine.max_bytes) is some(needed) {
    expect too_large(pieces(nodes), engine, lexicon)
      == TooLarge { needed, max_bytes: engine.max_bytes }
    return
  }

  requests = speech.render(pieces(nodes), engine, lexicon)
  for request in requests { expect_valid(request, engine) }
  expect whole.size <= 1
  expect heard(requests, characters) == heard(whole, characters)
}

test "a split script sounds like the whole one" (
  nodes: List<Node>,
  lacking: List<Tag>,
  room: Room,
) {
  expect_same_when_split(nodes, each(lacking, all_but(lacking)), room)
}

test "an opening size changes no word, style, pause or refusal" (
  nodes: List<Node>,
  lacking: List<Tag>,
  room: Room,
  drawn: u8,
) {
  tags = each(lacking, all_but(lacking))
  usual = with_room(each(room, room % 60), tags)
  engine = Engine { ..usual, opening_bytes: 1 + Int(drawn) % usual.max_bytes }
  expected = speech.render(pieces(nodes), usual) catch :too_large(size) {
    expect too_large(pieces(nodes), engine) == size
    return
  }

  requests = speech.render(pieces(nodes), engine)
  for request in requests { expect_valid(request, engine) }
  expect heard(requests, words) == heard(expected, words)
  if requests.size > 0 and requests != expected {
    expect says_something(requests[0])
    if says_something(expected[0]) { expect requests[0].size <= expected[0].size }
  }
}

fn says_something(request: Str) -> Bool {
  reader.leaves(request)
    .any(leaf => leaf.text.bytes.any(byte => byte.is_letter() or byte.is_digit()))
}

test "a pause is only refused once its breaks outgrow a request" {
  pauses = [Node.pause(65)] + List.filled(282, Node.pause(248))
  expect_same_when_split([:sentence(pauses)], Tag.all, each(170, 186, 187))
}

table Silent     | text: Str {
  space          | " "
  control        | "\u{0}"
  no_break_space | "\u{a0}"
  figure_space   | "\u{2007}"
  narrow_space   | "\u{202f}"
  zero_width     | "\u{200b}"
  byte_order     | "\u{feff}"
  direction      | "\u{200f}"
  soft_hyphen    | "\u{ad}"
  selector       | "\u{fe0f}"
}

// Puts a piece before and after each of these, at every depth.
fn padded(script: [Piece], pad: Piece) -> List<Piece> {
  [pad] + script.flat_map(piece => {
    inside: Piece = match piece {
      :sentence(inner) => :sentence(padded(inner, pad))
      :emphasis(level, inner) => :emphasis(level, padded(inner, pad))
      :voice(name, inner) => :voice(name, padded(inner, pad))
      :rate(percent, inner) => :rate(percent, padded(inner, pad))
      else => piece
    }

    [inside, pad]
  })
}

test "a text with nothing to hear changes no request, wherever it stands" (
  nodes: List<Node>,
  silence: List<Silent>,
  tags: List<Tag>,
  room: Room,
) {
  engine = Engine { ..with_room(room, tags), longest_break: 1h }
  pad = Piece.text(silence.first_items(4).map(silent => silent.text).join(""))
  expect speech.render(padded(pieces(nodes), pad), engine) == speech.render(pieces(nodes), engine)
}

test "an empty sentence changes no request, wherever it stands" (
  nodes: List<Node>,
  silent: Silent,
  tags: List<Tag>,
  room: Room,
) {
  engine = Engine { ..with_room(room, tags), longest_break: 1h }
  script = pieces(nodes) + [Piece.text("”"), Piece.text("?")]
  blank: List<Piece> = [:text(silent.text), :pause(0s), :voice("Ann", [:sentence([:text("\n\n")])])]
  pad = Piece.sentence(each([], blank))
  expect speech.render(padded(script, pad), engine) == speech.render(script, engine)
}

// The model: what each piece should sound like on an engine that accepts every tag.
fn add_expected(edit sounds: List<Sound>, nodes: [Node], style: Sound, speed: F64) {
  here = Sound { ..style, percent: speed.round().to_int_clamped(20, 200) }
  for node in nodes {
    var said = ""
    match node {
      :words(n) => said = phrase(n)
      :stop => said = "end."
      :code(n) => said = "00{n}"
      :number(n) => said = "{n}"
      :date(day) => said = "{day}"
      :time(at) => said = "{at}"[..if at.second == 0 { 5 } else { 8 }]
      :pause(n) => if edit sounds.last() is some(last)
          and last.text.strip_suffix("ms")?.to_int() is some(ms) {
        last.text = "{ms + n}ms"
      } else if n > 0 {
        said = "{n}ms"
      }
      :sentence(inner) => add_expected(edit sounds, inner, style, speed)
      :emphasis(level, inner) =>
        add_expected(edit sounds, inner, Sound { ..style, emphasis: level.name }, speed)
      :voice(name, inner) =>
        add_expected(edit sounds, inner, Sound { ..style, voice: name.name }, speed)
      :rate(by, inner) => add_expected(edit sounds, inner, style, speed * F64(by.percent) / 100.0)
    }

    for text in words(said) { sounds.push(Sound { ..here, text }) }
  }
}

test "each word, value and pause is whole and in its own style" (nodes: List<Node>, room: Room) {
  var expected = List<Sound>()
  add_expected(edit expected, nodes, Sound { text: "" }, 100.0)

  requests = speech.render(pieces(nodes), Engine { ..with_room(room, Tag.all), longest_break: 1h })

  // The commas and ellipses between values are the package's own.
  expect heard(requests, text => words(text.replace(",", "").replace("...", ""))) == expected
}
