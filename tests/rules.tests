// Tries the rules in NOTES.md on generated scripts and engines, by reading the requests back.
import speech { Emphasis, Engine, Lexicon, Piece, Pronunciation, Tag, TooLarge }
import time { Date, TimeOfDay }
import unicode
import ./helpers {
  accepting, all_but, bodies, limited, no_limit, roomy, sentence, too_large, with_room,
}
import ./reader { Leaf }

// Enough for every tag to be open around a word.
type Room = Int where 170 <= it <= 500

// One sound that a listener hears. A break is written as its length.
data Sound { text: Text, voice: Text? = none, percent: Int = 100, emphasis: Text? = none }

fn sound_of(leaf: Leaf, text: Str) -> Sound {
  rate = leaf.attribute("prosody", "rate") else "100%"
  Sound {
    text,
    voice: leaf.attribute("voice", "name"),
    percent: rate.trim_suffix("%").to_int() else panic("a rate is a percentage"),
    emphasis: leaf.attribute("emphasis", "level"),
  }
}

// Returns the sounds of some requests, where `divide` says what counts as one in a text.
fn heard(requests: [Text], divide: fn(Str) -> List<Text>) -> List<Sound> {
  var sounds = List<Sound>()
  for leaf in requests.flat_map(request => reader.leaves(request)) {
    if leaf.attribute("break", "time") is some(length) { sounds.push(sound_of(leaf, length)) }
    for part in divide(leaf.text) { sounds.push(sound_of(leaf, part)) }
  }

  sounds
}

fn characters(text: Str) -> List<Text> {
  text.char_list().filter(c => not c.is_space()).map(c => "{c}")
}

fn words(text: Str) -> List<Text> { text.words().map(word => Text(word)) }

// Returns what an engine has to accept for an element, or none if no request should have it.
fn tag_for(element: reader.Tag) -> Tag? {
  match (element.name[..], element.attributes.get("interpret-as") else "") {
    ("s", _) => :sentence
    ("voice", _) => :voice
    ("prosody", _) => :rate
    ("emphasis", _) => :emphasis
    ("break", _) => :pause
    ("sub", _) => :alias
    ("phoneme", _) => :phoneme
    ("say-as", "characters") => :code
    ("say-as", "cardinal") => :number
    ("say-as", "ordinal") => :ordinal
    ("say-as", "date") => :date
    ("say-as", "time") => :time
    ("say-as", "currency") => :money
    ("say-as", "telephone") => :phone
    else => none
  }
}

fn expect_valid(request: Str, engine: Engine) {
  expect request.size <= engine.max_bytes
  for leaf in reader.leaves(request) {
    expect Set.of(leaf.path.map(element => element.name)).size == leaf.path.size
    for element in leaf.path[1..] {
      expect tag_for(element) is some(tag) and engine.tags.has(tag)
    }
  }
}

test "any script at all is refused or gives valid requests" (script: List<Piece>, engine: Engine) {
  // The limit is kept to what a machine could hold, since a pause of centuries fills any request.
  real = Engine {
    ..engine,
    max_bytes: each(engine.max_bytes % 400, 100_000),
    language: each(engine.language, "en"),
  }

  requests = speech.render(script, real) catch _ { return }
  for request in requests { expect_valid(request, real) }
}

test "any listed word gives valid requests" (entry: Pronunciation, tags: List<Tag>) {
  lexicon = Lexicon([entry]) catch :blank_pronunciation(_) { return }
  script: List<Piece> = [:text("go {entry.written}{each("", "'s")}")]
  engine = limited(no_limit, tags)
  requests = speech.render(script, engine, lexicon) catch :bad_character(c) {
    expect "{entry.spoken}{entry.ipa else ""}".contains("{c}")
    return
  }

  for request in requests { expect_valid(request, engine) }
}

test "any text is accepted, and all that's audible in it is kept" (text: Text, has_room: Bool) {
  engine = if has_room { roomy } else { with_room(60, Tag.all) }
  requests = speech.render([:text(text)], engine)
  for request in requests { expect_valid(request, engine) }

  kept = characters(text).filter(c => c >= " " and c is not "\u{fffe}" | "\u{ffff}")
  if kept.all(c => c.char_list().all(unicode.is_default_ignorable)) {
    expect requests.is_empty()
  } else {
    expect heard(requests, characters).map(sound => sound.text) == kept
  }
}

// A script whose pieces are all valid, and so has to be accepted unless a merged pause is too long.
type Node =
  | words(u8)
  | stop
  | code(u8)
  | number(u16)
  | date(Date)
  | time(TimeOfDay)
  | pause(u8)
  | sentence(List<Node>)
  | emphasis(Emphasis, List<Node>)
  | voice(Name, List<Node>)
  | rate(Speed, List<Node>)

type Name = ann | bob

table Speed | percent: Int {
  crawl     | 10
  half      | 50
  slow      | 75
  same      | 100
  fast      | 150
  double    | 200
}

fn phrase(n: u8) -> Text { "w{n} SQL <&> né ".repeat(Int(n) % 9) }

fn pieces(nodes: [Node]) -> List<Piece> {
  nodes.map(node => match node {
    :words(n) => Piece.text(phrase(n))
    :stop => :text("end.")
    :code(n) => :code("00{n}")
    :number(n) => :number(n)
    :date(day) => :date(day)
    :time(at) => :time(at)
    :pause(n) => :pause(Int(n) * 1ms)
    :sentence(inner) => :sentence(pieces(inner))
    :emphasis(level, inner) => :emphasis(level, pieces(inner))
    :voice(name, inner) => :voice(name.name, pieces(inner))
    :rate(speed, inner) => :rate(speed.percent, pieces(inner))
  })
}

// Returns the size of a request that holds nothing but one pause, for each pause in these.
fn pause_sizes(requests: [Text]) -> List<Int> {
  var sizes = List<Int>(), is_in_pause = false
  for leaf in requests.flat_map(reader.leaves) {
    time = leaf.attribute("break", "time") else {
      is_in_pause = false
      continue
    }

    if not is_in_pause { sizes.push(leaf.path[..leaf.path.size - 1].sum(tags_size)) }
    sizes[sizes.size - 1] += "<break time=\"{time}\"/>".size
    is_in_pause = true
  }

  sizes
}

fn tags_size(element: reader.Tag) -> Int {
  attributes = element.attributes.map((key, value) => " {key}=\"{value}\"").join("")
  "<{element.name}{attributes}></{element.name}>".size
}

fn expect_same_when_split(nodes: [Node], tags: [Tag], room: Room) {
  lexicon = Lexicon([Pronunciation { written: "SQL", spoken: "sequel", ipa: "ˈsiːkwəl" }])
  engine = with_room(room, tags)
  whole = speech.render(pieces(nodes), Engine { ..engine, max_bytes: no_limit }, lexicon)
  if pause_sizes(whole).first_where(size => size > engine.max_bytes) is some(needed) {
    expect too_large(pieces(nodes), engine, lexicon)
      == TooLarge { needed, max_bytes: engine.max_bytes }
    return
  }

  requests = speech.render(pieces(nodes), engine, lexicon)
  for request in requests { expect_valid(request, engine) }
  expect whole.size <= 1
  expect heard(requests, characters) == heard(whole, characters)
}

test "a split script sounds like the whole one" (
  nodes: List<Node>,
  lacking: List<Tag>,
  room: Room,
) {
  expect_same_when_split(nodes, each(lacking, all_but(lacking)), room)
}

test "an opening size changes no word, style, pause or refusal" (
  nodes: List<Node>,
  lacking: List<Tag>,
  room: Room,
  drawn: u8,
) {
  tags = each(lacking, all_but(lacking))
  usual = with_room(each(room, room % 60), tags)
  engine = Engine { ..usual, opening_bytes: 1 + Int(drawn) % usual.max_bytes }
  expected = speech.render(pieces(nodes), usual) catch :too_large(size) {
    expect too_large(pieces(nodes), engine) == size
    return
  }

  requests = speech.render(pieces(nodes), engine)
  for request in requests { expect_valid(request, engine) }
  expect heard(requests, words) == heard(expected, words)
  if requests.size > 0 and requests != expected {
    expect says_something(requests[0])
    if says_something(expected[0]) { expect requests[0].size <= expected[0].size }
  }
}

fn says_something(request: Str) -> Bool {
  reader.leaves(request)
    .any(leaf => leaf.text.bytes.any(byte => byte.is_letter() or byte.is_digit()))
}

test "a pause is only refused once its breaks outgrow a request" {
  pauses = [Node.pause(65)] + List.filled(282, Node.pause(248))
  expect_same_when_split([:sentence(pauses)], Tag.all, each(170, 186, 187))
}

table Silent     | text: Str {
  space          | " "
  control        | "\u{0}"
  no_break_space | "\u{a0}"
  figure_space   | "\u{2007}"
  narrow_space   | "\u{202f}"
  zero_width     | "\u{200b}"
  byte_order     | "\u{feff}"
  direction      | "\u{200f}"
  soft_hyphen    | "\u{ad}"
  selector       | "\u{fe0f}"
}

// Puts a piece before and after each of these, at every depth.
fn padded(script: [Piece], pad: Piece) -> List<Piece> {
  [pad] + script.flat_map(piece => {
    inside: Piece = match piece {
      :sentence(inner) => :sentence(padded(inner, pad))
      :emphasis(level, inner) => :emphasis(level, padded(inner, pad))
      :voice(name, inner) => :voice(name, padded(inner, pad))
      :rate(percent, inner) => :rate(percent, padded(inner, pad))
      else => piece
    }

    [inside, pad]
  })
}

test "a text with nothing to hear changes no request, wherever it stands" (
  nodes: List<Node>,
  silence: List<Silent>,
  tags: List<Tag>,
  room: Room,
) {
  engine = Engine { ..with_room(room, tags), longest_break: 1h }
  pad = Piece.text(silence.first_items(4).map(silent => silent.text).join(""))
  expect speech.render(padded(pieces(nodes), pad), engine) == speech.render(pieces(nodes), engine)
}

test "an empty sentence changes no request, wherever it stands" (
  nodes: List<Node>,
  silent: Silent,
  tags: List<Tag>,
  room: Room,
) {
  engine = Engine { ..with_room(room, tags), longest_break: 1h }
  script = pieces(nodes) + [Piece.text("”"), Piece.text("?")]
  blank: List<Piece> = [:text(silent.text), :pause(0s), :voice("Ann", [:sentence([:text("\n\n")])])]
  pad = Piece.sentence(each([], blank))
  expect speech.render(padded(script, pad), engine) == speech.render(script, engine)
}

// The model: what each piece should sound like on an engine that accepts every tag.
fn add_expected(edit sounds: List<Sound>, nodes: [Node], style: Sound, speed: F64) {
  here = Sound { ..style, percent: speed.round().to_int_clamped(20, 200) }
  for node in nodes {
    var said = ""
    match node {
      :words(n) => said = phrase(n)
      :stop => said = "end."
      :code(n) => said = "00{n}"
      :number(n) => said = "{n}"
      :date(day) => said = "{day}"
      :time(at) => said = "{at}"[..if at.second == 0 { 5 } else { 8 }]
      :pause(n) => if edit sounds.last() is some(last)
          and last.text.strip_suffix("ms")?.to_int() is some(ms) {
        last.text = "{ms + n}ms"
      } else if n > 0 {
        said = "{n}ms"
      }
      :sentence(inner) => add_expected(edit sounds, inner, style, speed)
      :emphasis(level, inner) =>
        add_expected(edit sounds, inner, Sound { ..style, emphasis: level.name }, speed)
      :voice(name, inner) =>
        add_expected(edit sounds, inner, Sound { ..style, voice: name.name }, speed)
      :rate(by, inner) => add_expected(edit sounds, inner, style, speed * F64(by.percent) / 100.0)
    }

    for text in words(said) { sounds.push(Sound { ..here, text }) }
  }
}

test "each word, value and pause is whole and in its own style" (nodes: List<Node>, room: Room) {
  var expected = List<Sound>()
  add_expected(edit expected, nodes, Sound { text: "" }, 100.0)

  requests = speech.render(pieces(nodes), Engine { ..with_room(room, Tag.all), longest_break: 1h })

  // The commas and ellipses between values are the package's own.
  expect heard(requests, text => words(text.replace(",", "").replace("...", ""))) == expected
}

type WordCount = Int where 1 <= it <= 8

test "sentences that fit are never split, and each request is filled" (
  counts: List<WordCount>,
  spare: u8,
) {
  sentences = counts.map(count => "Go" + ", and on".repeat(count - 1) + ".")
  room = 59 + Int(spare)

  var expected = List<Text>()
  for sentence in sentences {
    if edit expected.last() is some(last) and last.size + 1 + sentence.size <= room {
      last.add(" {sentence}")
    } else {
      expected.push(sentence)
    }
  }

  expect bodies([:text(sentences.join(" "))], with_room(room, Tag.all)) == expected
}

type Part =
  | word
  | comma
  | code
  | grouped
  | phone
  | money
  | decimal
  | pause
  | listed
  | other_voice
  | slow

type Parts = List<Part> where it.size <= 6

data Sentence { parts: Parts, is_marked: Bool }

fn Sentence.pieces(self) -> List<Piece> {
  middle = @parts.map(part => match part {
    :word => Piece.text("and")
    :comma => :text(",")
    :code => :code("0. A!")
    :grouped => :grouped_code("0. A!B", 2)
    :phone => :phone("1.555.0100")
    :money => :money("CHF", 25, 1)
    :decimal => :decimal(25, 1)
    :pause => :pause(600ms)
    :listed => :text("Inc.")
    :other_voice => :voice("Bob", [:text("Dr. Lee")])
    :slow => :rate(50, [:number(7)])
  })

  said = [Piece.text("Begin")] + middle + [Piece.text("finish")]
  if @is_marked { [:sentence(said)] } else { said + [Piece.text(".")] }
}

test "a sentence that fits is never split, whatever values, pauses and styles it has" (
  sentences: List<Sentence>,
  drawn: List<Tag>,
  spare: u8,
) {
  lexicon = Lexicon([Pronunciation { written: "Inc.", spoken: "Incorporated" }])
  wide = accepting(each(drawn, all_but(drawn)))
  sizes = sentences.map(sentence => speech.render(sentence.pieces(), wide, lexicon)[0].size)
  engine = Engine { ..wide, max_bytes: (sizes.max() else 0) + spare }

  requests = speech.render(sentences.flat_map(sentence => sentence.pieces()), engine, lexicon)
  expect requests.sum(request => request.count("Begin")) == sentences.size
  for request in requests {
    expect request.contains("Begin") and request.count("Begin") == request.count("finish")
  }
}

test "a spelled value is whole at every limit that it fits in" {
  spelled = "zero, zero, dot, seven"
  engine = with_room(each(22..70))
  requests = bodies([:text("Well, it is"), :code("00.7"), :text("or"), :code("00.7")], engine)
  expect requests.sum(request => request.count(spelled)) == 2
}

test "money, a phone number or a grouped code is whole at every limit, or else refused" {
  value = each(Piece.money("CHF", -1250, 2), Piece.phone("+1 555"), Piece.grouped_code("0.A!B", 2))
  wide = accepting(each([], [:pause], [:code], Tag.all))
  markup = bodies([value], wide)[0]
  script: List<Piece> = [:text("Well, it is"), value, :pause(1s), value, value, :text(".")]
  for room in markup.size - 20..markup.size * 2 + 40 {
    engine = with_room(room, wide.tags)
    if room < markup.size {
      expect bodies(script, engine) fails :too_large(_)
    } else {
      expect bodies(script, engine).sum(request => request.count(markup)) == 3
    }
  }
}

type Digit = Int where 0 <= it <= 9

test "a code is said digit by digit, whatever zeros lead it" (zeros: Digit, rest: List<Digit>) {
  digits = List.filled(zeros + 1, 0) + rest.map(digit => Int(digit))
  code = digits.map(digit => "{digit}").join("")
  names = words("zero one two three four five six seven eight nine")

  expect bodies([:code(code)], accepting([])) == [digits.map(digit => names[digit]).join(", ")]
  expect bodies([:code(code)]) == ["<say-as interpret-as=\"characters\">{code}</say-as>"]
}
