// Checks the voice, rate and emphasis of all that's said against the style model.
import speech { Engine, Lexicon, Piece, Pronunciation, Tag, TooLarge }
import ./helpers { all_but, too_large, with_room }
import ./listener { characters, divided, heard, words }
import ./scripts { Name, Node, Plain, Room, Sayable, phrase, pieces, room_for }
import ./style_model { Asked, Model }

// Says what a plain thing should sound like on an engine that accepts every tag.
fn add_plain(edit model: Model, thing: Plain, asked: Asked) {
  text = match thing {
    :words(n) => phrase(n)
    :stop => "end."
    :code(n) => "00{n}"
    :number(n) => "{n}"
    :date(day) => "{day}"
    :time(at) => "{at}"[..if at.second == 0 { 5 } else { 8 }]
  }

  model.say(text, asked.style)
}

test "each word, value and pause is whole and in its own style" (
  nodes: List<Node<Plain>>,
  room: Room,
) {
  engine = Engine { ..with_room(room_for(nodes, room), Tag.all), longest_break: 1h }
  requests = speech.render(pieces(nodes), engine)

  // The commas and ellipses between values are the package's own.
  expect heard(requests, text => words(text.replace(",", "").replace("...", "")))
    == divided(style_model.of(nodes, engine, add_plain).sounds, words)
}

const listed: List<Pronunciation> = [
  Pronunciation { written: "SQL", spoken: "sequel", ipa: "ˈsiːkwəl" },
  Pronunciation { written: "New York", spoken: "noo york" },
  Pronunciation { written: "&", spoken: "and" },
]

// Things that are listed, touch what comes before them, or are written differently on each engine.
type Tricky =
  | questions(u8)
  | long_word
  | japanese
  | listed_word
  | listed_phrase
  | listed_symbol
  | stop
  | possessive
  | code
  | grouped_code
  | phone
  | money
  | number

fn questions(n: u8) -> Text { "w{n} né? ".repeat(Int(n) % 40) }

// This fits in no request.
const long_word = "z".repeat(320)

Tricky is Sayable {
  fn piece(self) -> Piece {
    match self {
      :questions(n) => :text(questions(n))
      :long_word => :text(long_word)
      :japanese => :text("晴れ。")
      :listed_word => :text("SQL's")
      :listed_phrase => :text("New York")
      :listed_symbol => :text("AT&T")
      :stop => :text("! Go")
      :possessive => :text("'s")
      :code => :code("0b-")
      :grouped_code => :grouped_code("0b-", 1)
      :phone => :phone("07")
      :money => :money("JPY", 5, 0)
      :number => :number(21)
    }
  }
}

// Returns the size of a request that holds only the grouped code, with its tags.
fn tagged_groups_size(asked: Asked, engine: Engine) -> Int {
  style = asked.style
  gap = if engine.tags.has(:pause) { ` <break time="300ms"/> ` } else { "... " }
  var text = `<speak version="1.1" xmlns="http://www.w3.org/2001/10/synthesis" xml:lang="en-US">`
    + ["0", "b"].map(group => "<say-as interpret-as=\"characters\">{group}</say-as>").join(gap)
    + "</speak>"
  if Name.all.first_where(name => style.voice == name.text) is some(name) {
    text.add("<voice name=\"{name.escaped}\"></voice>")
  }

  if asked.is_in_sentence and engine.tags.has(:sentence) { text.add("<s></s>") }
  if style.rate is some(rate) { text.add("<prosody rate=\"{rate}\"></prosody>") }
  if style.emphasis is some(level) { text.add("<emphasis level=\"{level}\"></emphasis>") }
  text.size
}

fn add_tricky(edit model: Model, thing: Tricky, asked: Asked) {
  (tags, style) = (copy model.engine.tags, asked.style)
  match thing {
    :questions(n) => model.say(questions(n), style)
    :long_word => model.say(long_word, style)
    :japanese => model.say("晴れ。", style)
    :listed_word =>
      model.say(if tags.has(:alias) or tags.has(:phoneme) { "SQL's" } else { "sequel's" }, style)
    :listed_phrase => model.say(if tags.has(:alias) { "New York" } else { "noo york" }, style)
    :listed_symbol => model.say(if tags.has(:alias) { "AT&T" } else { "AT and T" }, style)
    :stop => {
      model.attach("!", style)
      model.say("Go", style)
    }
    :possessive => model.attach("'s", style)
    :code => model.say(if tags.has(:code) { "0b-" } else { "zero B dash" }, style)
    :grouped_code => {
      if tags.has(:code) {
        model.needed_sizes.push(tagged_groups_size(asked, model.engine))
      }

      model.say(if tags.has(:code) { "0" } else { "zero" }, style)
      model.pause(300, style)
      model.say(if tags.has(:code) { "b" } else { "B" }, style)
    }
    :phone =>
      model.say(if tags.has(:phone) or tags.has(:code) { "07" } else { "zero seven" }, style)
    :money => model.say(if tags.has(:money) { "5 JPY" } else { "five yen" }, style)
    :number => model.say(if tags.has(:number) { "21" } else { "twenty-one" }, style)
  }
}

// Periods and commas are left out, since the package adds some of its own.
fn unpunctuated(text: Str) -> List<Text> { characters(text).filter(c => c is not "." | ",") }

// The smallest limit has room for the standard root and every other tag around a listed word.
// Only a tagged grouped code can outgrow it.
data Limits {
  max_bytes: Int where 300 <= it <= 400,
  slowest_rate: Int where 1 <= it <= 100,
  fastest_rate: Int where 100 <= it <= 500,
}

fn expect_as_modeled(nodes: [Node<Tricky>], tags: [Tag], limits: Limits) {
  engine = Engine {
    tags,
    max_bytes: limits.max_bytes,
    slowest_rate: limits.slowest_rate,
    fastest_rate: limits.fastest_rate,
    longest_break: 1h,
  }

  model = style_model.of(nodes, engine, add_tricky)
  if model.needed_sizes.first_where(size => size > engine.max_bytes) is some(needed) {
    expect too_large(pieces(nodes), engine, Lexicon(listed))
      == TooLarge { needed, max_bytes: engine.max_bytes }
    return
  }

  requests = speech.render(pieces(nodes), engine, Lexicon(listed))
  expect heard(requests, unpunctuated) == divided(model.sounds, unpunctuated)
}

test "all that's said has its own voice, rate and emphasis, on any engine" (
  nodes: List<Node<Tricky>>,
  drawn: List<Tag>,
  limits: Limits,
) {
  expect_as_modeled(nodes, each(drawn, all_but(drawn)), limits)
}

test "a grouped code is only refused once the tags of its style outgrow a request" {
  styled: Node<Tricky> =
    :rate(:other(1), [:emphasis(:moderate, [:voice(:awkward, [:run([:grouped_code])])])])
  limits = Limits { max_bytes: each(300..=330), slowest_rate: 1, fastest_rate: 100 }
  expect_as_modeled([each(styled, Node<Tricky>.sentence([styled]))], Tag.all, limits)
}
