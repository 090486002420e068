// Checks the voice, rate and emphasis of all that's said against a model, whichever tags and rates
// the engine has, and with a pronunciation list.
import big { Integer }
import speech { Emphasis, Engine, Lexicon, Piece, Pronunciation, Tag, TooLarge }
import ./helpers { all_but, sentence, too_large }
import ./reader

const listed: List<Pronunciation> = [
  Pronunciation { written: "SQL", spoken: "sequel", ipa: "ˈsiːkwəl" },
  Pronunciation { written: "New York", spoken: "noo york" },
  Pronunciation { written: "&", spoken: "and" },
]

table Name | text: Str {
  ann      | "Ann"
  bob      | "Bob"
  awkward  | `"Zoë" <&>`
}

type Speed = Int where 1 <= it <= 400

type Node =
  | words(u8)
  | long_word
  | japanese
  | listed_word
  | listed_phrase
  | listed_symbol
  | stop
  | possessive
  | code
  | grouped_code
  | phone
  | money
  | number
  | pause(u8)
  | sentence(List<Node>)
  | emphasis(Emphasis, List<Node>)
  | voice(Name, List<Node>)
  | rate(Speed, List<Node>)

fn words(n: u8) -> Text { "w{n} né? ".repeat(Int(n) % 40) }

// This fits in no request.
const long_word = "z".repeat(320)

fn pieces(nodes: [Node]) -> List<Piece> {
  nodes.map(node => match node {
    :words(n) => Piece.text(words(n))
    :long_word => :text(long_word)
    :japanese => :text("晴れ。")
    :listed_word => :text("SQL's")
    :listed_phrase => :text("New York")
    :listed_symbol => :text("AT&T")
    :stop => :text("! Go")
    :possessive => :text("'s")
    :code => :code("0b-")
    :grouped_code => :grouped_code("0b-", 1)
    :phone => :phone("07")
    :money => :money("JPY", 5, 0)
    :number => :number(21)
    :pause(ms) => :pause(Int(ms) * 1ms)
    :sentence(inner) => :sentence(pieces(inner))
    :emphasis(level, inner) => :emphasis(level, pieces(inner))
    :voice(name, inner) => :voice(name.text, pieces(inner))
    :rate(speed, inner) => :rate(speed, pieces(inner))
  })
}

fn is_nothing(node: Node) -> Bool {
  match node {
    :words(n) => words(n).is_empty()
    :pause(ms) => ms == 0
    :sentence(inner) | :emphasis(_, inner) | :voice(_, inner) | :rate(_, inner) =>
      inner.all(is_nothing)
    else => false
  }
}

// How something is heard.
data Style { voice: Text?, rate: Text?, emphasis: Text? }

// How the script asks for it to be said.
data Asked {
  voice: Text? = none,
  speeds: List<Int> = [],
  emphasis: Text? = none,
  is_in_sentence: Bool = false,
}

fn Asked.style(self, engine: Engine) -> Style {
  var top = Integer.from_int(100), bottom = Integer.from_int(1)
  for speed in @speeds { (top, bottom) = (top.mul_int(speed), bottom.mul_int(100)) }

  // This goes up while the exact rate is at least half a percent higher.
  var percent = Int(engine.slowest_rate)
  while percent < engine.fastest_rate
      and top.mul_int(2).compare(bottom.mul_int(2 * percent + 1)) >= 0 {
    percent += 1
  }

  Style {
    voice: if engine.tags.has(:voice) { @voice } else { none },
    rate: if engine.tags.has(:rate) and percent != 100 { "{percent}%" } else { none },
    emphasis: if engine.tags.has(:emphasis) { @emphasis } else { none },
  }
}

// Returns the size of a request that holds only the grouped code, with its tags.
fn Asked.tagged_groups_size(self, engine: Engine) -> Int {
  style = @style(engine)
  gap = if engine.tags.has(:pause) { ` <break time="300ms"/> ` } else { "... " }
  var text = `<speak version="1.1" xmlns="http://www.w3.org/2001/10/synthesis" xml:lang="en-US">`
    + ["0", "b"].map(group => "<say-as interpret-as=\"characters\">{group}</say-as>").join(gap)
    + "</speak>"
  if style.voice is some(name) {
    escaped = if name == Name.awkward.text { "&quot;Zoë&quot; &lt;&amp;&gt;" } else { name[..] }
    text.add("<voice name=\"{escaped}\"></voice>")
  }

  if @is_in_sentence and engine.tags.has(:sentence) { text.add("<s></s>") }
  if style.rate is some(rate) { text.add("<prosody rate=\"{rate}\"></prosody>") }
  if style.emphasis is some(level) { text.add("<emphasis level=\"{level}\"></emphasis>") }
  text.size
}

// A character, or none for a break.
data Sound { character: Char?, style: Style }

// Spaces, periods and commas are left out, since the package adds some of its own.
fn sounds_of(text: Str, style: Style) -> List<Sound> {
  text.char_list().filter(c => c is not ' ' | '.' | ',').map(c => Sound { character: c, style })
}

// What should have been heard so far, and whether a space or the start of a sentence follows it.
data Model {
  engine: Engine,
  sounds: List<Sound> = [],
  is_spaced: Bool = false,
  group_sizes: List<Int> = [],
}

fn Model.say(edit self, text: Str, style: Style) {
  @sounds += sounds_of(text, style)
  if not text.is_empty() { @is_spaced = text.ends_with(" ") }
}

// Punctuation or an "'s" that begins a text takes the style of what it touches.
fn Model.attach(edit self, text: Str, style: Style) {
  @say(text, if @is_spaced { style } else { @sounds.last()?.style else style })
}

fn Model.add_all(edit self, nodes: [Node], asked: Asked) {
  style = asked.style(@engine)
  tags = copy @engine.tags
  for node in nodes {
    match node {
      :words(n) => @say(words(n), style)
      :long_word => @say(long_word, style)
      :japanese => @say("晴れ。", style)
      :listed_word =>
        @say(if tags.has(:alias) or tags.has(:phoneme) { "SQL's" } else { "sequel's" }, style)
      :listed_phrase => @say(if tags.has(:alias) { "New York" } else { "noo york" }, style)
      :listed_symbol => @say(if tags.has(:alias) { "AT&T" } else { "AT and T" }, style)
      :stop => {
        @attach("!", style)
        @say("Go", style)
      }
      :possessive => @attach("'s", style)
      :code => @say(if tags.has(:code) { "0b-" } else { "zero B dash" }, style)
      :grouped_code => {
        if tags.has(:code) { @group_sizes.push(asked.tagged_groups_size(@engine)) }
        @say(if tags.has(:code) { "0" } else { "zero" }, style)
        if tags.has(:pause) { @sounds.push(Sound { character: none, style }) }
        @say(if tags.has(:code) { "b" } else { "B" }, style)
      }
      :phone => @say(if tags.has(:phone) or tags.has(:code) { "07" } else { "zero seven" }, style)
      :money => @say(if tags.has(:money) { "5 JPY" } else { "five yen" }, style)
      :number => @say(if tags.has(:number) { "21" } else { "twenty-one" }, style)
      :pause(ms) => {
        is_merged = @sounds.last() is some(last) and last.character is none
        if tags.has(:pause) and ms > 0 and not is_merged {
          @sounds.push(Sound { character: none, style })
        }
      }
      :sentence(inner) => {
        if not inner.all(is_nothing) { @is_spaced = true }
        @add_all(inner, Asked { ..asked, is_in_sentence: true })
      }
      :emphasis(level, inner) => @add_all(inner, Asked { ..asked, emphasis: level.name })
      :voice(name, inner) => @add_all(inner, Asked { ..asked, voice: name.text })
      :rate(speed, inner) => @add_all(inner, Asked { ..asked, speeds: asked.speeds + [speed] })
    }
  }
}

fn heard(requests: [Text]) -> List<Sound> {
  var sounds = List<Sound>()
  for leaf in requests.flat_map(reader.leaves) {
    style = Style {
      voice: leaf.attribute("voice", "name"),
      rate: leaf.attribute("prosody", "rate"),
      emphasis: leaf.attribute("emphasis", "level"),
    }

    if leaf.attribute("break", "time") is not none { sounds.push(Sound { character: none, style }) }
    sounds += sounds_of(leaf.text, style)
  }

  sounds
}

// The smallest limit has room for the standard root and every other tag around a listed word.
// Only a tagged grouped code can outgrow it.
data Limits {
  max_bytes: Int where 300 <= it <= 400,
  slowest_rate: Int where 1 <= it <= 100,
  fastest_rate: Int where 100 <= it <= 500,
}

fn expect_as_modeled(nodes: [Node], tags: [Tag], limits: Limits) {
  engine = Engine {
    tags,
    max_bytes: limits.max_bytes,
    slowest_rate: limits.slowest_rate,
    fastest_rate: limits.fastest_rate,
    longest_break: 1h,
  }

  var model = Model { engine }
  model.add_all(nodes, Asked {})
  if model.group_sizes.first_where(size => size > engine.max_bytes) is some(needed) {
    expect too_large(pieces(nodes), engine, Lexicon(listed))
      == TooLarge { needed, max_bytes: engine.max_bytes }
    return
  }

  expect heard(speech.render(pieces(nodes), engine, Lexicon(listed))) == model.sounds
}

test "all that's said has its own voice, rate and emphasis, on any engine" (
  nodes: List<Node>,
  drawn: List<Tag>,
  limits: Limits,
) {
  expect_as_modeled(nodes, each(drawn, all_but(drawn)), limits)
}

test "a grouped code is only refused once the tags of its style outgrow a request" {
  styled = Node.rate(1, [:emphasis(:moderate, [:voice(:awkward, [:grouped_code])])])
  limits = Limits { max_bytes: each(300..=330), slowest_rate: 1, fastest_rate: 100 }
  expect_as_modeled([each(styled, Node.sentence([styled]))], Tag.all, limits)
}
