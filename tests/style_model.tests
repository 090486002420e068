// Says in which voice, rate and emphasis each part of a generated script should be heard. It shares
// no code with the package.
import big { Integer }
import speech { Engine }
import ./listener { Sound, Style }
import ./scripts { Node, Sayable }

pub type Model {
  pub readonly engine: Engine,
  // What should have been heard so far.
  pub readonly sounds: List<Sound> = [],
  // Whether a space or the start of a sentence follows that.
  is_spaced: Bool = false,
  // The size of request that each value needs, of those that may be too large.
  pub needed_sizes: List<Int> = [],
}

// How a script asks for a thing to be said, as far as the engine has the tags for its style.
pub data Asked { style: Style, is_in_sentence: Bool }

// `add` tells the model what one of the script's things sounds like.
pub fn of<T: Sayable>(nodes: [Node<T>], engine: Engine, add: fn(edit Model, T, Asked)) -> Model {
  var model = Model { engine }
  model.add_all(nodes, Enclosing {}, add)
  model
}

pub fn Model.say(edit self, text: Str, style: Style) {
  if text.is_empty() { return }

  @sounds.push(Sound { content: :text(text), style })
  @is_spaced = text.ends_with(" ")
}

// Punctuation or an "'s" that begins a text takes the style of what it touches.
pub fn Model.attach(edit self, text: Str, style: Style) {
  @say(text, if @is_spaced { style } else { @sounds.last()?.style else style })
}

// Neighboring pauses add up, in the style of the first.
pub fn Model.pause(edit self, ms: Int, style: Style) {
  if ms == 0 or not @engine.tags.has(:pause) { return }

  if edit @sounds.last() is some(last) and last.content is :break_ms(earlier) {
    last.content = :break_ms(earlier + ms)
  } else {
    @sounds.push(Sound { content: :break_ms(ms), style })
  }
}

fn Model.add_all<T: Sayable>(
  edit self,
  nodes: [Node<T>],
  around: Enclosing,
  add: fn(edit Model, T, Asked),
) {
  asked = Asked { style: around.style(@engine), is_in_sentence: around.is_in_sentence }
  for node in nodes {
    match node {
      :run(things) => {
        for thing in things { add(edit self, thing, asked) }
      }
      :pause(ms) => @pause(ms, asked.style)
      :sentence(inner) => {
        if not inner.all(is_nothing) { @is_spaced = true }
        @add_all(inner, Enclosing { ..around, is_in_sentence: true }, add)
      }
      :emphasis(level, inner) => @add_all(inner, Enclosing { ..around, emphasis: level.name }, add)
      :voice(name, inner) => @add_all(inner, Enclosing { ..around, voice: name.text }, add)
      :rate(speed, inner) =>
        @add_all(inner, Enclosing { ..around, speeds: around.speeds + [speed.percent()] }, add)
    }
  }
}

fn is_nothing<T: Sayable>(node: Node<T>) -> Bool {
  match node {
    :run(things) => things.all(thing => thing.piece() == :text(""))
    :pause(ms) => ms == 0
    :sentence(inner) | :emphasis(_, inner) | :voice(_, inner) | :rate(_, inner) =>
      inner.all(is_nothing)
  }
}

// What the nodes around a thing ask for.
data Enclosing {
  voice: Text? = none,
  speeds: List<Int> = [],
  emphasis: Text? = none,
  is_in_sentence: Bool = false,
}

fn Enclosing.style(self, engine: Engine) -> Style {
  var top = Integer.from_int(100), bottom = Integer.from_int(1)
  for speed in @speeds { (top, bottom) = (top.mul_int(speed), bottom.mul_int(100)) }

  // This goes up while the exact rate is at least half a percent higher.
  var percent = Int(engine.slowest_rate)
  while percent < engine.fastest_rate
      and top.mul_int(2).compare(bottom.mul_int(2 * percent + 1)) >= 0 {
    percent += 1
  }

  Style {
    voice: if engine.tags.has(:voice) { @voice } else { none },
    rate: if engine.tags.has(:rate) and percent != 100 { "{percent}%" } else { none },
    emphasis: if engine.tags.has(:emphasis) { @emphasis } else { none },
  }
}
