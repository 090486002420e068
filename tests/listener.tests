// What a listener hears when some requests are played in order.
import ./reader

// The attributes of the tags that are in force.
pub data Style { voice: Text?, rate: Text?, emphasis: Text? }

pub data Sound { content: Content, style: Style }

pub type Content = text(Text) | break_ms(Int)

// `divide` says what counts as one sound in a text.
pub fn heard(requests: [Text], divide: fn(Str) -> List<Text>) -> List<Sound> {
  divided(requests.flat_map(reader.leaves).map(sound_of), divide)
}

pub fn divided(sounds: [Sound], divide: fn(Str) -> List<Text>) -> List<Sound> {
  sounds.flat_map(sound => match sound.content {
    :text(text) => divide(text).map(part => Sound { content: :text(part), style: sound.style })
    :break_ms(_) => [sound]
  })
}

pub fn characters(text: Str) -> List<Text> {
  text.char_list().filter(c => not c.is_space()).map(c => "{c}")
}

pub fn words(text: Str) -> List<Text> { text.words().map(word => Text(word)) }

fn sound_of(leaf: reader.Leaf) -> Sound {
  style = Style {
    voice: leaf.attribute("voice", "name"),
    rate: leaf.attribute("prosody", "rate"),
    emphasis: leaf.attribute("emphasis", "level"),
  }

  length = leaf.attribute("break", "time") else return Sound { content: :text(leaf.text), style }
  ms = length.strip_suffix("ms")?.to_int() else panic("a break is in milliseconds")
  Sound { content: :break_ms(ms), style }
}
