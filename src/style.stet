// The voice, sentence, rate and emphasis that are in force at a point in a script.
import ./engine { Engine }
import ./rate { Rate }
import ./script { Emphasis }
import ./xml { Element }

pub data Style {
  voice: Text? = none,
  sentence_number: Int? = none,
  rate: Frozen<Rate> = Frozen.of(Rate.normal()),
  emphasis: Emphasis? = none,
}

// Returns the elements that give this style, outermost first, without those that the engine lacks.
// However the script nests them, they come in this order, which SSML allows.
pub fn Style.elements(self, engine: Engine) -> List<Element> {
  var elements = List<Element>()
  if engine.accepts(:voice) and @voice is some(name) {
    elements.push(Element("voice", [("name", name)]))
  }

  if engine.accepts(:sentence) and @sentence_number is some(serial) {
    elements.push(Element { ..Element("s"), serial })
  }

  percent = @rate.nearest(engine.slowest_rate, engine.fastest_rate)
  if engine.accepts(:rate) and percent != 100 {
    elements.push(Element("prosody", [("rate", "{percent}%")]))
  }

  if engine.accepts(:emphasis) and @emphasis is some(level) {
    elements.push(Element("emphasis", [("level", level.name)]))
  }

  elements
}
