// The voice, sentence, rate and emphasis that are in force at a point in a script.
import ./engine { Engine }
import ./grammar
import ./rate { Fraction, Rate }
import ./reading { Tags }
import ./script { Emphasis }
import ./xml { Element }

pub data Style {
  voice: Text? = none,
  sentence_number: Int? = none,
  rate: Frozen<Rate> = Frozen.of(Rate.normal()),
  emphasis: Emphasis? = none,
}

pub fn Style.is_in_sentence(self) -> Bool { @sentence_number is not none }

// Returns the elements that give this style, outermost first, without those that the engine lacks.
// However the script nests them, they come in this order, which SSML allows.
pub fn Style.elements(self, engine: Engine) -> List<Element> {
  claim if succeeds {
    xml.are_valid(result) and xml.tags_of(result) == @manner().tags(engine)
  }

  claim if grammar.is_writable(@voice else "") { succeeds }

  // The four elements are at most 115 bytes and the voice's name. The proof that an ordinary script
  // fits only needs 150, which with the root's 100 is a quarter of its least limit, 1000 bytes. The
  // language, the name and what's said get a quarter each.
  claim if succeeds {
    xml.size_of(result) <= 150 + grammar.escaped(@voice else "").size
  }

  var elements = List<Element>()
  if engine.accepts(:voice) and @voice is some(name) {
    elements.push(Element("voice", [("name", name)]))
  }

  spec var tags = @manner().voice_tag(engine)
  prove xml.tags_of(elements) == tags
  if engine.accepts(:sentence) and @sentence_number is some(serial) {
    elements.push(Element { ..Element("s"), serial })
  }

  spec tags = tags + @manner().sentence_tag(engine)
  prove xml.tags_of(elements) == tags
  percent = @rate.nearest(engine.slowest_rate, engine.fastest_rate)
  if engine.accepts(:rate) and percent != 100 {
    elements.push(Element("prosody", [("rate", "{percent}%")]))
  }

  spec tags = tags + @manner().rate_tag(engine)
  prove xml.tags_of(elements) == tags by { grammar.needs_no_escaping("{percent}%") }
  if engine.accepts(:emphasis) and @emphasis is some(level) {
    proof grammar.needs_no_escaping(level.name)
    elements.push(Element("emphasis", [("level", level.name)]))
  }

  prove xml.tags_of(elements) == tags + @manner().emphasis_tag(engine)
  elements
}

// A style as claims describe it. It's never compiled.
pub spec data Manner {
  voice: Text? = none,
  is_in_sentence: Bool = false,
  rate: Fraction = Fraction {},
  emphasis: Emphasis? = none,
}

pub spec fn Style.manner(self) -> Manner {
  Manner {
    voice: @voice,
    is_in_sentence: @sentence_number is not none,
    rate: @rate.exact(),
    emphasis: @emphasis,
  }
}

// Returns the start tags that have to be open around whatever is said in this manner.
pub spec fn Manner.tags(self, engine: Engine) -> Tags {
  opaque

  @voice_tag(engine) + @sentence_tag(engine) + @rate_tag(engine) + @emphasis_tag(engine)
}

// Each of these returns one tag, or none.
spec fn Manner.voice_tag(self, engine: Engine) -> Tags {
  name = @voice else return []
  if engine.tags.has(:voice) { [`<voice name="` + grammar.escaped(name) + `">`] } else { [] }
}

spec fn Manner.sentence_tag(self, engine: Engine) -> Tags {
  if engine.tags.has(:sentence) and @is_in_sentence { ["<s>"] } else { [] }
}

spec fn Manner.rate_tag(self, engine: Engine) -> Tags {
  percent = @rate.nearest(engine.slowest_rate, engine.fastest_rate)
  if not engine.tags.has(:rate) or percent == 100 { return [] }
  [`<prosody rate="` + signed_decimal(percent) + `%">`]
}

spec fn Manner.emphasis_tag(self, engine: Engine) -> Tags {
  level = @emphasis else return []
  if engine.tags.has(:emphasis) { [`<emphasis level="` + level.name + `">`] } else { [] }
}
