// Describes what a speech engine can do.
import ./grammar
import ./rate { Percent }
import ./xml { Element }

// The tags that an engine may accept besides <speak>.
pub type Tag =
  | sentence  // <s>
  | voice     // <voice name>
  | rate      // <prosody rate>
  | emphasis  // <emphasis level>
  | pause     // <break time>
  | alias     // <sub alias>
  | phoneme   // <phoneme alphabet="ipa">
  | code      // <say-as interpret-as="characters">
  | number    // <say-as interpret-as="cardinal">
  | ordinal   // <say-as interpret-as="ordinal">
  | date      // <say-as interpret-as="date">
  | time      // <say-as interpret-as="time">
  | money     // <say-as interpret-as="currency">
  | phone     // <say-as interpret-as="telephone">

pub data Engine {
  tags: List<Tag>,
  // The size of the largest request, in bytes of UTF-8, with all of its tags.
  max_bytes: Size,
  // A BCP 47 tag.
  language: Text = "en-US",
  // A rate outside this range is spoken at the nearer end of it.
  slowest_rate: Percent = 20,
  fastest_rate: Percent = 200,
  // A pause that's longer than this is written as several breaks.
  longest_break: Duration = 10s,
  // Some engines want a plain <speak>, without the attributes that the standard requires.
  has_bare_root: Bool = false,
  // The length of the gap between two groups of a code or a phone number.
  group_gap: Duration = 300ms,
  // A smaller size for the first request, so that a listener waits less. It's counted as
  // `max_bytes` is. The first request runs over it to the end of the first word or value, but only
  // if that fits in `max_bytes`.
  opening_bytes: Size? = none,
}
  where slowest_rate <= 100 <= fastest_rate
    and longest_break >= 1ms
    and group_gap >= 1ms
    and opening_bytes != 0

pub fn Engine.accepts(self, tag: Tag) -> Bool { @tags.has(tag) }

// Returns the element that encloses each request.
pub fn root(engine: Engine) -> Element {
  claim if grammar.is_writable(engine.language) { succeeds }

  // The standard root is 85 bytes and its language. `Style.elements` says why 100 will do.
  claim if succeeds { result.size() <= 100 + grammar.escaped(engine.language).size }

  if engine.has_bare_root { return Element("speak") }

  namespace = "http://www.w3.org/2001/10/synthesis"
  Element("speak", [("version", "1.1"), ("xmlns", namespace), ("xml:lang", engine.language)])
}
