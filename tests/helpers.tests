import speech { Engine, Lexicon, Piece, Pronunciation, Tag, TooLarge }
import unicode

pub const roomy = Engine { tags: Tag.all, max_bytes: 10_000, has_bare_root: true }

pub fn accepting(tags: [Tag]) -> Engine { Engine { ..roomy, tags } }

pub fn all_but(tags: [Tag]) -> List<Tag> { Tag.all.filter(tag => not tags.has(tag)) }

// Returns an engine with a bare root and this size limit. `opening` is its opening size.
pub fn limited(max_bytes: Size, tags: [Tag] = [], opening: Size? = none) -> Engine {
  Engine { ..roomy, tags, max_bytes, opening_bytes: opening }
}

// The same, for a limit that's given as the room inside <speak>.
pub fn with_room(room: Size, tags: [Tag] = []) -> Engine { limited(with_root(room), tags) }

// A size limit that no test's request comes near.
pub const no_limit = 1 << 40

// Returns the size of a request that has this many bytes inside its bare root.
pub fn with_root(body_bytes: Size) -> Size { body_bytes + "<speak></speak>".size }

// Returns each request without its <speak> element.
pub fn bodies(
  script: [Piece],
  engine: Engine = roomy,
  lexicon: Lexicon = Lexicon.empty(),
) -> List<Text> {
  speech.render(script, engine, lexicon).map(request => {
    rest = request.strip_prefix("<speak>") else panic("a request starts with its root")
    Text(rest.strip_suffix("</speak>") else panic("a request ends with its root"))
  })
}

// Returns those bodies as one text, with "|" between them, from a roomy engine with these tags.
pub fn said(script: [Piece], listed: [Pronunciation] = [], tags: [Tag] = []) -> Text {
  bodies(script, accepting(tags), Lexicon(listed)).join("|")
}

// Returns the sizes that a script is refused with, or none if it's accepted.
pub fn too_large(script: [Piece], engine: Engine, lexicon: Lexicon = Lexicon.empty()) -> TooLarge? {
  _ = speech.render(script, engine, lexicon) catch :too_large(size) { return size }
  none
}

pub fn sentence(text: Str) -> Piece { :sentence([:text(text)]) }

// Returns each character that has a Unicode property or category, in order.
pub fn having(property: Str) -> List<Char> {
  ranges = unicode.property_ranges(property) else panic("Unicode has this property")
  var found = List<Char>()
  for range in ranges.chunks(2) {
    for code in range[0]..=range[1] {
      found.push(Char.of(u32(code)) else panic("it's a character"))
    }
  }

  found
}
