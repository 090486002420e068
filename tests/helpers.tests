import speech { Engine, Lexicon, Piece, Tag }

pub const roomy = Engine { tags: Tag.all, max_bytes: 10_000, has_bare_root: true }

pub fn accepting(tags: [Tag]) -> Engine { Engine { ..roomy, tags } }

// Returns an engine that takes this many bytes inside <speak>.
pub fn with_room(room: Size) -> Engine {
  Engine { ..roomy, max_bytes: room + "<speak></speak>".size }
}

// Returns each request without its <speak> element.
pub fn bodies(
  script: [Piece],
  engine: Engine = roomy,
  lexicon: Lexicon = Lexicon.empty(),
) -> List<Text> {
  speech.render(script, engine, lexicon).map(request => {
    rest = request.strip_prefix("<speak>") else panic("a request starts with its root")
    Text(rest.strip_suffix("</speak>") else panic("a request ends with its root"))
  })
}

// Returns an engine with no tags. Its root takes 15 bytes of each size.
pub fn limited(max_bytes: Size, opening_bytes: Size? = none) -> Engine {
  Engine { ..roomy, tags: [], max_bytes, opening_bytes }
}
