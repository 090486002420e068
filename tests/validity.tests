// Checks that a request is well-formed, fits, and has only the tags that its engine accepts.
import speech { Engine, Lexicon, Piece, Pronunciation, Tag }
import ./helpers { limited, no_limit }
import ./reader

// Returns what an engine has to accept for an element, or none if no request should have it.
fn tag_for(element: reader.Tag) -> Tag? {
  match (element.name[..], element.attributes.get("interpret-as") else "") {
    ("s", _) => :sentence
    ("voice", _) => :voice
    ("prosody", _) => :rate
    ("emphasis", _) => :emphasis
    ("break", _) => :pause
    ("sub", _) => :alias
    ("phoneme", _) => :phoneme
    ("say-as", "characters") => :code
    ("say-as", "cardinal") => :number
    ("say-as", "ordinal") => :ordinal
    ("say-as", "date") => :date
    ("say-as", "time") => :time
    ("say-as", "currency") => :money
    ("say-as", "telephone") => :phone
    else => none
  }
}

pub fn expect_valid(request: Str, engine: Engine) {
  expect request.size <= engine.max_bytes
  for leaf in reader.leaves(request) {
    expect Set.of(leaf.path.map(element => element.name)).size == leaf.path.size
    for element in leaf.path[1..] {
      expect tag_for(element) is some(tag) and engine.tags.has(tag)
    }
  }
}

test "any script at all is refused or gives valid requests" (script: List<Piece>, engine: Engine) {
  // The limit is kept to what a machine could hold, since a pause of centuries fills any request.
  real = Engine {
    ..engine,
    max_bytes: each(engine.max_bytes % 400, 100_000),
    language: each(engine.language, "en"),
  }

  requests = speech.render(script, real) catch _ { return }
  for request in requests { expect_valid(request, real) }
}

test "any listed word gives valid requests" (entry: Pronunciation, tags: List<Tag>) {
  lexicon = Lexicon([entry]) catch :blank_pronunciation(_) { return }
  script: List<Piece> = [:text("go {entry.written}{each("", "'s")}")]
  engine = limited(no_limit, tags)
  requests = speech.render(script, engine, lexicon) catch :bad_character(c) {
    expect "{entry.spoken}{entry.ipa else ""}".contains("{c}")
    return
  }

  for request in requests { expect_valid(request, engine) }
}
