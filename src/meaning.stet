// Says what a script asks to be heard, and in which tags. These terms are only for claims, and are
// never compiled.
import ./engine { Engine }
import ./grammar { escaped }
import ./lexicon as lexicons { Lexicon }
import ./prose { Token }
import ./punctuation
import ./reading { Sound, Tags, words }
import ./script { Piece }
import ./style { Manner }
import ./values

// A sound that a script asks for. Punctuation or an "'s" that begins a text is attached to what it
// follows, and so may be in the tags of that. Nothing that's listed is, since it's said as a word.
pub spec data Asked { sound: Sound, is_attached: Bool }

// Whether these sounds have all that was asked, in order and in its tags, and no other words.
pub spec fn says(sounds: [Sound], script: [Piece], engine: Engine, lexicon: Lexicon) -> Bool {
  are_alike(words(sounds), of_pieces(script, Manner {}, engine, lexicon))
}

pub spec fn are_alike(sounds: [Sound], asked: [Asked]) -> Bool {
  sounds.size == asked.size and every at, sound in sounds {
    sound.byte == asked[at].sound.byte
      and (sound.tags == asked[at].sound.tags or asked[at].is_attached)
  }
}

pub spec fn of_pieces(
  pieces: [Piece],
  manner: Manner,
  engine: Engine,
  lexicon: Lexicon,
) -> List<Asked> {
  pieces.flat_map(piece => of_piece(piece, manner, engine, lexicon))
}

pub spec fn of_piece(
  piece: Piece,
  manner: Manner,
  engine: Engine,
  lexicon: Lexicon,
) -> List<Asked> {
  tags = manner.tags(engine)
  match piece {
    :text(text) => of_text(text, tags, engine, lexicon)
    :code(characters) => of_markup(values.code_markup(characters, engine), tags, false)
    :grouped_code(characters, size) => of_groups(
      values.grouped_code(characters, size, engine),
      tags,
    ) catch _ {
      []
    }
    :phone(text) => of_groups(values.phone(text, engine), tags) catch _ { [] }
    :number(n) => of_markup(values.number(n, 0, engine) catch _ { "" }, tags, false)
    :decimal(units, places) =>
      of_markup(values.number(units, places, engine) catch _ { "" }, tags, false)
    :money(currency, units, places) =>
      of_markup(values.money(currency, units, places, engine) catch _ { "" }, tags, false)
    :ordinal(n) => of_markup(values.ordinal(n, engine) catch _ { "" }, tags, false)
    :date(day) => of_markup(values.date(day, engine) catch _ { "" }, tags, false)
    :time(at) => of_markup(values.clock_time(at, engine) catch _ { "" }, tags, false)
    :pause(_) => []
    :sentence(inner) => of_pieces(inner, Manner { ..manner, is_in_sentence: true }, engine, lexicon)
    :emphasis(level, inner) =>
      of_pieces(inner, Manner { ..manner, emphasis: level }, engine, lexicon)
    :voice(name, inner) => of_pieces(inner, Manner { ..manner, voice: name }, engine, lexicon)
    :rate(percent, inner) =>
      of_pieces(inner, Manner { ..manner, rate: manner.rate.times(percent) }, engine, lexicon)
  }
}

pub spec fn of_text(text: Str, tags: Tags, engine: Engine, lexicon: Lexicon) -> List<Asked> {
  opaque

  if prose.has_nothing_visible(text) { return [] }
  of_tokens(prose.tokenize(text).0, tags, punctuation.clings(text), engine, lexicon)
}

pub spec fn of_tokens(
  tokens: [Token],
  tags: Tags,
  clings: Bool,
  engine: Engine,
  lexicon: Lexicon,
) -> List<Asked> {
  decreases tokens.size

  if tokens.size == 0 { return [] }
  is_attached = clings and may_attach(tokens, lexicon)
  of_markup(first_markup(tokens, engine, lexicon), tags, is_attached)
    + of_tokens(tokens[first_count(tokens, lexicon)..], tags, is_attached, engine, lexicon)
}

// These three are about the listed phrase that some tokens begin with, or else their first token.
pub spec fn may_attach(tokens: [Token], lexicon: Lexicon) -> Bool {
  require tokens.size > 0

  punctuation.may_cling(tokens[0]) and lexicons.longest_match(lexicon, tokens) is none
}

pub spec fn first_markup(tokens: [Token], engine: Engine, lexicon: Lexicon) -> List<u8> {
  require tokens.size > 0

  found = lexicons.longest_match(lexicon, tokens) else return escaped(tokens[0].text)
  found.markup(engine)
}

pub spec fn first_count(tokens: [Token], lexicon: Lexicon) -> Int {
  require tokens.size > 0
  claim 1 <= result <= tokens.size

  lexicons.longest_match(lexicon, tokens)?.token_count else 1
}

// The gaps between a value's groups have no words.
pub spec fn of_groups(groups: [[u8]], tags: Tags) -> List<Asked> {
  groups.flat_map(markup => of_markup(markup, tags, false))
}

pub spec fn of_markup(markup: [u8], tags: Tags, is_attached: Bool) -> List<Asked> {
  words(reading.heard_in(tags, markup)).map(sound => Asked { sound, is_attached })
}
