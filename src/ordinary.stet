// Describes some scripts that are never refused, however long they are. Many others are accepted
// too. These terms are only for claims, and are never compiled.
import ./engine { Engine }
import ./grammar
import ./lexicon as lexicons { Lexicon }
import ./pauses
import ./prose { Token }
import ./script { Piece }
import ./values

pub spec fn is_ordinary(script: [Piece], engine: Engine, lexicon: Lexicon) -> Bool {
  is_ordinary_engine(engine)
    and are_ordinary(script, engine, lexicon)
    and fits_one_break(pause_micros(script), engine)
}

pub spec fn is_ordinary_engine(engine: Engine) -> Bool {
  engine.max_bytes >= 1000 and is_ordinary_word(engine.language, engine)
}

pub spec fn is_short(markup: [u8], engine: Engine) -> Bool { markup.size * 4 <= engine.max_bytes }

// Whether a value's groups are short all together, with their gaps.
pub spec fn are_short(groups: [[u8]], engine: Engine) -> Bool {
  is_short(groups.join(pauses.gap_markup(engine)), engine)
}

pub spec fn is_ordinary_word(word: [u8], engine: Engine) -> Bool {
  grammar.is_writable(word) and is_short(grammar.escaped(word), engine)
}

pub spec fn are_ordinary(pieces: [Piece], engine: Engine, lexicon: Lexicon) -> Bool {
  every piece in pieces { is_ordinary_piece(piece, engine, lexicon) }
}

pub spec fn is_ordinary_piece(piece: Piece, engine: Engine, lexicon: Lexicon) -> Bool {
  match piece {
    :text(text) => is_ordinary_text(text, engine, lexicon)
    :code(characters) => values.is_plain_code(characters, engine)
      and is_short(values.code_markup(characters, engine), engine)
    :grouped_code(characters, size) => are_short(
      values.grouped_code(characters, size, engine),
      engine,
    ) catch _ {
      false
    }
    :phone(text) => are_short(values.phone(text, engine), engine) catch _ { false }
    :number(n) => is_short(values.number(n, 0, engine), engine) catch _ { false }
    :decimal(units, places) => is_short(values.number(units, places, engine), engine) catch _ {
      false
    }
    :money(currency, units, places) => is_short(
      values.money(currency, units, places, engine),
      engine,
    ) catch _ {
      false
    }
    :ordinal(n) => is_short(values.ordinal(n, engine), engine) catch _ { false }
    :date(day) => is_short(values.date(day, engine), engine) catch _ { false }
    :time(at) => is_short(values.clock_time(at, engine), engine) catch _ { false }
    :pause(_) => true
    :voice(name, inner) => not name.is_blank()
      and is_ordinary_word(name, engine)
      and are_ordinary(inner, engine, lexicon)
    :sentence(inner) | :emphasis(_, inner) | :rate(_, inner) => are_ordinary(inner, engine, lexicon)
  }
}

pub spec fn is_ordinary_text(text: Str, engine: Engine, lexicon: Lexicon) -> Bool {
  opaque

  (tokens, _) = prose.tokenize(text)
  every at in 0..tokens.size { has_ordinary_start(tokens[at..], engine, lexicon) }
}

pub spec fn has_ordinary_start(tokens: [Token], engine: Engine, lexicon: Lexicon) -> Bool {
  require tokens.size > 0

  found =
    lexicons.longest_match(lexicon, tokens) else return is_ordinary_word(tokens[0].text, engine)
  is_ordinary_match(found, engine)
}

pub spec fn is_ordinary_match(found: lexicons.Match, engine: Engine) -> Bool {
  found.is_writable() and is_short(found.markup(engine), engine)
}

pub spec fn fits_one_break(micros: Int, engine: Engine) -> Bool {
  not engine.tags.has(:pause) or micros <= engine.longest_break.ms() * 1000
}

// Returns the length of all the pauses together.
pub spec fn pause_micros(pieces: [Piece]) -> Int {
  claim result >= 0

  pieces.sum(piece => pause_micros_of(piece))
}

pub spec fn pause_micros_of(piece: Piece) -> Int {
  claim result >= 0

  match piece {
    :pause(length) => length.micros()
    :sentence(inner) | :emphasis(_, inner) | :voice(_, inner) | :rate(_, inner) =>
      pause_micros(inner)
    else => 0
  }
}
