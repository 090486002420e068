// Builds SSML, the XML that speech engines read, from typed pieces.

pub module

import ./src/composer
import ./src/engine as engines
import ./src/lexicon as lexicons
import ./src/meaning
import ./src/ordinary
import ./src/pauses
import ./src/problem
import ./src/rate
import ./src/reading
import ./src/script as scripts

pub type Emphasis = scripts.Emphasis
pub type Engine = engines.Engine
pub type GroupSize = scripts.GroupSize
pub type Lexicon = lexicons.Lexicon
pub type PauseLength = pauses.PauseLength
pub type Percent = rate.Percent
pub type Piece = scripts.Piece
pub type Places = scripts.Places
pub type Problem = problem.Problem
pub type Pronunciation = lexicons.Pronunciation
pub type Tag = engines.Tag
pub type TooLarge = problem.TooLarge

// Returns the requests that speak a script, in the order to play them. A script with nothing in it
// needs none.
pub fn render(script: [Piece], engine: Engine, lexicon: Lexicon = Lexicon.empty()) -> List<Text>
    fails Problem {
  claim if succeeds {
    every request in result { request.size <= engine.max_bytes }
  }

  claim if succeeds {
    every request in result { reading.is_well_formed(request) }
  }

  // No word is lost, repeated or moved, and each has its voice and rate in whichever request it is.
  claim if succeeds {
    meaning.says(reading.played(result), script, engine, lexicon)
  }

  // Each request is a run of whole units, and ends at the best place that fits. The opening size
  // only moves those ends, and is never a reason to refuse.
  claim if composer.compose(script, engine, lexicon) returns draft {
    if succeeds {
      draft.is_best_divided_into(result, engine.max_bytes, engine.opening_bytes)
    } else {
      not draft.each_unit_fits(engine.max_bytes)
    }
  }

  // Refusing every script would satisfy the claims above, but not this one.
  claim if ordinary.is_ordinary(script, engine, lexicon) { succeeds }

  composer.compose(script, engine, lexicon).requests(engine.max_bytes, engine.opening_bytes)
}

// Returns the piece that speaks a Decimal as a quantity, with all of its places.
pub fn decimal<D: Decimal>(value: D) -> Piece { :decimal(value.units, D.places) }

// Returns the piece that speaks a Decimal as an amount of the currency with this code.
pub fn money<D: Decimal>(currency: Str, amount: D) -> Piece {
  :money(currency, amount.units, D.places)
}
