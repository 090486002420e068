// The pieces that a script is made of.
import time { Date, TimeOfDay }
import ./pauses { PauseLength }
import ./rate { Percent }

pub type Piece =
  // Ordinary words and punctuation.
  | text(Text)
  // Spoken character by character.
  | code(Text)
  // A code that's spoken in groups of at most this size. A space or a dash only ends a group.
  | grouped_code(Text, GroupSize)
  // Spoken digit by digit, in the groups that it's written in. Those of a long run are guessed.
  | phone(Text)
  // Spoken as a quantity.
  | number(Int)
  // A quantity with this many decimal places, so that `:decimal(1250, 2)` is 12.50.
  | decimal(Int, Places)
  // An amount of the currency with this code, so that `:money("USD", 1250, 2)` is $12.50.
  | money(Text, Int, Places)
  | ordinal(u64)
  | date(Date)
  // Spoken to the second, or to the minute if its seconds are 0.
  | time(TimeOfDay)
  | pause(PauseLength)
  // Pieces that make a sentence, whether or not they end with a period.
  | sentence(List<Piece>)
  | emphasis(Emphasis, List<Piece>)
  // Pieces in the voice with this name.
  | voice(Text, List<Piece>)
  // Pieces at a percentage of the rate around them.
  | rate(Percent, List<Piece>)

pub type Emphasis = reduced | moderate | strong

pub type GroupSize = Int where it >= 1

// As many places as a Decimal can have.
pub type Places = Int where 0 <= it <= 18
