// The pieces that a script is made of.
import ./rate { Percent }

pub type Piece =
  // Ordinary words and punctuation.
  | text(Text)
  | emphasis(Emphasis, List<Piece>)
  // Pieces in the voice with this name.
  | voice(Text, List<Piece>)
  // Pieces at a percentage of the rate around them.
  | rate(Percent, List<Piece>)

pub type Emphasis = reduced | moderate | strong
