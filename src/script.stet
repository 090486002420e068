// The pieces that a script is made of.

pub type Piece = | text(Text)
