// Builds SSML, the XML that speech engines read, from typed pieces.

pub module

import ./src/composer
import ./src/engine as engines
import ./src/problem
import ./src/script as scripts

pub type Engine = engines.Engine
pub type Piece = scripts.Piece
pub type Problem = problem.Problem

// Returns the requests that speak a script, in the order to play them. A script with nothing in it
// needs none.
pub fn render(script: [Piece], engine: Engine) -> List<Text> fails Problem {
  body = composer.compose(script)
  root = engines.root(engine)
  if body.is_empty() { [] } else { ["{root.start_tag}{body}{root.end_tag}"] }
}
