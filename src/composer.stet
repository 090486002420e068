// Turns a script's pieces into markup.
import ./prose { Gap }
import ./script { Piece }
import ./xml

type Composer {
  body: Text = "",
  // The gap that goes before whatever is said next.
  gap: Gap = :closed,
}

pub fn compose(script: [Piece]) -> Text {
  var composer = Composer {}
  for piece in script {
    match piece {
      :text(text) => composer.add_text(text)
    }
  }

  composer.body
}

fn Composer.add_text(edit self, text: Str) {
  if not prose.clings(text) { @widen_gap(:space) }

  (tokens, last_gap) = prose.tokenize(text)
  for token in tokens {
    @widen_gap(token.gap)
    if not @body.is_empty() { @body.add(@gap.text) }
    @body.add(xml.escape(token.text))
    @gap = :closed
  }

  @widen_gap(last_gap)
}

fn Composer.widen_gap(edit self, gap: Gap) { @gap = @gap.wider(gap) }
