// Turns a script's pieces into a draft.
import unicode
import ./draft { Draft }
import ./engine as engines { Engine }
import ./prose { Gap }
import ./script { Piece }
import ./splitter { Seam }
import ./xml

type Composer {
  engine: read Engine,
  draft: Draft,
  // The gap that goes before whatever is said next.
  gap: Gap = :closed,
}

pub fn compose(script: [Piece], engine: Engine) -> Draft {
  var composer = Composer { engine, draft: Draft(engines.root(engine)) }
  for piece in script {
    match piece {
      :text(text) => composer.add_text(text)
    }
  }

  take composer.draft
}

fn Composer.add_text(edit self, text: Str) {
  if not prose.clings(text) { @widen_gap(:space) }

  room = @engine.max_bytes - @draft.overhead()
  (tokens, last_gap) = prose.tokenize(text)
  for token in tokens {
    @widen_gap(token.gap)
    @add_word(token.text, room)
  }

  @widen_gap(last_gap)
}

// A word is only split if it's too large for any request, and then between its characters.
fn Composer.add_word(edit self, word: Str, room: Int) {
  markup = xml.escape(word)
  if markup.size <= room { return @say(markup) }

  for at, character in unicode.graphemes(word).list() {
    if at == 0 {
      @say(xml.escape(character))
    } else {
      @draft.add(:closed, :inside_word, xml.escape(character))
    }
  }
}

fn Composer.say(edit self, markup: Str) {
  seam: Seam = if @gap == :closed { :touching } else { :word }
  @draft.add(@gap, seam, markup)
  @gap = :closed
}

fn Composer.widen_gap(edit self, gap: Gap) { @gap = @gap.wider(gap) }
