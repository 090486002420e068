// Turns a script's pieces into a draft.
import unicode
import ./draft { Draft }
import ./engine as engines { Engine }
import ./prose { Gap, Token }
import ./punctuation { Ending }
import ./script { Piece }
import ./xml

type Composer {
  engine: read Engine,
  draft: Draft,
  // The gap that goes before whatever is said next.
  gap: Gap = :closed,
  ending: Ending = :word,
}

pub fn compose(script: [Piece], engine: Engine) -> Draft {
  var composer = Composer { engine, draft: Draft(engines.root(engine)) }
  for piece in script {
    match piece {
      :text(text) => composer.add_text(text)
    }
  }

  take composer.draft
}

fn Composer.add_text(edit self, text: Str) {
  if not punctuation.clings(text) { @widen_gap(:space) }

  room = @engine.max_bytes - @draft.overhead()
  (tokens, last_gap) = prose.tokenize(text)
  for token in tokens {
    @widen_gap(token.gap)
    @add_word(token.text, room)
  }

  @widen_gap(last_gap)
}

// A word is only split if it's too large for any request, and then between its characters.
fn Composer.add_word(edit self, word: Str, room: Int) {
  token = Token { gap: @gap, text: word }
  markup = xml.escape(word)
  if markup.size <= room {
    @say(word, markup)
  } else {
    var characters = unicode.graphemes(word)
    @say(word, xml.escape(characters.next() else panic("a word isn't empty")))
    while characters.next() is some(character) {
      @draft.add(:closed, :inside_word, xml.escape(character))
    }
  }

  @ending = @ending.after(token)
}

// Adds the markup for something that's written as `written`.
fn Composer.say(edit self, written: Str, markup: Str) {
  @draft.add(@gap, @ending.seam_before(Token { gap: @gap, text: written }), markup)
  @gap = :closed
}

fn Composer.widen_gap(edit self, gap: Gap) { @gap = @gap.wider(gap) }
