// Divides ordinary text into words, punctuation and the gaps between them.
import unicode
import extra/ucd/breaks
import ./xml

pub table Gap | text: Str {
  closed      | ""
  space       | " "
  blank_line  | "\n\n"
}

pub fn Gap.wider(self, other: Gap) -> Gap {
  if Int(other) > Int(self) { other } else { self }
}

// A word or a punctuation mark, and the gap before it.
pub data Token { gap: Gap, text: Str }

// Returns the tokens of a text, and the gap after the last one.
pub fn tokenize(text: Str) -> (List<Token>, Gap) {
  var tokens = List<Token>(), rest = text
  loop {
    (blank, after_blank) = unicode.split_prefix_where(rest, is_blank)
    var gap = gap_of(blank)
    if after_blank.is_empty() { return (tokens, gap) }

    (run, after_run) = unicode.split_prefix_where(after_blank, c => not is_blank(c))
    for word in breaks.split_word_bounds(run) {
      tokens.push(Token { gap, text: word })
      gap = :closed
    }

    rest = after_run
  }
}

// A no-break space is kept, since it's there to hold two words together. A stray control character
// has no sound, so it counts as a space and doesn't cost the listener a whole article.
pub fn is_blank(c: Char) -> Bool {
  (c.is_space() and c is not '\u{a0}' | '\u{2007}' | '\u{202f}') or xml.is_forbidden(c)
}

// One line break is only a space, because text is often wrapped in the middle of a sentence.
fn gap_of(blank: Str) -> Gap {
  if blank.is_empty() { return :closed }
  if blank.count("\n") >= 2 or blank.contains("\u{2029}") { :blank_line } else { :space }
}
