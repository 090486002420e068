// Divides ordinary text into words, punctuation and the gaps between them.
import unicode
import ./chars

pub table Gap | text: Str {
  closed      | ""
  space       | " "
  blank_line  | "\n\n"
}

pub fn Gap.wider(self, other: Gap) -> Gap {
  if Int(other) > Int(self) { other } else { self }
}

// A word, a punctuation mark or an "'s" with no word to join, and the gap before it.
// `onward` is the text from the token to the end.
pub data Token { gap: Gap, text: Str, onward: Str = "" }

pub fn Token.is_possessive(self) -> Bool {
  starts_with(@text, chars.is_apostrophe) and without_invisible(@text) is "'s" | "’s"
}

// Returns the gap up to a later token of the same text, if only spaces and invisible characters lie
// between the two.
pub fn Token.gap_to(self, later: Token) -> Gap {
  gap_of(without_invisible(@onward[@text.size..@onward.size - later.onward.size]))
}

// Returns the tokens of a text, and the gap after the last one. Invisible characters have no say in
// where a word ends.
pub fn tokenize(text: Str) -> (List<Token>, Gap) {
  claim every token in result.0 { token.text.size > 0 }
  claim audible_in(result.0) == audible(text)

  visible = without_invisible(text)
  var tokens = List<Token>(), rest = text, visible_at = 0
  loop {
    invariant audible_in(tokens) + audible(rest) == audible(text)

    (blank, after_blank) = unicode.split_prefix_where(rest, chars.makes_gap)
    prove audible(after_blank) == audible(rest)
    if after_blank.is_empty() { return (tokens, gap_of(blank)) }

    visible_at += blank.size
    (token, visible_size) = first_token(after_blank, visible[visible_at..])
    visible_at += visible_size
    prove after_blank == token + after_blank[token.size..]
    proof audible_join(token, after_blank[token.size..])
    tokens.push(Token { gap: gap_of(blank), text: token, onward: after_blank })
    rest = after_blank[token.size..]
  }
}

// Returns a text's first token, and how much that takes up of `visible`, which is the text without
// its invisible characters. Those that touch a word are part of it, and so are those that modify a
// character, as an emoji's selector does. Any others make a token of their own.
fn first_token(text: Str, visible: Str) -> (Str, Int) {
  from text
  claim text.starts_with(result.0) and (result.0.size > 0 or text.size == 0)

  if visible.size == text.size {
    token = first_visible_token(text)
    return (token, token.size)
  }

  var (leading, rest) = unicode.split_prefix_where(text, chars.is_invisible)
  is_word = starts_with(rest, chars.is_word_part)
  if not leading.is_empty() and not is_word { return (leading, 0) }

  size = first_visible_token(visible).size
  var taken = 0
  loop {
    c = rest.next_char() else panic("all that's visible is in the text")
    if not chars.is_invisible(c) { taken += c.utf8_size() }
    if taken == size { break }
  }

  whole = text[..text.size - unicode.split_prefix_where(rest, chars.is_invisible).1.size]
  if is_word { return (whole, size) }
  (text[..max(text.size - rest.size, unicode.first_graphemes(whole, 1).size)], size)
}

// Returns the first token of a text that has no invisible characters.
fn first_visible_token(text: Str) -> Str {
  claim text.starts_with(result) and (result.size > 0 or text.size == 0)

  var rest = text
  first = rest.next_char() else return text
  if first.is_space() {
    // A no-break space takes no accent, just as a space takes none.
    text[..text.size - rest.size]
  } else if chars.is_unspaced_sign(first) {
    // It ends the word before it, so a number after it doesn't join it.
    unicode.split_prefix_where(text, chars.is_modifier).0
  } else {
    first_word(text) else unicode.first_graphemes(text, 1)
  }
}

// Returns the word or the possessive that a text begins with.
fn first_word(text: Str) -> Str? {
  claim if result is some(found) { text.starts_with(found) and found.size > 0 }

  var (word, rest) = unicode.split_prefix_where(text, chars.is_word_part)
  if word.is_empty() { rest = try after_possessive(text) }

  while after_joiner(word, rest) is some(joined) {
    (word, rest) = unicode.split_prefix_where(joined, chars.is_word_part)
  }

  text[..text.size - rest.size]
}

// Skips the "'s" of "Inc.'s", but not the start of a quotation such as 'so' or 's'.
fn after_possessive(text: Str) -> Str? {
  rest = try (text.strip_prefix("'s") else text.strip_prefix("’s"))
  if starts_with(rest, c => chars.is_word_part(c) or chars.is_apostrophe(c)) { none } else { rest }
}

// Skips a mark that's inside a word, as in "can't", "nginx.conf", "1,000" and "3:05".
fn after_joiner(before: Str, text: Str) -> Str? {
  var rest = text
  mark = try rest.next_char()
  var ahead = unicode.split_prefix_where(rest, chars.is_modifier).1
  next = try ahead.next_char()

  var behind = before
  joins = match mark {
    '.' | '．' | '\'' | '’' => true
    ',' | '，' | ':' | '：' =>
      behind.next_back() is some(last) and unicode.is_digit(last) and unicode.is_digit(next)
    else => false
  }

  if joins and chars.is_word_part(next) { rest } else { none }
}

pub fn starts_with(text: Str, matches: fn(Char) -> Bool) -> Bool {
  var rest = text
  rest.next_char() is some(c) and matches(c)
}

// Whether a text has only spaces, no-break ones included, and invisible characters.
pub fn has_nothing_visible(text: Str) -> Bool {
  claim if result {
    every c in utf8_chars(text) {
      is_silent(c) or c is 0xa0 | 0x2007 | 0x202f or unicode.is_default_ignorable_spec(c)
    }
  }

  for c in text.chars {
    if not chars.makes_gap(c) and not chars.is_no_break_or_invisible(c) { return false }
  }

  true
}

pub fn has_letter_or_digit(text: Str) -> Bool {
  for c in text.chars {
    if chars.is_visible_letter_or_digit(c) { return true }
  }

  false
}

pub fn without_invisible(text: Str) -> Text {
  if text.is_ascii() { return text }

  var visible = ""
  for c in text.chars {
    if not chars.is_invisible(c) { visible.push_char(c) }
  }

  visible
}

// One line break is only a space, because text is often wrapped in the middle of a sentence.
pub fn gap_of(blank: Str) -> Gap {
  if blank.is_empty() { return :closed }
  if blank.count("\n") >= 2 or blank.contains("\u{2029}") { :blank_line } else { :space }
}

// The claims above are written in these terms, which are never compiled.

// Returns a text's code points, apart from whitespace and those that XML forbids.
spec fn audible(text: [u8]) -> List<Int> { utf8_chars(text).filter(c => not is_silent(c)) }

spec fn audible_in(tokens: [Token]) -> List<Int> { tokens.flat_map(token => audible(token.text)) }

spec fn is_silent(c: Int) -> Bool {
  c <= 0x20
    or c is 0x85 | 0x1680 | 0x2000..=0x2006 | 0x2008..=0x200a | 0x2028 | 0x2029 | 0x205f | 0x3000
    or c is 0xfffe | 0xffff
}

proof fn audible_join(a: Str, b: [u8]) { claim audible(a.bytes + b) == audible(a) + audible(b) }
