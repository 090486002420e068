// The kinds of character that the package tells apart.
import unicode
import ./xml

// Spaces, and characters that aren't seen by themselves.

// Whether a character makes a gap between words. A no-break space doesn't, since it's there to hold
// two words together. A stray control character does, so that it doesn't cost the listener a whole
// article.
pub fn makes_gap(c: Char) -> Bool {
  (c.is_space() and not is_no_break_space(c)) or xml.is_forbidden(c)
}

fn is_no_break_space(c: Char) -> Bool { c is '\u{a0}' | '\u{2007}' | '\u{202f}' }

// Such as a byte order mark, a soft hyphen or a direction mark.
pub fn is_invisible(c: Char) -> Bool { unicode.is_default_ignorable(c) }

// Whether a character only affects its neighbors, as an accent or a joiner does.
pub fn is_modifier(c: Char) -> Bool {
  unicode.category(c) is :nonspacing_mark | :spacing_mark | :enclosing_mark | :format
}

pub fn is_no_break_or_invisible(c: Char) -> Bool { is_no_break_space(c) or is_invisible(c) }

// The characters on each side of one of these still touch.
pub fn is_modifier_or_invisible(c: Char) -> Bool { is_modifier(c) or is_invisible(c) }

// The characters of words.

pub fn is_word_part(c: Char) -> Bool {
  if unicode.is_letter(c) { return not is_written_without_spaces(c) }
  unicode.is_digit(c) or c == '_' or is_modifier(c)
}

// It would take a dictionary to find the words of these scripts, so each character counts as one,
// apart from their digits.
pub fn is_written_without_spaces(c: Char) -> Bool {
  c == 'ー' or unicode.script(c) is :han | :hiragana | :katakana | :thai | :lao | :khmer | :myanmar
}

// A vowel or tone sign of one of those scripts, such as the Burmese "ာ".
pub fn is_unspaced_sign(c: Char) -> Bool { is_modifier(c) and is_written_without_spaces(c) }

// A few letters, such as the Hangul filler, are invisible.
pub fn is_visible_letter_or_digit(c: Char) -> Bool {
  (unicode.is_letter(c) or unicode.is_digit(c)) and not is_invisible(c)
}

// Such as "½" or "Ⅳ".
pub fn is_non_digit_number(c: Char) -> Bool {
  unicode.category(c) is :letter_number | :other_number
}

// Punctuation in text.

pub fn is_punctuation(c: Char) -> Bool { unicode.category(c).label.starts_with("P") }

// The first and last code point of each range, in order.
const stop_ranges = unicode.property_ranges("Sentence_Terminal") else panic("Unicode defines it")

pub fn is_stop(c: Char) -> Bool {
  if Int(c) < 0x80 { return c is '.' | '!' | '?' }

  at = stop_ranges.partition_point(code => code < Int(c))
  c == '…' or at % 2 == 1 or stop_ranges.get(at) == Int(c)
}

// Any mark that ends a clause counts as a comma.
pub fn is_comma(c: Char) -> Bool {
  c is ',' | ';' | ':' | '—' | '،' | '؛' | '၊' | '、' | '､' | '，' | '；' | '：'
}

pub fn is_apostrophe(c: Char) -> Bool { c is '\'' | '’' }

pub fn is_straight_quote(c: Char) -> Bool { c is '"' | '\'' }

// Such as “ or «, which open a quotation in English or French, but close one in German.
pub fn is_initial_quote(c: Char) -> Bool { unicode.category(c) == :initial_punctuation }

// A bracket or a quote that only ever opens, such as ( or „.
pub fn is_opener(c: Char) -> Bool { unicode.category(c) == :open_punctuation }

// A closing bracket or quote, such as ) or ”.
pub fn is_closer(c: Char) -> Bool {
  unicode.category(c) is :close_punctuation | :final_punctuation
}

pub fn ends_phrase(c: Char) -> Bool { is_closer(c) or is_stop(c) or is_comma(c) }

// A straight quote may as well begin one.
pub fn may_end_phrase(c: Char) -> Bool { ends_phrase(c) or is_straight_quote(c) }

// Whether a mark is one of those that need no space after them.
pub fn is_wide(c: Char) -> Bool {
  unicode.char_width(c) == 2 or c is '｡' | '､' or is_written_without_spaces(c)
}

// The characters of codes.

// Unicode counts a swung dash and three minus signs as dashes too.
pub fn is_dash(c: Char) -> Bool {
  unicode.category(c) == :dash_punctuation or c is '\u{2053}' | '\u{207b}' | '\u{208b}' | '\u{2212}'
}

// Any space or dash does, but a tab or an ASCII line break is a control character, and doesn't.
pub fn separates_groups(c: Char) -> Bool { (c.is_space() and c >= ' ') or is_dash(c) }

// Whether an engine would skip a character of a spelled code, if it were passed on as it is.
pub fn needs_name(c: Char) -> Bool { c.is_space() or is_punctuation(c) or is_dash(c) }
