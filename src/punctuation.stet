// Follows the punctuation of a script, to tell where its sentences and clauses end.
import unicode
import ./prose { Gap, Token, starts_with }
import ./splitter { Seam }

// What the script so far ends with as it's written, apart from closing quotes and brackets. The
// columns give the seam if a space comes next, and if a word follows at once, as it does in Chinese
// and Japanese.
pub table Ending | spaced: Seam       | unspaced: Seam {
  word           | :word              | :touching
  title          | :word              | :touching
  abbreviation   | :word              | :touching
  title_period   | :word              | :touching
  comma          | :clause            | :touching
  wide_comma     | :clause            | :clause
  possible_stop  | :possible_sentence | :touching
  stop           | :sentence          | :touching
  wide_stop      | :sentence          | :sentence
}

// A period after one of these doesn't end a sentence, and after one of the others it may or may
// not.
const titles = Set<Text>.of(
  "Mr Mrs Ms Mx Dr Prof Rev Gen Sen Capt Mt vs cf e.g i.e".words().map(word => Text(word))
)

const abbreviations =
  Set<Text>.of("St Ave Jr Sr Inc Ltd Co Corp Fig Vol etc approx".words().map(word => Text(word)))

// Returns the ending once this token has been said too.
pub fn Ending.after(self, token: Token) -> Ending {
  if is_closing(token) { return self }

  match token.text {
    "." => @after_period()
    "…" => :possible_stop
    text if starts_with(text, is_comma) => if starts_with(text, is_wide) {
      :wide_comma
    } else {
      :comma
    }
    text if starts_with(text, is_stop) => if starts_with(text, is_wide) {
      :wide_stop
    } else {
      :stop
    }
    text if titles.has(text) => :title
    text if abbreviations.has(text) or is_initials(text) => :abbreviation
    else => :word
  }
}

fn Ending.after_period(self) -> Ending {
  match self {
    :title => :title_period
    // A second period begins an ellipsis.
    :abbreviation | :possible_stop | :stop => :possible_stop
    :word | :title_period | :comma | :wide_comma | :wide_stop => :stop
  }
}

// Says how good a place it is to split, between this ending and the next token.
pub fn Ending.seam_before(self, next: Token) -> Seam {
  is_mark = is_closing(next) or starts_with(next.text, c => is_stop(c) or is_comma(c))
  match next.gap {
    :blank_line => :sentence
    :closed => if is_mark { :touching } else { @unspaced }
    :space if is_mark => :word
    // As in: "Stop!" she said.
    :space if self == :stop and starts_with(next.text, unicode.is_lower) => :possible_sentence
    :space => @spaced
  }
}

// Whether the speech ends in a mark that an engine acts on, once this token has been heard too.
pub fn is_punctuated_after(was_punctuated: Bool, token: Token) -> Bool {
  if is_closing(token) { return was_punctuated }
  starts_with(token.text, c => is_stop(c) or is_comma(c))
}

pub fn ends_in_mark(text: Str) -> Bool {
  var is_punctuated = false
  for token in prose.tokenize(text).0 { is_punctuated = is_punctuated_after(is_punctuated, token) }
  is_punctuated
}

// Whether a text begins with punctuation that belongs to the piece before it, as in ". Thanks".
pub fn clings(text: Str) -> Bool {
  (marks, rest) = unicode.split_prefix_where(text.trim_prefix("'s").trim_prefix("’s"), is_trailing)
  if rest.is_empty() or starts_with(rest, prose.is_blank) { return true }

  // Marks that touch a word open it, as in ".NET", unless their script leaves no space after them.
  marks.char_list().any(is_wide)
    or (starts_with(marks, c => c is not '"' | '\'')
      and starts_with(rest, prose.is_written_without_spaces))
}

// Whether a token is one of those that can belong to the piece before them.
pub fn may_cling(token: Token) -> Bool {
  token.gap == :closed and starts_with(token.text, is_trailing)
}

fn is_trailing(c: Char) -> Bool { is_closer(c) or c is '"' | '\'' or is_stop(c) or is_comma(c) }

// A straight quote closes a quotation if it touches what comes before it.
fn is_closing(token: Token) -> Bool {
  if token.is_possessive() { return false }
  starts_with(token.text, is_closer) or (token.gap == :closed and token.text is "\"" | "'")
}

// Whether a word is like the "J" of "J. Smith", or like "U.S" or "p.m".
fn is_initials(word: Str) -> Bool {
  word.split('.').all(part => part.size == 1 and part[0].is_letter())
    and (word.size > 1 or starts_with(word, unicode.is_upper))
}

fn is_closer(c: Char) -> Bool {
  unicode.category(c) is :close_punctuation | :final_punctuation
}

// Whether a mark is one of those that need no space after them.
fn is_wide(c: Char) -> Bool {
  unicode.char_width(c) == 2 or c is '｡' | '､' or prose.is_written_without_spaces(c)
}

// The first and last code point of each range, in order.
const stop_ranges = unicode.property_ranges("Sentence_Terminal") else panic("Unicode defines it")

fn is_stop(c: Char) -> Bool {
  at = stop_ranges.partition_point(code => code < Int(c))
  c == '…' or at % 2 == 1 or stop_ranges.get(at) == Int(c)
}

fn is_comma(c: Char) -> Bool {
  c is ',' | ';' | ':' | '—' | '،' | '؛' | '၊' | '、' | '､' | '，' | '；' | '：'
}
