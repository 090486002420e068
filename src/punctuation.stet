// Follows the punctuation of a script, to tell where its sentences and clauses end.
import unicode
import ./chars
import ./prose { Gap, Token, starts_with }
import ./splitter { Seam }

// What the script so far ends with as it's written, apart from closing quotes and brackets. The
// columns give the seam if a space comes next, if a space and a number do, and if a word follows at
// once, as it does in Chinese and Japanese.
pub table Ending      | spaced: Seam       | before_number: Seam | unspaced: Seam {
  word                | :word              | :word               | :touching
  unspaced_word       | :word              | :word               | :unspaced_word
  joiner              | :word              | :word               | :inside_word
  title               | :word              | :word               | :touching
  label               | :word              | :word               | :touching
  abbreviation        | :word              | :word               | :touching
  title_period        | :word              | :word               | :touching
  label_period        | :sentence          | :word               | :touching
  listed_label_period | :possible_sentence | :word               | :touching
  comma               | :clause            | :clause             | :touching
  wide_comma          | :clause            | :clause             | :clause
  between_values      | :clause            | :clause             | :touching
  possible_stop       | :possible_sentence | :possible_sentence  | :touching
  stop                | :sentence          | :sentence           | :touching
  wide_stop           | :sentence          | :sentence           | :sentence
}

// Tells the words whose period may not end a sentence. A title's never does, a label's doesn't if
// a number follows, and an abbreviation's may or may not.
fn short_form(word: Str) -> Ending? {
  match word {
    "Mr" | "Mrs" | "Ms" | "Mx" | "Dr" | "Prof" | "Rev" | "Gen" | "Sen" | "Capt" | "Mt" | "vs" | "cf"
      | "e.g" | "i.e" => :title
    "Jan" | "Feb" | "Mar" | "Apr" | "Jun" | "Jul" | "Aug" | "Sep" | "Sept" | "Oct" | "Nov" | "Dec"
      | "No" => :label
    "St" | "Ave" | "Jr" | "Sr" | "Inc" | "Ltd" | "Co" | "Corp" | "Fig" | "Vol" | "etc" | "approx" =>
      :abbreviation
    _ if is_initials(word) => :abbreviation
    else => none
  }
}

// Returns the ending once this token has been said too. `was_unspaced` is whether the script ended
// in a character of a script without spaces.
pub fn Ending.after(self, token: Token, was_unspaced: Bool) -> Ending {
  // In Chinese, the quote that touches a mark opens what comes next.
  opens = self is :wide_stop | :wide_comma and starts_with(token.text, chars.is_initial_quote)
  if is_closing(token) and not opens {
    return if prose.has_nothing_visible(token.text) { self } else { @without_label() }
  }

  match token.text {
    // These begin the next sentence, as a dash does in a dialogue.
    "—" if self is :stop | :label_period => :stop
    "—" | "…" if self == :wide_stop => self
    "." => @after_period()
    "…" => :possible_stop
    text if starts_with(text, chars.is_comma) => if ranks_as_wide(token, was_unspaced) {
      :wide_comma
    } else {
      :comma
    }
    text if starts_with(text, chars.is_stop) => if ranks_as_wide(token, was_unspaced) {
      :wide_stop
    } else {
      :stop
    }
    // The parts of an emoji such as 👩‍🚀 are tokens of their own, but it's one character.
    text if text.ends_with("\u{200d}") => :joiner
    text if starts_with(text, unicode.is_digit) => :word
    text if starts_with(text, chars.is_written_without_spaces) => :unspaced_word
    text => short_form(text) else :word
  }
}

// Chinese and Japanese are often typed with ASCII marks, which then have no space after them
// either.
fn ranks_as_wide(mark: Token, was_unspaced: Bool) -> Bool {
  if not starts_with(mark.text, c => c is '?' | '!' | ',' | ';' | ':') {
    return starts_with(mark.text, chars.is_wide)
  }

  next =
    unicode.split_prefix_where(mark.onward.trim_prefix(mark.text), chars.is_modifier_or_invisible).1
  (was_unspaced and mark.gap == :closed) or starts_with(next, chars.is_written_without_spaces)
}

// Whether the script ends in a character of a script without spaces, with this token too.
pub fn is_unspaced_after(was_unspaced: Bool, token: Token) -> Bool {
  var rest = unicode.split_suffix_where(token.text, chars.is_modifier_or_invisible).0
  last = rest.next_back() else return was_unspaced and token.gap == :closed
  chars.is_written_without_spaces(last)
}

pub fn Ending.after_period(self) -> Ending {
  match self {
    :title => :title_period
    :label => :label_period
    :abbreviation => :possible_stop
    // A second period begins an ellipsis.
    :label_period | :listed_label_period | :possible_stop | :stop => :possible_stop
    :word | :unspaced_word | :joiner | :title_period | :comma | :wide_comma | :between_values
      | :wide_stop => :stop
  }
}

// A quote or a bracket parts a label from its number.
fn Ending.without_label(self) -> Ending {
  match self {
    :label => :word
    :label_period => :stop
    :listed_label_period => :possible_stop
    else => self
  }
}

// A listed word's own stop, as in "Blvd." or "Yahoo!", needn't end a sentence.
pub fn Ending.as_listed(self) -> Ending {
  match self {
    :stop => :possible_stop
    :label_period => :listed_label_period
    else => self
  }
}

// Says how good a place it is to split, between this ending and the text that comes next.
pub fn Ending.seam_before(self, gap: Gap, next: Str) -> Seam {
  match gap {
    :blank_line => :sentence
    // A word isn't over until its invisible characters are, since a mark may follow them.
    :closed if self == :unspaced_word and starts_with(next, chars.is_no_break_or_invisible) =>
      :touching
    :closed => if starts_with(next, chars.may_end_phrase) { :touching } else { @unspaced }
    :space => {
      if starts_with_number(next) { return @before_number }

      (marks, rest) = split_marks(next)

      // As in French: « Non ! »
      if starts_with(marks, chars.ends_phrase) and is_at_gap(rest) { return :word }

      // As in: "Stop!" she said.
      if self is :stop | :label_period and starts_with(rest, unicode.is_lower) {
        :possible_sentence
      } else {
        @spaced
      }
    }
  }
}

// A typed value of any kind may be a label's number.
pub fn Ending.seam_before_value(self, gap: Gap) -> Seam {
  match gap {
    :blank_line => :sentence
    :closed => @unspaced
    :space => @before_number
  }
}

fn starts_with_number(text: Str) -> Bool {
  starts_with(unicode.split_prefix_where(text, chars.is_no_break_or_invisible).1, unicode.is_digit)
}

pub fn is_stop_or_comma(token: Token) -> Bool {
  starts_with(token.text, c => chars.is_stop(c) or chars.is_comma(c))
}

// Whether the speech ends in an opening quote or bracket, once this token has been heard too.
// `touched` is the character that it's sent right after, and is none after a gap or at the start.
pub fn is_opened_after(was_opened: Bool, touched: Char?, token: Token) -> Bool {
  if prose.has_nothing_visible(token.text) { return was_opened }

  is_spaced = touched?.is_space() else true
  starts_with(token.text, c => if chars.is_initial_quote(c) {
    // German closes with these, right after a word or its mark.
    is_spaced or was_opened or touched.map(chars.is_written_without_spaces) == true
  } else if chars.is_straight_quote(c) {
    is_spaced and not token.is_possessive()
  } else {
    chars.is_opener(c)
  })
}

// Closing quotes and brackets don't count.
pub fn ends_in_stop_or_comma(text: Str) -> Bool {
  (tokens, _) = prose.tokenize(text)
  tokens.last_where(token => not is_closing(token)) is some(last) and is_stop_or_comma(last)
}

// Whether a text begins with punctuation that belongs to the piece before it, as in ". Thanks".
pub fn clings(text: Str) -> Bool {
  (marks, rest) = split_marks(text.trim_prefix("'s").trim_prefix("’s"))

  // Marks that touch a word open it, as in ".NET", unless their script leaves no space after them.
  is_at_gap(rest)
    or marks.char_list().any(chars.is_wide)
    or (starts_with(marks, chars.ends_phrase)
      and starts_with(rest, chars.is_written_without_spaces))
}

// Whether a token is one of those that can belong to the piece before them.
pub fn may_cling(token: Token) -> Bool {
  token.gap == :closed
    and (starts_with(token.text, chars.may_end_phrase) or prose.has_nothing_visible(token.text))
}

// Returns the marks that a text begins with, if they're of a kind that follows a word, and the
// rest.
fn split_marks(text: Str) -> (Str, Str) {
  unicode.split_prefix_where(
    text,
    c => chars.may_end_phrase(c) or chars.is_no_break_or_invisible(c),
  )
}

fn is_at_gap(text: Str) -> Bool { text.is_empty() or starts_with(text, chars.makes_gap) }

// Whether a token leaves the mark before it in force. Any quote closes a quotation if it touches
// what comes before it, since German closes with the quotes that English and French open with.
pub fn is_closing(token: Token) -> Bool {
  if token.is_possessive() { return false }

  is_quote = starts_with(token.text, c => chars.is_straight_quote(c) or chars.is_initial_quote(c))
  starts_with(token.text, chars.is_closer)
    or (is_quote and token.gap == :closed)
    or prose.has_nothing_visible(token.text)
}

// Whether a word is like the "J" of "J. Smith", or like "U.S" or "p.m".
fn is_initials(word: Str) -> Bool {
  word.split('.').all(part => part.size == 1 and part[0].is_letter())
    and (word.size > 1 or starts_with(word, unicode.is_upper))
}
