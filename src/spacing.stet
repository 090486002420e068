// Tells where a respelling needs a space, so that it doesn't merge with the word next to it.
import unicode
import ./chars

// How something reaches the engine. A value, an alias or a phoneme is `whole`: it's heard as a
// word, whatever marks it's written with.
pub type Form = as_written | respelled | whole

// The first or the last character of something that's said.
pub type Edge { pub readonly character: Char, form: Form }

// These two return none for a text that has nothing but accents and invisible marks.
pub fn first_edge(text: Str, form: Form) -> Edge? {
  var rest = unicode.split_prefix_where(text, chars.is_modifier).1
  Edge { character: try rest.next_char(), form }
}

pub fn last_edge(text: Str, form: Form) -> Edge? {
  var rest = unicode.split_suffix_where(text, chars.is_modifier).0
  Edge { character: try rest.next_back(), form }
}

pub fn needs_space(left: Edge, right: Edge) -> Bool {
  (left.form == :respelled or right.form == :respelled) and left.is_word() and right.is_word()
}

fn Edge.is_word(self) -> Bool {
  if chars.is_written_without_spaces(@character) { return false }

  match @form {
    :as_written => chars.is_word_part(@character) or chars.is_non_digit_number(@character)
    :respelled => not @character.is_space() and not chars.is_punctuation(@character)
    :whole => true
  }
}
