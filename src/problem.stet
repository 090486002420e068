// The reasons that a script or a pronunciation list can be refused.
import ./engine { Tag }

pub type Problem =
  // Something that can't be split, such as a typed value, doesn't fit in a request of its own.
  | too_large(TooLarge)
  // A value needs this tag, because it can't be spelled out in the engine's language.
  | needs_tag(Tag)
  // Money with more than two places needs words, which can't be written in the engine's language.
  | too_many_places
  | bad_character(Char)
  | bad_code
  | no_groups
  | bad_phone
  | bad_currency
  | blank_voice
  // These two give the entry's index in its list.
  | blank_pronunciation(Size)
  | conflicting_pronunciation(Size)

// `needed` is the largest Int if the size is even more than that.
pub data TooLarge { needed: Int, max_bytes: Int }

// No message quotes the script, since a code in it may be a secret.
pub Problem is Shown {
  fn text(self) -> Text {
    match self {
      :too_large(size) => "a piece that can't be split needs a request of {size.needed} bytes, "
        + "but max_bytes is {size.max_bytes}"
      :needs_tag(tag) =>
        "the engine has no `{tag.name}` tag, and values are only spelled in English"
      :too_many_places =>
        "an amount of money needs more than two decimal places, so it can only be said in English"
      :bad_code =>
        "a code is blank, or has a control character or punctuation that can't be spelled out"
      :no_groups => "a grouped code has nothing but spaces, dashes and invisible characters"
      :bad_phone => "a phone number has no digit, or has something other than digits, separators "
        + "and one plus sign before its first digit"
      :bad_currency => "a currency isn't three ASCII capital letters"
      :bad_character(c) => "XML can't hold the character U+{Int(c).hex(4).upper_ascii()}"
      :blank_voice => "a voice has no name"
      :blank_pronunciation(at) => "the pronunciation at index {at} has a blank field"
      :conflicting_pronunciation(at) => "the pronunciation at index {at} contradicts an earlier one"
    }
  }
}
