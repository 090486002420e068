// The reasons that a script can be refused.

pub type Problem =
  // Something that can't be split, such as a typed value, doesn't fit in a request of its own.
  | too_large(TooLarge)
  | bad_character(Char)
  | blank_voice

pub data TooLarge { needed: Int, max_bytes: Int }

// No message quotes the script, since a code in it may be a secret.
pub Problem is Shown {
  fn text(self) -> Text {
    match self {
      :too_large(size) => "a piece that can't be split needs a request of {size.needed} bytes, "
        + "but max_bytes is {size.max_bytes}"
      :bad_character(c) => "XML can't hold the character U+{Int(c).hex(4).upper_ascii()}"
      :blank_voice => "a voice has no name"
    }
  }
}
