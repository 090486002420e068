// The reasons that a script can be refused.

pub type Problem = | bad_character(Char)

// No message quotes the script, since a code in it may be a secret.
pub Problem is Shown {
  fn text(self) -> Text {
    match self {
      :bad_character(c) => "XML can't hold the character U+{Int(c).hex(4).upper_ascii()}"
    }
  }
}
