// The things that a script says, one at a time.
import ./prose { Token }
import ./spacing { Form }

// `text` is what reaches the engine next to the items on each side, and `form` is how it does.
pub data Item { source: Source, text: Str, form: Form }

pub type Source =
  // A word or a mark that isn't listed.
  | token(Token)
  // A mark or an "'s" that isn't listed, and belongs to the piece before it.
  | clinging(Token)
  // The tokens of a listed phrase, and how it's written.
  | listed([Token], Str)
  | value(Value)

// `sentence_number` is that of the innermost marked sentence around the value.
pub data Value { kind: ValueKind, sentence_number: Int? }

// A grouped code and a phone number count as codes.
pub type ValueKind = code | other

pub fn Item.clings(self) -> Bool { @source is :clinging(_) }

// Whether a request that held only this would have something to say.
pub fn Item.is_spoken(self) -> Bool {
  match @source {
    :token(token) | :clinging(token) => prose.has_letter_or_digit(token.text)
    :listed(_, _) | :value(_) => true
  }
}
