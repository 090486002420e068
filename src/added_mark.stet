// The punctuation that the package adds to a script.
import ./item { Value }
import ./pauses { PauseLength }

pub table AddedMark | text: Str {
  // At the start or the end of a marked sentence, on an engine without <s>.
  sentence_period   | "."
  // Without this, 20 and then 1 would be heard as 21.
  value_comma       | ","
  // A code's own characters are parted by commas, so it takes more to part it from another value.
  code_ellipsis     | "..."
  // These two stand for a pause, on an engine without <break>.
  pause_comma       | ","
  pause_ellipsis    | "..."
}

pub fn for_pause(length: PauseLength) -> AddedMark {
  if length < 500ms { :pause_comma } else { :pause_ellipsis }
}

// Returns the one mark that goes between two values in a row, given that of any pause between them.
pub fn between_values(first: Value, second: Value, pause: AddedMark?) -> AddedMark? {
  // A sentence's end parts them already.
  if first.sentence_number != second.sentence_number { return pause }

  if first.kind == :code or second.kind == :code { :code_ellipsis } else { pause else :value_comma }
}
