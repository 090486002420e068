// Says how a code is spelled out. These terms are only for claims, and are never compiled.
part of english

pub spec fn spelled(characters: Str) -> List<u8> { names_in(characters).join(", ") }

// Returns what's said for each of the characters that a person sees in a text.
spec fn names_in(text: Str) -> List<List<u8>> {
  decreases text.size

  size = unicode.first_grapheme_size(text)
  if size == 0 { return [] }
  (if size == 1 { [name_of(text[0])] } else { names_for(text[..size]) }) + names_in(text[size..])
}

// A character outside ASCII is left out if it's invisible, and passed on unless it has a mark.
spec fn names_for(character: Str) -> List<List<u8>> {
  visible = character.char_list().filter(c => not unicode.is_default_ignorable_spec(Int(c)))
  if visible.size > 0 and every c in visible { not chars.needs_name(c) } {
    return [character.bytes]
  }

  visible.map(c => if mark_name(c) is some(name) { name.bytes } else { "{c}".bytes })
}

spec fn name_of(byte: u8) -> List<u8> {
  match byte {
    '0' => "zero"
    '1' => "one"
    '2' => "two"
    '3' => "three"
    '4' => "four"
    '5' => "five"
    '6' => "six"
    '7' => "seven"
    '8' => "eight"
    '9' => "nine"
    'a'..='z' => [u8(byte - 32)]
    else => if symbol_name(byte) is some(name) { name.bytes } else { [byte] }
  }
}

// None of a printable ASCII code is left out, and each byte's name is in its place.
pub proof fn every_character_is_named(text: Str) {
  require text.size <= Size.max_items(), is_printable(text)
  decreases text.size

  spec names = names_in(text)
  claim names.size == text.size and every at, name in names { name == name_of(text[at]) }

  if text.size > 0 { every_character_is_named(text[1..]) }
}

// Each name is made of words, which no engine skips, and only a letter's two cases share one.
pub proof fn names_are_told_apart(a: u8, b: u8) {
  require a is ' '..='~', b is ' '..='~'
  claim name_of(a).size > 0 and name_of(a)[0].is_letter()
  claim every byte in name_of(a) { byte.is_letter() or byte is ' ' | '-' }
  claim if name_of(a) == name_of(b) { a.lower_ascii() == b.lower_ascii() }
}

pub spec fn is_printable(text: [u8]) -> Bool {
  every byte in text { byte is ' '..='~' }
}

pub proof fn spelled_is_printable(text: Str) {
  require text.size <= Size.max_items(), is_printable(text)
  claim is_printable(spelled(text))

  every_character_is_named(text)
  names = names_in(text)
  prove every at, name in names { is_printable(name) } by {
    names_are_told_apart(text[at], text[at])
  }
}
