// Says what XML's text and tags look like. These terms are only for claims, and are never compiled.
part proofs/grammar

// Returns what a parser reads where this is written as content.
pub spec fn unescaped(source: [u8]) -> List<u8> {
  if source.size == 0 { return [] }
  if appears_at(source, "&amp;", 0) { return "&" + unescaped(source[5..]) }
  if appears_at(source, "&lt;", 0) { return "<" + unescaped(source[4..]) }
  if appears_at(source, "&gt;", 0) { return ">" + unescaped(source[4..]) }
  if appears_at(source, "&quot;", 0) { return "\"" + unescaped(source[6..]) }
  [source[0]] + unescaped(source[1..])
}

pub spec fn escaped(text: [u8]) -> List<u8> { text.flat_map(byte => escaped_byte(byte)) }

spec fn escaped_byte(byte: u8) -> List<u8> {
  match byte {
    '&' => "&amp;"
    '<' => "&lt;"
    '>' => "&gt;"
    '"' => "&quot;"
    else => [byte]
  }
}

// Whether XML has a way to write every character of a text.
pub spec fn is_writable(text: [u8]) -> Bool {
  every at in 0..text.size { not is_forbidden_at(text, at) }
}

pub spec fn is_forbidden_at(text: [u8], at: Int) -> Bool {
  require 0 <= at < text.size

  (text[at] < ' ' and text[at] is not '\t' | '\n' | '\r')
    or appears_at(text, "\u{fffe}", at)
    or appears_at(text, "\u{ffff}", at)
}

// Whether each & begins an entity, and XML allows every character.
pub spec fn is_legal(source: [u8]) -> Bool {
  opaque

  every at in 0..source.size { is_legal_at(source, at) }
}

spec fn is_legal_at(source: [u8], at: Int) -> Bool {
  require 0 <= at < source.size

  match source[at] {
    '&' => appears_at(source, "&amp;", at)
      or appears_at(source, "&lt;", at)
      or appears_at(source, "&gt;", at)
      or appears_at(source, "&quot;", at)
    // U+FFFE and U+FFFF begin with this byte.
    0xef => at + 2 < source.size and not (source[at + 1] == 0xbf and source[at + 2] >= 0xbe)
    else => source[at] >= ' ' or source[at] is '\t' | '\n' | '\r'
  }
}

// Whether this may stand both as content and between an attribute's double quotes.
pub spec fn is_text(source: [u8]) -> Bool {
  is_legal(source) and every byte in source { byte != '<' and byte != '>' and byte != '"' }
}
