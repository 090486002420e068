// Says what XML's text and tags look like. These terms are only for claims, and are never compiled.
part proofs/grammar

// Returns what a parser reads where this is written as content.
pub spec fn unescaped(source: [u8]) -> List<u8> {
  if source.size == 0 { return [] }
  if appears_at(source, "&amp;", 0) { return "&" + unescaped(source[5..]) }
  if appears_at(source, "&lt;", 0) { return "<" + unescaped(source[4..]) }
  if appears_at(source, "&gt;", 0) { return ">" + unescaped(source[4..]) }
  if appears_at(source, "&quot;", 0) { return "\"" + unescaped(source[6..]) }
  [source[0]] + unescaped(source[1..])
}

pub spec fn escaped(text: [u8]) -> List<u8> { text.flat_map(byte => escaped_byte(byte)) }

spec fn escaped_byte(byte: u8) -> List<u8> {
  match byte {
    '&' => "&amp;"
    '<' => "&lt;"
    '>' => "&gt;"
    '"' => "&quot;"
    else => [byte]
  }
}

// Whether XML has a way to write every character of a text.
pub spec fn is_writable(text: [u8]) -> Bool {
  every at in 0..text.size { not is_forbidden_at(text, at) }
}

pub spec fn is_forbidden_at(text: [u8], at: Int) -> Bool {
  require 0 <= at < text.size

  (text[at] < ' ' and text[at] is not '\t' | '\n' | '\r')
    or appears_at(text, "\u{fffe}", at)
    or appears_at(text, "\u{ffff}", at)
}

// Whether each & begins an entity, and XML allows every character.
pub spec fn is_legal(source: [u8]) -> Bool {
  opaque

  every at in 0..source.size { is_legal_at(source, at) }
}

spec fn is_legal_at(source: [u8], at: Int) -> Bool {
  require 0 <= at < source.size

  match source[at] {
    '&' => appears_at(source, "&amp;", at)
      or appears_at(source, "&lt;", at)
      or appears_at(source, "&gt;", at)
      or appears_at(source, "&quot;", at)
    // U+FFFE and U+FFFF begin with this byte.
    0xef => at + 2 < source.size and not (source[at + 1] == 0xbf and source[at + 2] >= 0xbe)
    else => source[at] >= ' ' or source[at] is '\t' | '\n' | '\r'
  }
}

// Whether this may stand both as content and between an attribute's double quotes.
pub spec fn is_text(source: [u8]) -> Bool {
  is_legal(source) and every byte in source { byte != '<' and byte != '>' and byte != '"' }
}

// An element's name, and the name and the value of each of its attributes.
pub spec data Heading { name: List<u8>, attributes: List<(List<u8>, List<u8>)> }

// Whether these are the start and end tags of one element.
pub spec fn is_element(start_tag: [u8], end_tag: [u8]) -> Bool {
  opaque

  any heading: Heading {
    heading.is_valid()
      and start_tag == "<" + heading.name + written(heading.attributes) + ">"
      and end_tag == "</" + heading.name + ">"
  }
}

pub spec fn is_empty_element(tag: [u8]) -> Bool {
  opaque

  any heading: Heading {
    heading.is_valid() and tag == "<" + heading.name + written(heading.attributes) + "/>"
  }
}

pub spec fn Heading.is_valid(self) -> Bool {
  are_names(@name, @attributes) and every (_, value) in @attributes { is_text(escaped(value)) }
}

// Whether XML allows all of these names, and no attribute is given twice.
pub spec fn are_names(name: [u8], attributes: [([u8], [u8])]) -> Bool {
  is_name(name) and every at, (key, _) in attributes {
    is_name(key) and every earlier in 0..at { attributes[earlier].0 != key }
  }
}

// XML allows more names than these.
spec fn is_name(name: [u8]) -> Bool {
  name.size > 0 and name[0] is 'a'..='z' and every byte in name { byte is 'a'..='z' | '-' | ':' }
}

pub spec fn written(attributes: [([u8], [u8])]) -> List<u8> {
  (key, value) = attributes.last() else return []
  written(attributes[..attributes.size - 1]) + " " + key + "=\"" + escaped(value) + "\""
}

// Whether a reader would take all of this for one tag, which may or may not be well written.
pub spec fn is_tag(tag: [u8]) -> Bool {
  is_legal(tag)
    and tag.size >= 2
    and tag[0] == '<'
    and every at, byte in tag { (byte == '>') == (at == tag.size - 1) }
}

pub spec fn is_end_tag(tag: [u8]) -> Bool { tag.size >= 2 and tag[1] == '/' }
pub spec fn closes_itself(tag: [u8]) -> Bool { tag.size >= 2 and tag[tag.size - 2] == '/' }
