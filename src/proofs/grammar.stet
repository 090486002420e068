// Lemmas about XML's text and tags.
part of grammar

pub proof fn escaped_join(a: [u8], b: [u8]) {
  claim escaped(a + b) == escaped(a) + escaped(b)

  flat_map_join(a, b, byte => escaped_byte(byte))
}

pub proof fn needs_no_escaping(text: [u8]) {
  require every byte in text { byte is not '&' | '<' | '>' | '"' }
  claim escaped(text) == text
}

pub proof fn reads_back(text: [u8]) {
  claim unescaped(escaped(text)) == text

  if text.size > 0 {
    reads_back(text[1..])
    prove text == [text[0]] + text[1..]
    escaped_join([text[0]], text[1..])
    byte_reads_back(text[0], escaped(text[1..]))
  }
}

proof fn byte_reads_back(byte: u8, rest: [u8]) {
  claim unescaped(escaped([byte]) + rest) == [byte] + unescaped(rest)

  prove escaped([byte]) == escaped_byte(byte)
  prove (escaped_byte(byte) + rest)[escaped_byte(byte).size..] == rest
}

pub proof fn legal_join(a: [u8], b: [u8]) {
  require is_legal(a), is_legal(b)

  about is_legal(a + b)
  claim is_legal(a + b)

  prove every at in 0..a.size { is_legal_at(a + b, at) } by { prove is_legal_at(a, at) }
  prove every at in a.size..a.size + b.size { is_legal_at(a + b, at) } by {
    prove is_legal_at(b, at - a.size)
  }
}

pub proof fn plain_is_legal(source: [u8]) {
  require every byte in source { (byte >= ' ' or byte == '\n') and byte is not '&' | 0xef }
  claim is_legal(source)
}

pub proof fn character_is_text(c: Char) {
  require c >= ' ' or c is '\t' | '\n' | '\r', c is not '\u{fffe}' | '\u{ffff}'
  claim is_text(escaped("{c}"))
  claim escaped("{c}") == match c {
    '&' => "&amp;"
    '<' => "&lt;"
    '>' => "&gt;"
    '"' => "&quot;"
    else => "{c}"
  }

  if c is not '&' | '<' | '>' | '"' { needs_no_escaping("{c}") }
}
