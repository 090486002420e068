// Lemmas about XML's text and tags.
part of grammar

pub proof fn escaped_join(a: [u8], b: [u8]) {
  about escaped(a + b)
  claim escaped(a + b) == escaped(a) + escaped(b)
}

pub proof fn needs_no_escaping(text: [u8]) {
  require every byte in text { byte is not '&' | '<' | '>' | '"' }
  claim escaped(text) == text
}

pub proof fn reads_back(text: [u8]) {
  claim unescaped(escaped(text)) == text

  if text.size > 0 {
    reads_back(text[1..])
    prove text == [text[0]] + text[1..]
    byte_reads_back(text[0], escaped(text[1..]))
  }
}

proof fn byte_reads_back(byte: u8, rest: [u8]) {
  claim unescaped(escaped([byte]) + rest) == [byte] + unescaped(rest)
}

pub proof fn legal_join(a: [u8], b: [u8]) {
  require is_legal(a), is_legal(b)

  about is_legal(a + b)
  claim is_legal(a + b)
}

pub proof fn plain_is_legal(source: [u8]) {
  require every byte in source { (byte >= ' ' or byte == '\n') and byte is not '&' | 0xef }
  claim is_legal(source)
}

pub proof fn character_is_text(c: Char) {
  require c >= ' ' or c is '\t' | '\n' | '\r', c is not '\u{fffe}' | '\u{ffff}'
  claim is_text(escaped("{c}"))
  claim escaped("{c}") == match c {
    '&' => "&amp;"
    '<' => "&lt;"
    '>' => "&gt;"
    '"' => "&quot;"
    else => "{c}"
  }

  if c is not '&' | '<' | '>' | '"' { needs_no_escaping("{c}") }
}

proof fn attributes_stay_in_tag(attributes: [([u8], [u8])]) {
  require every (key, value) in attributes { is_name(key) and is_text(escaped(value)) }

  spec source = written(attributes)
  claim is_legal(source) and every byte in source { byte != '>' }
  claim source.size == 0 or source[source.size - 1] == '"'

  if attributes.last() is some((key, _)) {
    attributes_stay_in_tag(attributes[..attributes.size - 1])
    plain_is_legal(key)
  }
}

proof fn heading_has_tags(heading: Heading) {
  require heading.is_valid()

  spec start = "<" + heading.name + written(heading.attributes)
  spec end_tag = "</" + heading.name + ">"
  claim is_tag(start + ">") and not is_end_tag(start + ">") and not closes_itself(start + ">")
  claim is_tag(start + "/>") and not is_end_tag(start + "/>") and closes_itself(start + "/>")
  claim is_tag(end_tag) and is_end_tag(end_tag) and not closes_itself(end_tag)

  attributes_stay_in_tag(heading.attributes)
}

pub proof fn element_has_tags(start_tag: [u8], end_tag: [u8]) {
  require is_element(start_tag, end_tag)

  spec are_tags = is_tag(start_tag)
    and not is_end_tag(start_tag)
    and not closes_itself(start_tag)
    and is_tag(end_tag)
    and is_end_tag(end_tag)
    and not closes_itself(end_tag)
  claim are_tags

  prove every heading: Heading {
    if heading.is_valid()
        and start_tag == "<" + heading.name + written(heading.attributes) + ">"
        and end_tag == "</" + heading.name + ">" {
      are_tags
    }
  } by {
    heading_has_tags(heading)
  }
}

pub proof fn heading_makes_element(heading: Heading) {
  require heading.is_valid()

  spec start = "<" + heading.name + written(heading.attributes)
  claim is_element(start + ">", "</" + heading.name + ">") and is_empty_element(start + "/>")
}

pub proof fn empty_element_is_tag(tag: [u8]) {
  require is_empty_element(tag)
  claim is_tag(tag) and not is_end_tag(tag) and closes_itself(tag)

  prove every heading: Heading {
    if heading.is_valid() and tag == "<" + heading.name + written(heading.attributes) + "/>" {
      is_tag(tag) and not is_end_tag(tag) and closes_itself(tag)
    }
  } by {
    heading_has_tags(heading)
  }
}

pub proof fn break_is_empty_element(ms: Int) {
  claim is_empty_element(`<break time="` + signed_decimal(ms) + `ms"/>`)

  length = signed_decimal(ms) + "ms"
  needs_no_escaping(length)
  plain_is_legal(length)
  heading_makes_element(Heading { name: "break", attributes: [("time", length)] })
  prove "<" + "break" + written([("time", length)]) + "/>"
    == `<break time="` + signed_decimal(ms) + `ms"/>`
}
