// A strict reader for the SSML that the package writes. It shares no code with the package.

pub data Tag { name: Text, attributes: Map<Text, Text> }

// Some text, or a <break/> with no text, and the elements around it from the outermost in.
pub data Leaf { path: List<Tag>, text: Text }

// Fails the test unless the request is a well-formed document.
pub fn leaves(request: Str) -> List<Leaf> {
  expect request.starts_with("<speak") and request.ends_with("</speak>")

  var found = List<Leaf>(), path = List<Tag>(), rest = request[1..]
  loop {
    (tag, after_tag) = rest.cut('>')
    if tag.strip_prefix("/") is some(name) {
      expect path.pop()?.name == name
    } else if tag.strip_suffix("/") is some(empty) {
      found.push(Leaf { path: path + [parse_tag(empty)], text: "" })
    } else {
      path.push(parse_tag(tag))
    }

    if path.is_empty() {
      expect after_tag == ""
      return found
    }

    (text, after_text) = (after_tag else panic("a tag ends")).cut('<')
    if not text.is_empty() { found.push(Leaf { path, text: unescape(text) }) }
    rest = after_text else panic("an element ends")
  }
}

fn parse_tag(source: Str) -> Tag {
  (name, after_name) = source.cut(' ')
  var attributes = Map<Text, Text>(), rest = after_name else ""
  while not rest.is_empty() {
    (key, after_key) = rest.cut_text("=\"")
    (value, after_value) = (after_key else panic("an attribute has a value")).cut('"')
    expect key.bytes.all(byte => byte.is_letter() or byte is '-' | ':') and not attributes.has(key)
    attributes[key] = unescape(value)
    rest = (after_value else panic("a value ends")).trim_prefix(" ")
  }

  Tag { name, attributes }
}

fn unescape(source: Str) -> Text {
  for c in source.chars {
    expect c is '\t' | '\n' | '\r' | ' '..='\u{fffd}' | '\u{10000}'..='\u{10ffff}'
    expect c is not '<' | '>'
  }

  text = source.replace("&lt;", "<").replace("&gt;", ">").replace("&quot;", "\"")
  expect text.count("&") == text.count("&amp;")
  text.replace("&amp;", "&")
}

// Returns an attribute of the element with this name that encloses the leaf.
pub fn Leaf.attribute(self, element: Str, key: Str) -> Text? {
  tag = try @path.first_where(tag => tag.name == element)
  try tag.attributes.get(key)
}
