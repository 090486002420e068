// Writes XML. All of a caller's text reaches a request through `escape`.
import ./problem { Problem }

pub data Element {
  start_tag: Text,
  end_tag: Text,
  // Tells apart neighbors that have the same tags but mustn't be joined into one.
  serial: Int = 0,
}

pub fn Element.new(name: Str, attributes: [(Str, Str)] = []) -> Element {
  var start_tag = "<{name}"
  for (key, value) in attributes { start_tag.add(" {key}=\"{escape(value)}\"") }
  Element { start_tag: start_tag + ">", end_tag: "</{name}>" }
}

// Returns the element with this text as its content.
pub fn Element.around(self, text: Str) -> Text { "{@start_tag}{escape(text)}{@end_tag}" }

// XML 1.0 has no way to write these, even as character references.
pub fn is_forbidden(c: Char) -> Bool {
  (c < ' ' and c is not '\t' | '\n' | '\r') or c is '\u{fffe}' | '\u{ffff}'
}

// Makes text safe both as content and between an attribute's double quotes.
pub fn escape(text: Str) -> Text {
  claim if succeeds {
    every byte in result.bytes { byte != '<' and byte != '>' and byte != '"' }
  }

  var escaped = ""
  for c in text.chars {
    if is_forbidden(c) { fail Problem.bad_character(c) }
    match c {
      '&' => escaped.add("&amp;")
      '<' => escaped.add("&lt;")
      '>' => escaped.add("&gt;")
      '"' => escaped.add("&quot;")
      else => escaped.push_char(c)
    }
  }

  escaped
}
