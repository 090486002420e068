// Writes XML. All of a caller's text reaches a request through `escape`.
import ./grammar
import ./problem { Problem }
import ./reading { Tags }

pub data Element {
  start_tag: Text,
  end_tag: Text,
  // Tells apart neighbors that have the same tags but mustn't be joined into one.
  serial: Int = 0,
}

pub fn Element.new(name: Str, attributes: [(Str, Str)] = []) -> Element {
  proved require grammar.are_names(name, attributes)
  claim if succeeds {
    result.start_tag == "<" + name + grammar.written(attributes) + ">"
      and result.end_tag == "</" + name + ">"
  }

  claim if succeeds { result.is_valid() }
  claim if every (_, value) in attributes { grammar.is_writable(value) } { succeeds }

  var start_tag = "<{name}"
  for at, (key, value) in attributes {
    invariant every (_, done) in attributes[..at] { grammar.is_text(grammar.escaped(done)) }

    start_tag.add(" {key}=\"{escape(value)}\"")
  }

  Element { start_tag: start_tag + ">", end_tag: "</{name}>" }
}

// Returns the element with this text as its content.
pub fn Element.around(self, text: Str) -> Text {
  proved require @is_valid()
  claim if succeeds { result == @start_tag + grammar.escaped(text) + @end_tag }
  claim if succeeds { reading.is_content(result) } by {
    reading.element_is_content(@start_tag, grammar.escaped(text), @end_tag)
  }

  "{@start_tag}{escape(text)}{@end_tag}"
}

// XML 1.0 has no way to write these, even as character references.
pub fn is_forbidden(c: Char) -> Bool {
  (c < ' ' and c is not '\t' | '\n' | '\r') or c is '\u{fffe}' | '\u{ffff}'
}

// Makes text safe both as content and between an attribute's double quotes.
pub fn escape(text: Str) -> Text {
  claim if succeeds { grammar.is_text(result) and result == grammar.escaped(text) }
  claim if succeeds { grammar.unescaped(result) == text } by { grammar.reads_back(text) }
  claim if succeeds { reading.is_content(result) } by { reading.text_is_content(result) }
  claim if grammar.is_writable(text) { succeeds }

  var escaped = ""
  spec var done: List<u8> = []
  for c in text.chars {
    invariant done + _rest == text
    invariant escaped == grammar.escaped(done) and grammar.is_text(escaped)

    if is_forbidden(c) { fail Problem.bad_character(c) }
    proof grammar.character_is_text(c)
    spec done = done + "{c}"
    match c {
      '&' => escaped.add("&amp;")
      '<' => escaped.add("&lt;")
      '>' => escaped.add("&gt;")
      '"' => escaped.add("&quot;")
      else => escaped.push_char(c)
    }
  }

  prove done == text
  escaped
}

// Claims describe elements in these terms, which are never compiled.

pub spec fn Element.is_valid(self) -> Bool { grammar.is_element(@start_tag, @end_tag) }

pub spec fn are_valid(elements: [Element]) -> Bool {
  every element in elements { element.is_valid() }
}

pub spec fn tags_of(elements: [Element]) -> Tags {
  elements.map(element => element.start_tag.bytes)
}

pub spec fn Element.size(self) -> Int { @start_tag.size + @end_tag.size }

pub spec fn size_of(elements: [Element]) -> Int { elements.sum(element => element.size()) }
