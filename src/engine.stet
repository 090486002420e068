// Describes what a speech engine can do.
import ./xml { Element }

pub data Engine {
  // The size of the largest request, in bytes of UTF-8, with all of its tags.
  max_bytes: Size,
  // A BCP 47 tag.
  language: Text = "en-US",
  // Some engines want a plain <speak>, without the attributes that the standard requires.
  has_bare_root: Bool = false,
}

// Returns the element that encloses each request.
pub fn root(engine: Engine) -> Element {
  if engine.has_bare_root { return Element("speak") }

  namespace = "http://www.w3.org/2001/10/synthesis"
  Element("speak", [("version", "1.1"), ("xmlns", namespace), ("xml:lang", engine.language)])
}
