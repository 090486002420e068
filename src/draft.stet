// Holds the markup of a whole script, and where it may be split.
import ./prose { Gap }
import ./splitter { Seam, Unit }
import ./xml { Element }

// The elements that enclose a unit, from <speak> inward, and their tags joined together.
pub type Nesting { elements: List<Element>, wrapping: Frozen<Element> }

pub fn Nesting.new(take elements: List<Element>) -> Nesting {
  wrapping = Element { start_tag: start_tags(elements), end_tag: end_tags(elements) }
  Nesting { elements, wrapping: Frozen.of(wrapping) }
}

// Returns the size of a request that holds these tags and nothing else.
pub fn Nesting.overhead(self) -> Int { @wrapping.start_tag.size + @wrapping.end_tag.size }

pub type Draft { markup: Text, units: List<Unit>, open: Nesting }

pub fn Draft.new() -> Draft { Draft { markup: "", units: [], open: Nesting([]) } }

pub fn Draft.is_empty(self) -> Bool { @units.is_empty() }

pub fn Draft.unit_count(self) -> Int { @units.size }

// Adds markup that won't be split. The tags and the gap that lead up to it belong to no unit, so
// they're left out if a request ends at the seam.
pub fn Draft.add(edit self, gap: Gap, seam: Seam, nesting: Nesting, markup: Str) {
  // Punctuation stays inside its word's tags, since an engine may read a lone period as "dot".
  if (gap == :closed and not @is_empty()) or nesting.elements == @open.elements {
    @markup.add(gap.text)
  } else {
    kept = shared_depth(@open.elements, nesting.elements)
    @markup.add(end_tags(@open.elements[kept..]) + gap.text + start_tags(nesting.elements[kept..]))
    @open = nesting
  }

  @push(seam, markup)
}

// Adds markup that touches the last unit, inside the same tags.
pub fn Draft.attach(edit self, markup: Str) { @push(:touching, markup) }

pub fn Draft.requests(self, max_bytes: Int) -> List<Text> {
  splitter.requests(@markup, @units, max_bytes)
}

fn Draft.push(edit self, seam: Seam, markup: Str) {
  start = @markup.size
  @markup.add(markup)
  @units.push(Unit { start, end: @markup.size, seam, wrapping: @open.wrapping })
}

fn shared_depth(a: [Element], b: [Element]) -> Size {
  var depth = 0
  while depth < a.size and depth < b.size and a[depth] == b[depth] { depth += 1 }
  depth
}

fn start_tags(elements: [Element]) -> Text { elements.map(element => element.start_tag).join("") }

fn end_tags(elements: [Element]) -> Text {
  elements.reversed().map(element => element.end_tag).join("")
}
