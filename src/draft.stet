// Holds the markup of a whole script, and where it may be split.
import ./prose { Gap }
import ./splitter { Seam, Unit }
import ./xml { Element }

pub type Draft { markup: Text = "", units: List<Unit> = [], wrapping: Frozen<Element> }

pub fn Draft.new(root: Element) -> Draft { Draft { wrapping: Frozen.of(root) } }

// Adds markup that won't be split. The gap is left out if a request ends at the seam.
pub fn Draft.add(edit self, gap: Gap, seam: Seam, markup: Str) {
  @markup.add(gap.text)
  start = @markup.size
  @markup.add(markup)
  @units.push(Unit { start, end: @markup.size, seam, wrapping: @wrapping })
}

// Returns how many bytes of tags a request needs around a unit.
pub fn Draft.overhead(self) -> Int { @wrapping.start_tag.size + @wrapping.end_tag.size }

pub fn Draft.requests(self, max_bytes: Int) -> List<Text> {
  splitter.requests(@markup, @units, max_bytes)
}
