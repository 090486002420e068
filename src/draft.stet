// Holds the markup of a whole script, and where it may be split.
import ./grammar
import ./prose { Gap }
import ./reading { Sound, Tags, heard_in, reads }
import ./splitter { Seam, Unit }
import ./xml { Element, are_valid, tags_of }

part proofs/draft

// The elements that enclose a unit inside <speak>. `wrapping` joins their tags and the root's.
pub type Nesting { elements: List<Element>, wrapping: Frozen<Element> }
  claim are_valid(@elements) and splitter.wraps(@wrapping, tags_of(@elements))
  claim @wrapping.end_tag == closing(@elements) + "</speak>"

pub fn Nesting.new(root: Element, take elements: List<Element>) -> Nesting {
  proved require root.is_valid() and root.end_tag == "</speak>" and are_valid(elements)
  claim result.tags() == tags_of(elements)
  claim result.size() == root.size() + xml.size_of(elements) by { tags_add_up(elements) }

  proof root_wraps(root, elements)
  wrapping = Element {
    start_tag: root.start_tag + start_tags(elements),
    end_tag: end_tags(elements) + root.end_tag,
  }

  Nesting { elements, wrapping: Frozen.of(wrapping) }
}

pub spec fn Nesting.tags(self) -> Tags { tags_of(@elements) }

pub spec fn Nesting.size(self) -> Int { @wrapping.size() }

// Returns the size of a request that holds these tags and nothing else.
pub fn Nesting.overhead(self) -> Int { @wrapping.start_tag.size + @wrapping.end_tag.size }

// `last_attached` is the index of the unit that `attach` added last, unless that's been taken back.
pub type Draft { markup: Text, units: List<Unit>, open: Nesting, last_attached: Size? = none }
  claim splitter.is_laid_out(@markup, @units)
  claim if @last_attached is some(at) { splitter.is_attached(@units, at) }
  claim if @units.last() is some(last) {
    last.end == @markup.size and last.tags == @open.tags() and last.wrapping == @open.wrapping
  }

pub fn Draft.new(take open: Nesting) -> Draft {
  claim result.is_empty() and result.sounds() == []

  Draft { markup: "", units: [], open }
}

// Returns all that the draft says, and the tags around each sound.
pub spec fn Draft.sounds(self) -> List<Sound> { splitter.sounds_of(@units) }

// Returns the tags around the last unit.
pub spec fn Draft.tags(self) -> Tags { @open.tags() }

pub spec fn Draft.overhead(self) -> Int { @open.size() }

pub spec fn Draft.unit_count(self) -> Int { @units.size }

pub fn Draft.is_empty(self) -> Bool { @units.is_empty() }

// Adds markup that won't be split. The tags and the gap that lead up to it belong to no unit, so
// they're left out if a request ends at the seam. What `clings` stays inside the last unit's tags,
// since an engine may read a lone period as "dot".
pub fn Draft.add(
  edit self,
  gap: Gap,
  seam: Seam,
  nesting: Nesting,
  markup: Str,
  clings: Bool,
  is_spoken: Bool,
) {
  proved require reading.is_content(markup)
  claim @tags() == if clings and not old @is_empty() { old @tags() } else { nesting.tags() }
  claim @sounds() == old @sounds() + heard_in(@tags(), markup)
  claim @unit_count() == old @unit_count() + 1
  claim @overhead() == old @overhead() or @overhead() == nesting.size()
  claim every limit: Int {
    if (old self).each_unit_fits(limit) and @overhead() + markup.size <= limit {
      @each_unit_fits(limit)
    }
  }

  if (clings and not @is_empty()) or nesting.elements == @open.elements {
    push(edit @markup, edit @units, gap.text, seam, @open, markup, is_spoken)
  } else {
    between = change_of_tags(@open.elements, gap, nesting.elements)
    push(edit @markup, edit @units, between, seam, nesting, markup, is_spoken)
    @open = nesting
  }
}

// Adds a period, a comma or an ellipsis that touches the last unit, inside the same tags.
pub fn Draft.attach(edit self, mark: Str) {
  proved require every byte in mark.bytes { byte is '.' | ',' }
  claim @tags() == old @tags() and @unit_count() == old @unit_count() + 1
  claim @sounds() == old @sounds() + heard_in(@tags(), mark)
  claim reading.words(@sounds()) == reading.words(old @sounds())
  claim @overhead() == old @overhead()
  claim every limit: Int {
    if (old self).each_unit_fits(limit) and @overhead() + mark.size <= limit {
      @each_unit_fits(limit)
    }
  }

  proof reading.marks_are_wordless(@tags(), mark)
  push(edit @markup, edit @units, "", :touching, @open, mark, is_spoken: false)
  @last_attached = @units.size - 1
}

// Takes back the mark that was last attached, and keeps all that's been added since.
pub fn Draft.detach(edit self) {
  claim reading.words(@sounds()) == reading.words(old @sounds())
  claim @tags() == old @tags() and @overhead() == old @overhead()
  claim every limit: Int {
    if (old self).each_unit_fits(limit) { @each_unit_fits(limit) }
  }

  spec (markup, units) = (@markup, @units)
  at = @last_attached.take() else panic("a mark was attached")
  mark = @units.remove(at)
  rest = Text(@markup[mark.end..])
  @markup.truncate(mark.start)
  @markup.add(rest)
  for edit unit in @units[at..] {
    unit.start -= mark.end - mark.start
    unit.end -= mark.end - mark.start
  }

  proof splitter.one_less_unit(markup, units, at, @units)
}

pub fn Draft.requests(self, max_bytes: Int, opening_bytes: Size?) -> List<Text> {
  splitter.requests(@markup, @units, max_bytes, opening_bytes)
}

pub spec fn Draft.is_best_divided_into(
  self,
  requests: [[u8]],
  max_bytes: Int,
  opening_bytes: Size?,
) -> Bool {
  splitter.is_best_division(@markup, @units, max_bytes, opening_bytes, requests)
}

pub spec fn Draft.each_unit_fits(self, max_bytes: Int) -> Bool {
  splitter.each_fits(@units, max_bytes)
}

// Writes what comes between the last unit and a new one, and then the new one's own markup.
fn push(
  edit markup: Text,
  edit units: List<Unit>,
  between: Str,
  seam: Seam,
  nesting: Nesting,
  own: Str,
  is_spoken: Bool,
) {
  proved require splitter.is_laid_out(markup, units) and reading.is_content(own)
  proved require if units.last() is some(last) {
    last.end == markup.size
      and reads(:inside(last.tags), between, :inside(nesting.tags()), [])
      and last.wrapping.end_tag.size <= between.size + nesting.wrapping.end_tag.size
  }

  claim splitter.is_laid_out(markup, units)

  spec before = markup
  markup.add(between)
  start = markup.size
  markup.add(own)
  unit = Unit {
    start,
    end: markup.size,
    seam,
    is_spoken,
    wrapping: nesting.wrapping,
    tags: proof_only(nesting.tags()),
    sounds: proof_only(heard_in(nesting.tags(), own)),
  }

  // The markup only grows, so each earlier unit still describes its stretch of it.
  proof splitter.one_more_unit(before, units, between, own, unit)
  units.push(unit)
}

// Closes the elements that end and opens those that begin, with the gap between them.
fn change_of_tags(from: [Element], gap: Gap, to: [Element]) -> Text {
  proved require are_valid(from) and are_valid(to)
  claim reads(:inside(tags_of(from)), result, :inside(tags_of(to)), [])
  claim closing(from).size <= result.size + closing(to).size

  kept = shared_depth(from, to)
  proof closing_in_parts(from, kept)
  proof closing_in_parts(to, kept)
  proof reads_change(from, gap, to, kept)
  end_tags(from[kept..]) + gap.text + start_tags(to[kept..])
}

fn shared_depth(a: [Element], b: [Element]) -> Size {
  claim result <= min(a.size, b.size) and a[..result] == b[..result]

  var depth = 0
  while depth < a.size and depth < b.size and a[depth] == b[depth] { depth += 1 }
  depth
}

fn start_tags(elements: [Element]) -> Text {
  claim result == opening(elements) by { starts_are_joined(elements) }

  elements.map(element => element.start_tag).join("")
}

fn end_tags(elements: [Element]) -> Text {
  claim result == closing(elements) by { ends_are_joined(elements) }

  elements.reversed().map(element => element.end_tag).join("")
}
