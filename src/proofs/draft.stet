// Lemmas about the tags that open and close a nesting.
part of draft

spec fn opening(elements: [Element]) -> List<u8> {
  last = elements.last() else return []
  opening(elements[..elements.size - 1]) + last.start_tag
}

spec fn closing(elements: [Element]) -> List<u8> {
  first = elements.first() else return []
  closing(elements[1..]) + first.end_tag
}

proof fn starts_are_joined(elements: [Element]) {
  claim elements.map(element => element.start_tag).join("") == opening(elements)

  if elements.size > 0 { starts_are_joined(elements[..elements.size - 1]) }
}

proof fn ends_are_joined(elements: [Element]) {
  claim elements.reversed().map(element => element.end_tag).join("") == closing(elements)

  if elements.size > 0 { ends_are_joined(elements[1..]) }
}

proof fn reads_opening(elements: [Element], from: Int, to: Int) {
  require are_valid(elements), 0 <= from <= to <= elements.size
  decreases to
  claim reads(at_depth(elements, from), opening(elements[from..to]), at_depth(elements, to), [])

  if from < to {
    reads_opening(elements, from, to - 1)
    reads_one(elements, to - 1)
    reading.reads_join(
      at_depth(elements, from),
      opening(elements[from..to - 1]),
      at_depth(elements, to - 1),
      [],
      elements[to - 1].start_tag,
      at_depth(elements, to),
      [],
    )
  }
}

proof fn reads_closing(elements: [Element], depth: Int) {
  require are_valid(elements), 0 <= depth <= elements.size
  decreases elements.size - depth

  spec innermost = at_depth(elements, elements.size)
  claim reads(innermost, closing(elements[depth..]), at_depth(elements, depth), [])

  if depth < elements.size {
    reads_closing(elements, depth + 1)
    reads_one(elements, depth)
    reading.reads_join(
      innermost,
      closing(elements[depth + 1..]),
      at_depth(elements, depth + 1),
      [],
      elements[depth].end_tag,
      at_depth(elements, depth),
      [],
    )
  }
}

// Returns the place inside the first few of these elements.
spec fn at_depth(elements: [Element], depth: Int) -> reading.Place {
  require 0 <= depth <= elements.size

  :inside(tags_of(elements[..depth]))
}

proof fn reads_one(elements: [Element], at: Int) {
  require are_valid(elements), 0 <= at < elements.size
  claim reads(at_depth(elements, at), elements[at].start_tag, at_depth(elements, at + 1), [])
  claim reads(at_depth(elements, at + 1), elements[at].end_tag, at_depth(elements, at), [])

  reading.reads_element(tags_of(elements[..at]), elements[at].start_tag, elements[at].end_tag)
}

proof fn reads_change(from: [Element], gap: Gap, to: [Element], kept: Int) {
  require are_valid(from), are_valid(to), 0 <= kept <= min(from.size, to.size)
  require from[..kept] == to[..kept]

  spec ends = closing(from[kept..])
  spec starts = opening(to[kept..])
  claim reads(:inside(tags_of(from)), ends + gap.text + starts, :inside(tags_of(to)), [])

  (start, shared, end) = (at_depth(from, from.size), at_depth(from, kept), at_depth(to, to.size))
  reads_closing(from, kept)
  reads_opening(to, kept, to.size)
  reading.reads_join(start, ends + gap.text, shared, [], starts, end, [])
}

proof fn root_wraps(root: Element, elements: [Element]) {
  require root.is_valid(), root.end_tag == "</speak>", are_valid(elements)

  spec inside = reading.Place.inside(tags_of(elements))
  claim reads(:before, root.start_tag + opening(elements), inside, [])
  claim reads(inside, closing(elements) + root.end_tag, :after, [])

  reading.reads_root(root.start_tag)
  reads_opening(elements, 0, elements.size)
  reads_closing(elements, 0)
  reading.reads_join(:before, root.start_tag, :inside([]), [], opening(elements), inside, [])
  reading.reads_join(inside, closing(elements), :inside([]), [], root.end_tag, :after, [])
}

proof fn closing_in_parts(elements: [Element], depth: Int) {
  require 0 <= depth <= elements.size
  decreases depth
  claim closing(elements).size == closing(elements[depth..]).size + closing(elements[..depth]).size

  if depth > 0 { closing_in_parts(elements[1..], depth - 1) }
}

proof fn tags_add_up(elements: [Element]) {
  claim opening(elements).size + closing(elements).size == xml.size_of(elements)

  if elements.size > 0 { tags_add_up(elements[..elements.size - 1]) }
}
