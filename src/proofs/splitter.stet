// Lemmas about how a request that's cut from the markup is read.
part of splitter

proof fn reads_units(markup: [u8], units: [Unit], first: Int, last: Int) {
  require is_laid_out(markup, units), 0 <= first <= last < units.size
  decreases last

  spec from = units[first]
  spec to = units[last]
  claim from.start <= to.end <= markup.size
    and reads(
      :inside(from.tags),
      markup[from.start..to.end],
      :inside(to.tags),
      sounds_of(units[first..last + 1]),
    )

  if first < last {
    reads_units(markup, units, first, last - 1)
    via = units[last - 1]
    done = markup[from.start..via.end]
    between = markup[via.end..to.start]
    own = markup[to.start..to.end]
    sounds = sounds_of(units[first..last])
    (start, end) = (reading.Place.inside(from.tags), reading.Place.inside(to.tags))
    reading.reads_join(start, done, :inside(via.tags), sounds, between, end, [])
    reading.reads_join(start, done + between, end, sounds, own, end, to.sounds)
  }
}

proof fn reads_request(markup: [u8], units: [Unit], span: Span) {
  require is_laid_out(markup, units), span.first <= span.last < units.size

  spec first = units[span.first]
  spec last = units[span.last]
  spec text = request_text(markup, first, last)
  spec sounds = sounds_of(units[span.first..span.last + 1])
  claim reading.is_well_formed(text) and reading.heard(text) == sounds

  reads_units(markup, units, span.first, span.last)
  (start, end) = (reading.Place.inside(first.tags), reading.Place.inside(last.tags))
  opening = first.wrapping.start_tag
  body = markup[first.start..last.end]
  reading.reads_join(:before, opening, start, [], body, end, sounds)
  reading.reads_join(:before, opening + body, end, sounds, last.wrapping.end_tag, :after, [])
}

proof fn spans_are_played(markup: [u8], units: [Unit], spans: [Span], texts: [[u8]], count: Int) {
  require is_laid_out(markup, units), 0 <= count <= units.size, tiles(spans, count)
  require are_written(markup, units, spans, texts)
  decreases spans.size
  claim every text in texts { reading.is_well_formed(text) }
  claim reading.played(texts) == sounds_of(units[..count])

  if spans.last() is some(span) {
    others = spans.size - 1
    spans_are_played(markup, units, spans[..others], texts[..others], span.first)
    reads_request(markup, units, span)
  }
}

pub proof fn one_more_unit(markup: [u8], units: [Unit], between: [u8], own: [u8], unit: Unit) {
  require is_laid_out(markup, units), wraps(unit.wrapping, unit.tags)
  require unit.start == markup.size + between.size, unit.end == unit.start + own.size
  require reads(:inside(unit.tags), own, :inside(unit.tags), unit.sounds)
  require if units.last() is some(last) {
    last.end == markup.size
      and reads(:inside(last.tags), between, :inside(unit.tags), [])
      and last.wrapping.end_tag.size <= between.size + unit.wrapping.end_tag.size
  }

  spec longer = markup + between + own
  claim is_laid_out(longer, units + [unit])
}

// Whether a unit is the same as another, but this many bytes earlier.
pub spec fn is_moved(unit: Unit, from: Unit, by: Int) -> Bool {
  unit.start == from.start - by
    and unit.end == from.end - by
    and unit.wrapping == from.wrapping
    and unit.tags == from.tags
    and unit.sounds == from.sounds
}

pub proof fn one_less_unit(markup: [u8], units: [Unit], gone: Int, left: [Unit]) {
  require is_laid_out(markup, units), is_attached(units, gone), left.size == units.size - 1

  spec mark = units[gone]

  require left[..gone] == units[..gone]
  require every at in gone..left.size { is_moved(left[at], units[at + 1], mark.end - mark.start) }

  claim mark.start <= mark.end <= markup.size
    and is_laid_out(markup[..mark.start] + markup[mark.end..], left)
  claim reading.words(sounds_of(left)) == reading.words(sounds_of(units))
  claim every limit: Int {
    if each_fits(units, limit) { each_fits(left, limit) }
  }

  sound_alike(left[gone..], units[gone + 1..])
  prove sounds_of(left) == sounds_of(units[..gone]) + sounds_of(left[gone..])
  prove sounds_of(units) == sounds_of(units[..gone]) + mark.sounds + sounds_of(units[gone + 1..])
  prove every at in 0..gone { units[at].end <= mark.start } by {
    stay_in_order(markup, units, at, gone)
  }

  prove every at in gone + 1..units.size { mark.end <= units[at].start } by {
    stay_in_order(markup, units, gone, at)
  }
}

proof fn sound_alike(a: [Unit], b: [Unit]) {
  require a.size == b.size, every at, unit in a { unit.sounds == b[at].sounds }
  claim sounds_of(a) == sounds_of(b)

  if a.size > 0 { sound_alike(a[..a.size - 1], b[..b.size - 1]) }
}

proof fn stay_in_order(markup: [u8], units: [Unit], earlier: Int, later: Int) {
  require is_laid_out(markup, units), 0 <= earlier < later < units.size
  decreases later
  claim units[earlier].end <= units[later].start

  if earlier + 1 < later { stay_in_order(markup, units, earlier, later - 1) }
}
