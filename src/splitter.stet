// Divides a script's markup into requests that fit a size limit.
import ./problem { Problem, TooLarge }
import ./reading { Sound, Tags, reads }
import ./xml { Element }

part proofs/splitter

// The places where a request may end, from the worst to the best. A split that isn't between words
// may change what's heard, as it does in "-5" or before a period.
pub table Seam      | rank: Int | is_between_words: Bool {
  inside_word       | 0         | false
  touching          | 1         | false
  // After a character of a script that has no spaces, where each counts as a word.
  unspaced_word     | 2         | true
  word              | 3         | true
  clause            | 4         | true
  possible_sentence | 5         | true
  // A stop or a blank line that would end a sentence, if it weren't inside a marked one.
  inner_stop        | 6         | true
  sentence          | 7         | true
}

pub fn Seam.better(self, other: Seam) -> Seam {
  if other.rank > @rank { other } else { self }
}

claim every seam: Seam { seam.rank <= Seam.sentence.rank }

// A stretch of the markup that's never split, such as a word or a typed value.
pub data Unit {
  start: Size,
  end: Size,
  // What lies between this unit and the one before it.
  seam: Seam,
  // Whether it's a value, a listed word, or the start of a word with a letter or a digit.
  is_spoken: Bool,
  // All the tags that are open around the unit, with <speak> outermost.
  wrapping: Frozen<Element>,
  // What an engine makes of those tags, and of the unit's own markup. See `is_laid_out`.
  tags: ProofOnly<Tags>,
  sounds: ProofOnly<List<Sound>>,
}

// The units that make one request.
pub data Span { first: Size, last: Size }

pub fn requests(markup: Str, units: [Unit], max_bytes: Int, opening_bytes: Size?) -> List<Text> {
  proved require is_laid_out(markup, units)
  claim if succeeds {
    every request in result { request.size <= max_bytes }
  }

  claim if succeeds {
    every request in result { reading.is_well_formed(request) }
  }

  // Played in order, the requests have each unit's sounds, in the tags that were around it.
  claim if succeeds { reading.played(result) == sounds_of(units) }
  claim if succeeds {
    is_best_division(markup, units, max_bytes, opening_bytes, result)
  }

  claim if each_fits(units, max_bytes) { succeeds }

  spans = split(units, max_bytes, opening_bytes)
  texts = spans.map(span => request(markup, units[span.first], units[span.last]))
  proof spans_are_played(markup, units, spans, texts, units.size)
  texts
}

// A request opens the tags that are in force at its first unit, and closes those at its last. The
// markup between the two already has every change of tags.
fn request(markup: Str, first: Unit, last: Unit) -> Text {
  claim result.size == request_size(first, last)
  claim result == request_text(markup, first, last)

  first.wrapping.start_tag + markup[first.start..last.end] + last.wrapping.end_tag
}

fn request_size(first: Unit, last: Unit) -> Int {
  first.wrapping.start_tag.size + (last.end - first.start) + last.wrapping.end_tag.size
}

fn split(units: [Unit], max_bytes: Int, opening_bytes: Size?) -> List<Span> {
  proved require only_grow(units)

  // Every unit is in exactly one request, and they stay in order.
  claim if succeeds { tiles(result, units.size) }
  claim if succeeds {
    every span in result {
      fits(units, span.first, span.last, max_bytes)
        and has_right_end(units, span, max_bytes, opening_bytes)
    }
  }

  // No request parts things that touch if it could have ended between words.
  claim if succeeds {
    every span in result {
      every other in span.first..units.size {
        if ends_word(units, other) and fits(units, span.first, other, max_bytes) {
          ends_word(units, span.last)
        }
      }
    }
  }

  // The opening size never leaves the first request with nothing to say.
  claim if succeeds and result.first() is some(span) {
    has_spoken_unit(units, span.last) or has_best_end(units, span, max_bytes)
  }

  // A script is never refused for its length, but only for a unit that can't fit even alone.
  claim if fails {
    any at in 0..units.size { not fits(units, at, at, max_bytes) }
  }

  claim terminates

  var spans = List<Span>(), first = 0
  while first < units.size {
    needed = request_size(units[first], units[first])
    if needed > max_bytes { fail Problem.too_large(TooLarge { needed, max_bytes }) }

    early = if first == 0 { opening_last(units, max_bytes, opening_bytes) } else { none }
    last = early else best_last(units, first, max_bytes)
    spans.push(Span { first, last })
    first = last + 1
  }

  spans
}

// Chooses the last unit of the request that starts at `first`. It's the one before the best seam
// that's in reach, and the furthest if several are as good.
fn best_last(units: [Unit], first: Size, max_bytes: Int) -> Size {
  require first < units.size
  proved require only_grow(units)
  claim first <= result < units.size
  claim if fits(units, first, first, max_bytes) {
    fits(units, first, result, max_bytes)
      and has_best_end(units, Span { first, last: result }, max_bytes)
  }

  var best = first
  for last in first + 1..units.size {
    if request_size(units[first], units[last]) > max_bytes { break }
    if seam_after(units, last).rank >= seam_after(units, best).rank { best = last }
  }

  best
}

// Chooses the last unit of a short first request, which only ends between words, once something has
// been said. That's at the best such seam within the opening size, or else at the first one past
// it. Returns none if the size limit alone decides.
fn opening_last(units: [Unit], max_bytes: Int, opening_bytes: Size?) -> Size? {
  proved require only_grow(units)
  claim (result is not none)
    == (opening_bytes is some(size) and can_shorten(units, max_bytes, size))
  claim if result is some(last) and opening_bytes is some(size) {
    fits(units, 0, last, max_bytes)
      and is_short_enough(units, last, size)
      and has_best_opening(units, last, size)
  }

  opening = try opening_bytes
  if opening >= max_bytes { return none }

  var best = try first_opening_end(units)
  if request_size(units[0], units[best]) > max_bytes { return none }

  for last in best + 1..units.size {
    invariant every other in 0..last {
      if may_end_opening(units, other) { is_no_better(units, other, best) }
    }

    if request_size(units[0], units[last]) > opening { break }

    seam = seam_after(units, last)
    if seam.is_between_words and seam.rank >= seam_after(units, best).rank { best = last }
  }

  best
}

fn first_opening_end(units: [Unit]) -> Size? {
  claim if result is some(last) { last < units.size and may_end_opening(units, last) }
  claim every earlier in 0..(result else units.size) { not may_end_opening(units, earlier) }

  first_spoken = try units.find_where(unit => unit.is_spoken)
  for last in first_spoken..units.size {
    if seam_after(units, last).is_between_words { return last }
  }

  none
}

// The end of the script is as good as the end of a sentence.
fn seam_after(units: [Unit], at: Size) -> Seam {
  if at + 1 < units.size { units[at + 1].seam } else { :sentence }
}

// The claims above are written in these terms, which are never compiled.

pub spec fn sounds_of(units: [Unit]) -> List<Sound> { units.flat_map(unit => unit.sounds) }

// Whether each unit describes its stretch of the markup, and only silence and tags lie between.
pub spec fn is_laid_out(markup: [u8], units: [Unit]) -> Bool {
  opaque

  every at, unit in units {
    describes(markup, unit) and (at == 0 or leads_to(markup, units[at - 1], unit))
  }
}

spec fn describes(markup: [u8], unit: Unit) -> Bool {
  unit.start <= unit.end <= markup.size
    and wraps(unit.wrapping, unit.tags)
    and reads(:inside(unit.tags), markup[unit.start..unit.end], :inside(unit.tags), unit.sounds)
}

spec fn leads_to(markup: [u8], unit: Unit, next: Unit) -> Bool {
  unit.end <= next.start <= markup.size
    and reads(:inside(unit.tags), markup[unit.end..next.start], :inside(next.tags), [])
    and unit.end + unit.wrapping.end_tag.size <= next.start + next.wrapping.end_tag.size
}

// Whether a unit has no words, and directly follows any unit before it, in the same tags.
pub spec fn is_attached(units: [Unit], at: Int) -> Bool {
  0 <= at < units.size
    and reading.words(units[at].sounds) == []
    and if at > 0 {
      units[at].start == units[at - 1].end
        and units[at].tags == units[at - 1].tags
        and units[at].wrapping == units[at - 1].wrapping
    }
}

pub spec fn wraps(wrapping: Element, tags: Tags) -> Bool {
  reads(:before, wrapping.start_tag, :inside(tags), [])
    and reads(:inside(tags), wrapping.end_tag, :after, [])
}

// Whether each text is a run of whole units, and no other end that fits would have been better.
pub spec fn is_best_division(
  markup: [u8],
  units: [Unit],
  max_bytes: Int,
  opening_bytes: Size?,
  texts: [[u8]],
) -> Bool {
  opaque

  any spans: List<Span> {
    tiles(spans, units.size)
      and are_written(markup, units, spans, texts)
      and every span in spans { has_right_end(units, span, max_bytes, opening_bytes) }
  }
}

spec fn has_right_end(units: [Unit], span: Span, max_bytes: Int, opening_bytes: Size?) -> Bool {
  if span.first == 0 and opening_bytes is some(opening) and can_shorten(units, max_bytes, opening) {
    is_short_enough(units, span.last, opening) and has_best_opening(units, span.last, opening)
  } else {
    has_best_end(units, span, max_bytes)
  }
}

// Whether the opening size is the smaller one, and a short first request can end anywhere at all.
spec fn can_shorten(units: [Unit], max_bytes: Int, opening: Int) -> Bool {
  opening < max_bytes and any last in 0..units.size {
    may_end_opening(units, last) and fits(units, 0, last, max_bytes)
  }
}

// Whether a first request ends where it may, within the opening size or else as soon as it can.
spec fn is_short_enough(units: [Unit], last: Int, opening: Int) -> Bool {
  may_end_opening(units, last)
    and (fits(units, 0, last, opening)
      or every earlier in 0..last { not may_end_opening(units, earlier) })
}

spec fn has_best_opening(units: [Unit], last: Int, opening: Int) -> Bool {
  every other in 0..units.size {
    if may_end_opening(units, other) and fits(units, 0, other, opening) {
      is_no_better(units, other, last)
    }
  }
}

spec fn may_end_opening(units: [Unit], last: Int) -> Bool {
  ends_word(units, last) and has_spoken_unit(units, last)
}

spec fn has_spoken_unit(units: [Unit], last: Int) -> Bool {
  any at in 0..units.size { at <= last and units[at].is_spoken }
}

spec fn ends_word(units: [Unit], last: Int) -> Bool {
  if 0 <= last < units.size - 1 {
    units[last + 1].seam is not :inside_word | :touching
  } else {
    true
  }
}

spec fn has_best_end(units: [Unit], span: Span, max_bytes: Int) -> Bool {
  every other in span.first..units.size {
    if fits(units, span.first, other, max_bytes) { is_no_better(units, other, span.last) }
  }
}

pub spec fn each_fits(units: [Unit], max_bytes: Int) -> Bool {
  opaque

  every at in 0..units.size { fits(units, at, at, max_bytes) }
}

spec fn are_written(markup: [u8], units: [Unit], spans: [Span], texts: [[u8]]) -> Bool {
  texts.size == spans.size and every at, span in spans {
    span.first <= span.last < units.size
      and texts[at] == request_text(markup, units[span.first], units[span.last])
  }
}

spec fn request_text(markup: [u8], first: Unit, last: Unit) -> List<u8> {
  body = if first.start <= last.end <= markup.size { markup[first.start..last.end] } else { [] }
  first.wrapping.start_tag + body + last.wrapping.end_tag
}

// Whether each span starts right after the one before it, and together they cover `count` units.
spec fn tiles(spans: [Span], count: Int) -> Bool {
  (every at, span in spans {
    span.first <= span.last and span.first == if at == 0 { 0 } else { spans[at - 1].last + 1 }
  }) and count == if spans.size == 0 { 0 } else { spans[spans.size - 1].last + 1 }
}

spec fn fits(units: [Unit], first: Int, last: Int, max_bytes: Int) -> Bool {
  0 <= first <= last < units.size
    and units[first].wrapping.start_tag.size
        + units[last].end
        - units[first].start
        + units[last].wrapping.end_tag.size
      <= max_bytes
}

// Whether a request only grows as it takes more units, so that once it's full no later end fits.
// It follows from `is_laid_out`, which says so of each two neighbors.
spec fn only_grow(units: [Unit]) -> Bool {
  every later in 0..units.size {
    every earlier in 0..later {
      units[earlier].end + units[earlier].wrapping.end_tag.size
        <= units[later].end + units[later].wrapping.end_tag.size
    }
  }
}

// Of two seams that are as good, the later one is better, since it takes fewer requests.
spec fn is_no_better(units: [Unit], other: Int, chosen: Int) -> Bool {
  rank(units, other) < rank(units, chosen)
    or (rank(units, other) == rank(units, chosen) and other <= chosen)
}

spec fn rank(units: [Unit], last: Int) -> Int {
  if 0 <= last < units.size - 1 { units[last + 1].seam.rank } else { Seam.sentence.rank }
}
