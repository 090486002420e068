// Divides a script's markup into requests that fit a size limit.
import ./problem { Problem, TooLarge }
import ./xml { Element }

// The places where a request may end, from the worst to the best.
pub type Seam = inside_word | touching | word | clause | possible_sentence | sentence

pub fn Seam.better(self, other: Seam) -> Seam {
  if Int(other) > Int(self) { other } else { self }
}

// A stretch of the markup that's never split, such as a word or a typed value.
pub data Unit {
  start: Size,
  end: Size,
  // What lies between this unit and the one before it.
  seam: Seam,
  // All the tags that are open around the unit, with <speak> outermost.
  wrapping: Frozen<Element>,
}

// The units that make one request.
pub data Span { first: Size, last: Size }

pub fn requests(markup: Str, units: [Unit], max_bytes: Int) -> List<Text> {
  claim if succeeds {
    every request in result { request.size <= max_bytes }
  }

  split(units, max_bytes).map(span => request(markup, units[span.first], units[span.last]))
}

// A request opens the tags that are in force at its first unit, and closes those at its last. The
// markup between the two already has every change of tags.
fn request(markup: Str, first: Unit, last: Unit) -> Text {
  claim result.size == request_size(first, last)

  first.wrapping.start_tag + markup[first.start..last.end] + last.wrapping.end_tag
}

fn request_size(first: Unit, last: Unit) -> Int {
  first.wrapping.start_tag.size + (last.end - first.start) + last.wrapping.end_tag.size
}

fn split(units: [Unit], max_bytes: Int) -> List<Span> {
  var spans = List<Span>(), first = 0
  while first < units.size {
    needed = request_size(units[first], units[first])
    if needed > max_bytes { fail Problem.too_large(TooLarge { needed, max_bytes }) }

    last = best_last(units, first, max_bytes)
    spans.push(Span { first, last })
    first = last + 1
  }

  spans
}

// Chooses the last unit of the request that starts at `first`. It's the one before the best seam
// that's in reach, and the furthest if several are as good.
fn best_last(units: [Unit], first: Size, max_bytes: Int) -> Size {
  require first < units.size

  var best = first
  for last in first + 1..units.size {
    if request_size(units[first], units[last]) > max_bytes { break }
    if Int(seam_after(units, last)) >= Int(seam_after(units, best)) { best = last }
  }

  best
}

// The end of the script is as good as the end of a sentence.
fn seam_after(units: [Unit], at: Size) -> Seam {
  if at + 1 < units.size { units[at + 1].seam } else { :sentence }
}
