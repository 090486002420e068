// Writes a pause as <break> elements, or as punctuation if the engine has none.
import ./engine { Engine }
import ./grammar
import ./problem { Problem, TooLarge }
import ./reading

pub type PauseLength = Duration where it >= 0s

// An engine would cut short a break that's longer than its limit, so a long pause takes several.
// `overhead` is the size of the other tags that its request needs.
pub fn breaks(length: PauseLength, engine: Engine, overhead: Int) -> Text {
  claim if succeeds { reading.is_content(result) and reading.is_wordless(result) }
  claim if length.micros() <= engine.longest_break.ms() * 1000
      and overhead + 40 <= engine.max_bytes {
    succeeds and result.size <= 40
  }

  ms = length.micros().ceil_div(1000)
  longest = engine.longest_break.ms()
  full = break_tag(longest)
  rest = if ms % longest > 0 { break_tag(ms % longest) } else { "" }

  // This comes before the tags are written, since those of an absurd pause wouldn't fit in memory.
  needed = overhead + ms / longest * full.size + rest.size
  if needed > engine.max_bytes {
    fail Problem.too_large(TooLarge { needed, max_bytes: engine.max_bytes })
  }

  proof reading.breaks_are_wordless(full, ms / longest, rest)
  full.repeat(ms / longest) + rest
}

fn break_tag(ms: Int) -> Text {
  claim grammar.is_empty_element(result) by { grammar.break_is_empty_element(ms) }

  "<break time=\"{ms}ms\"/>"
}

pub fn mark(length: PauseLength) -> Str {
  if length < 500ms { "," } else { "..." }
}
