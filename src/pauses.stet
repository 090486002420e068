// Writes a pause as <break> elements, and the gap between a value's groups as those or an ellipsis.
import ./engine { Engine }
import ./grammar
import ./problem { Problem, TooLarge }
import ./reading

pub type PauseLength = Duration where it >= 0s

// An engine would cut short a break that's longer than its limit, so a long pause takes several.
// Its request has to hold `copies` of these breaks, and `overhead` bytes besides.
pub fn breaks(length: PauseLength, engine: Engine, overhead: Int, copies: Size = 1) -> Text {
  claim if succeeds { reading.is_content(result) and reading.is_wordless(result) }
  claim if succeeds { result == breaks_markup(length, engine) }
  claim fails == (overhead + copies * breaks_markup(length, engine).size > engine.max_bytes)

  // One break is 18 bytes and at most 19 digits. Rounded up, that's still well within the quarter
  // of a request that proofs/room.stet leaves for an ordinary script's pause.
  claim if length.micros() <= engine.longest_break.ms() * 1000
      and overhead + 40 * copies <= engine.max_bytes {
    succeeds and result.size <= 40
  }

  ms = length.micros().ceil_div(1000)
  longest = engine.longest_break.ms()
  full = break_tag(longest)
  rest = if ms % longest > 0 { break_tag(ms % longest) } else { "" }

  // This comes before the tags are written, since those of an absurd pause wouldn't fit in memory.
  size = i128(ms / longest * full.size + rest.size) * copies + overhead
  if size > engine.max_bytes {
    needed = Int.of(size) else Int.max_value()
    fail Problem.too_large(TooLarge { needed, max_bytes: engine.max_bytes })
  }

  proof reading.breaks_are_wordless(full, ms / longest, rest)
  full.repeat(ms / longest) + rest
}

fn break_tag(ms: Int) -> Text {
  claim grammar.is_empty_element(result) by { grammar.break_is_empty_element(ms) }

  "<break time=\"{ms}ms\"/>"
}

// Joins the markup of a value's groups, with a gap between each two. `overhead` is the size of the
// other tags that its request needs.
pub fn with_gaps(groups: [Text], engine: Engine, overhead: Int) -> Text {
  claim if succeeds { result == groups.join(gap_markup(engine)) }
  claim if overhead + groups.join(gap_markup(engine)).size <= engine.max_bytes { succeeds }

  // One group needs no breaks, however many a gap would take.
  if groups.size < 2 or not engine.accepts(:pause) { return groups.join("... ") }

  gap_count = groups.size - 1
  other_bytes = overhead + groups.sum(markup => markup.size) + 2 * gap_count
  groups.join(" {breaks(engine.group_gap, engine, other_bytes, gap_count)} ")
}

// Claims describe a gap in these terms, which are never compiled.

pub spec fn gap_markup(engine: Engine) -> List<u8> {
  if engine.tags.has(:pause) { " " + breaks_markup(engine.group_gap, engine) + " " } else { "... " }
}

spec fn breaks_markup(length: PauseLength, engine: Engine) -> List<u8> {
  (ms, longest) = (length.micros().ceil_div(1000), engine.longest_break.ms())
  full = break_markup(longest).repeat(ms / longest)
  if ms % longest > 0 { full + break_markup(ms % longest) } else { full }
}

spec fn break_markup(ms: Int) -> List<u8> { `<break time="` + signed_decimal(ms) + `ms"/>` }

// No part of a gap has words, and joining the parts adds none.
pub proof fn gap_is_wordless(engine: Engine) {
  claim reading.is_content(gap_markup(engine)) and reading.is_wordless(gap_markup(engine))

  (ms, longest) = (engine.group_gap.micros().ceil_div(1000), engine.longest_break.ms())
  rest: List<u8> = if ms % longest > 0 { break_markup(ms % longest) } else { [] }
  grammar.break_is_empty_element(longest)
  grammar.break_is_empty_element(ms % longest)
  reading.breaks_are_wordless(break_markup(longest), ms / longest, rest)
  reading.filler_is_wordless(" ")
  reading.filler_is_wordless("... ")
  reading.wordless_join(" ", breaks_markup(engine.group_gap, engine))
  reading.wordless_join(" " + breaks_markup(engine.group_gap, engine), " ")
}
