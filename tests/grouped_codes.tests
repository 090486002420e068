import speech { Engine, Piece, Tag, TooLarge }
import ./helpers { accepting, bodies, limited, no_limit, roomy, said, too_large }

fn spelled(code: Str, size: Int) -> Text { said([:grouped_code(code, size)]) }

test spelled {
  "0042917", 3                       => "zero, zero, four... two, nine, one... seven"
  "-ab\u{2013}\u{a0}0\u{200b}0#7", 3 => "A, B... zero, zero, number sign... seven"
  "1.2/3 ", Int.max_value()          => "one, dot, two, slash, three"
  "e\u{301}👩\u{200d}🚀🇫🇷", 2        => "e\u{301}, 👩\u{200d}🚀... 🇫🇷"
  "1-\u{200d}2 \u{301}34", 2         => "one... two... \u{301}, three... four"
  "1\u{600}-2", 3                    => "one, \u{600}... two"
}

test "each group is tagged, in any language" {
  engine = Engine { ..accepting([:code, :pause]), language: each("en-US", "de-DE") }
  expect bodies([:grouped_code("00A&", 2)], engine) == [
    `<say-as interpret-as="characters">00</say-as> <break time="300ms"/> `
      + `<say-as interpret-as="characters">A&amp;</say-as>`,
  ]
}

test "a code with no groups is refused on every engine" {
  engine = Engine { ..each(roomy, accepting([])), language: each("en-US", "de-DE") }
  expect bodies(
    [:grouped_code(each(" - ", "\u{ad}", "\u{2212}\u{200d}"), 3)],
    engine,
  ) fails :no_groups
}

test "what's refused as a code is refused as a grouped one" {
  code = each("", " ", "12\t34", "12\n", "1\u{7f}")
  expect bodies([:grouped_code(code, 2)], each(roomy, accepting([]))) fails :bad_code
  expect bodies([:grouped_code("12\u{ffff}", 2)]) fails :bad_character('\u{ffff}')
  expect spelled("••12", 2) fails :bad_code
  expect bodies([:grouped_code("••12", 2)]) succeeds

  german = Engine { ..accepting([]), language: "de-DE" }
  expect bodies([:grouped_code("12", 2)], german) fails :needs_tag(:code)
}

test "a gap's breaks are written as a pause's are" {
  script: List<Piece> = [:grouped_code("01", 1)]
  engine = Engine { ..accepting([:pause]), group_gap: 700ms, longest_break: 500ms }
  expect bodies(script, engine) == [`zero <break time="500ms"/><break time="200ms"/> one`]
  expect bodies(script, Engine { ..engine, group_gap: 1001us }) == [`zero <break time="2ms"/> one`]
  expect bodies(script, Engine { ..engine, tags: [], group_gap: 1ms }) == ["zero... one"]
}

test "a separator at either end leaves no gap for a pause to join" {
  expect bodies([:pause(1s), :grouped_code("-1-2-", 3), :pause(2s)], accepting([:pause]))
    == [`<break time="1000ms"/> one <break time="300ms"/> two <break time="2000ms"/>`]
}

test "a refusal gives the size of the whole code, even if one gap is already too large" {
  script: List<Piece> = [:rate(80, [:grouped_code("0123", 1)])]
  engine = Engine { ..roomy, group_gap: 95s }
  needed = speech.render(script, engine)[0].size
  max_bytes = each(0, 100, needed - 1)
  expect speech.render(script, Engine { ..engine, max_bytes: needed }) succeeds
  expect too_large(script, Engine { ..engine, max_bytes }) == TooLarge { needed, max_bytes }
}

test "a gap of thousands of years is refused before it's written, if a code needs one" {
  engine = Engine {
    ..accepting([:pause]),
    group_gap: Duration.from_seconds(Int.max_value()),
    longest_break: 1ms,
  }

  expect bodies([:grouped_code("0".repeat(each(2, 5000)), 1)], engine) fails :too_large(_)
  expect bodies([:grouped_code("01", 2)], engine) == ["zero, one"]
}

type Role = said | separator | unseen

table Character | text: Str          | role: Role {
  zero          | "0"                | :said
  seven         | "7"                | :said
  letter        | "b"                | :said
  ampersand     | "&"                | :said
  period        | "."                | :said
  quote         | "’"                | :said
  accented      | "e\u{301}"         | :said
  emoji         | "👩\u{200d}🚀"     | :said
  space         | " "                | :separator
  wide_space    | "\u{3000}"         | :separator
  hyphen        | "-"                | :separator
  joined_minus  | "\u{2212}\u{200d}" | :separator
  soft_hyphen   | "\u{ad}"           | :unseen
  zero_width    | "\u{200b}"         | :unseen
}

type SmallSize = Int where 1 <= it <= 5

test "each run is cut from the left, and each group is said as a code is" (
  code: List<Character>,
  size: SmallSize,
) {
  tags: List<Tag> = each([], [:code], [:pause], Tag.all)
  engine = limited(no_limit, tags)
  runs = code.filter(c => c.role != :unseen).split_where(c => c.role == :separator)
  groups = runs.flat_map(run => run.chunks(size).map(group => {
    bodies([:code(group.map(c => c.text).join(""))], engine).join("|")
  }))

  script: List<Piece> = [:grouped_code(code.map(c => c.text).join("") + "-", size)]
  if groups.is_empty() {
    expect bodies(script, engine) fails :no_groups
  } else {
    gap = if tags.has(:pause) { ` <break time="300ms"/> ` } else { "... " }
    expect bodies(script, engine) == [groups.join(gap)]
  }
}
