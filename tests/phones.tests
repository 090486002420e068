import speech { Engine, Piece, Tag, TooLarge }
import ./helpers { accepting, bodies, limited, no_limit, roomy }
import ./reader

// Returns what's inside the phone tag.
fn tagged(number: Str) -> Text {
  requests = speech.render([:phone(number)], limited(no_limit, Tag.all))
  requests.flat_map(reader.leaves).map(leaf => leaf.text).join("|")
}

test "a tagged phone number is the same however it's written, and in any language" {
  number = each("+1 (800) 555-0100", "+18005550100", "\u{202a}(+1) 800.555\u{2011}0100\u{202c}")
  engine = Engine { ..accepting([:phone]), language: each("en-US", "de-DE") }
  expect bodies([:phone(number)], engine)
    == [`<say-as interpret-as="telephone">+1-800-555-0100</say-as>`]
}

test tagged {
  "0"                             => "0"
  "07700 900123"                  => "07700-900-123"
  "030/12345678"                  => "030-123-456-78"
  "5550100"                       => "555-0100"
  "07700900123"                   => "077-009-001-23"
  "1800555010"                    => "180-055-5010"
  "180055501000"                  => "180-055-501-000"
  "011 18005550100"               => "011-1-800-555-0100"
  "+12345"                        => "+12345"
  "(+) 49 30."                    => "+49-30"
  "55\u{200d}5\u{fe0f}01\u{ad}00" => "555-0100"
}

test "anything else in a phone number is refused, and so is one with no digit" {
  number = each(
    "1-800-FLOWERS",
    "555+0100",
    "5 +5",
    "++1",
    "+",
    "",
    "( )",
    "1\t2",
    "1#",
    "1٥",
    "1\u{301}",
    "1-\u{301}",
  )
  engine = Engine { ..each(roomy, accepting([])), language: each("en-US", "de-DE") }
  expect bodies([:phone(number)], engine) fails :bad_phone
}

test "without its tag, a phone number is said as a grouped code is" {
  expect bodies([:phone("+1 555-0100")], accepting([]))
    == ["plus, one... five, five, five... zero, one, zero, zero"]

  german = Engine { ..accepting([:code]), language: "de-DE" }
  expect bodies([:phone("+49 30")], german) == [
    `<say-as interpret-as="characters">+49</say-as>... <say-as interpret-as="characters">30</say-as>`,
  ]
  expect bodies([:phone("+49 30")], Engine { ..german, tags: [] }) fails :needs_tag(:phone)
}

test "a request doesn't end at a phone number's gap" {
  script: List<Piece> = [:rate(80, [:text("Call"), :phone("555-0100"), :text("now.")])]
  engine = limited(105, [:rate, :pause])
  expect bodies(script, engine) == [
    `<prosody rate="80%">Call</prosody>`,
    `<prosody rate="80%">five, five, five <break time="300ms"/> zero, one, zero, zero</prosody>`,
    `<prosody rate="80%">now.</prosody>`,
  ]

  narrow = Engine { ..engine, max_bytes: 104 }
  expect bodies(script, narrow) fails :too_large(TooLarge { needed: 105, max_bytes: 104 })
}

test "a pause and a stop go with a phone number and a grouped code as with any value" {
  script: List<Piece> = [:phone("911"), :pause(800ms), :grouped_code("07", 4), :text("?")]
  expect bodies(script, accepting([])) == ["nine, one, one... zero, seven?"]
}

table Separator  | text: Str {
  space          | " "
  no_break_space | "\u{a0}"
  hyphen         | "-"
  figure_dash    | "\u{2012}"
  period         | "."
  slash          | "/"
  opening        | " ("
  closing        | ")\u{200e}"
}

type Digit = Int where 0 <= it <= 9
type Run = List<Digit> where 1 <= it.size <= 16

// The model: a run of digits with a hyphen wherever it's cut.
fn hyphenated(run: Str) -> Text {
  if run.size == 11 and run[0] == '1' { return "1-{hyphenated(run[1..])}" }

  var written = ""
  for at, digit in run.bytes {
    if run.size >= 6 and at > 0 and at % 3 == 0 and run.size - at >= 2 { written.push('-') }
    written.push(digit)
  }

  written
}

test "each digit of a phone number is said once, in order and in its group" (
  first: Run,
  rest: List<(Separator, Run)>,
  lead: Separator,
) {
  plus = each("", "+")
  var number = lead.text + plus, expected = Text(plus)
  for at, (separator, run) in [(lead, first)] + rest {
    digits = run.map(digit => "{digit}")
    number.add(separator.text + digits.join(if at % 2 == 0 { "" } else { "\u{2060}" }))
    if at > 0 { expected.push('-') }
    expected.add(hyphenated(digits.join("")))
  }

  expect tagged(number) == expected

  tags: List<Tag> = each([], [:pause], [:code, :pause])
  engine = limited(no_limit, tags)
  expect bodies([:phone(number)], engine) == bodies([:grouped_code(expected, 99)], engine)
}
