// The mark that's added between two values, so that they aren't heard as one.
import speech { Piece, Tag }
import time { Date, TimeOfDay }
import ./helpers { accepting, all_but, bodies, said, with_room }

test "two codes in a row get one ellipsis, with or without a pause" {
  expect said([:code("12"), :code("34")]) == "one, two... three, four"
  expect said([:code("12"), :pause(each(400ms, 800ms)), :code("34")]) == "one, two... three, four"
  expect bodies([:code("12"), :pause(400ms), :code("34")], accepting([:pause]))
    == [`one, two... <break time="400ms"/> three, four`]
  expect said([:number(3), :code("12")]) == "three... one, two"
}

test "two phone numbers in a row get an ellipsis" {
  script: List<Piece> = [:phone("555-0100"), :phone("911")]
  expect said(script) == "five, five, five... zero, one, zero, zero... nine, one, one"
  expect bodies(script, accepting([:phone])) == [
    `<say-as interpret-as="telephone">555-0100</say-as>... <say-as interpret-as="telephone">911</say-as>`,
  ]
}

test "two numbers keep their comma, and two codes keep a written one" {
  expect said([:number(20), :number(1)]) == "twenty, one"
  expect said([:code("12"), :text(","), :code("34")]) == "one, two, three, four"
}

table Value | piece: Piece                                 | is_code: Bool {
  code      | :code("12")                                  | true
  grouped   | :grouped_code("0042", 2)                     | true
  phone     | :phone("555-0100")                           | true
  number    | :number(20)                                  | false
  decimal   | :decimal(25, 1)                              | false
  money     | :money("CHF", 5, 0)                          | false
  ordinal   | :ordinal(2)                                  | false
  date      | :date(Date { year: 2027, month: 1, day: 5 }) | false
  time      | :time(TimeOfDay { hour: 15, minute: 5, second: 0, ms: 0 }) | false
}

type Millis = Int where 0 <= it <= 1000

test "any two values get an ellipsis if either is a code, and otherwise a comma or a pause's mark" (
  drawn: List<Tag>,
  ms: Millis,
) {
  (first, second) = (each(Value.all), each(Value.all))
  engine = accepting(if ms % 2 == 0 { drawn } else { all_but(drawn) })
  has_breaks = engine.tags.has(:pause)
  mark = if first.is_code or second.is_code or (ms >= 500 and not has_breaks) { "..." } else { "," }
  pause = if has_breaks and ms > 0 { " <break time=\"{ms}ms\"/>" } else { "" }

  expect bodies([first.piece, :pause(ms * 1ms), second.piece], engine)
    == ["{bodies([first.piece], engine)[0]}{mark}{pause} {bodies([second.piece], engine)[0]}"]
}

test "the ellipsis beside a code is split as a comma is" {
  codes: List<Piece> = [:code("1"), :pause(each(0ms, 400ms, 800ms)), :code("2")]
  expect bodies([Piece.text("So... go")] + codes, with_room(16)) == ["So...", "go one... two"]
  expect bodies([Piece.text("So,")] + codes + [Piece.text("go on")], with_room(17))
    == ["So, one...", "two go on"]
  expect bodies(codes + [Piece.text(", go on")], with_room(14)) == ["one... two,", "go on"]
}

test "a marked sentence's end between two codes is written as it is between words" {
  script: List<Piece> = [:sentence([:code("1")]), :pause(400ms), :code("2")]
  expect said(script) == "one. two"
  expect bodies(script, accepting([:sentence])) == ["<s>one,</s> two"]
}

test "a sentence of only pauses leaves two values in a row" {
  held = Piece.sentence([:pause(400ms)])
  expect bodies([:code("1"), held, :number(2)], accepting([:sentence])) == ["one... two"]
  expect bodies([:code("1"), held, :number(2)], accepting([:sentence, :pause]))
    == [`one... <s><break time="400ms"/></s> two`]
}
