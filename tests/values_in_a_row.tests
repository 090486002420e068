// The mark that's added between two values, so that they aren't heard as one.
import speech { Piece }
import ./helpers { accepting, bodies }

fn said(script: [Piece]) -> Text { bodies(script, accepting([])).join("|") }

test "two codes in a row get one ellipsis, with or without a pause" {
  expect said([:code("12"), :code("34")]) == "one, two... three, four"
  expect said([:code("12"), :pause(each(400ms, 800ms)), :code("34")]) == "one, two... three, four"
  expect bodies([:code("12"), :pause(400ms), :code("34")], accepting([:pause]))
    == [`one, two... <break time="400ms"/> three, four`]
  expect said([:number(3), :code("12")]) == "three... one, two"
}

test "two phone numbers in a row get an ellipsis" {
  script: List<Piece> = [:phone("555-0100"), :phone("911")]
  expect said(script) == "five, five, five... zero, one, zero, zero... nine, one, one"
  expect bodies(script, accepting([:phone])) == [
    `<say-as interpret-as="telephone">555-0100</say-as>... <say-as interpret-as="telephone">911</say-as>`,
  ]
}

test "two numbers keep their comma, and two codes keep a written one" {
  expect said([:number(20), :number(1)]) == "twenty, one"
  expect said([:code("12"), :text(","), :code("34")]) == "one, two, three, four"
}
