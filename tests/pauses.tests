import speech { Engine }
import ./helpers { accepting, bodies, roomy, with_room }

test "neighboring pauses are added up" {
  expect bodies([:text("a"), :pause(200ms), :pause(1s), :text("b"), :pause(5ms), :pause(5ms)])
    == [`a <break time="1200ms"/> b <break time="10ms"/>`]
}

test "pauses merge across blank text and changes of style" {
  expect bodies([:voice("Ann", [:pause(1s)]), :text(" "), :rate(50, [:pause(2s), :text("a")])])
    == [`<voice name="Ann"><break time="3000ms"/></voice> <prosody rate="50%">a</prosody>`]
}

test "a pause is rounded up to a millisecond once it's merged" {
  expect bodies([:pause(600us), :pause(600us), :pause(600us), :pause(600us)])
    == [`<break time="3ms"/>`]
  expect bodies([:pause(0s)]).is_empty()
}

test "a pause that's too long for one break keeps its length" {
  expect bodies([:pause(6s), :pause(6s)]) == [`<break time="10000ms"/><break time="2000ms"/>`]
  expect bodies([:pause(2s)], Engine { ..roomy, longest_break: 1s })
    == [`<break time="1000ms"/>`.repeat(2)]
}

test "a pause of thousands of years is refused before it's written" {
  expect bodies([:pause(Duration.from_seconds(Int.max_value()))]) fails :too_large(_)
}

test "an engine without breaks gets punctuation, unless some is there already" {
  plain = accepting([])
  expect bodies([:text("a"), :pause(499ms), :text("b")], plain) == ["a, b"]
  expect bodies([:text("a"), :pause(250ms), :pause(250ms), :text("b")], plain) == ["a... b"]
  expect bodies([:pause(1s), :text("a."), :pause(1s), :text("b"), :pause(1s), :text("!")], plain)
    == ["a. b!"]
}

test "a split prefers a pause to a space, and leaves it with the words before it" {
  expect bodies([:text("a"), :pause(1s), :text("b c d")], with_room(27))
    == [`a <break time="1000ms"/>`, "b c d"]
  expect bodies([:text("A."), :pause(1s), :text("B c d")], with_room(27))
    == [`A. <break time="1000ms"/>`, "B c d"]
}

test "a pause that doesn't fit after its sentence opens the next request" {
  expect bodies([:text("One two."), :pause(1s), :text("Go.")], with_room(26))
    == ["One two.", `<break time="1000ms"/> Go.`]
}
