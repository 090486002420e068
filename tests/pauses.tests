import speech { Engine, Piece, Tag, TooLarge }
import ./helpers { accepting, bodies, no_limit, roomy, with_room }
import ./reader

test "neighboring pauses are added up" {
  expect bodies([:text("a"), :pause(200ms), :pause(1s), :text("b"), :pause(5ms), :pause(5ms)])
    == [`a <break time="1200ms"/> b <break time="10ms"/>`]
}

test "pauses merge across blank text and changes of style" {
  expect bodies([:voice("Ann", [:pause(1s)]), :text(" "), :rate(50, [:pause(2s), :text("a")])])
    == [`<voice name="Ann"><break time="3000ms"/></voice> <prosody rate="50%">a</prosody>`]
}

test "a pause is rounded up to a millisecond once it's merged" {
  expect bodies([:pause(600us), :pause(600us), :pause(600us), :pause(600us)])
    == [`<break time="3ms"/>`]
  expect bodies([:pause(0s)]).is_empty()
}

test "a pause that's too long for one break keeps its length" {
  expect bodies([:pause(6s), :pause(6s)]) == [`<break time="10000ms"/><break time="2000ms"/>`]
  expect bodies([:pause(2s)], Engine { ..roomy, longest_break: 1s })
    == [`<break time="1000ms"/>`.repeat(2)]
}

test "a pause of thousands of years is refused before it's written" {
  expect bodies([:pause(Duration.from_seconds(Int.max_value()))]) fails :too_large(_)
}

test "short pauses are refused if their breaks together fit in no request" {
  script: List<Piece> = [:sentence([Piece.pause(65ms)] + List.filled(282, Piece.pause(248ms)))]
  expect bodies(script, with_room(170, Tag.all)) fails :too_large(TooLarge {
    needed: 202,
    max_bytes: 185,
  })

  expect bodies(script, with_room(187, Tag.all)).size == 1
}

test "an engine without breaks gets punctuation, unless some is there already" {
  plain = accepting([])
  expect bodies([:text("a"), :pause(499ms), :text("b")], plain) == ["a, b"]
  expect bodies([:text("a"), :pause(250ms), :pause(250ms), :text("b")], plain) == ["a... b"]
  expect bodies([:pause(1s), :text("a."), :pause(1s), :text("b"), :pause(1s), :text("!")], plain)
    == ["a. b!"]
}

test "a split prefers a pause to a space, and leaves it with the words before it" {
  expect bodies([:text("a"), :pause(1s), :text("b c d")], with_room(27, Tag.all))
    == [`a <break time="1000ms"/>`, "b c d"]
  expect bodies([:text("A."), :pause(1s), :text("B c d")], with_room(27, Tag.all))
    == [`A. <break time="1000ms"/>`, "B c d"]
}

test "a pause that doesn't fit after its sentence opens the next request" {
  expect bodies([:text("One two."), :pause(1s), :text("Go.")], with_room(26, Tag.all))
    == ["One two.", `<break time="1000ms"/> Go.`]
}

test "a long pause between two values is an ellipsis, and a short one is a single comma" {
  plain = accepting([])
  script: List<Piece> = [
    :text("Your code is"),
    :code("042"),
    :pause(800ms),
    :code("917"),
    :text("."),
  ]
  expect bodies(script, plain) == ["Your code is zero, four, two... nine, one, seven."]
  expect bodies([:number(20), :pause(250ms), :pause(250ms), :number(1)], plain) == ["twenty... one"]
  expect bodies([:number(20), :pause(499ms), :number(1)], plain) == ["twenty, one"]
  expect bodies([:code("042"), :pause(800ms), :code("917")], accepting([:code])) == [
    `<say-as interpret-as="characters">042</say-as>... <say-as interpret-as="characters">917</say-as>`,
  ]
}

test "two values keep their comma beside a break" {
  expect bodies([:number(20), :pause(800ms), :number(1)], accepting([:pause]))
    == [`twenty, <break time="800ms"/> one`]
}

test "the ellipsis between two values isn't taken for a sentence end" {
  script: List<Piece> = [:text("Hi."), :number(20), :pause(1s), :number(1)]
  expect bodies(script, with_room(14)) == ["Hi.", "twenty... one"]
}

test "a pause before a closing bracket, a quote or a possessive is marked after it" {
  plain = accepting([])
  expect bodies([:text("(a"), :pause(1s), :text(") b")], plain) == ["(a)... b"]
  expect bodies([:text("“a"), :pause(1ms), :text("”"), :text("b")], plain) == ["“a”, b"]
  expect bodies([:text("Ann"), :pause(1s), :text("'s turn")], plain) == ["Ann's... turn"]
  expect bodies([:text("(a"), :pause(1s), :text("), b")], plain) == ["(a), b"]
}

test "a short pause's comma doesn't stand in for a long pause after a spaced quote" {
  script: List<Piece> = [:text("« a"), :pause(1ms), :text(" »"), :pause(1s), :text("b")]
  expect bodies(script, accepting([])) == ["« a, »... b"]
}

type Micros = Int where 0 <= it <= 20_000_000
type Setting = bare | after_blank | voice | rate | sentence
type Pauses = List<(Micros, Setting)> where it.size <= 8

test "no time is lost from pauses, however they're nested and whatever the longest break" (
  pauses: Pauses,
  longest: Micros,
) {
  script = pauses.flat_map(((micros, setting)) => {
    pause: List<Piece> = [:pause(micros * 1us)]
    match setting {
      :bare => pause
      :after_blank => [Piece.text(" ")] + pause
      :voice => [Piece.voice("Ann", pause)]
      :rate => [Piece.rate(50, pause)]
      :sentence => [Piece.sentence(pause)]
    }
  })

  engine = Engine { ..roomy, max_bytes: no_limit, longest_break: 1ms + longest * 1us }
  lengths = speech.render(script, engine).flat_map(reader.leaves).map(leaf => {
    time = leaf.attribute("break", "time") else panic("nothing comes between the breaks")
    (time.trim_suffix("ms").to_int() else panic("a break is in milliseconds")) * 1000
  })

  asked = pauses.sum(pause => pause.0)
  expect asked <= lengths.sum() < asked + 1000
  expect lengths.all(length => 0 < length <= engine.longest_break.micros())

  // The pauses were merged, so only one break has room for another millisecond.
  expect lengths.count(length => length + 1000 <= engine.longest_break.micros()) <= 1
}

test "a pause's mark that doesn't fit after its value opens the next request" {
  narrow = with_room(6)
  expect bodies([:number(7), :pause(1s), :text("go")], narrow) == ["seven", "... go"]
}
