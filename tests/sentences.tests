import speech { Engine, Piece }
import ./helpers { accepting, bodies, with_room }

fn sentence(text: Str) -> Piece { :sentence([:text(text)]) }

test "each sentence gets an element of its own" {
  expect bodies([sentence("One"), :pause(1s), sentence("Two"), sentence("Two"), :sentence([])])
    == [`<s>One</s> <break time="1000ms"/> <s>Two</s> <s>Two</s>`]
}

test "a sentence is never written inside another, or inside an emphasis" {
  expect bodies([:sentence([:text("a"), sentence("b"), :text("c")])])
    == ["<s>a</s> <s>b</s> <s>c</s>"]
  expect bodies([:emphasis(:strong, [sentence("a")])])
    == [`<s><emphasis level="strong">a</emphasis></s>`]
}

test "an engine without the tag gets a period, unless there's punctuation already" {
  script: List<Piece> = [
    :text("Menu"),
    sentence("Ready?"),
    :sentence([:number(1)]),
    :sentence([:number(2)]),
  ]
  expect bodies(script, accepting([])) == ["Menu. Ready? one. two."]
}

test "the period comes before a pause that ends the sentence" {
  expect bodies([:sentence([:text("a"), :pause(1s)]), :text("b")], accepting([:pause]))
    == [`a. <break time="1000ms"/> b`]
}

test "a split prefers the end of a sentence piece, whatever its punctuation" {
  script = [sentence("one"), sentence("two, three four")]
  expect bodies(script, with_room(24)) == ["<s>one</s>", "<s>two, three four</s>"]
  expect bodies(script, Engine { ..with_room(16), tags: [] }) == ["one.", "two, three four."]
}

test "a sentence that's split is closed and opened again" {
  expect bodies([sentence("one, two")], with_room(12)) == ["<s>one,</s>", "<s>two</s>"]
}

test "a quote that opens a sentence doesn't stick to the one before" {
  expect bodies([sentence("a"), sentence("'")], accepting([])) == ["a. '."]
}

test "a bracket after a sentence doesn't hide its end" {
  expect bodies([sentence("(a"), :text(") b c d")], with_room(12)) == ["<s>(a)</s>", "b c d"]
}
