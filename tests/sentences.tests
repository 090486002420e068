import speech { Engine, Piece, Tag }
import ./helpers { accepting, all_but, bodies, limited, sentence, with_room }

test "each sentence gets an element of its own" {
  expect bodies([sentence("One"), :pause(1s), sentence("Two"), sentence("Two"), :sentence([])])
    == [`<s>One</s> <break time="1000ms"/> <s>Two</s> <s>Two</s>`]
}

test "a sentence is never written inside another, or inside an emphasis" {
  expect bodies([:sentence([:text("a"), sentence("b"), :text("c")])])
    == ["<s>a</s> <s>b</s> <s>c</s>"]
  expect bodies([:emphasis(:strong, [sentence("a")])])
    == [`<s><emphasis level="strong">a</emphasis></s>`]
}

test "a change of voice inside a sentence starts a new element" {
  pieces: List<Piece> = [:text("He said"), :voice("Bob", [:text("hello")]), :text("and left.")]
  expect bodies([:sentence(pieces)], accepting([:sentence, :voice]))
    == [`<s>He said</s> <voice name="Bob"><s>hello</s></voice> <s>and left.</s>`]
}

test "an engine without the tag gets a period, unless there's punctuation already" {
  script: List<Piece> = [
    :text("Menu"),
    sentence("Ready?"),
    :sentence([:number(1)]),
    :sentence([:number(2)]),
  ]
  expect bodies(script, accepting([])) == ["Menu. Ready? one. two."]
}

test "the period comes before a pause that ends the sentence" {
  expect bodies([:sentence([:text("a"), :pause(1s)]), :text("b")], accepting([:pause]))
    == [`a. <break time="1000ms"/> b`]
}

test "a split prefers the end of a sentence piece, whatever its punctuation" {
  script = [sentence("one"), sentence("two, three four")]
  expect bodies(script, with_room(24, Tag.all)) == ["<s>one</s>", "<s>two, three four</s>"]
  expect bodies(script, with_room(16)) == ["one.", "two, three four."]
}

test "a sentence that's split is closed and opened again" {
  expect bodies([sentence("one, two")], with_room(12, Tag.all)) == ["<s>one,</s>", "<s>two</s>"]
}

test "a quote that opens a sentence doesn't stick to the one before" {
  expect bodies([sentence("a"), sentence("'")], accepting([])) == ["a. '."]
}

test "a bracket after a sentence doesn't hide its end" {
  expect bodies([sentence("(a"), :text(") b c d")], with_room(12, Tag.all))
    == ["<s>(a)</s>", "b c d"]
}

test "an empty sentence ends no sentence" {
  expect bodies([:text("a"), :sentence([]), :text("b")], accepting([])) == ["a b"]
  expect bodies([:number(20), sentence(" "), :number(1)], accepting([])) == ["twenty, one"]
  expect bodies([:text("a"), sentence("\n\n"), :text(", b")]) == ["a, b"]
  expect bodies([:text("A. b"), :sentence([]), :text("c")], with_room(4, Tag.all)) == ["A.", "b c"]
}

test "a sentence isn't empty if it has a pause" {
  held = Piece.sentence([:pause(1s)])
  expect bodies([:text("a"), held, :text("b")], accepting([])) == ["a. b"]
  expect bodies([:number(20), held, :number(1)], accepting([:sentence, :pause]))
    == [`twenty, <s><break time="1000ms"/></s> one`]
}

test "a voice with no name is refused even in an empty sentence" {
  expect bodies([:sentence([:voice("", [])])]) fails :blank_voice
}

test "a marked end beats a stop inside a marked sentence" {
  expect bodies(
    [sentence("Thank you."), sentence("Your parcel goes to Apt. 4 on Friday.")],
    limited(60),
  ) == ["Thank you.", "Your parcel goes to Apt. 4 on Friday."]
}

test "with no marked end in reach, a stop inside the sentence is the best place" {
  expect bodies([sentence("Go now. Ask J. Lee, and call us.")], limited(40))
    == ["Go now.", "Ask J. Lee, and call us."]
}

// Each of these would be guessed to end a sentence.
table Guess    | pieces: List<Piece> {
  period       | [:text("Apt.")]
  question     | [:text("“why?”")]
  wide         | [:text("はい。次")]
  ascii        | [:text("はい!次")]
  blank_line   | [:text("and\n\n")]
  after_value  | [:number(7), :text(".")]
  before_pause | [:text("so!"), :pause(1s)]
  other_voice  | [:voice("Bob", [:text("so!")])]
  before_empty | [:text("so!"), :sentence([])]
}

type Guesses = List<Guess> where it.size <= 4

fn guessed(guesses: [Guess]) -> List<Piece> {
  [Piece.text("Begin")] + guesses.flat_map(guess => guess.pieces) + [Piece.text("Finish")]
}

test "a marked sentence that fits is never split, whatever is guessed inside it" (
  insides: List<Guesses>,
  drawn: List<Tag>,
  spare: u8,
) {
  sentences = insides.map(guesses => Piece.sentence(guessed(guesses)))
  wide = accepting(each(drawn, all_but(drawn)))
  size = (sentences.map(piece => speech.render([piece], wide)[0].size).max() else 1) + spare
  engine = each(Engine { ..wide, max_bytes: size }, Engine { ..wide, opening_bytes: size })

  requests = speech.render(each(sentences, [Piece.sentence(sentences)]), engine)
  expect requests.sum(request => request.count("Begin")) == sentences.size
  for request in requests { expect request.count("Begin") == request.count("Finish") }
}

test "a marked sentence that's too long is split just as unmarked text is" (
  guesses: Guesses,
  spare: u8,
) {
  pieces = guessed(guesses) + [Piece.text("J. Lee, and so... on.")]
  engine = with_room(22 + spare % 64, each([], [:pause]))
  expect bodies([:sentence(pieces)], engine) == bodies(pieces, engine)
}

test "a stop is inside a marked sentence after an inner one ends, but not after the outer one" {
  rest = Piece.text("Apt. 4 on Friday.")
  expect bodies([:sentence([sentence("Hi."), rest])], with_room(17)) == ["Hi.", "Apt. 4 on Friday."]
  expect bodies([sentence("Hi."), rest], with_room(17)) == ["Hi. Apt.", "4 on Friday."]
}
