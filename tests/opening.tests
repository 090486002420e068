import speech { Engine, Lexicon, Piece, Pronunciation, Tag, TooLarge }
import ./helpers { bodies, limited, no_limit, with_root }

const greeting = "Welcome. Your order has shipped. It arrives soon. Thank you for calling."

// Returns the size of the request with this body.
fn size_of(body: Str) -> Size { with_root(body.size) }

test "an opening size shortens the first request, and the rest are filled" {
  expect bodies([:text(greeting)], limited(80))
    == ["Welcome. Your order has shipped. It arrives soon.", "Thank you for calling."]
  expect bodies([:text(greeting)], limited(80, opening: 30))
    == ["Welcome.", "Your order has shipped. It arrives soon. Thank you for calling."]
}

test "the first request may be exactly the opening size" {
  expect bodies([:text(greeting)], limited(60, opening: 47))
    == ["Welcome. Your order has shipped.", "It arrives soon. Thank you for calling."]
  expect bodies([:text(greeting)], limited(60, opening: 46))
    == ["Welcome.", "Your order has shipped. It arrives soon.", "Thank you for calling."]
}

test "a script that fits in the opening size is one request, and an empty one is none" {
  expect bodies([:text(greeting)], limited(3000, opening: 87)) == [greeting]
  expect bodies([:text(greeting)], limited(3000, opening: 86))
    == ["Welcome. Your order has shipped. It arrives soon.", "Thank you for calling."]
  expect bodies([], limited(3000, opening: each(1, 86, 87))) == []
}

test "with no sentence end in the opening size, a comma is best, and then the last space" {
  expect bodies([:text("Well, thank you for calling us today.")], limited(3000, opening: 35))
    == ["Well,", "thank you for calling us today."]
  expect bodies([:text("Thank you for calling us today.")], limited(3000, opening: 35))
    == ["Thank you for", "calling us today."]
}

test "the opening size counts bytes" {
  expect bodies([:text("Né. Né. Né. Né.")], limited(3000, opening: 24)) == ["Né. Né.", "Né. Né."]
  expect bodies([:text("Né. Né. Né. Né.")], limited(3000, opening: 23)) == ["Né.", "Né. Né. Né."]
}

test "the opening size counts tags, and the next request resumes the voice and rate" {
  said: List<Piece> = [:text("Hi. Your code is"), :code("042"), :text(".")]
  expect bodies([:voice("Ann", [:rate(80, said)])], limited(3000, [:voice, :rate], opening: 90))
    == [
      `<voice name="Ann"><prosody rate="80%">Hi.</prosody></voice>`,
      `<voice name="Ann"><prosody rate="80%">Your code is zero, four, two.</prosody></voice>`,
    ]
}

test "a merged pause that fits in the opening size stays with the words before it" {
  script: List<Piece> = [:text("Hi."), :pause(200ms), :pause(300ms), :text("Press one for sales.")]
  expect bodies(script, limited(3000, [:pause], opening: 50))
    == [`Hi. <break time="500ms"/>`, "Press one for sales."]
}

test "a first word, value or listed phrase that's over the opening size is sent whole" {
  lexicon = Lexicon([Pronunciation { written: "NYC", spoken: "New York" }])
  (piece, body) = each(
    (Piece.text("Congratulations"), "Congratulations"),
    (Piece.code("042"), "zero, four, two"),
    (Piece.grouped_code("04", 1), `zero <break time="300ms"/> four`),
    (Piece.text("NYC"), "New York"),
  )

  engine = limited(3000, [:pause], opening: each(1..=size_of(body)))
  expect bodies([piece, :text("to you. Bye.")], engine, lexicon) == [body, "to you. Bye."]
}

test "a first pause or emoji that's over the opening size is sent whole, with the word after it" {
  (piece, body) =
    each((Piece.pause(1s), `<break time="1000ms"/>`), (Piece.text("👩\u{200d}🚀"), "👩\u{200d}🚀"))

  engine = limited(3000, [:pause], opening: each(1..=size_of(body)))
  expect bodies([piece, :text("to you. Bye.")], engine) == ["{body} to", "you. Bye."]
}

test "the opening size parts nothing from the word that it touches" {
  word = each("Welcome.", "(Hi!)", "-5", "50%", "1/2", "re-sign", "10\u{202f}000", "a👩\u{200d}🚀")
  engine = limited(3000, opening: each(1..=size_of(word)))
  expect bodies([:text(word)], engine) == [word]
  expect bodies([:text("{word} Go on.")], engine) == [word, "Go on."]
}

test "the opening size leaves a possessive or an added mark with its value" {
  engine = limited(3000, opening: each(1..=size_of("seven...")))
  expect bodies([:number(7), :text("'s turn")], engine) == ["seven's", "turn"]
  expect bodies([:number(7), :pause(1s), :text("turn")], engine) == ["seven...", "turn"]
  expect bodies([:sentence([:number(7)]), :text("Turn")], engine) == ["seven.", "Turn"]
}

test "the size limit holds whatever the opening size is" {
  engine = limited(size_of("abcd"), opening: each(1..30))
  expect bodies([:text("abcdefghij b")], engine) == ["abcd", "efgh", "ij b"]
  expect bodies([:text("abcd. b")], engine) == ["abcd", ". b"]
  expect bodies([:text("abc de")], engine) == ["abc", "de"]
  expect bodies([:number(7)], engine) fails :too_large(TooLarge { needed: 20, max_bytes: 19 })
}

test "in a script without spaces, the first request may end after any character" {
  expect bodies([:text("今日は晴れです。")], limited(3000, opening: size_of("今日は")))
    == ["今日は", "晴れです。"]
  expect bodies([:text("今日は晴れです。")], limited(3000, opening: 1)) == ["今", "日は晴れです。"]
  expect bodies([:text("สวัสดีครับ")], limited(3000, opening: size_of("สวัสดี"))) == ["สวัสดี", "ครับ"]
}

test "in a script without spaces, the opening size parts no mark or number from its character" {
  expect bodies([:text("今日は、晴れ。")], limited(3000, opening: size_of("今日は、晴")))
    == ["今日は、", "晴れ。"]
  expect bodies([:text("今日は、晴れ。")], limited(3000, opening: size_of("今日は")))
    == ["今日", "は、晴れ。"]
  expect bodies([:text("今は「春」です。")], limited(3000, opening: size_of("今は「春")))
    == ["今は", "「春」です。"]
  expect bodies([:text("今は3月です。")], limited(3000, opening: size_of("今は3")))
    == ["今は", "3月です。"]
  expect bodies([:text("はい\u{2060}。")], limited(3000, opening: size_of("はい")))
    == ["は", "い\u{2060}。"]
}

test "an opening size that's no less than the size limit changes nothing" {
  max_bytes = size_of("今は3")
  expect bodies([:text("今は3月です。")], limited(max_bytes, opening: max_bytes + each(0, 1, 3000)))
    == bodies([:text("今は3月です。")], limited(max_bytes))
}

// `rank` says how good a place it is to end a request, after the word.
table Word          | text: Str       | rank: Int {
  plain             | "And"           | 0
  hyphenated        | "Passé-Partout" | 0
  clause            | "Well,"         | 1
  possible_sentence | "So..."         | 2
  sentence          | "Done."         | 3
}

// None of these has a letter, a digit, a listed word or a value.
table Silent  | piece: Piece {
  pause       | :pause(300ms)
  quote       | :text("“")
  ellipsis    | :text("...")
  wide_stop   | :text("。")
  byte_order  | :text("\u{feff}\n\n(")
  filler      | :text("\u{3164} —")
  escaped     | :text("<&>")
  underscores | :text("__")
  emoji       | :text("👍")
  marked      | :sentence([:text("*")])
  withdrawn   | :voice("Ann", [:sentence([:text("*")]), :text("?")])
}

type Silence = List<Silent> where it.size <= 4

test "the first request ends at the best place in the opening size, and the rest are as usual" (
  silence: Silence,
  drawn: List<Word>,
  size: u8,
  spare: u8,
) {
  best_rank = each(0..=3)
  words = drawn.filter(word => word.rank <= best_rank) + [Word.sentence]
  texts = words.map(word => Text(word.text))
  script = each([], silence.map(silent => silent.piece)) + [Piece.text(texts.join(" "))]
  wide = limited(no_limit, [:pause])
  lead = Text(bodies(script, wide)[0].trim_suffix(texts.join(" ")))
  opening_bytes = 1 + Int(size)
  usual = Engine { ..wide, max_bytes: opening_bytes + lead.size + 30 + spare }

  var count = 1
  for at, word in words {
    fits = size_of(lead + texts[..at + 1].join(" ")) <= opening_bytes
    if fits and word.rank >= words[count - 1].rank { count = at + 1 }
  }

  expect bodies(script, Engine { ..usual, opening_bytes })
    == [lead + texts[..count].join(" ")] + bodies([:text(texts[count..].join(" "))], usual)
}

test "a leading pause isn't sent alone" {
  script: List<Piece> = [:pause(300ms), :text("Welcome to the long and winding show today. More.")]
  expect bodies(script, limited(3000, [:pause], opening: 70))
    == [`<break time="300ms"/> Welcome to the long and winding`, "show today. More."]
  expect bodies(script, limited(3000, [:pause], opening: 20))
    == [`<break time="300ms"/> Welcome`, "to the long and winding show today. More."]
}

test "a leading ellipsis or quote isn't sent alone" {
  expect bodies([:text("... and so it began with a long talk.")], limited(3000, opening: 35))
    == ["... and so it began", "with a long talk."]
  expect bodies(
    [:text("“"), :sentence([:text("It was a cold day in April.")])],
    limited(3000, opening: 30),
  ) == ["“ It was a", "cold day in April."]
}

test "a fraction's sign isn't something to say, though a digit is" {
  expect bodies([:text("½ cup of milk.")], limited(3000, opening: 1)) == ["½ cup", "of milk."]
  expect bodies([:text("2 cups of milk.")], limited(3000, opening: 1)) == ["2", "cups of milk."]
}

test "the first request runs over to the first letter, digit, listed word or value" (
  silence: Silence,
) {
  lexicon = Lexicon([Pronunciation { written: "%", spoken: "percent" }])
  first = each(Piece.text(each("a", "_é", "今", "7", "๑", "%")), Piece.number(7), Piece.phone("1"))
  script = silence.map(silent => silent.piece) + [first]
  engine = limited(3000, each([], [:pause], Tag.all), opening: 1)
  expect bodies(script + [Piece.text("go on")], engine, lexicon)
    == bodies(script, Engine { ..engine, opening_bytes: none }, lexicon) + ["go on"]
}

test "the opening size changes nothing if nothing is said within the size limit" (
  silence: Silence,
  size: u8,
) {
  silent = silence.map(part => part.piece)
  script = each(silent, silent + [Piece.text("* ".repeat(20) + "Go on.")])
  usual = limited(with_root(40), [:pause])
  expect bodies(script, Engine { ..usual, opening_bytes: 1 + Int(size) % usual.max_bytes })
    == bodies(script, usual)
}
