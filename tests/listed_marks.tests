// Listed words that have a mark in them, or are one.
import speech { Lexicon, Piece, Pronunciation }
import ./helpers { accepting, bodies, said, sentence, with_room }

const listed: List<Pronunciation> = [
  Pronunciation { written: "Inc.", spoken: "Incorporated", ipa: "ɪŋk" },
  Pronunciation { written: "Ave.", spoken: "Avenue" },
  Pronunciation { written: "Yahoo!", spoken: "yah hoo!" },
  Pronunciation { written: "USA", spoken: "U.S.A." },
  Pronunciation { written: "?", spoken: "query" },
  Pronunciation { written: "&", spoken: "and" },
  Pronunciation { written: "%", spoken: "percent" },
  Pronunciation { written: "#", spoken: "number" },
  Pronunciation { written: "SQL", spoken: "sequel" },
  Pronunciation { written: "東京", spoken: "とうきょう", ipa: "toːkʲoː" },
]

test "a marked sentence gets its period after a listed abbreviation" {
  script: List<Piece> = [
    sentence("Thank you for calling Acme Inc."),
    :sentence([:text("Press"), :number(1)]),
  ]
  expect said(script, listed) == "Thank you for calling Acme Incorporated. Press one."
  expect said(script, listed, [:alias])
    == `Thank you for calling Acme <sub alias="Incorporated">Inc.</sub>. Press one.`
  expect said([sentence("Inc.")], listed, [:phoneme])
    == `<phoneme alphabet="ipa" ph="ɪŋk">Inc.</phoneme>.`
  expect said([sentence("(Acme Inc.)")], listed) == "(Acme Incorporated)."
}

test "a pause gets its mark after a listed abbreviation" {
  expect said([:text("Go to Elm Ave."), :pause(800ms), :text("Then turn left.")], listed)
    == "Go to Elm Avenue... Then turn left."
  expect said([:text("Ave."), :pause(499ms), :text("B")], listed, [:alias])
    == `<sub alias="Avenue">Ave.</sub>, B`
}

test "unmarked text gets no period after a listed abbreviation" {
  expect said([:text("Elm Ave. is closed.")], listed) == "Elm Avenue is closed."
  expect said([:text("Elm Ave. Then turn left")], listed) == "Elm Avenue Then turn left"
}

test "a plain respelling that ends in punctuation needs no more, but an alias does" {
  script = [sentence("Try Yahoo!"), sentence("Goodbye")]
  expect said(script, listed) == "Try yah hoo! Goodbye."
  expect said(script, listed, [:alias]) == `Try <sub alias="yah hoo!">Yahoo!</sub>. Goodbye.`
  expect said([sentence("USA"), sentence("USA's")], listed) == "U.S.A. U.S.A.'s."
}

test "punctuation that follows a listed word still counts" {
  expect said([:text("Ave.,"), :pause(1s), sentence("Inc.!")], listed) == "Avenue, Incorporated!"
}

test "a pause before a listed mark is kept, since that mark is said" {
  script: List<Piece> = [:text("a"), :pause(1s), :text("?")]
  expect said(script, listed) == "a... query"
  expect said(script, listed, [:alias]) == `a... <sub alias="query">?</sub>`
  expect said(script, listed, [:alias, :pause])
    == `a <break time="1000ms"/><sub alias="query">?</sub>`
}

test "a listed word's period is still a better place to split than a comma" {
  narrow = with_room(20)
  expect bodies([:text("Elm Ave. Then, go left")], narrow, Lexicon(listed))
    == ["Elm Avenue", "Then, go left"]
}

test "a listed word that begins with a period may begin a sentence" {
  lexicon = Lexicon([Pronunciation { written: ".NET", spoken: "dot net" }])
  expect bodies([:text("Hi. .NET, we hear")], with_room(16), lexicon) == ["Hi.", "dot net, we hear"]
}

test "a respelling is kept apart from the words and numbers that it would touch" {
  expect said([:text("AT&T takes 5% off order #7.")], listed)
    == "AT and T takes 5 percent off order number 7."
  expect said([:text("Inc.&Inc.")], listed, [:phoneme])
    == `<phoneme alphabet="ipa" ph="ɪŋk">Inc.</phoneme> and <phoneme alphabet="ipa" ph="ɪŋk">Inc.</phoneme>`
  expect said([:number(5), :text("?")], listed) == "five query"
  expect said([sentence("a"), :text("? b")], listed) == "a. query b"
}

test "a respelling gets no space beside punctuation, a possessive or a script without spaces" {
  expect said([:text("(SQL), SQL's SQL&SQL 5%. 東京へ")], listed)
    == "(sequel), sequel's sequel and sequel 5 percent. とうきょうへ"
  expect said([:text("Inc.'s"), :text("SQL"), :text("'s")], listed) == "Incorporated's sequel's"
  expect said([:text("東京&")], listed, [:phoneme])
    == `<phoneme alphabet="ipa" ph="toːkʲoː">東京</phoneme>and`
}

test "an accent or an invisible mark doesn't hide the word beside a respelling" {
  expect said([:text("Zoe\u{308}&\u{200e}Al")], listed) == "Zoe\u{308} and \u{200e}Al"
  expect said([:text("5%\u{200e}& \u{200e}#")], listed) == "5 percent\u{200e} and \u{200e}number"
}

test "an alias among unlisted words gets no spaces" {
  expect said([:text("AT&T")], listed, [:alias]) == `AT<sub alias="and">&amp;</sub>T`
}

test "a split at an added space leaves it out" {
  narrow = with_room(7)
  expect bodies([:text("50%")], narrow, Lexicon(listed)) == ["50", "percent"]
}

test "a listed mark that begins a text keeps its own voice, however it's written" {
  script: List<Piece> = [:text("a"), :voice("Bob", [:text("?")])]
  expect said(script, listed, [:voice]) == `a <voice name="Bob">query</voice>`
  expect said(script, listed, [:voice, :alias])
    == `a<voice name="Bob"><sub alias="query">?</sub></voice>`
}

test "a listed phrase that begins with a mark keeps its own voice" {
  lexicon = Lexicon([Pronunciation { written: "... and more", spoken: "...and lots more" }])
  script: List<Piece> = [:voice("Ann", [:text("Tea")]), :voice("Bob", [:text("... and more!")])]
  expect bodies(script, accepting([:voice]), lexicon)
    == [`<voice name="Ann">Tea</voice><voice name="Bob">...and lots more!</voice>`]
}
