import speech { Engine, Lexicon, Piece, Pronunciation, Tag, TooLarge }
import ./helpers { accepting, all_but, bodies, limited, with_room }

// Returns the bodies for one text, with this much room for each.
fn split(text: Str, room: Size) -> List<Text> { bodies([:text(text)], with_room(room, Tag.all)) }

test "a request may be exactly as large as the limit" {
  expect split("one two three", 13) == ["one two three"]
  expect split("one two three", 12) == ["one two", "three"]
}

test "the limit counts bytes, after escaping" {
  expect split("né & ü", 12) == ["né &amp; ü"]
  expect split("né & ü", 11) == ["né &amp;", "ü"]
}

test "a split falls at a space before it falls inside a hyphenated word" {
  expect split("a well-known one", 10) == ["a", "well-known", "one"]
  expect split("well-known", 9) == ["well-", "known"]
}

test "a word that fits in no request is split between its characters" {
  expect split("a abcdefghij b", 4) == ["a", "abcd", "efgh", "ij b"]
  expect split("e\u{301}e\u{301}", 5) == ["e\u{301}", "e\u{301}"]
}

test "a split falls between two emoji before it falls inside one" {
  astronaut = "👩\u{200d}🚀"
  expect split(astronaut.repeat(2), each(11..22)) == [astronaut, astronaut]
}

test "a character with more marks than fit in a request doesn't get its text refused" {
  joiner = "\u{200d}"
  expect split("a" + joiner.repeat(20), 60) == ["a" + joiner.repeat(19), joiner]
}

test "a limit that leaves no room for a character is refused" {
  expect split("&", 4) fails :too_large(TooLarge { needed: 20, max_bytes: 19 })
}

test "a split falls at the last sentence end that's in reach" {
  expect split("One. Two! Three, four five? Six.", 22) == ["One. Two!", "Three, four five? Six."]
}

test "a sentence that's too long is split at a clause" {
  expect split("One two, three four five", 20) == ["One two,", "three four five"]
}

test "a sentence may end in a later piece" {
  expect bodies([:text("Go"), :text("on"), :text(". Then stop")], with_room(12, Tag.all))
    == ["Go on.", "Then stop"]
}

test "closing quotes and brackets stay with their sentence" {
  first = each(`Say "no."`, "(Say no.)", "Say “no!”", "« Non ! »", "Say no?!")
  escaped = first.replace("\"", "&quot;")
  expect split("{first} 'Go on now", escaped.size + 5) == [escaped, "'Go on now"]
}

test "a period or a mark that may not end a sentence loses to one that does" {
  start =
    each("See Dr. Lee", "See J. Lee", "The U.S. Army", "'Stop!' she", "Well... Yes", "Pay 3.50 or")
  expect split("Hi. {start} now.", start.size + 5) == ["Hi.", "{start} now."]
}

test "a possible sentence end beats a comma, but a title's period doesn't" {
  expect split("ok. well, go on", 12) == ["ok.", "well, go on"]
  expect split("Well, Dr. Lee", 12) == ["Well,", "Dr. Lee"]
}

test "an abbreviation's period ranks between a sentence end and a comma" {
  expect bodies([:text("Hi. See Fig. Two, then go")], limited(33))
    == ["Hi.", "See Fig.", "Two, then go"]
}

test "a blank line ends a sentence, but a line break doesn't" {
  expect split("Title\n\nOne, two\nthree", 16) == ["Title", "One, two three"]
}

test "a paragraph separator is a blank line" {
  text = "Title\u{2029}One, two three"
  expect bodies([:text(text)], limited(3000)) == ["Title\n\nOne, two three"]
  expect bodies([:text(text)], limited(31)) == ["Title", "One, two three"]
}

test "Japanese is split at its sentence ends and commas, with no spaces to go by" {
  expect split("「はい。」今日は、晴れです。", 30) == ["「はい。」", "今日は、晴れです。"]
  expect split("今日は、晴れです。", 21) == ["今日は、", "晴れです。"]
}

type WordCount = Int where 1 <= it <= 8

test "sentences that fit are never split, and each request is filled" (
  counts: List<WordCount>,
  spare: u8,
) {
  sentences = counts.map(count => "Go" + ", and on".repeat(count - 1) + ".")
  room = 59 + Int(spare)

  var expected = List<Text>()
  for sentence in sentences {
    if edit expected.last() is some(last) and last.size + 1 + sentence.size <= room {
      last.add(" {sentence}")
    } else {
      expected.push(sentence)
    }
  }

  expect bodies([:text(sentences.join(" "))], with_room(room, Tag.all)) == expected
}

type Part =
  | word
  | comma
  | code
  | grouped
  | phone
  | money
  | decimal
  | pause
  | listed
  | other_voice
  | slow

type Parts = List<Part> where it.size <= 6

data Sentence { parts: Parts, is_marked: Bool }

fn Sentence.pieces(self) -> List<Piece> {
  middle = @parts.map(part => match part {
    :word => Piece.text("and")
    :comma => :text(",")
    :code => :code("0. A!")
    :grouped => :grouped_code("0. A!B", 2)
    :phone => :phone("1.555.0100")
    :money => :money("CHF", 25, 1)
    :decimal => :decimal(25, 1)
    :pause => :pause(600ms)
    :listed => :text("Inc.")
    :other_voice => :voice("Bob", [:text("Dr. Lee")])
    :slow => :rate(50, [:number(7)])
  })

  said = [Piece.text("Begin")] + middle + [Piece.text("finish")]
  if @is_marked { [:sentence(said)] } else { said + [Piece.text(".")] }
}

test "a sentence that fits is never split, whatever values, pauses and styles it has" (
  sentences: List<Sentence>,
  drawn: List<Tag>,
  spare: u8,
) {
  lexicon = Lexicon([Pronunciation { written: "Inc.", spoken: "Incorporated" }])
  wide = accepting(each(drawn, all_but(drawn)))
  sizes = sentences.map(sentence => speech.render(sentence.pieces(), wide, lexicon)[0].size)
  engine = Engine { ..wide, max_bytes: (sizes.max() else 0) + spare }

  requests = speech.render(sentences.flat_map(sentence => sentence.pieces()), engine, lexicon)
  expect requests.sum(request => request.count("Begin")) == sentences.size
  for request in requests {
    expect request.contains("Begin") and request.count("Begin") == request.count("finish")
  }
}
