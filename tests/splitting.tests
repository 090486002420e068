import speech { TooLarge }
import ./helpers { bodies, limited, with_room }

test "a request may be exactly as large as the limit" {
  expect bodies([:text("one two three")], with_room(13)) == ["one two three"]
  expect bodies([:text("one two three")], with_room(12)) == ["one two", "three"]
}

test "the limit counts bytes, after escaping" {
  expect bodies([:text("né & ü")], with_room(12)) == ["né &amp; ü"]
  expect bodies([:text("né & ü")], with_room(11)) == ["né &amp;", "ü"]
}

test "a split falls at a space before it falls inside a hyphenated word" {
  expect bodies([:text("a well-known one")], with_room(10)) == ["a", "well-known", "one"]
  expect bodies([:text("well-known")], with_room(9)) == ["well-", "known"]
}

test "a word that fits in no request is split between its characters" {
  expect bodies([:text("a abcdefghij b")], with_room(4)) == ["a", "abcd", "efgh", "ij b"]
  expect bodies([:text("e\u{301}e\u{301}")], with_room(5)) == ["e\u{301}", "e\u{301}"]
}

test "a split falls between two emoji before it falls inside one" {
  astronaut = "👩\u{200d}🚀"
  expect bodies([:text(astronaut.repeat(2))], with_room(each(11..22))) == [astronaut, astronaut]
}

test "a character with more marks than fit in a request doesn't get its text refused" {
  joiner = "\u{200d}"
  expect bodies([:text("a" + joiner.repeat(20))], with_room(60))
    == ["a" + joiner.repeat(19), joiner]
}

test "a limit that leaves no room for a character is refused" {
  expect bodies([:text("&")], with_room(4)) fails :too_large(TooLarge { needed: 20, max_bytes: 19 })
}

test "a split falls at the last sentence end that's in reach" {
  expect bodies([:text("One. Two! Three, four five? Six.")], with_room(22))
    == ["One. Two!", "Three, four five? Six."]
}

test "a sentence that's too long is split at a clause" {
  expect bodies([:text("One two, three four five")], with_room(20))
    == ["One two,", "three four five"]
}

test "a sentence may end in a later piece" {
  expect bodies([:text("Go"), :text("on"), :text(". Then stop")], with_room(12))
    == ["Go on.", "Then stop"]
}

test "closing quotes and brackets stay with their sentence" {
  first = each(`Say "no."`, "(Say no.)", "Say “no!”", "« Non ! »", "Say no?!")
  escaped = first.replace("\"", "&quot;")
  expect bodies([:text("{first} 'Go on now")], with_room(escaped.size + 5))
    == [escaped, "'Go on now"]
}

test "a period or a mark that may not end a sentence loses to one that does" {
  start =
    each("See Dr. Lee", "See J. Lee", "The U.S. Army", "'Stop!' she", "Well... Yes", "Pay 3.50 or")
  expect bodies([:text("Hi. {start} now.")], with_room(start.size + 5)) == ["Hi.", "{start} now."]
}

test "a possible sentence end beats a comma, but a title's period doesn't" {
  expect bodies([:text("ok. well, go on")], with_room(12)) == ["ok.", "well, go on"]
  expect bodies([:text("Well, Dr. Lee")], with_room(12)) == ["Well,", "Dr. Lee"]
}

test "an abbreviation's period ranks between a sentence end and a comma" {
  expect bodies([:text("Hi. See Fig. Two, then go")], limited(33))
    == ["Hi.", "See Fig.", "Two, then go"]
}

test "a blank line ends a sentence, but a line break doesn't" {
  expect bodies([:text("Title\n\nOne, two\nthree")], with_room(16)) == ["Title", "One, two three"]
}

test "a paragraph separator is a blank line" {
  text = "Title\u{2029}One, two three"
  expect bodies([:text(text)], limited(3000)) == ["Title\n\nOne, two three"]
  expect bodies([:text(text)], limited(31)) == ["Title", "One, two three"]
}

test "Japanese is split at its sentence ends and commas, with no spaces to go by" {
  expect bodies([:text("「はい。」今日は、晴れです。")], with_room(30))
    == ["「はい。」", "今日は、晴れです。"]
  expect bodies([:text("今日は、晴れです。")], with_room(21)) == ["今日は、", "晴れです。"]
}
