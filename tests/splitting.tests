import speech { TooLarge }
import ./helpers { bodies, with_room }

test "a request may be exactly as large as the limit" {
  expect bodies([:text("one two three")], with_room(13)) == ["one two three"]
  expect bodies([:text("one two three")], with_room(12)) == ["one two", "three"]
}

test "the limit counts bytes, after escaping" {
  expect bodies([:text("né & ü")], with_room(12)) == ["né &amp; ü"]
  expect bodies([:text("né & ü")], with_room(11)) == ["né &amp;", "ü"]
}

test "a split falls at a space before it falls inside a hyphenated word" {
  expect bodies([:text("a well-known one")], with_room(10)) == ["a", "well-known", "one"]
  expect bodies([:text("well-known")], with_room(9)) == ["well-", "known"]
}

test "a word that fits in no request is split between its characters" {
  expect bodies([:text("a abcdefghij b")], with_room(4)) == ["a", "abcd", "efgh", "ij b"]
  expect bodies([:text("e\u{301}e\u{301}")], with_room(5)) == ["e\u{301}", "e\u{301}"]
}

test "a limit that leaves no room for a character is refused" {
  expect bodies([:text("&")], with_room(4)) fails :too_large(TooLarge { needed: 20, max_bytes: 19 })
}
