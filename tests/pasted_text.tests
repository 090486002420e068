// Pronunciations in text that has invisible characters and no-break spaces, as pasted text does.
import speech { Lexicon, Pronunciation, Tag }
import ./helpers { accepting, bodies }

fn entry(written: Str, spoken: Str) -> Pronunciation { Pronunciation { written, spoken } }

fn said(text: Str, listed: [Pronunciation], tags: [Tag] = []) -> Text {
  bodies([:text(text)], accepting(tags), Lexicon(listed)).join("|")
}

test "a name is found through a byte order mark, a soft hyphen or a no-break space" {
  listed = [entry("ACME", "ack me"), entry("Worcester", "Wooster"), entry("St. John", "Sinjin")]
  text = each("\u{feff}", "") + "ACME is in Wor\u{ad}cester, near St.\u{a0}John."
  expect said(text, listed) == "ack me is in Wooster, near Sinjin."
  expect said(text, [entry("cester", "ster")]) == text
}

test "an alias holds the text as it was written, whichever space its entry has" {
  space = each(" ", "\u{a0}", "\u{2007}", "\u{202f}", " \u{a0}")
  listed = [entry(each("St. John", "St.\u{a0}John"), "Sinjin")]
  expect said("Go to St.{space}John", listed, [:alias])
    == "Go to <sub alias=\"Sinjin\">St.{space}John</sub>"
}

test "a phoneme and its possessive keep their invisible characters" {
  listed = [Pronunciation { written: "ACME", spoken: "ack me", ipa: "ækmi" }]
  expect said("\u{feff}AC\u{ad}ME\u{200e}’\u{ad}s\u{a0}van", listed, [:phoneme])
    == "<phoneme alphabet=\"ipa\" ph=\"ækmi\">\u{feff}AC\u{ad}ME\u{200e}</phoneme>’\u{ad}s\u{a0}van"
}

test "entries are blank or contradict each other whatever can't be seen in them" {
  twin = entry(each("St.\u{a0}John", "\u{feff}St. Jo\u{ad}hn\u{202f}"), "Saint John")
  expect Lexicon([entry("St. John", "Sinjin"), twin]) fails :conflicting_pronunciation(1)
  expect Lexicon([entry("St. John", "Saint John"), twin]) succeeds
  expect Lexicon([
    entry(each("\u{a0}", "\u{ad}", "\u{feff} \u{2007}"), "x"),
  ]) fails :blank_pronunciation(0)
}
