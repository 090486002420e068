// Pronunciations in text that has invisible characters and no-break spaces, as pasted text does.
import speech { Lexicon, Pronunciation }
import unicode
import ./helpers { accepting, bodies, said }

fn entry(written: Str, spoken: Str) -> Pronunciation { Pronunciation { written, spoken } }

test "a name is found through a byte order mark, a soft hyphen or a no-break space" {
  listed = [entry("ACME", "ack me"), entry("Worcester", "Wooster"), entry("St. John", "Sinjin")]
  text = each("\u{feff}", "") + "ACME is in Wor\u{ad}cester, near St.\u{a0}John."
  expect said([:text(text)], listed) == "ack me is in Wooster, near Sinjin."
  expect said([:text(text)], [entry("cester", "ster")]) == text
}

test "an alias holds the text as it was written, whichever space its entry has" {
  space = each(" ", "\u{a0}", "\u{2007}", "\u{202f}", " \u{a0}")
  listed = [entry(each("St. John", "St.\u{a0}John"), "Sinjin")]
  expect said([:text("Go to St.{space}John")], listed, [:alias])
    == "Go to <sub alias=\"Sinjin\">St.{space}John</sub>"
}

test "a phoneme and its possessive keep their invisible characters" {
  listed = [Pronunciation { written: "ACME", spoken: "ack me", ipa: "ækmi" }]
  expect said([:text("\u{feff}AC\u{ad}ME\u{200e}’\u{ad}s\u{a0}van")], listed, [:phoneme])
    == "<phoneme alphabet=\"ipa\" ph=\"ækmi\">\u{feff}AC\u{ad}ME\u{200e}</phoneme>’\u{ad}s\u{a0}van"
}

test "entries are blank or contradict each other whatever can't be seen in them" {
  twin = entry(each("St.\u{a0}John", "\u{feff}St. Jo\u{ad}hn\u{202f}"), "Saint John")
  expect Lexicon([entry("St. John", "Sinjin"), twin]) fails :conflicting_pronunciation(1)
  expect Lexicon([entry("St. John", "Saint John"), twin]) succeeds
  expect Lexicon([
    entry(each("\u{a0}", "\u{ad}", "\u{feff} \u{2007}"), "x"),
  ]) fails :blank_pronunciation(0)
}

// Each of these has a part in deciding where a word ends.
table Glyph  | text: Str {
  letter     | "a"
  s          | "s"
  digit      | "1"
  period     | "."
  comma      | ","
  apostrophe | "'"
  symbol     | "&"
  accent     | "\u{301}"
  kanji      | "東"
  khmer      | "ក"
  subjoiner  | "\u{17d2}"
  emoji      | "👩"
  skin_tone  | "🏽"
  space      | " "
  line_break | "\n"
}

table Invisible | text: Str {
  soft_hyphen   | "\u{ad}"
  byte_order    | "\u{feff}"
  zero_width    | "\u{200b}"
  non_joiner    | "\u{200c}"
  joiner        | "\u{200d}"
  direction     | "\u{200e}"
  selector      | "\u{fe0f}"
  filler        | "\u{3164}"
  reserved      | "\u{2065}"
}

table Space | text: Str {
  plain     | " "
  no_break  | "\u{a0}"
  figure    | "\u{2007}"
  narrow    | "\u{202f}"
}

// A character, and what pasting does to it. `space` is how it's written if it's a space.
data Pasted { glyph: Glyph, before: Invisible?, after: Invisible?, space: Space }

fn typed(text: [Pasted]) -> Text { text.map(part => Text(part.glyph.text)).join("") }

fn pasted(text: [Pasted]) -> Text {
  text
    .map(part => {
      shown = if part.glyph == :space { part.space.text } else { part.glyph.text }
      "{part.before?.text else ""}{shown}{part.after?.text else ""}"
    })
    .join("")
}

// Returns all that can be seen of a text, with an alias around each match. It's none if the entry
// is refused.
fn matches(text: Str, written: Str) -> Text? {
  lexicon = Lexicon([entry(written, "x")]) catch :blank_pronunciation(_) { return none }
  chars = bodies([:text(text)], accepting([:alias]), lexicon).join("").char_list()
  chars
    .filter(c => not c.is_space() and not unicode.is_default_ignorable(c))
    .map(c => "{c}")
    .join("")
}

type Short = List<Pasted> where it.size <= 10

test "an entry matches in the same places, whether it and the text were typed or pasted" (
  text: Short,
) {
  for start in 0..text.size {
    for end in start + 1..=text.size {
      written = text[start..end]
      expected = matches(typed(text), typed(written))
      expect matches(pasted(text), typed(written)) == expected
      expect matches(typed(text), pasted(written)) == expected
    }
  }
}

test "no invisible character changes a match, wherever it stands" {
  (text, written) = each(
    ("ab's", "ab"),
    ("ab", "a"),
    ("1,000", "1"),
    ("(.NET)", "NET"),
    ("a. b", "a"),
    ("C+'s.", "s"),
    ("'s'", "s"),
    ("a\n\nb", "a b"),
    ("&\u{301}", "&"),
    ("👩🚀", "👩"),
  )

  chars = text.char_list().map(c => "{c}")
  for invisible in Invisible.all {
    for at in 0..=chars.size {
      changed = chars[..at].join("") + invisible.text + chars[at..].join("")
      expect matches(changed, written) == matches(text, written)
    }
  }
}
