// Writes listed and unlisted things with no spaces, and checks where spaces are added.
import speech { Lexicon, Pronunciation, Tag }
import ./helpers { bodies, limited, no_limit }

// What a listener finds at one end of a thing.
type End = word | other

// The listed ones have a `spoken`, and `first` and `last` are then the ends of that.
table Thing      | written: Str | spoken: Str? | has_ipa: Bool | first: End | last: End {
  letters        | "AT"         | none         | false         | :word      | :word
  digits         | "57"         | none         | false         | :word      | :word
  fraction       | "½"          | none         | false         | :word      | :word
  accented       | "e\u{301}"   | none         | false         | :word      | :word
  korean         | "한"         | none         | false         | :word      | :word
  japanese       | "へ"         | none         | false         | :other     | :other
  thai           | "ที่"          | none         | false         | :other     | :other
  emoji          | "❤\u{fe0f}"  | none         | false         | :other     | :other
  bracket        | "("          | none         | false         | :other     | :other
  hyphen         | "-"          | none         | false         | :other     | :other
  no_break_space | "\u{a0}"     | none         | false         | :other     | :other
  percent        | "%"          | "percent"    | false         | :word      | :word
  number_sign    | "#"          | "number"     | true          | :word      | :word
  name           | "SQL"        | "sequel"     | true          | :word      | :word
  tokyo          | "東京"       | "Tokyo"      | false         | :word      | :word
  to_kana        | "+"          | "と"         | false         | :other     | :other
  to_symbol      | "~"          | "C$"         | false         | :word      | :word
  to_shout       | "@"          | "at!"        | false         | :word      | :other
  padded         | "*"          | " star "     | false         | :other     | :other
}

fn lexicon() -> Lexicon {
  Lexicon(Thing.all.filter_map(thing => Pronunciation {
    written: thing.written,
    spoken: try thing.spoken,
    ipa: if thing.has_ipa { "ə" } else { none },
  }))
}

// Two of these with nothing between them would be written as one unlisted word.
fn Thing.is_word(self) -> Bool { self is :letters | :digits | :accented | :korean | :name }

type Form = unlisted | respelled | alias | phoneme

fn Thing.form(self, tags: [Tag]) -> Form {
  if @spoken is none { return :unlisted }
  if @has_ipa and tags.has(:phoneme) { return :phoneme }
  if tags.has(:alias) { :alias } else { :respelled }
}

fn Thing.markup(self, form: Form) -> Text {
  spoken = @spoken else ""
  match form {
    :unlisted => @written
    :respelled => spoken
    :alias => "<sub alias=\"{spoken}\">{@written}</sub>"
    :phoneme => "<phoneme alphabet=\"ipa\" ph=\"ə\">{@written}</phoneme>"
  }
}

test "one space goes wherever a respelling would touch a word, and nowhere else" (
  things: List<Thing>,
) {
  tags: List<Tag> = each([], [:phoneme], [:alias], [:phoneme, :alias])
  var text = "", expected = ""
  for at, thing in things {
    form = thing.form(tags)
    if at > 0 {
      before = things[at - 1]
      if before.is_word() and thing.is_word() {
        text.add(" ")
        expected.add(" ")
      } else if before.last == :word
          and thing.first == :word
          and (form == :respelled or before.form(tags) == :respelled) {
        expected.add(" ")
      }
    }

    text.add(thing.written)
    expected.add(thing.markup(form))
  }

  // These are no script at all, so they get no request.
  if things.all(thing => thing == :no_break_space) { expected = "" }

  engine = limited(no_limit, tags)
  expect bodies([:text(text)], engine, lexicon()).join("") == expected
}
