import speech { Engine, Piece, Tag, TooLarge }
import time { Date, TimeOfDay }
import ./helpers { accepting, bodies, roomy, said, with_room }

type Kilograms = Decimal(3)

fn tagged(piece: Piece) -> Text { said([piece], tags: Tag.all) }
fn spelled(piece: Piece) -> Text { said([piece]) }

test "a code is said differently from a quantity" {
  expect tagged(:code("0042")) == `<say-as interpret-as="characters">0042</say-as>`
  expect tagged(:number(42)) == `<say-as interpret-as="cardinal">42</say-as>`
  expect spelled(:code("0042")) == "zero, zero, four, two"
  expect spelled(:number(42)) == "forty-two"
}

test "a code's symbols are escaped or named" {
  expect tagged(:code("<a&")) == `<say-as interpret-as="characters">&lt;a&amp;</say-as>`
  expect spelled(:code("<a&")) == "less-than sign, A, ampersand"
}

test "a pasted code's dashes, spaces and quotes are named, and what's invisible is left out" {
  expect spelled(:code("AB\u{2013}12")) == "A, B, dash, one, two"
  expect spelled(:code("12\u{a0}3\u{200b}4")) == "one, two, space, three, four"
  expect spelled(:code("O’N")) == "O, apostrophe, N"
  expect spelled(:code("É1€")) == "É, one, €"
}

test "a code with punctuation that has no name needs the tag" {
  expect spelled(:code("••12")) fails :bad_code
  expect tagged(:code("••12")) == `<say-as interpret-as="characters">••12</say-as>`
  expect bodies([:code("••12")], Engine { ..accepting([]), language: "de" }) fails :needs_tag(:code)
}

test "a spelled code is blank if it has only spaces and invisible characters" {
  expect spelled(:code(each("\u{ad}", "\u{200e}\u{a0}"))) fails :bad_code
  expect tagged(:code("\u{ad}")) == "<say-as interpret-as=\"characters\">\u{ad}</say-as>"
}

test "a code that couldn't be heard in full is refused" {
  expect bodies(
    [:code(each("", "  ", "12\n", "1\u{0}2"))],
    each(roomy, accepting([])),
  ) fails :bad_code
}

test "a decimal keeps its sign and its places" {
  weight: Kilograms = -0.05
  expect tagged(speech.decimal(weight))
    == `<say-as interpret-as="cardinal" format=".">-0.050</say-as>`
  expect spelled(:decimal(1250, 2)) == "twelve point five zero"
  expect tagged(:decimal(Int.min_value(), 18)).contains(">-9.223372036854775808<")
}

test "ordinals, dates and times" {
  expect tagged(:ordinal(22)) == `<say-as interpret-as="ordinal">22</say-as>`
  expect spelled(:ordinal(22)) == "twenty-second"

  day = Date { year: 2027, month: 1, day: 7 }
  expect tagged(:date(day)) == `<say-as interpret-as="date" format="ymd">2027-01-07</say-as>`
  expect spelled(:date(day)) == "January seventh, twenty twenty-seven"

  at = TimeOfDay { hour: 15, minute: 5, second: 0, ms: 0 }
  expect tagged(:time(at)) == `<say-as interpret-as="time" format="hms24">15:05</say-as>`
  expect tagged(:time(TimeOfDay { ..at, second: 9, ms: 999 })).contains(">15:05:09<")
  expect spelled(:time(at)) == "three oh five PM"
}

test "each kind of value is tagged or spelled out by itself" {
  expect bodies([:code("01"), :text("or"), :number(1), :text(".")], accepting([:number]))
    == [`zero, one or <say-as interpret-as="cardinal">1</say-as>.`]
}

test "two values in a row aren't heard as one" {
  expect bodies([:number(20), :text(" "), :rate(50, [:number(1)])], accepting([]))
    == ["twenty, one"]
  expect bodies([:number(20), :text(";"), :number(1)], accepting([])) == ["twenty; one"]
}

test "two values get no comma if a hyphen, a bracket or a quote parts them" {
  (mark, sent) = each(("-", " - "), ("(", " ( "), (")", ") "), ("”", "” "))
  expect bodies([:number(20), :text(mark), :number(1)], accepting([])) == ["twenty{sent}one"]
}

test "an empty sentence, which gets no tag, doesn't let two values run together" {
  expect bodies([:number(20), :sentence([]), :number(1)], accepting([:sentence])) == ["twenty, one"]
}

test "a spelled value moves to the next request whole" {
  expect bodies([:text("It is"), :code("007"), :text(".")], with_room(20))
    == ["It is", "zero, zero, seven."]
}

test "a value that fits in no request is refused" {
  expect bodies([:code("007")], with_room(16)) fails :too_large(TooLarge {
    needed: 32,
    max_bytes: 31,
  })
}

test "a value isn't spelled in English for a listener in another language" {
  german = Engine { ..accepting([:code]), language: "de-DE" }
  expect bodies([:code("01")], german) succeeds
  expect bodies([:number(1)], german) fails :needs_tag(:number)
  expect bodies([:number(1)], Engine { ..german, language: each("en", "EN-gb") }) == ["one"]
}

test "a spelled value is whole at every limit that it fits in" {
  spelled = "zero, zero, dot, seven"
  engine = with_room(each(22..70))
  requests = bodies([:text("Well, it is"), :code("00.7"), :text("or"), :code("00.7")], engine)
  expect requests.sum(request => request.count(spelled)) == 2
}

test "money, a phone number or a grouped code is whole at every limit, or else refused" {
  value = each(Piece.money("CHF", -1250, 2), Piece.phone("+1 555"), Piece.grouped_code("0.A!B", 2))
  wide = accepting(each([], [:pause], [:code], Tag.all))
  markup = bodies([value], wide)[0]
  script: List<Piece> = [:text("Well, it is"), value, :pause(1s), value, value, :text(".")]
  for room in markup.size - 20..markup.size * 2 + 40 {
    engine = with_room(room, wide.tags)
    if room < markup.size {
      expect bodies(script, engine) fails :too_large(_)
    } else {
      expect bodies(script, engine).sum(request => request.count(markup)) == 3
    }
  }
}
