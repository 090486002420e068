import speech { Engine, Lexicon, Piece, Places, Pronunciation, Tag }
import ./helpers { accepting, all_but, bodies, roomy, said }
import ./reader

type Price = Decimal(4)

const all_but_money = accepting(all_but([:money]))

fn in_words(currency: Str, units: Int, places: Places) -> Text {
  said([:money(currency, units, places)])
}

test in_words {
  "USD", 125005, 2 => "one thousand two hundred fifty dollars and five cents"
  "USD", 1250, 2   => "twelve dollars and fifty cents"
  "USD", 1000, 3   => "one dollar"
  "USD", -1, 0     => "minus one dollar"
  "USD", 5, 1      => "fifty cents"
  "USD", 0, 2      => "zero dollars"
  "USD", 34590, 4  => "three point four five nine dollars"
  "USD", -1, 3     => "minus zero point zero zero one dollars"
  "GBP", -101, 2   => "minus one pound and one penny"
  "GBP", -2, 2     => "minus two pence"
  "CAD", 1, 0      => "one Canadian dollar"
  "AUD", 201, 2    => "two Australian dollars and one cent"
  "EUR", 11, 1     => "one euro and ten cents"
  "JPY", 50000, 2  => "five hundred yen"
  "JPY", 50, 2     => "zero point five yen"
  "CHF", 1250, 2   => "twelve point five C, H, F"
  "CHF", 1, 0      => "one C, H, F"
}

test "a currency is three ASCII capitals" {
  currency = each("usd", "$", "", "US", "USDT", "US1", "USD ", "€", "ÉU", "U<D")
  expect bodies([:money(currency, 1, 0)], each(roomy, accepting([]))) fails :bad_currency
}

test "tagged money has two places or none, in any language" {
  engine = Engine { ..accepting([:money]), language: each("en-US", "de-DE") }
  (piece, content) = each(
    (Piece.money("EUR", -125, 1), "-12.50 EUR"),
    (Piece.money("CHF", 7000, 3), "7 CHF"),
    (Piece.money("JPY", -5, 1), "-0.50 JPY"),
    (Piece.money("USD", 0, 18), "0 USD"),
  )
  expect bodies([piece], engine) == ["<say-as interpret-as=\"currency\">{content}</say-as>"]
}

test "an amount that needs more than two places is always in words" {
  expect bodies([:money("EUR", 1005, 3)]) == ["one point zero zero five euros"]
}

test "money's words use no other tag" {
  expect bodies([:money("CHF", 12, 0)], all_but_money) == ["twelve C, H, F"]
}

test "outside English, money that needs words is refused" {
  german = Engine { ..all_but_money, language: "de-DE" }
  expect bodies([:money("EUR", 100, 2)], german) fails :needs_tag(:money)

  engine = Engine { ..german, tags: each(Tag.all, german.tags) }
  expect bodies([:money("EUR", 1005, 3)], engine) fails :too_many_places
}

test "a Decimal can give the amount" {
  price: Price = -12.5
  expect bodies([speech.money("USD", price)], accepting([]))
    == ["minus twelve dollars and fifty cents"]
}

test "money is one value, and its words aren't respelled" {
  lexicon = Lexicon([Pronunciation { written: "dollars", spoken: "bucks" }])
  expect bodies([:sentence([:money("USD", 20, 0), :money("USD", 5, 2)])], accepting([]), lexicon)
    == ["twenty dollars, five cents."]
}

// Amounts are compared with all 18 places.
const one = i128(10.pow(18))

fn position(word: Str, among: Str) -> Int? { among.words().list().find(word) }

// Reads an amount back from its words, as a listener would.
fn heard(words: Str) -> i128 {
  if words.strip_prefix("minus ") is some(rest) { return -heard(rest) }

  small = "zero one two three four five six seven eight nine ten eleven twelve thirteen fourteen "
    + "fifteen sixteen seventeen eighteen nineteen"
  round = "twenty thirty forty fifty sixty seventy eighty ninety"
  large = "thousand million billion trillion quadrillion quintillion"

  var total: i128 = 0, group: i128 = 0, place = one
  for word in words.split_in(ascii_set(" -")) {
    if position(word, small) is some(at) {
      group += place * at
      if place < one { place /= 10 }
    } else if position(word, round) is some(at) {
      group += one * (20 + at * 10)
    } else if position(word, large) is some(at) {
      (total, group) = (total + group * 1000.pow(at + 1), 0)
    } else {
      match word {
        "hundred" => group *= 100
        "point" => place /= 10
        "and" => (total, group) = (total + group, 0)
        "cent" | "cents" | "penny" | "pence" => group /= 100
        else => expect position(word, "dollar dollars pound pounds yen C, H, F") is not none
      }
    }
  }

  total + group
}

fn read_numeral(numeral: Str) -> i128 {
  if numeral.strip_prefix("-") is some(rest) { return -read_numeral(rest) }

  (whole, fraction) = numeral.cut('.')
  hundredths = fraction else "00"
  expect hundredths.size == 2 and fraction != "00"
  [large, small] = [whole, hundredths].filter_map(part => part.to_u64()) else panic("it's a number")
  one * large + one / 100 * small
}

fn expect_exact(units: Int, places: Places) {
  asked = i128(units) * 10.pow(18 - places)
  for currency in ["USD", "GBP", "JPY", "CHF"] {
    words = in_words(currency, units, places)
    expect heard(words) == asked

    sent = reader.leaves(speech.render([:money(currency, units, places)], roomy)[0])[0].text
    if asked % (one / 100) == 0 {
      expect read_numeral(sent.trim_suffix(" {currency}")) == asked
    } else {
      expect sent == words
    }
  }
}

test "any amount is heard exactly, with its sign" (units: Int, places: Places) {
  expect_exact(units, each(places, places % 4))
}

test "each small amount is heard exactly, and so are the largest" {
  for places in 0..=3 {
    for units in -120..=120 { expect_exact(units, places) }
  }

  for places in 0..=18 {
    for units in [Int.min_value(), Int.max_value()] { expect_exact(units, places) }
  }
}

type Few = Int where 0 <= it <= 9

test "equal amounts give the same output" (units: i32, places: Few, zeros: Few, tags: List<Tag>) {
  currency = each("USD", "JPY", "CHF")
  expect bodies([:money(currency, Int(units) * 10.pow(zeros), places + zeros)], accepting(tags))
    == bodies([:money(currency, units, places)], accepting(tags))
}
