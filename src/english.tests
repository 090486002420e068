test code {
  "007"                => "zero, zero, seven"
  "a-B 10"             => "A, dash, B, space, one, zero"
  "e\u{301}ß"          => "e\u{301}, ß"
  "❤\u{fe0f}-\u{200d}" => "❤\u{fe0f}, dash"
  "#\u{fe0f}\u{20e3}"  => "number sign, \u{20e3}"
}

test "each printable ASCII character has a name of its own, apart from a letter's case" {
  names = Set.of(List.filled_by(95, at => code("{Char(u8(at + 32))}")))
  expect names.size == 95 - 26
  expect names.all(name => name.bytes.all(byte => byte.is_letter() or byte is ' ' | '-'))
}

test number {
  0, 0       => "zero"
  13, 0      => "thirteen"
  40, 0      => "forty"
  -99, 0     => "minus ninety-nine"
  101, 0     => "one hundred one"
  1000012, 0 => "one million twelve"
  -50, 3     => "minus zero point zero five zero"
}

test "the smallest Int is spelled out" {
  expect number(Int.min_value(), 0)
    == "minus nine quintillion two hundred twenty-three quadrillion "
      + "three hundred seventy-two trillion thirty-six billion eight hundred fifty-four million "
      + "seven hundred seventy-five thousand eight hundred eight"
}

// Reads a number back from its words, as a listener would.
fn heard(words: Str) -> u64 {
  small = (
    "zero one two three four five six seven eight nine ten eleven twelve thirteen fourteen "
      + "fifteen sixteen seventeen eighteen nineteen"
  )
  round = "twenty thirty forty fifty sixty seventy eighty ninety"
  large = "thousand million billion trillion quadrillion quintillion"

  var total: u64 = 0, group: u64 = 0
  for word in words.split_in(ascii_set(" -")) {
    if small.words().list().find(word) is some(at) {
      group += u64(at)
    } else if round.words().list().find(word) is some(at) {
      group += u64(20 + at * 10)
    } else if large.words().list().find(word) is some(at) {
      total += group * u64(1000.pow(at + 1))
      group = 0
    } else {
      expect word == "hundred"
      group *= 100
    }
  }

  total + group
}

test "any number is heard as itself" (n: u64) { expect heard(cardinal(n)) == n }

test "each small number is heard as itself" {
  for n in 0..2000 { expect heard(cardinal(u64(n))) == n }
}

test "ordinals" {
  expect List.filled_by(14, n => ordinal(u64(n))).join(" ")
    == "zeroth first second third fourth fifth "
      + "sixth seventh eighth ninth tenth eleventh twelfth thirteenth"
  expect ordinal(20) == "twentieth" and ordinal(21) == "twenty-first"
  expect ordinal(100) == "one hundredth" and ordinal(1_000_012) == "one million twelfth"
}

test year {
  85   => "eighty-five"
  476  => "four seventy-six"
  1066 => "ten sixty-six"
  1900 => "nineteen hundred"
  1905 => "nineteen oh five"
  2000 => "two thousand"
  2009 => "two thousand nine"
  2010 => "twenty ten"
}

test "a date" {
  expect date(Date { year: 2027, month: 12, day: 31 })
    == "December thirty-first, twenty twenty-seven"
}

fn said_at(hour: Int, minute: Int, second: Int) -> Text {
  clock_time(TimeOfDay.of(hour, minute, second) else panic("that's a time"))
}

test said_at {
  0, 0, 0    => "midnight"
  0, 0, 1    => "twelve AM and one second"
  0, 30, 0   => "twelve thirty AM"
  11, 0, 0   => "eleven AM"
  12, 0, 0   => "noon"
  12, 5, 0   => "twelve oh five PM"
  23, 59, 59 => "eleven fifty-nine PM and fifty-nine seconds"
}
