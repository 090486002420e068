// Spells values out in American English, for engines that have no tag for them.
import time { Date, TimeOfDay }
import unicode
import ./chars
import ./script { Places }

part spelling

const small_numbers: [Str; 20] = [
  "zero", "one", "two", "three", "four", "five", "six", "seven", "eight", "nine", "ten", "eleven",
  "twelve", "thirteen", "fourteen", "fifteen", "sixteen", "seventeen", "eighteen", "nineteen",
]

const tens: [Str; 8] = [
  "twenty", "thirty", "forty", "fifty", "sixty", "seventy", "eighty", "ninety",
]

const scales: [(u64, Str); 7] = [
  (1_000_000_000_000_000_000, "quintillion"),
  (1_000_000_000_000_000, "quadrillion"),
  (1_000_000_000_000, "trillion"),
  (1_000_000_000, "billion"),
  (1_000_000, "million"),
  (1_000, "thousand"),
  (1, ""),
]

// Names each character of a code. The commas keep an engine from running letters into a word.
pub fn code(characters: Str) -> Text {
  claim result == spelled(characters)

  var names = List<Text>(), rest = characters
  while not rest.is_empty() {
    invariant names + names_in(rest) == names_in(characters)

    character = unicode.first_graphemes(rest, 1)
    if character.size == 1 {
      names.push(ascii_name(character))
    } else {
      names.append(unicode_names(character))
    }

    rest = rest[character.size..]
  }

  names.join(", ")
}

// Whether a code has something to say, and a name for each of its marks.
pub fn can_spell(characters: Str) -> Bool {
  if characters.is_ascii() { return not characters.is_blank() }

  points = characters.char_list()
  points.any(c => not c.is_space() and not chars.is_invisible(c))
    and points.all(c => not chars.needs_name(c) or mark_name(c) is not none)
}

fn ascii_name(character: Str) -> Text {
  proved require character.size == 1
  claim result == name_of(character[0])

  byte = character[0]
  if byte.to_digit(10) is some(digit) { return small_numbers[digit] }

  // An engine takes a lone "a" for the article.
  if byte.is_letter() { return character.upper_ascii() }
  symbol_name(byte) else character
}

// A letter, a digit or a symbol is left whole for the engine to read. A mark is named even if an
// accent or a joiner is attached to it.
fn unicode_names(character: Str) -> List<Text> {
  claim result == names_for(character)

  visible = character.char_list().filter(c => not chars.is_invisible(c))
  if not visible.is_empty() and not visible.any(chars.needs_name) { return [character] }
  visible.map(c => if mark_name(c) is some(name) { Text(name) } else { "{c}" })
}

// Outside ASCII, a mark has the name of the one that it's a kind of.
fn mark_name(c: Char) -> Str? {
  symbol_name(match c {
    '\u{0}'..='\u{7f}' => u8(Int(c))
    '\u{2018}'..='\u{201b}' => '\''
    '\u{201c}'..='\u{201f}' => '"'
    _ if c.is_space() => ' '
    _ if chars.is_dash(c) => '-'
    else => return none
  })
}

// Engines skip most punctuation, so each mark is named.
table symbol_name(symbol: u8) -> Str? {
  ' '  => "space"
  '!'  => "exclamation mark"
  '"'  => "quotation mark"
  '#'  => "number sign"
  '$'  => "dollar sign"
  '%'  => "percent sign"
  '&'  => "ampersand"
  '\'' => "apostrophe"
  '('  => "left parenthesis"
  ')'  => "right parenthesis"
  '*'  => "star"
  '+'  => "plus"
  ','  => "comma"
  '-'  => "dash"
  '.'  => "dot"
  '/'  => "slash"
  ':'  => "colon"
  ';'  => "semicolon"
  '<'  => "less-than sign"
  '='  => "equals sign"
  '>'  => "greater-than sign"
  '?'  => "question mark"
  '@'  => "at sign"
  '['  => "left bracket"
  '\\' => "backslash"
  ']'  => "right bracket"
  '^'  => "caret"
  '_'  => "underscore"
  '`'  => "backtick"
  '{'  => "left brace"
  '|'  => "vertical bar"
  '}'  => "right brace"
  '~'  => "tilde"
  else => none
}

// Spells -5 units with 2 places as "minus zero point zero five".
pub fn number(units: Int, places: Places) -> Text {
  magnitude = u64(if units < 0 { -i128(units) } else { i128(units) })
  one = u64(10.pow(places))
  var words = if units < 0 { "minus " } else { "" }
  words.add(cardinal(magnitude / one))
  if places > 0 { words.add(" point") }
  for place in reverse 0..places {
    words.add(" {small_numbers[magnitude / u64(10.pow(place)) % 10]}")
  }

  words
}

fn cardinal(n: u64) -> Text {
  if n == 0 { return "zero" }

  var words = List<Text>()
  for (scale, name) in scales {
    group = n / scale % 1000
    if group >= 100 { words.push("{small_numbers[group / 100]} hundred") }
    if group % 100 > 0 { words.push(below_hundred(group % 100)) }
    if group > 0 and scale > 1 { words.push(name) }
  }

  words.join(" ")
}

fn below_hundred(n: u64) -> Text {
  if n < 20 { return small_numbers[n] }
  if n % 10 == 0 { tens[n / 10 - 2] } else { "{tens[n / 10 - 2]}-{small_numbers[n % 10]}" }
}

pub fn ordinal(n: u64) -> Text {
  words = cardinal(n)
  for (ending, changed) in irregular_ordinals {
    if words.strip_suffix(ending) is some(start) { return start + changed }
  }

  words + "th"
}

const irregular_ordinals: [(Str, Str); 8] = [
  ("one", "first"),
  ("two", "second"),
  ("three", "third"),
  ("five", "fifth"),
  ("eight", "eighth"),
  ("nine", "ninth"),
  ("twelve", "twelfth"),
  ("ty", "tieth"),
]

pub fn date(day: Date) -> Text {
  "{time.month_names[day.month - 1]} {ordinal(u64(day.day))}, {year(u64(day.year))}"
}

// Most years are said as two pairs of digits, but not those like 85 and 2005.
fn year(n: u64) -> Text {
  if n < 100 or n % 1000 < 10 { return cardinal(n) }
  "{cardinal(n / 100)} {if n % 100 == 0 { "hundred" } else { digit_pair(n % 100) }}"
}

pub fn clock_time(at: TimeOfDay) -> Text {
  // Listeners disagree about which of these is twelve PM.
  if at.minute == 0 and at.second == 0 and at.hour % 12 == 0 {
    return if at.hour == 0 { "midnight" } else { "noon" }
  }

  var words = cardinal(u64((at.hour + 11) % 12 + 1))
  if at.minute > 0 { words.add(" {digit_pair(u64(at.minute))}") }
  words.add(if at.hour < 12 { " AM" } else { " PM" })
  if at.second > 0 {
    words.add(" and {cardinal(u64(at.second))} {if at.second == 1 { "second" } else { "seconds" }}")
  }

  words
}

fn digit_pair(n: u64) -> Text {
  if n < 10 { "oh {cardinal(n)}" } else { cardinal(n) }
}
