// Writes a typed value as a <say-as> element, or in words if the engine doesn't accept its kind.
import time { Date, TimeOfDay }
import ./engine { Engine, Tag }
import ./english
import ./grammar
import ./groups
import ./money as amounts { Amount }
import ./problem { Problem }
import ./reading
import ./script { GroupSize, Places }
import ./xml { Element }

pub fn code(characters: Str, engine: Engine) -> Text {
  claim if succeeds { result == code_markup(characters, engine) }
  claim if succeeds { reading.is_content(result) }
  claim if is_plain_code(characters, engine) { succeeds }

  check_code(characters)
  if engine.accepts(:code) { return say_as("characters", none, characters) }
  proof if is_plain_code(characters, engine) { english.spelled_is_printable(characters) }
  markup = in_words(english.code(characters), :code, engine)
  if not english.can_spell(characters) { fail Problem.bad_code }
  markup
}

// A listener would hear nothing for these, and wouldn't know that anything was missing.
fn check_code(characters: Str) {
  if characters.is_blank() or characters.bytes.any(byte => byte < ' ' or byte == 0x7f) {
    fail Problem.bad_code
  }
}

pub spec fn code_markup(characters: Str, engine: Engine) -> List<u8> {
  if not engine.tags.has(:code) { return grammar.escaped(english.spelled(characters)) }
  `<say-as interpret-as="characters">` + grammar.escaped(characters) + "</say-as>"
}

pub spec fn is_plain_code(characters: Str, engine: Engine) -> Bool {
  (engine.tags.has(:code) or engine.language.starts_with("en-") or engine.language == "en")
    and not characters.is_blank()
    and english.is_printable(characters)
}

// Returns the markup of each group.
pub fn grouped_code(characters: Str, size: GroupSize, engine: Engine) -> List<Text> {
  claim if succeeds {
    every markup in result { reading.is_content(markup) }
  }

  claim if succeeds {
    groups.of_code(characters, size) returns parts and result == as_codes(parts, engine)
  }

  check_code(characters)
  groups.of_code(characters, size).map(group => code(group, engine))
}

// Returns the markup of each group, or of the whole number if the engine has a tag for it.
pub fn phone(text: Str, engine: Engine) -> List<Text> {
  claim if succeeds {
    every markup in result { reading.is_content(markup) }
  }

  claim if succeeds {
    groups.of_phone(text) returns found and result == phone_markup(found, engine)
  }

  parts = groups.of_phone(text)
  if engine.accepts(:phone) { return [say_as("telephone", none, parts.join("-"))] }
  if not engine.accepts(:code) and not is_english(engine) { fail Problem.needs_tag(:phone) }
  parts.map(group => code(group, engine))
}

spec fn as_codes(parts: [Text], engine: Engine) -> List<List<u8>> {
  parts.map(group => code_markup(group, engine))
}

spec fn phone_markup(parts: [Text], engine: Engine) -> List<List<u8>> {
  if not engine.tags.has(:phone) { return as_codes(parts, engine) }
  [`<say-as interpret-as="telephone">` + grammar.escaped(parts.join("-")) + "</say-as>"]
}

pub fn number(units: Int, places: Places, engine: Engine) -> Text {
  claim if succeeds { reading.is_content(result) }

  if not engine.accepts(:number) {
    return in_words(english.number(units, places), :number, engine)
  }

  // The format names the decimal point, since in many languages a period separates thousands.
  say_as("cardinal", if places > 0 { "." } else { none }, numeral(units, places))
}

pub fn money(currency: Str, units: Int, places: Places, engine: Engine) -> Text {
  claim if succeeds { reading.is_content(result) }

  if not amounts.is_currency(currency) { fail Problem.bad_currency }

  amount = Amount(units, places)
  if amount.places > 2 {
    // It's never tagged, since an engine may round it, or take 1.005 for a thousand and five.
    if not is_english(engine) { fail Problem.too_many_places }
  } else if engine.accepts(:money) {
    padding = if amount.places == 1 { "0" } else { "" }
    return say_as("currency", none, "{numeral(amount.units, amount.places)}{padding} {currency}")
  }

  in_words(amounts.words(currency, amount), :money, engine)
}

pub fn ordinal(n: u64, engine: Engine) -> Text {
  claim if succeeds { reading.is_content(result) }

  if engine.accepts(:ordinal) { return say_as("ordinal", none, "{n}") }
  in_words(english.ordinal(n), :ordinal, engine)
}

pub fn date(day: Date, engine: Engine) -> Text {
  claim if succeeds { reading.is_content(result) }

  if engine.accepts(:date) { return say_as("date", "ymd", "{day}") }
  in_words(english.date(day), :date, engine)
}

pub fn clock_time(at: TimeOfDay, engine: Engine) -> Text {
  claim if succeeds { reading.is_content(result) }

  if not engine.accepts(:time) { return in_words(english.clock_time(at), :time, engine) }

  seconds = if at.second > 0 { ":{at.second.zero_pad(2)}" } else { "" }
  say_as("time", "hms24", "{at.hour.zero_pad(2)}:{at.minute.zero_pad(2)}{seconds}")
}

fn say_as(kind: Str, format: Str?, content: Str) -> Text {
  var attributes: List<(Str, Str)> = [("interpret-as", kind)]
  if format is some(name) { attributes.push(("format", name)) }
  Element("say-as", attributes).around(content)
}

// English words would be nonsense to someone who's listening in another language.
fn in_words(words: Str, missing: Tag, engine: Engine) -> Text {
  if not is_english(engine) { fail Problem.needs_tag(missing) }
  xml.escape(words)
}

fn is_english(engine: Engine) -> Bool {
  (primary_language, _) = engine.language.cut('-')
  primary_language.equals_no_case_ascii("en")
}

// Writes -5 units with 2 places as "-0.05".
fn numeral(units: Int, places: Places) -> Text {
  var digits = "{units}".trim_prefix("-").pad_start(places + 1, '0')
  if places > 0 { digits.insert(digits.size - places, ".") }
  if units < 0 { "-{digits}" } else { digits }
}
