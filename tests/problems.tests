import speech { Lexicon, Problem, Pronunciation, TooLarge }
import ./helpers { bodies, limited }

fn message(problem: Problem) -> Text { "{problem}" }

test "a refusal says what to change" {
  expect message(:too_large(TooLarge { needed: 32, max_bytes: 31 }))
    == "a piece that can't be split needs a request of 32 bytes, but max_bytes is 31"
  expect message(:needs_tag(:date))
    == "the engine has no `date` tag, and values are only spelled in English"
  expect message(:too_many_places)
    == "an amount of money needs more than two decimal places, so it can only be said in English"
  expect message(:no_groups)
    == "a grouped code has nothing but spaces, dashes and invisible characters"
  expect message(:bad_phone)
    == "a phone number has no digit, or has something other than digits, "
      + "separators and one plus sign before its first digit"
  expect message(:bad_currency) == "a currency isn't three ASCII capital letters"
  expect message(:bad_code)
    == "a code is blank, or has a control character or punctuation that can't be spelled out"
  expect message(:bad_character('\u{1b}')) == "XML can't hold the character U+001B"
}

test "a blank voice is refused for having no name" {
  expect bodies([:voice(" ", [:text("a")])], limited(3000)) fails :blank_voice
  expect message(:blank_voice) == "a voice has no name"
}

test "a list's refusal says which entry to change" {
  acme = Pronunciation { written: "ACME", spoken: "ack me" }
  blank = Pronunciation { written: "SQL", spoken: "" }
  expect Lexicon([acme, blank]) fails :blank_pronunciation(1)
  expect message(:blank_pronunciation(1)) == "the pronunciation at index 1 has a blank field"

  other = Pronunciation { written: "ACME", spoken: "ak mee" }
  expect Lexicon([acme, other]) fails :conflicting_pronunciation(1)
  expect message(:conflicting_pronunciation(1))
    == "the pronunciation at index 1 contradicts an earlier one"
}
