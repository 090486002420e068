import speech { Problem, TooLarge }

fn message(problem: Problem) -> Text { "{problem}" }

test "a refusal says what to change" {
  expect message(:too_large(TooLarge { needed: 32, max_bytes: 31 }))
    == "a piece that can't be split needs a request of 32 bytes, but max_bytes is 31"
  expect message(:needs_tag(:date))
    == "the engine has no `date` tag, and values are only spelled in English"
  expect message(:too_many_places)
    == "an amount of money needs more than two decimal places, so it can only be said in English"
  expect message(:no_groups)
    == "a grouped code has nothing but spaces, dashes and invisible characters"
  expect message(:bad_phone)
    == "a phone number has no digit, or has something other than digits, "
      + "separators and one plus sign before its first digit"
  expect message(:bad_currency) == "a currency isn't three ASCII capital letters"
  expect message(:bad_code)
    == "a code is blank, or has a control character or punctuation that can't be spelled out"
  expect message(:bad_character('\u{1b}')) == "XML can't hold the character U+001B"
}
