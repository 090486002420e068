// Numbers that are written in digits, which a split would turn into other numbers.
import speech { Lexicon, Pronunciation }
import ./helpers { bodies, having, limited, with_room, with_root }

test "a number with a full-width comma or colon stays whole" {
  expect bodies([:text("ご請求額は１２，８００円です。")], limited(3000, opening: 45))
    == ["ご請求額は", "１２，８００円です。"]
  expect bodies([:text("会议在10：30开始。")], limited(3000, opening: 30))
    == ["会议在", "10：30开始。"]
  expect bodies([:text("はい、ご請求額は１２，８００円です。")], limited(60))
    == ["はい、", "ご請求額は１２，８００円です。"]
}

test "a number in Thai or Burmese digits stays whole" {
  expect bodies([:text("ราคา๑๒๘๐๐บาท")], limited(3000, opening: 33)) == ["ราคา", "๑๒๘๐๐บาท"]
  expect bodies([:text("၁၂၈၀၀ ကျပ်")], limited(3000, opening: 21)) == ["၁၂၈၀၀", "ကျပ်"]
}

// Returns the digits 0 to 9 of each script in Unicode.
fn digit_sets() -> List<List<Char>> { having("Nd").chunks(10).map(digits => copy digits) }

const separators: List<Text> = ["", ".", ",", ":", "．", "，", "："]

test "a number in any script's digits is whole at every size that it fits in" {
  digits = each(digit_sets())
  for separator in separators {
    number = "{digits[1]}{digits[2]}{separator}{digits[8]}{separator}{digits[0]}"
    for text in ["は{number}円。", "a {number} b"] {
      for room in number.size..text.size {
        expect bodies([:text(text)], with_room(room)).any(body => body.contains(number))
      }

      for room in 0..text.size {
        expect bodies([:text(text)], limited(3000, opening: with_root(room)))
          .any(body => body.contains(number))
      }
    }
  }
}

test "a number in any script's digits is one word for a pronunciation too" {
  digits = each(digit_sets())
  parts = Lexicon([1, 8].map(n => Pronunciation { written: "{digits[n]}", spoken: "part" }))
  for separator in separators {
    number = "{digits[1]}{separator}{digits[8]}"
    whole = Lexicon([Pronunciation { written: number, spoken: "whole" }])
    expect bodies([:text("は{number}円")], limited(3000), parts) == ["は{number}円"]
    expect bodies([:text("は{number}円")], limited(3000), whole) == ["はwhole円"]
  }
}

test "a listed word isn't found where digits of any script touch it" {
  lexicon = Lexicon([Pronunciation { written: "ACME", spoken: "ack me" }])
  expect bodies([:text("ACME12 ACME๑๒ ACME 12")], limited(3000), lexicon)
    == ["ACME12 ACME๑๒ ack me 12"]
}

test "a number in any script's digits stays with the character after it" {
  number = "{each(digit_sets())[3]}"
  expect bodies([:text("今は{number}月だ")], limited(3000, opening: with_root("今は{number}".size)))
    == ["今は", "{number}月だ"]
}

test "a comma or a colon with a digit on just one side is still a place to split" {
  (first, second) =
    each(("１２，", "はい"), ("はい：", "１２円"), ("๑๒，", "บาท"), ("12，", "-5円"))
  expect bodies([:text(first + second)], with_room(first.size + second.size - 1)) == [first, second]
}

test "a listed Burmese word is found right before a number" {
  lexicon = Lexicon([Pronunciation { written: "မြန်မာ", spoken: "ဗမာ" }])
  expect bodies([:text("မြန်မာ၂၀၂၇")], limited(3000), lexicon) == ["ဗမာ၂၀၂၇"]
}

test "in Japanese, the size limit leaves a minus with its number, and a stop with its word" {
  expect bodies([:text("明日の最低気温は-5度です。")], limited(40))
    == ["明日の最低気温は", "-5度です。"]
  expect bodies([:text("明日の最低気温は-5度です。")], limited(50))
    == ["明日の最低気温は-5度で", "す。"]
  expect bodies([:text("明日の東京の朝の最低気温は-5度です。")], limited(46, opening: 25))
    == ["明日の", "東京の朝の最低気温は", "-5度です。"]
}

// A request may end after any of these, but inside none.
table Phrase | text: Str {
  kana       | "は"
  thai       | "ที่"
  spaced     | "so "
  minus      | "-5度"
  true_minus | "−1,200円"
  wide_minus | "－１２，８００円"
  thai_minus | "-๑๒.๕บ"
  range      | "10：30-11：00に"
  percent    | "5%の"
  quoted     | "「春」"
  stop       | "す。"
  comma      | "と、"
}

test "no request parts things that touch while a gap between words is in reach" (
  phrases: List<Phrase>,
  spare: u8,
  opening: u8,
) {
  texts = phrases.map(phrase => Text(phrase.text))
  longest = texts.map(text => text.size).max() else 0
  engine = limited(with_root(longest + spare % 32), opening: each(none, 1 + Int(opening) % 64))

  var at = 0
  for body in bodies([:text(texts.join(""))], engine) {
    var whole = ""
    while whole.trim_end().size < body.size {
      whole.add(texts[at])
      at += 1
    }

    expect body == whole.trim_end()
  }

  expect at == texts.size
}
