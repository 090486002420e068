// Chinese, Japanese or Thai that's typed with ASCII marks.
import speech { Lexicon, Piece, Pronunciation }
import ./helpers { bodies, limited, with_room, with_root }

test "an ASCII mark in Japanese is a place to split" {
  expect bodies([:text("本当ですか?三千五百円です。")], limited(40))
    == ["本当ですか?", "三千五百円です。"]
  expect bodies([:text("はい,三千五百円です。")], limited(40)) == ["はい,", "三千五百円です。"]
}

test "an ASCII mark between Latin letters isn't one" {
  expect bodies([:text("Go to a?b now")], limited(23)) == ["Go to", "a?b now"]
}

test "an ASCII mark that only touches brackets isn't one, though a full-width mark is" {
  expect bodies([:text("《红楼梦》,《西游记》")], limited(37)) == ["《红楼梦》,《西", "游记》"]
  expect bodies([:text("《红楼梦》，《西游记》")], limited(39)) == ["《红楼梦》，", "《西游记》"]
}

test "a long Chinese text with ASCII marks is only split at its sentence ends" {
  text = "您的订单已经发货,明天的气温是-5度!您需要支付三千五百元吗?".repeat(2000)
  requests = bodies([:text(text)], limited(3000))
  expect requests.all(body => body.ends_with("!") or body.ends_with("?"))
  expect requests.join("") == text
}

table Mark    | ascii: Str | wide: Str {
  question    | "?"        | "？"
  exclamation | "!"        | "！"
  comma       | ","        | "，"
  semicolon   | ";"        | "；"
  colon       | ":"        | "："
}

// What may stand beside a mark. `starts` and `ends` say whether that end of it is a character of a
// script without spaces.
table Neighbor | text: Str            | starts: Bool | ends: Bool {
  han          | "三千"               | true         | true
  kana         | "サーバー"           | true         | true
  thai         | "ที่"                  | true         | true
  invisible    | "\u{200e}は\u{200b}" | true         | true
  listed       | "東京"               | true         | true
  listed_latin | "SQL"                | false        | false
  latin        | "ok"                 | false        | false
  korean       | "한국"               | false        | false
  number       | "-5度"               | false        | true
  quoted       | "“好”"               | false        | false
  spaced       | " は "               | false        | false
  lowercase    | " so, は"            | false        | true
  sentence     | "は。好"             | true         | true
}

// Returns the first request at each opening size, with ASCII marks and without repeats. That shows
// how each place ranks against those before it.
fn openings(script: [Piece]) -> List<Text> {
  lexicon = Lexicon([
    Pronunciation { written: "東京", spoken: "Tokyo" },
    Pronunciation { written: "SQL", spoken: "シークェル" },
  ])

  var firsts = List<Text>()
  for room in 0..=bodies(script, limited(3000), lexicon)[0].size {
    var first = bodies(script, limited(3000, opening: with_root(room)), lexicon)[0]
    for mark in Mark.all { first = first.replace(mark.wide, mark.ascii) }
    firsts.push_unique(first)
  }

  firsts
}

const leads: List<Text> = ["は", "So は", "So, は", "So... は", "So. は"]

test "an ASCII mark ranks as its full-width form just where it touches a script without spaces" (
  lead: u8,
  left: Neighbor,
  right: Neighbor,
) {
  mark = each(Mark.all)
  (before, after) = (leads[Int(lead) % leads.size] + left.text, right.text + "だ、終わり")
  with_ascii = openings([:text(before + mark.ascii + after)])
  if left.ends or right.starts {
    expect with_ascii == openings([:text(before + mark.wide + after)])
  } else if not right.text.starts_with(" ") {
    expect with_ascii.all(first => not first.ends_with(mark.ascii) or first == "So,")
  }
}

test "an ASCII mark that begins a text touches the piece before it" {
  expect bodies([:text("Hi. はい"), :rate(50, [:text("?")]), :text("so, go")], with_room(16))
    == ["Hi. はい?", "so, go"]
  expect bodies([:number(7), :text(",三千五百円")], with_room(15)) == ["seven,", "三千五百円"]
}

test "an ASCII period in Japanese is no place to split" {
  expect bodies([:text("はい.三千五百円")], with_room(15)) == ["はい.三千", "五百円"]
}
