// Chinese, Japanese or Thai that's typed with ASCII marks.
import ./helpers { bodies, limited }

test "an ASCII mark in Japanese is a place to split" {
  expect bodies([:text("本当ですか?三千五百円です。")], limited(40))
    == ["本当ですか?", "三千五百円です。"]
  expect bodies([:text("はい,三千五百円です。")], limited(40)) == ["はい,", "三千五百円です。"]
}

test "an ASCII mark between Latin letters isn't one" {
  expect bodies([:text("Go to a?b now")], limited(23)) == ["Go to", "a?b now"]
}

test "a long Chinese text with ASCII marks is only split at its sentence ends" {
  text = "您的订单已经发货,明天的气温是-5度!您需要支付三千五百元吗?".repeat(2000)
  requests = bodies([:text(text)], limited(3000))
  expect requests.all(body => body.ends_with("!") or body.ends_with("?"))
  expect requests.join("") == text
}
