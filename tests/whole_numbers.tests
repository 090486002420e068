// Numbers that are written in digits, which a split would turn into other numbers.
import ./helpers { bodies, limited }

test "a number with a full-width comma or colon stays whole" {
  expect bodies([:text("ご請求額は１２，８００円です。")], limited(3000, 45))
    == ["ご請求額は", "１２，８００円です。"]
  expect bodies([:text("会议在10：30开始。")], limited(3000, 30)) == ["会议在", "10：30开始。"]
  expect bodies([:text("はい、ご請求額は１２，８００円です。")], limited(60))
    == ["はい、", "ご請求額は１２，８００円です。"]
}

test "a number in Thai or Burmese digits stays whole" {
  expect bodies([:text("ราคา๑๒๘๐๐บาท")], limited(3000, 33)) == ["ราคา", "๑๒๘๐๐บาท"]
  expect bodies([:text("၁၂၈၀၀ ကျပ်")], limited(3000, 21)) == ["၁၂၈၀၀", "ကျပ်"]
}
