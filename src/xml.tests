test escape {
  "Tom & Jerry"    => "Tom &amp; Jerry"
  "&amp;"          => "&amp;amp;"
  `<a b="c">]]>`   => "&lt;a b=&quot;c&quot;&gt;]]&gt;"
  "it's 日本語 🙂" => "it's 日本語 🙂"
}

test "a character that XML can't hold is refused" {
  c = each('\u{0}', '\u{b}', '\u{1f}', '\u{fffe}', '\u{ffff}')
  expect escape("a{c}") fails :bad_character(_)
}

test "an element escapes its attributes and its content" {
  expect Element("sub", [("alias", `"R" & D`)]).around("R&D")
    == `<sub alias="&quot;R&quot; &amp; D">R&amp;D</sub>`
}
