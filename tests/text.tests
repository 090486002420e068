import speech { Engine, Piece, Tag }
import unicode
import ./helpers { accepting, bodies, roomy, with_room }
import ./listener { Content, characters, heard }
import ./validity { expect_valid }

test "a request has the standard root, in the engine's language" {
  expect speech.render([:text("Bonjour")], Engine { tags: [], max_bytes: 500, language: "fr-FR" })
    == [
      `<speak version="1.1" xmlns="http://www.w3.org/2001/10/synthesis" xml:lang="fr-FR">`
        + "Bonjour</speak>",
    ]
}

test "a script with nothing to say needs no request" {
  expect bodies([]).is_empty()
  expect bodies([:text(""), :text(" \n")]).is_empty()
}

test "text is never taken for markup" {
  expect bodies([:text("</speak> & <break/>")]) == ["&lt;/speak&gt; &amp; &lt;break/&gt;"]
}

test "pieces are separate words, but punctuation stays with the piece before it" {
  expect bodies([:text("One"), :text("two"), :text(""), :text(", three")]) == ["One two, three"]
  expect bodies([:text("(Ann"), :text("'s"), :text(").")]) == ["(Ann's)."]
  expect bodies([:text("Use"), :text(".NET"), :text("& go")]) == ["Use .NET &amp; go"]
}

test "Chinese or Japanese punctuation stays with the piece before it, though no space follows" {
  script: List<Piece> = [:text("验证码"), :rate(80, [:text("0042")]), :text("，请勿泄露。")]
  expect bodies(script) == [`验证码 <prosody rate="80%">0042，</prosody>请勿泄露。`]
  expect bodies([:text("はい"), :pause(1s), :text("。次です")], accepting([])) == ["はい。次です"]
}

test "whitespace shrinks to a space or a blank line" {
  expect bodies([:text("  a \t b\r\nc\r\n \r\n"), :text("d ")]) == ["a b c\n\nd"]
  expect bodies([:text("10\u{a0}km")]) == ["10\u{a0}km"]
}

test "a control character in text counts as a space" {
  expect bodies([:text("a\u{0}b\u{ffff}c")]) == ["a b c"]
}

test "a text of no-break spaces or invisible characters says nothing" {
  blank = Piece.text(each("\u{a0}", "\u{feff}", " \u{200e}\n"))
  expect bodies([:number(20), blank, :number(1)], accepting([])) == ["twenty, one"]
  expect bodies([:text("a"), :pause(300ms), blank, :pause(300ms), :text("b")], accepting([]))
    == ["a... b"]
  expect bodies([:sentence([blank])]).is_empty()
}

test "any text is accepted, and all that's audible in it is kept" (text: Text, has_room: Bool) {
  engine = if has_room { roomy } else { with_room(60, Tag.all) }
  requests = speech.render([:text(text)], engine)
  for request in requests { expect_valid(request, engine) }

  kept = characters(text).filter(c => c >= " " and c is not "\u{fffe}" | "\u{ffff}")
  if kept.all(c => c.char_list().all(unicode.is_default_ignorable)) {
    expect requests.is_empty()
  } else {
    expect heard(requests, characters).map(sound => sound.content) == kept.map(c => Content.text(c))
  }
}
