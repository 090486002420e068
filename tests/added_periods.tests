// The periods around a marked sentence on an engine without <s>, next to the script's own marks.
import speech { Lexicon, Piece, Pronunciation }
import ./helpers { accepting, bodies }

fn sentence(text: Str) -> Piece { :sentence([:text(text)]) }

fn said(script: [Piece]) -> Text { bodies(script, accepting([])).join("|") }

test "a stop or a comma after a marked sentence takes the place of its period" {
  after = each("?", ".", ", she said", "”?", "\u{a0}!", "。次")
  expect said([sentence("Ready"), :text(after)]) == "Ready{after}"
}

test "a mark that doesn't stay with the sentence leaves its period" {
  expect said([sentence("Ready"), :text(".NET is next")]) == "Ready. .NET is next"
  expect said([sentence("Ready"), :text(" ?")]) == "Ready. ?"
  expect said([sentence("Ready"), sentence("?")]) == "Ready. ?"
  expect said([sentence("Ann"), :text("'s, too")]) == "Ann.'s, too"

  query = Lexicon([Pronunciation { written: "?", spoken: "query" }])
  expect bodies([sentence("Go"), :text("”?")], accepting([]), query) == ["Go.”query"]
}

test "the marks of the script itself are all kept" {
  expect said([sentence("Ready."), :text("?")]) == "Ready.?"
  expect said([sentence("Ready"), :text("."), :text(".")]) == "Ready.."
}

test "a quote that opens before a marked sentence gets no period" {
  expect said([:text("She said: “"), sentence("Go"), :text("” and left.")])
    == "She said: “ Go.” and left."
}

test "a quote or a bracket that closes before a marked sentence still gets one" {
  before = each("“Hi”", "„Nein“", "»Nein«", "« Non »", "'Hi'", "a ''", "f()", "(a")
  expect said([:text(before), sentence("Go")]) == "{before}. Go."

  // This quote is sent with no space before it.
  expect said([:text("Hi"), :text("'"), sentence("Go")]) == "Hi'. Go."
}

test "a listed bracket is a word, so it gets a period" {
  open = Lexicon([Pronunciation { written: "(", spoken: "open" }])
  expect bodies([:text("a ("), sentence("Go")], accepting([]), open) == ["a open. Go."]
}
