// The periods around a marked sentence on an engine without <s>, next to the script's own marks.
import speech { Lexicon, Piece, Pronunciation, Tag }
import ./helpers { accepting, bodies, said, sentence, with_room }

test "a stop or a comma after a marked sentence takes the place of its period" {
  after = each("?", ".", ", she said", "”?", "\u{a0}!", "。次")
  expect said([sentence("Ready"), :text(after)]) == "Ready{after}"
}

test "a mark that doesn't stay with the sentence leaves its period" {
  expect said([sentence("Ready"), :text(".NET is next")]) == "Ready. .NET is next"
  expect said([sentence("Ready"), :text(" ?")]) == "Ready. ?"
  expect said([sentence("Ready"), sentence("?")]) == "Ready. ?"
  expect said([sentence("Ann"), :text("'s, too")]) == "Ann.'s, too"

  query = Lexicon([Pronunciation { written: "?", spoken: "query" }])
  expect bodies([sentence("Go"), :text("”?")], accepting([]), query) == ["Go.”query"]
}

test "the marks of the script itself are all kept" {
  expect said([sentence("Ready."), :text("?")]) == "Ready.?"
  expect said([sentence("Ready"), :text("."), :text(".")]) == "Ready.."
}

test "a quote that opens before a marked sentence gets no period" {
  expect said([:text("She said: “"), sentence("Go"), :text("” and left.")])
    == "She said: “ Go.” and left."
}

test "a quote or a bracket that closes before a marked sentence still gets one" {
  before = each("“Hi”", "„Nein“", "»Nein«", "« Non »", "'Hi'", "a ''", "f()", "(a")
  expect said([:text(before), sentence("Go")]) == "{before}. Go."

  // This quote is sent with no space before it.
  expect said([:text("Hi"), :text("'"), sentence("Go")]) == "Hi'. Go."
}

test "a listed bracket is a word, so it gets a period" {
  open = Lexicon([Pronunciation { written: "(", spoken: "open" }])
  expect bodies([:text("a ("), sentence("Go")], accepting([]), open) == ["a open. Go."]
}

// What may come between a sentence and the mark that ends it.
table Between | piece: Piece {
  quote       | :text("”")
  straight    | :text("'")
  brackets    | :text(")]")
  french      | :text("\u{a0}»")
  empty       | :text("")
  pause       | :pause(1s)
  voiced      | :voice("Bob", [:text(")")])
}

type Betweens = List<Between> where it.size <= 4
type Wrapper = bare | in_sentence | in_voice

fn Wrapper.around(self, pieces: [Piece]) -> List<Piece> {
  match self {
    :bare => pieces
    :in_sentence => [:sentence(pieces)]
    :in_voice => [:voice("Ann", pieces)]
  }
}

test "a marked sentence is sent as if it ended in a period, unless a mark of the script ends it" (
  between: Betweens,
  wrapper: Wrapper,
  drawn: List<Tag>,
) {
  engine = accepting(drawn.filter(tag => tag != :sentence))
  last = each(Piece.text("Ready"), Piece.number(7))
  closers = between.map(part => part.piece)
  marked = wrapper.around([Piece.sentence([last])] + closers)
  styled = if wrapper == :in_voice { wrapper } else { Wrapper.bare }

  mark = [Piece.text(each("?", "...", ", she said", "”! Then", "— no", "，请"))]
  expect bodies(marked + mark, engine) == bodies(styled.around([last] + closers) + mark, engine)

  word = [Piece.text("Then")]
  expect bodies(marked + word, engine)
    == bodies(styled.around([last, :text(".")] + closers) + word, engine)
}

test "a sentence's own mark leaves its end as the place to split" {
  script: List<Piece> = [sentence("Go"), :text("”"), :text("? then, stop")]
  expect bodies(script, with_room(each(10..17))) == ["Go”?", "then, stop"]
}

// Each of these opens wherever it stands after another.
table Opener | text: Str {
  bracket    | "("
  square     | "["
  english    | "“"
  single     | "‘"
  german     | "„"
  french     | "«\u{a0}"
  japanese   | "「"
  straight   | " \""
  held       | "\u{a0}'"
  direction  | "(\u{200e}"
}

type Openers = List<Opener> where 1 <= it.size <= 3

test "a marked sentence's start adds nothing after whatever opens it" (
  openers: Openers,
  wrapper: Wrapper,
  drawn: List<Tag>,
) {
  engine = accepting(drawn.filter(tag => tag != :sentence))
  lead = each("", "\u{feff}", "She said ", "She said: ", "他说")
  before = [Piece.text(lead + openers.map(opener => opener.text).join(""))]
  styled = if wrapper == :in_voice { wrapper } else { Wrapper.bare }
  expect bodies(before + wrapper.around([sentence("Go")]), engine)
    == bodies(before + styled.around([:text("Go.")]), engine)
}

test "a straight quote opens if it begins the script" {
  quote = each("'", "\u{feff}'")
  expect said([:text(quote), sentence("Go"), :text("'")]) == "{quote} Go.'"
}
