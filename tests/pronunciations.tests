import speech { Engine, Lexicon, Piece, Pronunciation, Tag }
import ./helpers { accepting, bodies, with_room }

const listed: List<Pronunciation> = [
  Pronunciation { written: "nginx", spoken: "engine x", ipa: "ˈɛndʒɪn ɛks", ignores_case: true },
  Pronunciation { written: "US", spoken: "you ess" },
  Pronunciation { written: "us", spoken: "uss", ignores_case: true },
  Pronunciation { written: "SQL", spoken: "sequel" },
  Pronunciation { written: "SQL Server Pro", spoken: "the database" },
  Pronunciation { written: "R&D", spoken: "R & D" },
  Pronunciation { written: "Blvd.", spoken: "Boulevard" },
  Pronunciation { written: "Zoë O'Dea", spoken: "Zoey Oh Day" },
  Pronunciation { written: "東京", spoken: "とうきょう" },
]

fn pronounced(piece: Piece, engine: Engine) -> Text {
  bodies([piece], engine, Lexicon(listed)).join("|")
}

fn respelled(text: Str) -> Text { pronounced(:text(text), accepting([])) }

test "a word gets the best form that the engine accepts" {
  expect pronounced(:text("Nginx R&D"), accepting([:phoneme, :alias]))
    == `<phoneme alphabet="ipa" ph="ˈɛndʒɪn ɛks">Nginx</phoneme> <sub alias="R &amp; D">R&amp;D</sub>`
  expect pronounced(:text("nginx"), accepting([:alias])) == `<sub alias="engine x">nginx</sub>`
  expect pronounced(:text("R&D"), accepting([:phoneme])) == "R &amp; D"
}

test "only whole words match, with or without a possessive" {
  expect respelled("MySQL SQLite nginx.conf SQL'd") == "MySQL SQLite nginx.conf SQL'd"
  expect respelled("(SQL), SQL-like SQL's SQL’s") == "(sequel), sequel-like sequel's sequel’s"
  expect respelled("東京へ") == "とうきょうへ"
}

test "case counts unless the entry says otherwise, and an exact entry wins" {
  expect respelled("sql NGINX US Us") == "sql engine x you ess uss"
}

test "the longest phrase wins, however it's spaced or typed" {
  expect respelled("SQL\n Server Pro, SQL Server") == "the database, sequel Server"
  expect respelled("Zoe\u{308} O’Dea's") == "Zoey Oh Day's"
}

test "a code is never respelled" {
  expect pronounced(:code("US"), accepting([:alias])) == "U, S"
}

test "a listed phrase isn't split, and its period loses to a sentence end" {
  narrow = with_room(17)
  expect pronounced(:text("Go use the SQL Server Pro"), narrow) == "Go use the|the database"
  expect pronounced(:text("Hi. Blvd. North"), narrow) == "Hi.|Boulevard North"
}

test "a list with a blank or contradictory entry is refused" {
  entry = Pronunciation { written: "a b", spoken: "x" }
  expect Lexicon([Pronunciation { ..entry, written: " " }]) fails :blank_pronunciation(0)
  expect Lexicon([Pronunciation { ..entry, spoken: "" }]) fails :blank_pronunciation(0)
  expect Lexicon([Pronunciation { ..entry, ipa: "" }]) fails :blank_pronunciation(0)
  expect Lexicon([
    entry,
    Pronunciation { written: " a  b", spoken: "y" },
  ]) fails :conflicting_pronunciation(1)
  expect Lexicon([entry, entry]) succeeds
}

test "the s of a possessive isn't a word of its own" {
  units = Lexicon([Pronunciation { written: "s", spoken: "seconds" }])
  expect bodies([:code("B"), :text("'s turn is in 5 s")], accepting([]), units)
    == ["B's turn is in 5 seconds"]
  expect bodies([:text("Acme Inc.’s turn")], accepting([]), units) == ["Acme Inc.’s turn"]
  expect bodies([:text("Type 's' now")], accepting([]), units) == ["Type 'seconds' now"]
}

table Owner | piece: Piece {
  word      | :text("Ann")
  listed    | :text("SQL")
  period    | :text("Blvd.")
  symbol    | :text("C++")
  bracket   | :text("(Ann)")
  japanese  | :text("東京")
  code      | :code("7B")
  voiced    | :voice("Bob", [:text("Ann")])
}

test "listing a part of a possessive changes nothing, whatever it follows" (
  owner: Owner,
  is_one_text: Bool,
  tags: List<Tag>,
) {
  rest = each("'s", "’s") + each("", " turn", ".", ")", "-ish")
  script: List<Piece> = match owner.piece {
    :text(written) if is_one_text => [:text(written + rest)]
    else => [owner.piece, :text(rest)]
  }

  part = Pronunciation { written: each("s", "'"), spoken: "wrong" }
  expect bodies(script, accepting(tags), Lexicon(listed + [part]))
    == bodies(script, accepting(tags), Lexicon(listed))
}

test "a listed phrase that ends in a possessive is found, whatever follows it" {
  written = each("C++'s", "Inc.’s", "Ann's", `"'s"`.repeat(50) + `"'s`)
  after = each("", "'", "’", "'s", ".", " go")
  lexicon = Lexicon([Pronunciation { written, spoken: "found" }])
  expect bodies([:text("a {written}{after}")], accepting([]), lexicon) == ["a found{after}"]
}
