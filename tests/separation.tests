// Checks that what a script keeps apart is heard apart, whichever tags the engine accepts.
import speech { Engine, Lexicon, Piece, Pronunciation, Tag }
import ./helpers { no_limit, too_large, with_room }
import ./reader

const listed: List<Pronunciation> = [
  Pronunciation { written: "Inc.", spoken: "Incorporated", ipa: "ɪŋk" },
  Pronunciation { written: "Dr.", spoken: "Doctor" },
  Pronunciation { written: "re:", spoken: "about" },
  Pronunciation { written: "(etc.)", spoken: "etcetera" },
  Pronunciation { written: "Yahoo!", spoken: "yahoo!" },
  Pronunciation { written: "OK", spoken: "okay!" },
]

// Each of these is heard as one word. On an engine without aliases, `mark` is heard after it.
table Thing    | piece: Piece    | mark: Str {
  word         | :text("go")     | ""
  stop         | :text("go!")    | "!"
  number       | :number(7)      | ""
  code         | :code("4")      | ""
  abbreviation | :text("Inc.")   | ""
  title        | :text("Dr.")    | ""
  colon        | :text("re:")    | ""
  bracketed    | :text("(etc.)") | ""
  kept_mark    | :text("Yahoo!") | "!"
  added_mark   | :text("OK")     | "!"
}

fn Thing.heard_mark(self, engine: Engine) -> Str {
  if self != :stop and engine.tags.has(:alias) { "" } else { @mark }
}

table Length | duration: Duration {
  tiny       | 1ms
  half_long  | 250ms
  just_short | 499ms
  long       | 500ms
}

// What may lie between two things, without being a word itself.
type Filler = pause(Length) | blank | bracket | spaced_bracket | possessive | comma | empty_sentence

type Fillers = List<Filler> where it.size <= 3
type Wrapper = bare | sentence | voice

data Step { thing: Thing, wrapper: Wrapper, after: Fillers }

fn Step.pieces(self) -> List<Piece> {
  said: Piece = match @wrapper {
    :bare => @thing.piece
    :sentence => :sentence([@thing.piece])
    :voice => :voice("Ann", [@thing.piece])
  }

  [said] + @after.map(filler => match filler {
    :pause(length) => Piece.pause(length.duration)
    :blank => :text("")
    :bracket => :text(")")
    :spaced_bracket => :text(" )")
    :possessive => :text("'s")
    :comma => :text(",")
    :empty_sentence => :sentence([])
  })
}

// What an engine acts on after a word.
data Heard { marks: Text = "", has_break: Bool = false, has_sentence_tag: Bool = false }

// Where there's no room for all of "go" or "'s", its last letter opens the next request.
fn is_rest_of_word(text: Str) -> Bool { text[0] is 'o' | 's' and text.get(1)?.is_letter() != true }

// Returns what follows each word, when these requests are played in order.
fn listen(requests: [Text]) -> List<Heard> {
  // The first entry takes whatever comes before the first word.
  var heard: List<Heard> = [Heard {}], was_in_sentence = false

  // No element is open between two requests.
  between = reader.Leaf { path: [], text: "" }
  for leaf in requests.flat_map(request => reader.leaves(request) + [between]) {
    names = leaf.path.map(element => element.name)
    if names.has("s") != was_in_sentence { heard[heard.size - 1].has_sentence_tag = true }
    if names.has("break") { heard[heard.size - 1].has_break = true }
    was_in_sentence = names.has("s")

    // An engine doesn't act on the marks inside these.
    is_replaced = names.any(name => name is "say-as" | "sub" | "phoneme")
    text = if is_replaced { "word" } else { leaf.text.replace("'s", "") }
    for at, byte in text.bytes {
      follows_letter = if at == 0 { is_rest_of_word(text) } else { text[at - 1].is_letter() }
      if byte.is_letter() and not follows_letter { heard.push(Heard {}) }
      if byte is '.' | ',' | '!' { heard[heard.size - 1].marks.push(byte) }
    }
  }

  heard[1..]
}

fn expect_apart(step: Step, next: Step, heard: Heard, engine: Engine) {
  pause = step.after.sum(filler => if filler is :pause(length) { length.duration.ms() } else { 0 })
  ends_sentence = step.wrapper == :sentence or next.wrapper == :sentence
  are_values = step.thing is :number | :code
    and next.thing is :number | :code
    and not step.after.any(filler => filler is :bracket | :spaced_bracket | :possessive)
  word_mark = step.thing.heard_mark(engine)
  own_marks = word_mark + ",".repeat(step.after.count(filler => filler == :comma))
  needs_pause_mark = pause > 0 and not engine.tags.has(:pause)

  if ends_sentence or are_values { expect heard.marks != "" or heard.has_sentence_tag }
  if pause > 0 { expect heard.has_break or heard.marks != "" }
  if needs_pause_mark and own_marks == "" and step.after.last() == :pause(:long) {
    expect heard.marks.contains(".")
  }

  // These can come between two marks, so there may be more than one.
  if step.after.any(filler => filler is :spaced_bracket | :possessive) { return }

  if own_marks != "" {
    expect heard.marks == own_marks
  } else if ends_sentence and not engine.tags.has(:sentence) {
    expect heard.marks == "."
  } else if are_values and not ends_sentence and (step.thing == :code or next.thing == :code) {
    expect heard.marks == "..."
  } else if needs_pause_mark {
    expect heard.marks == if pause >= 500 { "..." } else { "," }
  } else {
    expect heard.marks == if are_values and not ends_sentence { "," } else { "" }
  }
}

// Returns the least room that a script isn't refused for. Even a mark may be split from its word.
fn least_room(script: [Piece], tags: [Tag]) -> Int {
  var room = 0
  while too_large(script, with_room(room, tags), Lexicon(listed)) is some(size) {
    expect size.needed > size.max_bytes
    room += size.needed - size.max_bytes
  }

  room
}

test "each pause and sentence end leaves a tag or the right mark, however it's split" (
  steps: List<Step>,
  others: List<Tag>,
  spare: u8,
) {
  separating: List<Tag> = each([], [:pause], [:sentence], [:pause, :sentence])
  tags = separating + others.filter(tag => tag is not :pause | :sentence)
  script = steps.flat_map(step => step.pieces())
  engine = with_room(least_room(script, tags) + each(0, Int(spare), no_limit), tags)
  heard = listen(speech.render(script, engine, Lexicon(listed)))

  expect heard.size == steps.size
  for at in 1..steps.size {
    expect_apart(steps[at - 1], steps[at], heard[at - 1], engine)
  }
}
