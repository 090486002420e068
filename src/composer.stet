// Turns a script's pieces into a draft.
import unicode
import ./added_mark { AddedMark }
import ./draft { Draft, Nesting }
import ./engine as engines { Engine }
import ./grammar
import ./item { Item, Source, Value, ValueKind }
import ./lexicon as lexicons { Lexicon, Match }
import ./meaning { Asked }
import ./ordinary
import ./pauses { PauseLength }
import ./problem { Problem }
import ./prose { Gap, Token }
import ./punctuation
import ./reading { Sound, Tags }
import ./script { Piece }
import ./splitter { Seam }
import ./style { Manner, Style }
import ./tail { Tail }
import ./values
import ./xml

part proofs/composer, proofs/room

type Composer {
  engine: read Engine,
  lexicon: read Lexicon,
  draft: Draft,
  tail: Tail = Tail.empty(),
  // The gap that goes before whatever is said next.
  gap: Gap = :closed,
  // A pause waits here until something is said, so that its neighbors can join it.
  pause: Pause? = none,
  // Whether a sentence piece has begun or ended since anything was said.
  is_between_sentences: Bool = false,
  sentence_count: Int = 0,
}
  claim every method {
    identical(@engine, old @engine) and identical(@lexicon, old @lexicon)
  }

// The style that's in force, and the tags that give it on this engine.
type Scope { style: read Style, nesting: Nesting }

type Pause { length: PauseLength, nesting: Nesting }

pub fn compose(script: [Piece], engine: Engine, lexicon: Lexicon) -> Draft {
  claim if succeeds { meaning.says(result.sounds(), script, engine, lexicon) }
  claim if ordinary.is_ordinary(script, engine, lexicon) {
    succeeds and result.each_unit_fits(engine.max_bytes)
  }

  var composer = Composer { engine, lexicon, draft: Draft(Nesting(engines.root(engine), [])) }
  plain = Style {}
  composer.add_all(script, plain)
  composer.write_pause(composer.seam(composer.tail.seam_before_last_pause(), plain, clings: false))
  take composer.draft
}

fn Composer.add_all(edit self, pieces: [Piece], style: Style) {
  claim if succeeds {
    grows(old @words(), @words(), @asked(pieces, style.manner()))
  }

  claim if old @has_room_for(pieces, style) { succeeds and @kept_room(old self, pieces) }

  scope = Scope { style, nesting: Nesting(engines.root(@engine), style.elements(@engine)) }
  for done, piece in pieces {
    invariant identical(@engine, old @engine) and identical(@lexicon, old @lexicon)
    invariant grows(old @words(), @words(), @asked(pieces[..done], style.manner()))
    invariant if old @has_room_for(pieces, style) { @kept_room(old self, pieces[..done]) }

    spec before = @words()
    proof pauses_add_up(pieces, done)
    prove if old @has_room_for(pieces, style) {
      @has_room_in(scope)
        and @has_room(ordinary.pause_micros_of(piece))
        and ordinary.is_ordinary_piece(piece, @engine, @lexicon)
    }

    match piece {
      :text(text) => @add_text(text, scope)
      :code(characters) => @add_value(values.code(characters, @engine), scope, :code)
      :grouped_code(characters, size) =>
        @add_groups(values.grouped_code(characters, size, @engine), scope)
      :phone(text) => @add_groups(values.phone(text, @engine), scope)
      :number(n) => @add_value(values.number(n, 0, @engine), scope)
      :decimal(units, places) => @add_value(values.number(units, places, @engine), scope)
      :money(currency, units, places) =>
        @add_value(values.money(currency, units, places, @engine), scope)
      :ordinal(n) => @add_value(values.ordinal(n, @engine), scope)
      :date(day) => @add_value(values.date(day, @engine), scope)
      :time(at) => @add_value(values.clock_time(at, @engine), scope)
      :pause(length) => @add_pause(length, scope.nesting)
      :sentence(inner) => @add_sentence(inner, style)
      :emphasis(level, inner) => @add_all(inner, Style { ..style, emphasis: level })
      :voice(name, _) if name.is_blank() => fail Problem.blank_voice
      :voice(name, inner) => @add_all(inner, Style { ..style, voice: name })
      :rate(percent, inner) =>
        @add_all(inner, Style { ..style, rate: Frozen.of(style.rate.scaled(percent)) })
    }

    proof one_more_piece(old @words(), before, self, pieces, done, style.manner())
  }
}

fn Composer.add_sentence(edit self, pieces: [Piece], style: Style) {
  spec manner = Manner { ..style.manner(), is_in_sentence: true }
  claim if succeeds { grows(old @words(), @words(), @asked(pieces, manner)) }
  claim if old @has_room_for(pieces, style) { succeeds and @kept_room(old self, pieces) }

  // An empty sentence leaves nothing, not even a space. A bad voice in it is still refused.
  if pieces.all(is_empty) {
    gap = @gap
    @add_all(pieces, Style { ..style, sentence_number: @sentence_count })
    @gap = gap
    return
  }

  @end_sentence(needs_mark: @tail.heard is not :opener)
  @widen_gap(:space)
  @sentence_count += 1
  @add_all(pieces, Style { ..style, sentence_number: @sentence_count })
  @end_sentence(needs_mark: true)
}

// Whether a piece has no word, mark, value or pause in it.
fn is_empty(piece: Piece) -> Bool {
  match piece {
    :text(text) => prose.has_nothing_visible(text)
    :pause(length) => length == 0s
    :sentence(inner) | :emphasis(_, inner) | :voice(_, inner) | :rate(_, inner) =>
      inner.all(is_empty)
    :code(_) | :grouped_code(_, _) | :phone(_) => false
    :number(_) | :decimal(_, _) | :money(_, _, _) | :ordinal(_) | :date(_) | :time(_) => false
  }
}

fn Composer.end_sentence(edit self, needs_mark: Bool) {
  claim @words() == old @words()

  if needs_mark and not @engine.accepts(:sentence) and @tail.lacks_punctuation() {
    @add_mark(:sentence_period)
  }

  @is_between_sentences = true
}

fn Composer.add_text(edit self, text: Str, scope: Scope) {
  claim if succeeds {
    grows(old @words(), @words(), meaning.of_text(text, scope.nesting.tags(), @engine, @lexicon))
  }

  claim if old @has_room_in(scope) and ordinary.is_ordinary_text(text, @engine, @lexicon) {
    succeeds and @kept_room(old self, [])
  }

  // If this counted as a word, it would keep apart the values or the pauses on each side of it.
  if prose.has_nothing_visible(text) {
    @widen_gap(prose.gap_of(text))
    return
  }

  // Whether all of the text so far belongs to the piece before it.
  var clings = punctuation.clings(text)
  if not clings { @widen_gap(:space) }

  (tokens, last_gap) = prose.tokenize(text)
  var at = 0
  spec whole = @asked_by(tokens, scope, clings)
  while at < tokens.size {
    invariant is_partway(old @words(), @words(), whole, @asked_by(tokens[at..], scope, clings))
    invariant if old @has_room_in(scope) and ordinary.is_ordinary_text(text, @engine, @lexicon) {
      @kept_room(old self, [])
    }

    prove if ordinary.is_ordinary_text(text, @engine, @lexicon) {
      ordinary.has_ordinary_start(tokens[at..], @engine, @lexicon)
    }

    spec (before, start, clung) = (@words(), at, clings)
    @widen_gap(tokens[at].gap)
    if lexicons.longest_match(@lexicon, tokens[at..]) is some(found) {
      clings = false
      @add_pronounced(found, tokens[at..at + found.token_count], scope)
      at += found.token_count
    } else {
      clings = clings and punctuation.may_cling(tokens[at])
      @add_word(tokens[at], scope, clings and @gap == :closed)
      at += 1
    }

    proof one_more_phrase(old @words(), before, self, whole, tokens, start, scope, clung)
  }

  @widen_gap(last_gap)
}

fn Composer.add_pronounced(edit self, found: Match, tokens: [Token], scope: Scope) {
  claim if succeeds { @has_said(old self, found.markup(@engine), scope, false) }
  claim if old @has_room_in(scope) and ordinary.is_ordinary_match(found, @engine) {
    succeeds and @kept_room(old self, [])
  }

  // A listed mark is said as a word, so a pause's punctuation goes before it.
  if @pause_mark() is not none { @widen_gap(:space) }

  source = Source.listed(tokens, found.written)
  if found.tagged(@engine) is some(markup) {
    @say(Item { source, text: found.written + found.suffix, form: :whole }, markup, scope)
  } else {
    respelling = found.respelling()
    @say(Item { source, text: respelling, form: :respelled }, xml.escape(respelling), scope)
  }
}

// A word is only split if it's too large for any request.
fn Composer.add_word(edit self, token: Token, scope: Scope, clings: Bool) {
  proved require token.text.size > 0
  claim if succeeds {
    @has_said(old self, grammar.escaped(token.text), scope, clings)
  }

  claim if old @has_room_in(scope) and ordinary.is_ordinary_word(token.text, @engine) {
    succeeds and @kept_room(old self, [])
  }

  source: Source = if clings { :clinging(token) } else { :token(token) }
  item = Item { source, text: token.text, form: :as_written }
  room = @engine.max_bytes - scope.nesting.overhead()
  markup = xml.escape(token.text)
  if markup.size <= room {
    @say(item, markup, scope)
  } else {
    parts = characters(token.text, room)
    prove parts.size > 0
    for at, part in parts {
      invariant identical(@engine, old @engine) and identical(@lexicon, old @lexicon)
      invariant if at == 0 {
        @words() == old @words()
      } else {
        @has_said(old self, joined(parts[..at]), scope, clings)
      }

      if at == 0 {
        @say(item, part, scope)
      } else {
        @draft.add(:closed, :inside_word, scope.nesting, part, clings: true, is_spoken: false)
      }

      proof one_more_part(@draft.tags(), parts, at)
    }
  }
}

// Returns the markup of each character. Its accents stay with it, unless they can't fit in `room`.
fn characters(word: Str, room: Int) -> List<Text> {
  claim if succeeds {
    every part in result { reading.is_content(part) }
  }

  claim if succeeds { joined(result) == grammar.escaped(word) }

  var parts = List<Text>(), rest = word
  while not rest.is_empty() {
    invariant joined(parts) + grammar.escaped(rest) == grammar.escaped(word)

    character = unicode.first_graphemes(rest, 1)
    prove rest == character + rest[character.size..]
    rest = rest[character.size..]
    proof grammar.escaped_join(character, rest)
    markup = xml.escape(character)
    if markup.size <= room {
      parts.push(markup)
    } else {
      for c in character.chars {
        invariant joined(parts) + grammar.escaped(_rest) + grammar.escaped(rest)
          == grammar.escaped(word)

        parts.push(xml.escape("{c}"))
      }
    }
  }

  parts
}

// A value is one unit, even when it's spelled out, so no split can fall inside it.
fn Composer.add_value(edit self, markup: Str, scope: Scope, kind: ValueKind = :other) {
  proved require reading.is_content(markup)
  claim if succeeds {
    grows(old @words(), @words(), meaning.of_markup(markup, scope.nesting.tags(), false))
  }

  claim if old @has_room_in(scope) and ordinary.is_short(markup, @engine) {
    succeeds and @kept_room(old self, [])
  }

  value = Value { kind, sentence_number: scope.style.sentence_number }
  @widen_gap(:space)
  @say(Item { source: :value(value), text: markup, form: :whole }, markup, scope)
}

// The gaps are part of the value, so they're no place to split, and no pause merges with them.
fn Composer.add_groups(edit self, groups: [Text], scope: Scope) {
  proved require every markup in groups { reading.is_content(markup) }
  claim if succeeds {
    grows(old @words(), @words(), meaning.of_groups(groups, scope.nesting.tags()))
  }

  claim if old @has_room_in(scope) and ordinary.are_short(groups, @engine) {
    succeeds and @kept_room(old self, [])
  }

  proof pauses.gap_is_wordless(@engine)
  proof gaps_add_no_words(groups, pauses.gap_markup(@engine), scope.nesting.tags())
  @add_value(pauses.with_gaps(groups, @engine, scope.nesting.overhead()), scope, :code)
}

fn Composer.add_pause(edit self, length: PauseLength, nesting: Nesting) {
  if edit @pause is some(pause) {
    pause.length += length
  } else if length > 0s {
    @pause = Pause { length, nesting }
  }
}

// Returns the punctuation for the pause that's waiting, if the engine has no tag for it.
fn Composer.pause_mark(self) -> AddedMark? {
  pause = try @pause
  if @engine.accepts(:pause) { none } else { added_mark.for_pause(pause.length) }
}

// Writes the pause that's waiting, if there is one and the engine has a tag for it.
fn Composer.write_pause(edit self, seam: Seam) {
  claim @words() == old @words()
  claim if old @has_room(0) { succeeds and @kept_room(old self, []) }

  if @engine.accepts(:pause) and @pause.take() is some(pause) {
    markup = pauses.breaks(pause.length, @engine, pause.nesting.overhead())
    @draft.add(:space, seam, pause.nesting, markup, clings: false, is_spoken: false)
  }
}

// Adds an item's markup, after whatever has to go between it and what was said last.
fn Composer.say(edit self, item: Item, markup: Str, scope: Scope) {
  proved require reading.is_content(markup)
  claim if succeeds { @has_said(old self, markup, scope, item.clings()) }
  claim if old @has_room_in(scope) and ordinary.is_short(markup, @engine) {
    succeeds and @kept_room(old self, [])
  }

  if @gap == :closed and @tail.would_merge_with(item) { @gap = :space }
  if @tail.period_gives_way_to(item) { @take_back_period() }
  if @mark_before(item) is some(mark) { @add_mark(mark) }

  // A split is hardly noticed at a pause, and the pause stays with the words that it follows.
  clings = item.clings()
  seam = @seam(@tail.seam_before(@gap, item), scope.style, clings)
  item_seam = if @pause is not none and not clings { seam.better(:clause) } else { seam }
  @write_pause(seam)

  @draft.add(@gap, item_seam, scope.nesting, markup, clings, item.is_spoken())
  @tail = @tail.after(@gap, item)
  @gap = :closed

  // A bracket or an "'s" belongs to the word before it, so a pause's mark waits until after it.
  if not clings {
    @is_between_sentences = false
    @pause = none
  }
}

// Returns the mark that parts an item from what was said last, if it needs one.
fn Composer.mark_before(self, item: Item) -> AddedMark? {
  if item.clings() or not @tail.lacks_punctuation() { return none }

  if @tail.heard is :value(first) and item.source is :value(second) {
    added_mark.between_values(first, second, @pause_mark())
  } else {
    @pause_mark()
  }
}

// Puts punctuation of our own right after what was said last.
fn Composer.add_mark(edit self, mark: AddedMark) {
  @draft.attach(mark.text)
  @tail = @tail.after_mark(mark)
}

// A sentence's own stop may come several pieces later, after closing quotes, so its period is added
// at first and then taken back.
fn Composer.take_back_period(edit self) {
  claim @words() == old @words()
  claim if old @has_room(0) { @kept_room(old self, []) }

  @draft.detach()
  @tail = @tail.without_period()
}

// Weighs a guess from the punctuation against the sentences that the script marks.
fn Composer.seam(self, guess: Seam, style: Style, clings: Bool) -> Seam {
  if @is_between_sentences and not clings { return :sentence }
  if guess == :sentence and style.is_in_sentence() { :inner_stop } else { guess }
}

fn Composer.widen_gap(edit self, gap: Gap) { @gap = @gap.wider(gap) }
