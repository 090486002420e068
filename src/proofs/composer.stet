// Terms and lemmas about what the composer adds to its draft.
part of composer

spec fn Composer.words(self) -> List<Sound> { reading.words(@draft.sounds()) }

spec fn Composer.asked(self, pieces: [Piece], manner: Manner) -> List<Asked> {
  meaning.of_pieces(pieces, manner, @engine, @lexicon)
}

spec fn Composer.asked_by(self, tokens: [Token], scope: Scope, clings: Bool) -> List<Asked> {
  meaning.of_tokens(tokens, scope.nesting.tags(), clings, @engine, @lexicon)
}

// Whether this markup's words are all that has been added, and are in these tags unless it clings.
spec fn Composer.has_said(
  self,
  before: Composer,
  markup: [u8],
  scope: Scope,
  clings: Bool,
) -> Bool {
  @words() == before.words() + reading.words(reading.heard_in(@draft.tags(), markup))
    and reading.is_content(markup)
    and not @draft.is_empty()
    and (clings or @draft.tags() == scope.nesting.tags())
}

// Whether `after` is `before` and then what was asked.
spec fn grows(before: [Sound], after: [Sound], asked: [Asked]) -> Bool {
  before.size <= after.size
    and after[..before.size] == before
    and meaning.are_alike(after[before.size..], asked)
}

proof fn grows_by_markup(
  before: [Sound],
  open: Tags,
  markup: [u8],
  asked: Tags,
  is_attached: Bool,
) {
  require reading.is_content(markup), is_attached or open == asked
  claim grows(
    before,
    before + reading.words(reading.heard_in(open, markup)),
    meaning.of_markup(markup, asked, is_attached),
  )

  reading.words_ignore_tags(open, asked, markup)
}

proof fn gaps_add_no_words(groups: [[u8]], gap: [u8], tags: Tags) {
  require every markup in groups { reading.is_content(markup) }
  require reading.is_content(gap), reading.is_wordless(gap)

  claim reading.is_content(groups.join(gap))
  claim meaning.of_markup(groups.join(gap), tags, false) == meaning.of_groups(groups, tags)

  reading.marks_are_wordless(tags, [])
  if groups.size > 1 {
    (earlier, last) = (groups[..groups.size - 1], groups[groups.size - 1])
    gaps_add_no_words(earlier, gap, tags)
    prove groups.join(gap) == earlier.join(gap) + gap + last
    reading.heard_join(tags, earlier.join(gap), gap)
    reading.heard_join(tags, earlier.join(gap) + gap, last)
  }
}

proof fn one_more_piece(
  start: [Sound],
  before: [Sound],
  composer: Composer,
  pieces: [Piece],
  at: Int,
  manner: Manner,
) {
  require 0 <= at < pieces.size

  spec next = meaning.of_piece(pieces[at], manner, composer.engine, composer.lexicon)

  require grows(start, before, composer.asked(pieces[..at], manner))
  require grows(before, composer.words(), next)

  claim grows(start, composer.words(), composer.asked(pieces[..at + 1], manner))
}

// Whether all of `whole` but `left` has been said since the start.
spec fn is_partway(start: [Sound], now: [Sound], whole: [Asked], left: [Asked]) -> Bool {
  done = whole.size - left.size
  done >= 0 and whole[done..] == left and grows(start, now, whole[..done])
}

proof fn goes_further(
  start: [Sound],
  before: [Sound],
  now: [Sound],
  whole: [Asked],
  next: [Asked],
  left: [Asked],
) {
  require is_partway(start, before, whole, next + left), grows(before, now, next)
  claim is_partway(start, now, whole, left)
}

proof fn one_more_phrase(
  start: [Sound],
  before: [Sound],
  composer: Composer,
  whole: [Asked],
  tokens: [Token],
  at: Int,
  scope: Scope,
  clings: Bool,
) {
  require 0 <= at < tokens.size

  spec rest = tokens[at..]
  spec markup = meaning.first_markup(rest, composer.engine, composer.lexicon)
  spec count = meaning.first_count(rest, composer.lexicon)
  spec is_attached = clings and meaning.may_attach(rest, composer.lexicon)
  spec open = composer.draft.tags()
  spec left = composer.asked_by(tokens[at + count..], scope, is_attached)

  require is_partway(start, before, whole, composer.asked_by(rest, scope, clings))
  require reading.is_content(markup), is_attached or open == scope.nesting.tags()
  require composer.words() == before + reading.words(reading.heard_in(open, markup))

  claim is_partway(start, composer.words(), whole, left)

  next = meaning.of_markup(markup, scope.nesting.tags(), is_attached)
  grows_by_markup(before, open, markup, scope.nesting.tags(), is_attached)
  goes_further(start, before, composer.words(), whole, next, left)
}

spec fn joined(parts: [[u8]]) -> List<u8> { parts.flat_map(part => part) }

proof fn one_more_part(tags: Tags, parts: [[u8]], at: Int) {
  require 0 <= at < parts.size, every part in parts { reading.is_content(part) }

  spec done = joined(parts[..at])
  claim joined(parts[..at + 1]) == done + parts[at] and reading.is_content(done + parts[at])
  claim reading.heard_in(tags, done + parts[at])
    == reading.heard_in(tags, done) + reading.heard_in(tags, parts[at])

  if at > 0 {
    one_more_part(tags, parts, at - 1)
    reading.heard_join(tags, done, parts[at])
  }
}
