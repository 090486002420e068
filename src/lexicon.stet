// A pronunciation list, and the search for its words in a text.
import unicode
import ./chars
import ./engine { Engine }
import ./grammar
import ./problem { Problem }
import ./prose { Token }
import ./reading
import ./xml { Element }

pub data Pronunciation {
  // A whole word or phrase.
  written: Text,
  // A respelling, such as "engine x" for "nginx". It works on every engine.
  spoken: Text,
  // This is used in place of the respelling if the engine accepts phonemes.
  ipa: Text? = none,
  ignores_case: Bool = false,
}

pub type Lexicon {
  by_spelling: Map<Text, Pronunciation> = Map(),
  by_folded_spelling: Map<Text, Pronunciation> = Map(),
  // The folded start of each phrase, up to each of its tokens, so that a search knows when to stop.
  phrase_starts: Set<Text> = Set(),
}

pub fn Lexicon.empty() -> Lexicon { Lexicon {} }

pub fn Lexicon.new(pronunciations: [Pronunciation]) -> Lexicon fails Problem {
  var lexicon = Lexicon {}
  for at, pronunciation in pronunciations { lexicon.add(at, pronunciation) }
  lexicon
}

fn Lexicon.add(edit self, at: Size, entry: Pronunciation) {
  tokens =
    prose.tokenize(entry.written).0.filter(token => not prose.has_nothing_visible(token.text))
  if tokens.is_empty() or entry.spoken.is_blank() or entry.ipa?.is_blank() == true {
    fail Problem.blank_pronunciation(at)
  }

  var phrase = ""
  for index, token in tokens {
    if index > 0 {
      @phrase_starts.add(unicode.fold_simple(spelling(phrase)))
      phrase.add(tokens[index - 1].gap_to(token).text)
    }

    phrase.add(prose.without_invisible(token.text))

    // Before a quote, a text has this as two tokens.
    if token.is_possessive() {
      @phrase_starts.add(unicode.fold_simple(spelling(phrase.trim_suffix("s"))))
    }
  }

  key = if entry.ignores_case { unicode.fold_simple(spelling(phrase)) } else { spelling(phrase) }
  edit entries = if entry.ignores_case { @by_folded_spelling } else { @by_spelling }
  if entries.get(key) is some(earlier)
      and (earlier.spoken, earlier.ipa) != (entry.spoken, entry.ipa) {
    fail Problem.conflicting_pronunciation(at)
  }

  entries[key] = entry
}

// A listed phrase that was found in a text.
pub data Match {
  token_count: Int where it >= 1,
  written: Text,
  // The "'s" that the last token has after the phrase, if any.
  suffix: Text,
  pronunciation: Pronunciation,
}

// Finds the longest listed phrase that these tokens begin with.
pub fn longest_match(lexicon: Lexicon, tokens: [Token]) -> Match? {
  claim if result is some(found) { found.token_count <= tokens.size }

  if lexicon.by_spelling.is_empty() and lexicon.by_folded_spelling.is_empty() { return none }

  // `written` is what gets sent, and `phrase` is what gets looked up. It has plain spaces and no
  // invisible characters.
  var longest: Match? = none, written = "", phrase = "", last_heard = 0
  for at, token in tokens {
    if at > 0 { written.add(token.gap.text) }
    written.add(token.text)
    if prose.has_nothing_visible(token.text) {
      if at == 0 { return none }
      continue
    }

    if at > 0 { phrase.add(tokens[last_heard].gap_to(token).text) }
    phrase.add(prose.without_invisible(token.text))
    last_heard = at

    key = spelling(phrase)
    if lexicon.get(key) is some(pronunciation) {
      longest = Match { token_count: at + 1, written, suffix: "", pronunciation }
    } else if key.strip_suffix("'s") is some(owner) and lexicon.get(owner) is some(pronunciation) {
      (name, suffix) = split_possessive(written)
      longest = Match { token_count: at + 1, written: name, suffix, pronunciation }
    }

    if not lexicon.phrase_starts.has(unicode.fold_simple(key)) { break }
  }

  longest
}

// Splits a text before its last apostrophe.
fn split_possessive(text: Str) -> (Str, Str) {
  var name = unicode.split_suffix_where(text, c => not chars.is_apostrophe(c)).0
  _ = name.next_back()
  (name, text[name.size..])
}

// Returns a match as a phoneme or an alias, unless the engine needs a plain respelling.
pub fn Match.tagged(self, engine: Engine) -> Text? {
  claim if succeeds and result is some(markup) { reading.is_content(markup) }
  claim if succeeds {
    @markup(engine)
      == if result is some(markup) {
        markup.bytes
      } else {
        grammar.escaped(@pronunciation.spoken + @suffix)
      }
  }

  claim if @is_writable() { succeeds }

  element = if engine.accepts(:phoneme) and @pronunciation.ipa is some(ipa) {
    Element("phoneme", [("alphabet", "ipa"), ("ph", ipa)])
  } else if engine.accepts(:alias) {
    Element("sub", [("alias", @pronunciation.spoken)])
  } else {
    return none
  }

  element.around(@written) + xml.escape(@suffix)
}

pub fn Match.respelling(self) -> Text { @pronunciation.spoken + @suffix }

// What a request has to hold for a match.
pub spec fn Match.markup(self, engine: Engine) -> List<u8> {
  opaque

  (written, suffix) = (grammar.escaped(@written), grammar.escaped(@suffix))
  if engine.tags.has(:phoneme) and @pronunciation.ipa is some(ipa) {
    `<phoneme alphabet="ipa" ph="` + grammar.escaped(ipa) + `">` + written + "</phoneme>" + suffix
  } else if engine.tags.has(:alias) {
    `<sub alias="` + grammar.escaped(@pronunciation.spoken) + `">` + written + "</sub>" + suffix
  } else {
    grammar.escaped(@pronunciation.spoken + @suffix)
  }
}

pub spec fn Match.is_writable(self) -> Bool {
  grammar.is_writable(@written)
    and grammar.is_writable(@suffix)
    and grammar.is_writable(@pronunciation.ipa else "")
    and grammar.is_writable(@pronunciation.spoken)
    and grammar.is_writable(@pronunciation.spoken + @suffix)
}

fn Lexicon.get(self, key: Str) -> read Pronunciation? {
  @by_spelling.get(key) else @by_folded_spelling.get(unicode.fold_simple(key))
}

// An accent or an apostrophe can be typed in two ways that nobody means to tell apart.
fn spelling(phrase: Str) -> Text { unicode.nfc(phrase).replace("’", "'") }
