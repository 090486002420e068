// Remembers as much of what was said last as the next item depends on.
import ./added_mark { AddedMark }
import ./item { Item, Value }
import ./prose { Gap, Token }
import ./punctuation { Ending }
import ./spacing { Edge }
import ./splitter { Seam }

// What's written and what's heard can differ: a listed "Ave." ends in a period that's never heard.
pub type Tail {
  // This ranks the next place to split.
  written: Written = Written {},
  // This decides which mark is added next.
  pub readonly heard: Heard = :nothing,
  // The last item's last character, which the next one touches unless a gap parts them.
  edge: Edge? = none,
}

// `is_unspaced` is whether the last character is of a script without spaces.
type Written { ending: Ending = :word, is_unspaced: Bool = false }

pub type Heard =
  | nothing
  // A word, or anything else that an engine doesn't pause at.
  | word
  | value(Value)
  // An opening quote or bracket.
  | opener
  // Closing quotes and brackets may have come since.
  | stop_or_comma
  // A marked sentence's added period, for as long as it may be taken back.
  | added_period

pub fn Tail.empty() -> Tail { Tail {} }

// Returns the tail once an item has been said, with this gap before it.
pub fn Tail.after(self, gap: Gap, item: Item) -> Tail {
  touched = if gap == :closed { @edge } else { none }
  edge = spacing.last_edge(item.text, item.form) else touched
  match item.source {
    :token(in_text) | :clinging(in_text) => {
      token = Token { ..in_text, gap }
      heard = @heard.after(token, touched?.character, item.clings())
      Tail { written: @written.after(token), heard, edge }
    }
    :listed(tokens, _) => {
      is_punctuated = item.form == :respelled and punctuation.ends_in_stop_or_comma(item.text)
      heard: Heard = if is_punctuated { :stop_or_comma } else { :word }
      Tail { written: @written.after_listed(tokens), heard, edge }
    }
    :value(value) => Tail { written: Written { ending: :word }, heard: :value(value), edge }
  }
}

pub fn Tail.after_mark(self, mark: AddedMark) -> Tail {
  match mark {
    :sentence_period => @ending_in(@written.ending.after_period(), :added_period)
    // The place between two values ranks the same, whichever of these parts them.
    :value_comma | :code_ellipsis => @ending_in(:between_values, :stop_or_comma)
    // The pause ranks its own place, and its mark mustn't stand in for a later one.
    :pause_comma | :pause_ellipsis => self
  }
}

// Whether an item is the script's own stop or comma, for a sentence that was given a period.
pub fn Tail.period_gives_way_to(self, item: Item) -> Bool {
  @heard is :added_period
    and item.source is :clinging(token)
    and punctuation.is_stop_or_comma(token)
}

pub fn Tail.without_period(self) -> Tail { @ending_in(:word, :word) }

fn Tail.ending_in(self, ending: Ending, heard: Heard) -> Tail {
  Tail { written: Written { ending }, heard, edge: @edge }
}

pub fn Tail.lacks_punctuation(self) -> Bool {
  match @heard {
    :word | :value(_) | :opener => true
    :nothing | :stop_or_comma | :added_period => false
  }
}

// Whether a respelling would touch a word, if this item came next with no gap.
pub fn Tail.would_merge_with(self, item: Item) -> Bool {
  @edge is some(left)
    and spacing.first_edge(item.text, item.form) is some(right)
    and spacing.needs_space(left, right)
}

// These two guess from the punctuation how good a place to split comes next.
pub fn Tail.seam_before(self, gap: Gap, item: Item) -> Seam {
  match item.source {
    :token(token) | :clinging(token) => @written.ending.seam_before(gap, token.onward)
    :listed(_, written) => @written.ending.seam_before(gap, written)
    :value(_) => @written.ending.seam_before_value(gap)
  }
}

pub fn Tail.seam_before_last_pause(self) -> Seam { @written.ending.spaced }

fn Written.after(self, token: Token) -> Written {
  Written {
    ending: @ending.after(token, @is_unspaced),
    is_unspaced: punctuation.is_unspaced_after(@is_unspaced, token),
  }
}

fn Written.after_listed(self, tokens: [Token]) -> Written {
  var written = self
  for token in tokens { written = written.after(token) }
  Written { ..written, ending: written.ending.as_listed() }
}

// `touched` is the character that the token is sent right after, if there's no gap.
fn Heard.after(self, token: Token, touched: Char?, clings: Bool) -> Heard {
  if self is :stop_or_comma | :added_period and punctuation.is_closing(token) {
    return if clings { self } else { :stop_or_comma }
  }

  if punctuation.is_stop_or_comma(token) { return :stop_or_comma }
  if punctuation.is_opened_after(self is :opener, touched, token) { :opener } else { :word }
}
