// Lemmas about what the composer adds to a draft.
part of composer

spec fn is_own_mark(mark: [u8]) -> Bool {
  every byte in mark { byte is '.' | ',' }
}

proof fn mark_is_content(mark: [u8]) {
  require is_own_mark(mark)
  claim reading.is_content(mark)

  grammar.plain_is_legal(mark)
  reading.text_is_content(mark)
}
