// Lemmas about how each kind of markup is read.
part of reading

proof fn read_in_parts(reader: Reader, a: [u8], b: [u8]) {
  claim reader.after(a + b) == reader.after(a).after(b)
  claim reader.sounds(a + b) == reader.sounds(a) + reader.after(a).sounds(b)

  if b.size > 0 { read_in_parts(reader, a, b[..b.size - 1]) }
}

pub proof fn reads_join(
  from: Place,
  a: [u8],
  via: Place,
  x: [Sound],
  b: [u8],
  to: Place,
  y: [Sound],
) {
  require reads(from, a, via, x), reads(via, b, to, y)
  claim reads(from, a + b, to, x + y)

  read_in_parts(Reader { place: from }, a, b)
}

pub proof fn reads_nothing(place: Place) { claim reads(place, [], place, []) }

pub proof fn reads_as_heard(from: Place, markup: [u8], to: Place, sounds: [Sound]) {
  require reads(from, markup, to, sounds)
  claim if from is :inside(tags) { heard_in(tags, markup) == sounds }
  claim if from is :before { heard(markup) == sounds }
}

pub proof fn reads_content(tags: Tags, markup: [u8]) {
  require is_content(markup)
  claim reads(:inside(tags), markup, :inside(tags), heard_in(tags, markup))
}

proof fn text_stays_inside(tags: Tags, text: [u8]) {
  require every byte in text { byte != '<' and byte != '>' }
  claim Reader { place: :inside(tags) }.after(text) == Reader { place: :inside(tags) }
  claim heard_in(tags, text) == spoken(tags, text)

  if text.size > 0 { text_stays_inside(tags, text[..text.size - 1]) }
}

pub proof fn reads_text(tags: Tags, text: [u8]) {
  require grammar.is_text(text)
  claim reads(:inside(tags), text, :inside(tags), spoken(tags, text))
  claim heard_in(tags, text) == spoken(tags, text)

  text_stays_inside(tags, text)
}

pub proof fn text_is_content(text: [u8]) {
  require grammar.is_text(text)
  claim is_content(text)

  prove every place: Place {
    if place is :inside(tags) { reads(place, text, place, heard_in(tags, text)) }
  } by {
    if place is :inside(tags) { reads_text(tags, text) }
  }
}

pub proof fn content_join(a: [u8], b: [u8]) {
  require is_content(a), is_content(b)

  about is_content(a + b)
  claim is_content(a + b)

  prove every place: Place {
    if place is :inside(tags) { reads(place, a + b, place, heard_in(tags, a + b)) }
  } by {
    if place is :inside(tags) { heard_join(tags, a, b) }
  }
}

pub proof fn heard_join(tags: Tags, a: [u8], b: [u8]) {
  require is_content(a), is_content(b)
  claim reads(:inside(tags), a + b, :inside(tags), heard_in(tags, a + b))
  claim heard_in(tags, a + b) == heard_in(tags, a) + heard_in(tags, b)

  place = Place.inside(tags)
  reads_join(place, a, place, heard_in(tags, a), b, place, heard_in(tags, b))
}

proof fn tag_is_collected(place: Place, start: [u8]) {
  require start.size > 0, start[0] == '<', every byte in start { byte != '>' }
  claim Reader { place }.after(start) == Reader { place, tag: start }
  claim Reader { place }.sounds(start) == []

  if start.size > 1 { tag_is_collected(place, start[..start.size - 1]) }
}

proof fn reads_tag(place: Place, tag: [u8]) {
  require grammar.is_tag(tag)
  claim reads(place, tag, after_tag(place, tag), sounds_of_tag(place, tag))

  tag_is_collected(place, tag[..tag.size - 1])
}

pub proof fn reads_element(tags: Tags, start_tag: [u8], end_tag: [u8]) {
  require grammar.is_element(start_tag, end_tag)
  claim reads(:inside(tags), start_tag, :inside(tags + [start_tag]), [])
  claim reads(:inside(tags + [start_tag]), end_tag, :inside(tags), [])

  grammar.element_has_tags(start_tag, end_tag)
  reads_tag(:inside(tags), start_tag)
  reads_tag(:inside(tags + [start_tag]), end_tag)
}

pub proof fn reads_root(start_tag: [u8]) {
  require grammar.is_element(start_tag, "</speak>")
  claim reads(:before, start_tag, :inside([]), [])
  claim reads(:inside([]), "</speak>", :after, [])

  grammar.element_has_tags(start_tag, "</speak>")
  reads_tag(:before, start_tag)
}

pub proof fn reads_around(tags: Tags, start_tag: [u8], text: [u8], end_tag: [u8]) {
  require grammar.is_element(start_tag, end_tag), grammar.is_text(text)

  spec markup = start_tag + text + end_tag
  spec sounds = spoken(tags + [start_tag], text)
  claim reads(:inside(tags), markup, :inside(tags), sounds) and heard_in(tags, markup) == sounds

  outside = Place.inside(tags)
  inside = Place.inside(tags + [start_tag])
  reads_element(tags, start_tag, end_tag)
  reads_text(tags + [start_tag], text)
  reads_join(outside, start_tag, inside, [], text, inside, sounds)
  reads_join(outside, start_tag + text, inside, sounds, end_tag, outside, [])
}

pub proof fn element_is_content(start_tag: [u8], text: [u8], end_tag: [u8]) {
  require grammar.is_element(start_tag, end_tag), grammar.is_text(text)

  spec markup = start_tag + text + end_tag
  claim is_content(markup)

  prove every place: Place {
    if place is :inside(tags) { reads(place, markup, place, heard_in(tags, markup)) }
  } by {
    if place is :inside(tags) { reads_around(tags, start_tag, text, end_tag) }
  }
}

pub proof fn reads_empty_element(tags: Tags, tag: [u8]) {
  require grammar.is_empty_element(tag)
  claim reads(:inside(tags), tag, :inside(tags), heard_in(tags, tag))
  claim heard_in(tags, tag) == [Sound { byte: none, tags: tags + [tag] }]

  grammar.empty_element_is_tag(tag)
  reads_tag(:inside(tags), tag)
}

pub proof fn empty_elements_are_content(tag: [u8], count: Int) {
  require grammar.is_empty_element(tag), count >= 0
  claim is_content(tag) and is_content(tag.repeat(count)) and is_content([])

  prove every place: Place {
    if place is :inside(tags) { reads(place, tag, place, heard_in(tags, tag)) }
  } by {
    if place is :inside(tags) { reads_empty_element(tags, tag) }
  }

  if count > 0 { empty_elements_are_content(tag, count - 1) }
}

pub proof fn words_join(a: [Sound], b: [Sound]) {
  about words(a + b)
  claim words(a + b) == words(a) + words(b)
}

pub proof fn has_no_words(tags: Tags, markup: [u8]) {
  require is_wordless(markup)

  about is_wordless(markup), heard_in(tags, markup)
  claim words(heard_in(tags, markup)) == []
}

proof fn empty_elements_have_no_words(tags: Tags, tag: [u8], count: Int) {
  require grammar.is_empty_element(tag), count >= 0
  claim words(heard_in(tags, tag.repeat(count))) == []

  if count > 0 {
    empty_elements_have_no_words(tags, tag, count - 1)
    empty_elements_are_content(tag, count - 1)
    reads_empty_element(tags, tag)
    heard_join(tags, tag.repeat(count - 1), tag)
  }
}

pub proof fn breaks_are_wordless(full: [u8], count: Int, rest: [u8]) {
  require grammar.is_empty_element(full), count >= 0, rest == [] or grammar.is_empty_element(rest)

  spec markup = full.repeat(count) + rest
  claim is_content(markup) and is_wordless(markup)

  if rest != [] { empty_elements_are_content(rest, 1) }
  prove every place: Place {
    if place is :inside(tags) { words(heard_in(tags, markup)) == [] }
  } by {
    if place is :inside(tags) {
      empty_elements_have_no_words(tags, full, count)
      heard_join(tags, full.repeat(count), rest)
    }
  }
}

pub proof fn marks_are_wordless(tags: Tags, marks: [u8]) {
  require every byte in marks { byte is '.' | ',' }
  claim is_content(marks) and words(heard_in(tags, marks)) == []
}

pub proof fn filler_is_wordless(filler: [u8]) {
  require every byte in filler { byte is '.' | ' ' }
  claim is_content(filler) and is_wordless(filler)

  grammar.plain_is_legal(filler)
  text_is_content(filler)
  prove every place: Place {
    if place is :inside(tags) { words(heard_in(tags, filler)) == [] }
  } by {
    if place is :inside(tags) { reads_text(tags, filler) }
  }
}

pub proof fn wordless_join(a: [u8], b: [u8]) {
  require is_content(a), is_wordless(a), is_content(b), is_wordless(b)
  claim is_wordless(a + b)

  prove every place: Place {
    if place is :inside(tags) { words(heard_in(tags, a + b)) == [] }
  } by {
    if place is :inside(tags) { heard_join(tags, a, b) }
  }
}

pub spec fn have_same_bytes(a: [Sound], b: [Sound]) -> Bool {
  a.size == b.size and every at, sound in a { sound.byte == b[at].byte }
}

proof fn readers_keep_step(a: Tags, b: Tags, markup: [u8]) {
  spec one = Reader { place: :inside(a) }.after(markup)
  spec other = Reader { place: :inside(b) }.after(markup)
  claim one.tag == other.tag and one.place != :before and other.place != :before
  claim if one.place is :inside(_) and other.place is :inside(_) {
    have_same_bytes(words(heard_in(a, markup)), words(heard_in(b, markup)))
  }

  if markup.size > 0 { readers_keep_step(a, b, markup[..markup.size - 1]) }
}

pub proof fn words_ignore_tags(a: Tags, b: Tags, markup: [u8]) {
  require is_content(markup)
  claim have_same_bytes(words(heard_in(a, markup)), words(heard_in(b, markup)))

  reads_content(a, markup)
  reads_content(b, markup)
  readers_keep_step(a, b, markup)
}
