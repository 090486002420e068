// Says how an engine reads a request, a byte at a time. It shares nothing with the code that writes
// one. These terms are only for claims, and are never compiled.
import ./grammar

part proofs/reading

// The start tags of the elements that are open inside <speak>, outermost first.
pub type Tags = List<List<u8>>

// A byte of text as it's escaped, or none for an empty element such as a break, and the tags around
// it. Spaces and line breaks have no sound.
pub spec data Sound { byte: u8?, tags: Tags }

// Where a reader is in relation to <speak>. It's `lost` for good once it finds a mistake.
pub spec type Place = before | inside(Tags) | after | lost

// Whether a request is one <speak> element, with every tag inside it well written and closed.
pub spec fn is_well_formed(request: [u8]) -> Bool {
  reads(:before, request, :after, heard(request))
}

pub spec fn heard(request: [u8]) -> List<Sound> { Reader { place: :before }.sounds(request) }

pub spec fn played(requests: [[u8]]) -> List<Sound> { requests.flat_map(request => heard(request)) }

// Returns the sounds of some markup that stands inside these tags.
pub spec fn heard_in(tags: Tags, markup: [u8]) -> List<Sound> {
  Reader { place: :inside(tags) }.sounds(markup)
}

// Returns the sounds of some text that has no tags of its own.
pub spec fn spoken(tags: Tags, text: [u8]) -> List<Sound> {
  last = text.last() else return []
  spoken(tags, text[..text.size - 1]) + sound_of(tags, last)
}

spec fn sound_of(tags: Tags, byte: u8) -> List<Sound> {
  if byte is ' ' | '\n' { [] } else { [Sound { byte, tags }] }
}

// Leaves out breaks, periods and commas, since the package merges pauses and adds marks of its own.
pub spec fn words(sounds: [Sound]) -> List<Sound> {
  sounds.filter(sound => sound.byte is some(byte) and byte is not '.' | ',')
}

pub spec fn is_wordless(markup: [u8]) -> Bool {
  opaque

  every place: Place {
    if place is :inside(tags) { words(heard_in(tags, markup)) == [] }
  }
}

// Whether some markup closes all that it opens and nothing else, so that it may stand anywhere.
pub spec fn is_content(markup: [u8]) -> Bool {
  opaque

  every place: Place {
    if place is :inside(tags) { reads(place, markup, place, heard_in(tags, markup)) }
  }
}

// Whether some markup takes a reader from one place to another, with these sounds on the way.
pub spec fn reads(from: Place, markup: [u8], to: Place, sounds: [Sound]) -> Bool {
  opaque

  start = Reader { place: from }
  grammar.is_legal(markup)
    and start.after(markup) == Reader { place: to }
    and start.sounds(markup) == sounds
}

// `tag` is the part of a tag that has been read so far.
spec data Reader { place: Place, tag: List<u8> = [] }

spec fn Reader.after(self, markup: [u8]) -> Reader {
  last = markup.last() else return self
  @after(markup[..markup.size - 1]).after_byte(last)
}

spec fn Reader.after_byte(self, byte: u8) -> Reader {
  if @tag.size == 0 and byte != '<' {
    if @place is :inside(_) and byte != '>' { self } else { Reader { place: :lost } }
  } else if byte == '>' {
    Reader { place: after_tag(@place, @tag + ">") }
  } else {
    Reader { place: @place, tag: @tag + [byte] }
  }
}

// A start tag is checked together with the end tag that closes it.
spec fn after_tag(place: Place, tag: [u8]) -> Place {
  match place {
    :before if grammar.is_element(tag, "</speak>") => :inside([])
    :inside(tags) if grammar.is_end_tag(tag) => if tags.last() is some(start_tag) {
      if grammar.is_element(start_tag, tag) { :inside(tags[..tags.size - 1]) } else { :lost }
    } else {
      if tag == "</speak>" { :after } else { :lost }
    }
    :inside(_) if grammar.closes_itself(tag) => if grammar.is_empty_element(tag) {
      place
    } else {
      :lost
    }
    :inside(tags) => :inside(tags + [tag])
    :before | :after | :lost => :lost
  }
}

spec fn Reader.sounds(self, markup: [u8]) -> List<Sound> {
  last = markup.last() else return []
  start = markup[..markup.size - 1]
  @sounds(start) + @after(start).sounds_of_byte(last)
}

spec fn Reader.sounds_of_byte(self, byte: u8) -> List<Sound> {
  :inside(tags) = @place else return []
  if @tag.size == 0 and byte != '<' { return sound_of(tags, byte) }
  if byte == '>' { sounds_of_tag(@place, @tag + ">") } else { [] }
}

spec fn sounds_of_tag(place: Place, tag: [u8]) -> List<Sound> {
  :inside(tags) = place else return []
  if grammar.closes_itself(tag) { [Sound { byte: none, tags: tags + [tag] }] } else { [] }
}
