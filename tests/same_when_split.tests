// Compares generated scripts at small sizes with the same scripts at larger ones.
import speech { Engine, Lexicon, Pronunciation, Tag, TooLarge }
import ./helpers { all_but, no_limit, too_large, with_room }
import ./listener { characters, heard, words }
import ./reader
import ./scripts { Node, Plain, Room, pieces, room_for }
import ./validity { expect_valid }

// Returns the size of a request that holds nothing but one pause, for each pause in these.
fn pause_sizes(requests: [Text]) -> List<Int> {
  var sizes = List<Int>(), is_in_pause = false
  for leaf in requests.flat_map(reader.leaves) {
    time = leaf.attribute("break", "time") else {
      is_in_pause = false
      continue
    }

    if not is_in_pause { sizes.push(leaf.path[..leaf.path.size - 1].sum(tags_size)) }
    sizes[sizes.size - 1] += "<break time=\"{time}\"/>".size
    is_in_pause = true
  }

  sizes
}

fn tags_size(element: reader.Tag) -> Int {
  attributes = element.attributes.map((key, value) => " {key}=\"{value}\"").join("")
  "<{element.name}{attributes}></{element.name}>".size
}

fn expect_same_when_split(nodes: [Node<Plain>], tags: [Tag], room: Room) {
  lexicon = Lexicon([Pronunciation { written: "SQL", spoken: "sequel", ipa: "ˈsiːkwəl" }])
  engine = with_room(room_for(nodes, room), tags)
  whole = speech.render(pieces(nodes), Engine { ..engine, max_bytes: no_limit }, lexicon)
  if pause_sizes(whole).first_where(size => size > engine.max_bytes) is some(needed) {
    expect too_large(pieces(nodes), engine, lexicon)
      == TooLarge { needed, max_bytes: engine.max_bytes }
    return
  }

  requests = speech.render(pieces(nodes), engine, lexicon)
  for request in requests { expect_valid(request, engine) }
  expect whole.size <= 1
  expect heard(requests, characters) == heard(whole, characters)
}

test "a split script sounds like the whole one" (
  nodes: List<Node<Plain>>,
  lacking: List<Tag>,
  room: Room,
) {
  expect_same_when_split(nodes, each(lacking, all_but(lacking)), room)
}

test "an opening size changes no word, style, pause or refusal" (
  nodes: List<Node<Plain>>,
  lacking: List<Tag>,
  room: Room,
  drawn: u8,
) {
  tags = each(lacking, all_but(lacking))
  usual = with_room(each(room_for(nodes, room), room % 60), tags)
  engine = Engine { ..usual, opening_bytes: 1 + Int(drawn) % usual.max_bytes }
  expected = speech.render(pieces(nodes), usual) catch :too_large(size) {
    expect too_large(pieces(nodes), engine) == size
    return
  }

  requests = speech.render(pieces(nodes), engine)
  for request in requests { expect_valid(request, engine) }
  expect heard(requests, words) == heard(expected, words)
  if requests.size > 0 and requests != expected {
    expect says_something(requests[0])
    if says_something(expected[0]) { expect requests[0].size <= expected[0].size }
  }
}

fn says_something(request: Str) -> Bool {
  reader.leaves(request)
    .any(leaf => leaf.text.bytes.any(byte => byte.is_letter() or byte.is_digit()))
}

test "a pause is only refused once its breaks outgrow a request" {
  pauses = [Node<Plain>.pause(65)] + List.filled(282, Node<Plain>.pause(248))
  expect_same_when_split([:sentence(pauses)], Tag.all, each(170, 186, 187))
}
