// Puts pieces with nothing in them all through generated scripts.
import speech { Engine, Piece, Tag }
import ./helpers { with_room }
import ./scripts { Node, Plain, Room, pieces, room_for }

table Silent     | text: Str {
  space          | " "
  control        | "\u{0}"
  no_break_space | "\u{a0}"
  figure_space   | "\u{2007}"
  narrow_space   | "\u{202f}"
  zero_width     | "\u{200b}"
  byte_order     | "\u{feff}"
  direction      | "\u{200f}"
  soft_hyphen    | "\u{ad}"
  selector       | "\u{fe0f}"
}

// Puts a piece before and after each of these, at every depth.
fn padded(script: [Piece], pad: Piece) -> List<Piece> {
  [pad] + script.flat_map(piece => {
    inside: Piece = match piece {
      :sentence(inner) => :sentence(padded(inner, pad))
      :emphasis(level, inner) => :emphasis(level, padded(inner, pad))
      :voice(name, inner) => :voice(name, padded(inner, pad))
      :rate(percent, inner) => :rate(percent, padded(inner, pad))
      else => piece
    }

    [inside, pad]
  })
}

test "a text with nothing to hear changes no request, wherever it stands" (
  nodes: List<Node<Plain>>,
  silence: List<Silent>,
  tags: List<Tag>,
  room: Room,
) {
  engine = Engine { ..with_room(room_for(nodes, room), tags), longest_break: 1h }
  pad = Piece.text(silence.first_items(4).map(silent => silent.text).join(""))
  expect speech.render(padded(pieces(nodes), pad), engine) == speech.render(pieces(nodes), engine)
}

test "an empty sentence changes no request, wherever it stands" (
  nodes: List<Node<Plain>>,
  silent: Silent,
  tags: List<Tag>,
  room: Room,
) {
  engine = Engine { ..with_room(room_for(nodes, room), tags), longest_break: 1h }
  script = pieces(nodes) + [Piece.text("”"), Piece.text("?")]
  blank: List<Piece> = [:text(silent.text), :pause(0s), :voice("Ann", [:sentence([:text("\n\n")])])]
  pad = Piece.sentence(each([], blank))
  expect speech.render(padded(script, pad), engine) == speech.render(script, engine)
}
