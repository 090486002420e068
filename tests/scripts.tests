// Generates scripts whose pieces are all valid.
import speech { Emphasis, Piece }
import time { Date, TimeOfDay }

// Pauses, sentences and styles, nested around runs of things of the kind that a test chooses.
pub type Node<T> =
  | run(List<T>)
  | pause(u8)
  | sentence(List<Node<T>>)
  | emphasis(Emphasis, List<Node<T>>)
  | voice(Name, List<Node<T>>)
  | rate(Speed, List<Node<T>>)

pub trait Sayable { piece(self) -> Piece }

pub table Name | text: Str   | escaped: Str {
  ann          | "Ann"       | "Ann"
  bob          | "Bob"       | "Bob"
  awkward      | `"Zoë" <&>` | "&quot;Zoë&quot; &lt;&amp;&gt;"
}

// Round speeds often cancel out, or multiply to just half a percent.
pub type Speed = round(RoundSpeed) | other(Percent)

pub type Percent = Int where 1 <= it <= 400

pub table RoundSpeed | percent: Int {
  crawl              | 10
  half               | 50
  slow               | 75
  same               | 100
  fast               | 150
  double             | 200
}

pub fn Speed.percent(self) -> Int {
  match self {
    :round(speed) => speed.percent
    :other(percent) => percent
  }
}

pub fn pieces<T: Sayable>(nodes: [Node<T>]) -> List<Piece> {
  var script = List<Piece>()
  for node in nodes {
    match node {
      :run(things) => script.append(things.map(thing => thing.piece()))
      :pause(ms) => script.push(:pause(Int(ms) * 1ms))
      :sentence(inner) => script.push(:sentence(pieces(inner)))
      :emphasis(level, inner) => script.push(:emphasis(level, pieces(inner)))
      :voice(name, inner) => script.push(:voice(name.text, pieces(inner)))
      :rate(speed, inner) => script.push(:rate(speed.percent(), pieces(inner)))
    }
  }

  script
}

// Short words and values, which touch nothing before them.
pub type Plain = words(u8) | stop | code(u8) | number(u16) | date(Date) | time(TimeOfDay)

pub fn phrase(n: u8) -> Text { "w{n} SQL <&> né ".repeat(Int(n) % 9) }

pub Plain is Sayable {
  fn piece(self) -> Piece {
    match self {
      :words(n) => :text(phrase(n))
      :stop => :text("end.")
      :code(n) => :code("00{n}")
      :number(n) => :number(n)
      :date(day) => :date(day)
      :time(at) => :time(at)
    }
  }
}

// Enough for every tag to be open around anything plain, unless the voice has the awkward name.
pub type Room = Int where 170 <= it <= 500

// Adds to a room what the awkward name takes, if a script has it.
pub fn room_for(nodes: [Node<Plain>], room: Room) -> Size {
  if nodes.any(has_awkward_name) { room + Name.awkward.escaped.size } else { room }
}

fn has_awkward_name(node: Node<Plain>) -> Bool {
  match node {
    :run(_) | :pause(_) => false
    :voice(name, inner) => name == :awkward or inner.any(has_awkward_name)
    :sentence(inner) | :emphasis(_, inner) | :rate(_, inner) => inner.any(has_awkward_name)
  }
}
