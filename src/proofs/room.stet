// Terms and lemmas that show that the composer always has room for an ordinary script.
part of composer

// Whether these tags leave a quarter of a request for what they enclose.
spec fn leaves_room(overhead: Int, engine: Engine) -> Bool { overhead * 4 <= engine.max_bytes * 3 }

// Whether all that's been added fits, with room for short markup and for more pauses.
spec fn Composer.has_room(self, more_micros: Int) -> Bool {
  ordinary.is_ordinary_engine(@engine)
    and @draft.each_unit_fits(@engine.max_bytes)
    and leaves_room(@draft.overhead(), @engine)
    and ordinary.fits_one_break(@waiting_micros() + more_micros, @engine)
    and if @pause is some(pause) { leaves_room(pause.nesting.size(), @engine) }
}

spec fn Composer.has_room_in(self, scope: Scope) -> Bool {
  @has_room(0) and leaves_room(scope.nesting.size(), @engine)
}

spec fn Composer.has_room_for(self, pieces: [Piece], style: Style) -> Bool {
  @has_room(ordinary.pause_micros(pieces))
    and ordinary.are_ordinary(pieces, @engine, @lexicon)
    and if style.voice is some(name) { ordinary.is_ordinary_word(name, @engine) }
}

// Whether there's still room, and no pause has been added but those among these pieces.
spec fn Composer.kept_room(self, before: Composer, pieces: [Piece]) -> Bool {
  @has_room(0) and @waiting_micros() <= before.waiting_micros() + ordinary.pause_micros(pieces)
}

spec fn Composer.waiting_micros(self) -> Int { @pause?.length.micros() else 0 }

proof fn pauses_add_up(pieces: [Piece], at: Int) {
  require 0 <= at < pieces.size

  spec through = ordinary.pause_micros(pieces[..at + 1])
  claim through == ordinary.pause_micros(pieces[..at]) + ordinary.pause_micros_of(pieces[at])
  claim through <= ordinary.pause_micros(pieces)
}
