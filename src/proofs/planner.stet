// Why the planner finds every way to type a symbol, alone or after accents.

part of planner

spec fn are_chords_right(layout: Layout, chords: Map<Symbol, List<Chord>>) -> Bool {
  every symbol, ways in chords {
    ways.size > 0 and every chord in ways { chord.symbol(layout) == symbol }
  }
}

spec fn has_every_chord(layout: Layout, chords: Map<Symbol, List<Chord>>) -> Bool {
  every chord: Chord { is_listed(layout, chords, chord) }
}

spec fn is_listed(layout: Layout, chords: Map<Symbol, List<Chord>>, chord: Chord) -> Bool {
  symbol = chord.symbol(layout) else return true
  chords.get(symbol) is some(ways) and ways.has(chord)
}

proof fn has_a_chord(layout: Layout, chords: Map<Symbol, List<Chord>>, stroke: Stroke) {
  require has_every_chord(layout, chords)

  claim if typed_symbol(layout, stroke) is some(symbol) { chords.has(symbol) }

  is_locked = if stroke.key.kind == :keypad { stroke.locks.num } else { stroke.locks.caps }
  prove every level: Level {
    chord = Chord { key: stroke.key, level, is_locked }
    is_listed(layout, chords, chord)
      and chord.symbol(layout) == layout.symbol(stroke.key, level, stroke.locks)
  }
}

spec fn uses_only(symbols: [Symbol], way: [Symbol]) -> Bool {
  every symbol in way { symbols.has(symbol) }
}

spec fn Found.is_right(self, layout: Layout, symbols: [Symbol]) -> Bool {
  (every _, way in @pieces { uses_only(symbols, way) })
    and (every _, way in @accents { uses_only(symbols, way) })
    and (every piece, way in @pieces { spelled_by(layout, way) == just(piece) })
    and every accent, way in @accents { spelled_by(layout, way) == ending_in([], :accent(accent)) }
}

spec fn Found.has(self, outcome: Symbol) -> Bool {
  match outcome {
    :text(text) => @pieces.has(text.chars.remaining())
    :accent(accent) => @accents.has(accent)
  }
}

// Whether it has these symbols, and all that they make with its first `count` accents.
spec fn Found.is_searched(self, layout: Layout, symbols: [Symbol], count: Int) -> Bool {
  0 <= count <= @accents.size
    and (every symbol in symbols { @has(symbol) })
    and every at in 0..count {
      every next in symbols {
        if layout.combine(@accents.key_at(at), next) is some(combined) { @has(combined) }
      }
    }
}
