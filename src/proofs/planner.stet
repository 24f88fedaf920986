// Why the planner finds every way to type a text.

part of planner

spec fn are_chords_right(layout: Layout, chords: Map<Symbol, List<Chord>>) -> Bool {
  every symbol, ways in chords {
    ways.size > 0 and every chord in ways { chord.symbol(layout) == symbol }
  }
}

spec fn has_every_chord(layout: Layout, chords: Map<Symbol, List<Chord>>) -> Bool {
  every chord: Chord { is_listed(layout, chords, chord) }
}

spec fn is_listed(layout: Layout, chords: Map<Symbol, List<Chord>>, chord: Chord) -> Bool {
  symbol = chord.symbol(layout) else return true
  chords.get(symbol) is some(ways) and ways.has(chord)
}

// Whether all that can be typed is made of these pieces.
spec fn has_every_piece(layout: Layout, pieces: Map<List<Char>, List<Symbol>>) -> Bool {
  every presses: List<Stroke> {
    if typed_by(layout, presses) is some(typed) { is_made_of(pieces, typed.text) }
  }
}

spec fn is_made_of(pieces: Map<List<Char>, List<Symbol>>, text: [Char]) -> Bool {
  text.size == 0
    or any at in 0..text.size { pieces.has(text[at..]) and is_made_of(pieces, text[..at]) }
}

proof fn has_a_chord(layout: Layout, chords: Map<Symbol, List<Chord>>, stroke: Stroke) {
  require has_every_chord(layout, chords)

  claim if typed_symbol(layout, stroke) is some(symbol) { chords.has(symbol) }

  is_locked = if stroke.key.kind == :keypad { stroke.locks.num } else { stroke.locks.caps }
  prove every level: Level {
    chord = Chord { key: stroke.key, level, is_locked }
    is_listed(layout, chords, chord)
      and chord.symbol(layout) == layout.symbol(stroke.key, level, stroke.locks)
  }
}

proof fn nothing_else_is_typed(layout: Layout, symbols: [Symbol], found: Found, presses: [Stroke]) {
  require found.is_searched(layout, symbols, found.accents.size)
  require every stroke: Stroke {
    if typed_symbol(layout, stroke) is some(symbol) { symbols.has(symbol) }
  }

  claim if typed_by(layout, presses) is some(typed) {
    is_made_of(found.pieces, typed.text)
      and if typed.accent is some(accent) { found.accents.has(accent) }
  }

  if presses.size > 0 {
    earlier = presses[..presses.size - 1]
    nothing_else_is_typed(layout, symbols, found, earlier)
    if typed_by(layout, earlier) is some(before)
        and typed_symbol(layout, presses[presses.size - 1]) is some(symbol) {
      if before.accent is some(accent) {
        if layout.combine(accent, symbol) is some(combined) {
          one_more_piece(found, before.text, combined)
        }
      } else {
        // With no accent waiting, the key's own symbol is the next piece.
        one_more_piece(found, before.text, symbol)
      }
    }
  }
}

proof fn one_more_piece(found: Found, text: [Char], outcome: Symbol) {
  require is_made_of(found.pieces, text) and found.has(outcome)

  claim is_made_of(found.pieces, ending_in(text, outcome).text)

  longer = ending_in(text, outcome).text
  if outcome is :text(more) { prove longer[text.size..] == more.chars.remaining() }
}

spec fn uses_only(symbols: [Symbol], way: [Symbol]) -> Bool {
  every symbol in way { symbols.has(symbol) }
}

spec fn Found.is_right(self, layout: Layout, symbols: [Symbol]) -> Bool {
  (every _, way in @pieces { uses_only(symbols, way) })
    and (every _, way in @accents { uses_only(symbols, way) })
    and (every piece, way in @pieces { spelled_by(layout, way) == just(piece) })
    and every accent, way in @accents { spelled_by(layout, way) == ending_in([], :accent(accent)) }
}

spec fn Found.has(self, outcome: Symbol) -> Bool {
  match outcome {
    :text(text) => @pieces.has(text.chars.remaining())
    :accent(accent) => @accents.has(accent)
  }
}

// Whether it has these symbols, and all that they make with its first `count` accents.
spec fn Found.is_searched(self, layout: Layout, symbols: [Symbol], count: Int) -> Bool {
  0 <= count <= @accents.size
    and (every symbol in symbols { @has(symbol) })
    and every at in 0..count {
      every next in symbols {
        if layout.combine(@accents.key_at(at), next) is some(combined) { @has(combined) }
      }
    }
}

// Whether `spell` has chosen the best piece to start with at this position.
spec fn Planner.is_best_at(self, chars: [Char], lost: [Int], sizes: [Int], at: Int) -> Bool {
  @is_best_before(chars, lost, sizes, at, chars.size + 1)
}

// The same, among the pieces that end before `limit`.
spec fn Planner.is_best_before(
  self,
  chars: [Char],
  lost: [Int],
  sizes: [Int],
  at: Int,
  limit: Int,
) -> Bool {
  if not (0 <= at < chars.size
      and chars.size == sizes.size == lost.size - 1
      and limit <= lost.size) {
    return false
  }

  size = sizes[at]
  0 <= size <= chars.size - at
    and (size == 0 or @pieces.has(chars[at..at + size]))
    and (if size == 0 { lost[at] > lost[at + 1] } else { lost[at] == lost[at + size] })
    and every end in at + 1..limit {
      if @pieces.has(chars[at..end]) { lost[at] <= lost[end] and (end > at + 1 or size > 0) }
    }
}

proof fn Planner.loses_nothing(self, chars: [Char], lost: [Int], sizes: [Int], end: Int) {
  require 0 <= end <= chars.size and lost.size == chars.size + 1
  require every at in 0..chars.size { @is_best_at(chars, lost, sizes, at) }
  decreases end

  claim if is_made_of(@pieces, chars[..end]) { lost[0] <= lost[end] }

  prove every at in 0..end {
    if @pieces.has(chars[at..end]) and is_made_of(@pieces, chars[..at]) { lost[0] <= lost[end] }
  } by {
    @loses_nothing(chars, lost, sizes, at)
  }
}

// Symbols that can be pressed spell nothing that presses couldn't type.
proof fn Planner.strokes_exist(self, symbols: [Symbol]) {
  require every symbol in symbols { @can_press(symbol) }

  claim @strokes_for(symbols).size == symbols.size
  claim typed_by(@layout, @strokes_for(symbols)) == spelled_by(@layout, symbols)

  if symbols.size > 0 { @strokes_exist(symbols[..symbols.size - 1]) }
}

// One way to press these symbols.
spec fn Planner.strokes_for(self, symbols: [Symbol]) -> [Stroke] {
  last = symbols.last() else return []
  chord = @chords.get(last)?.first() else return []
  modifiers = strokes.modifiers_for(chord.level)
  @strokes_for(symbols[..symbols.size - 1])
    + [Stroke { key: chord.key, modifiers, locks: chord.locks(Locks {}) }]
}
