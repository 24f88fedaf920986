// Works out which presses give each symbol and piece of text on one layout.

part proofs/planner

import ./definitions/strokes { Stroke, ending_in, just, spelled_by, typed_symbol }
import ./keys { KeyCode, Locks }
import ./layout { Layout, Level, Symbol }

// One press, with the state that it needs. `is_locked` is about the one lock that affects the key.
pub data Chord { key: KeyCode, level: Level, is_locked: Bool }

// These locks, with the one that the chord depends on set as it needs.
pub fn Chord.locks(self, current: Locks) -> Locks {
  if @key.kind == :keypad {
    Locks { ..current, num: @is_locked }
  } else {
    Locks { ..current, caps: @is_locked }
  }
}

pub spec fn Chord.symbol(self, layout: Layout) -> Symbol? {
  layout.symbol(@key, @level, @locks(Locks {}))
}

pub type Planner {
  // Every way to press each symbol.
  pub readonly chords: Map<Symbol, List<Chord>>,
  // The fewest symbols that give each piece of text. All but the last of them leave an accent
  // waiting.
  pub readonly pieces: Map<List<Char>, List<Symbol>>,
  pub readonly longest_piece: Int,
  // The accents that can be left waiting.
  accents: ProofOnly<List<Char>>,
  pub readonly layout: ProofOnly<Layout>,
}
  claim are_chords_right(@layout, @chords) and has_every_chord(@layout, @chords)
  claim every piece, way in @pieces { spelled_by(@layout, way) == just(piece) }
  claim every _, way in @pieces { uses_only(@chords.keys(), way) }
  claim every piece, _ in @pieces { piece.size <= @longest_piece }

  // Whatever a press gives has been found, and so has what it makes with an accent that was.
  claim every stroke: Stroke {
    if typed_symbol(@layout, stroke) is some(symbol) {
      @has_found(symbol) and every accent in @accents {
        if @layout.combine(accent, symbol) is some(combined) { @has_found(combined) }
      }
    }
  }

pub spec fn Planner.has_found(self, outcome: Symbol) -> Bool {
  match outcome {
    :text(text) => @pieces.has(text.chars.remaining())
    :accent(accent) => @accents.has(accent)
  }
}

pub spec fn Planner.can_press(self, symbol: Symbol) -> Bool { @chords.has(symbol) }

pub fn Planner.new(layout: Layout) -> Planner {
  claim identical(result.layout, layout)

  chords = list_chords(layout)
  prove every stroke: Stroke {
    if typed_symbol(layout, stroke) is some(symbol) { chords.keys().has(symbol) }
  } by {
    has_a_chord(layout, chords, stroke)
  }

  Found { pieces, accents } = take list_pieces(layout, chords.keys())
  longest_piece = pieces.map((piece, _) => piece.size).max() else 0
  Planner {
    chords,
    pieces,
    longest_piece,
    accents: proof_only(accents.keys()),
    layout: proof_only(layout),
  }
}

fn list_chords(layout: Layout) -> Map<Symbol, List<Chord>> {
  claim are_chords_right(layout, result) and has_every_chord(layout, result)

  var chords = Map<Symbol, List<Chord>>()
  candidates = all_chords()
  for at, chord in candidates {
    invariant every done in candidates[..at] { is_listed(layout, chords, done) }

    if layout.symbol(chord.key, chord.level, chord.locks(Locks {})) is some(symbol) {
      chords.get_or_insert(symbol, []).push(chord)
    }
  }

  chords
}

pub fn all_chords() -> List<Chord> {
  claim every chord: Chord { result.has(chord) }

  var chords = List<Chord>()
  for key_at, key in KeyCode.all {
    for level_at, level in Level.all {
      invariant every chord: Chord {
        if Int(chord.key) < key_at or (chord.key == key and Int(chord.level) < level_at) {
          chords.has(chord)
        }
      }

      chords.push(Chord { key, level, is_locked: false })
      chords.push(Chord { key, level, is_locked: true })
    }
  }

  chords
}

// A breadth-first search over the accents that can be left waiting. It uses only the combinations
// that the layout has, since systems differ in what they do with an accent that doesn't combine.
fn list_pieces(layout: Layout, symbols: [Symbol]) -> Found {
  claim result.is_right(layout, symbols)
    and result.is_searched(layout, symbols, result.accents.size)

  var found = Found {}, searched = 0
  for at, symbol in symbols {
    invariant found.is_right(layout, symbols) and every done in symbols[..at] { found.has(done) }

    found.add(symbol, [symbol])
  }

  // A space goes first, as it's the one way to an accent alone that every system has.
  followers = symbols.sorted_by(symbol => symbol != :text(" "))
  while searched < found.accents.size {
    invariant found.is_right(layout, symbols) and found.is_searched(layout, symbols, searched)

    accent = found.accents.key_at(searched)
    start = found.accents.value_at(searched)
    for at, next in followers {
      invariant found.is_right(layout, symbols) and found.is_searched(layout, symbols, searched)
      invariant searched < found.accents.size and found.accents.key_at(searched) == accent
      invariant every done in followers[..at] {
        if layout.combine(accent, done) is some(combined) { found.has(combined) }
      }

      if layout.combine(accent, next) is some(combined) { found.add(combined, start + [next]) }
    }

    searched += 1
  }

  found
}

type Found {
  pieces: Map<List<Char>, List<Symbol>> = Map(),
  accents: Map<Char, List<Symbol>> = Map(),
}

// Keeps the first way that's found to each result.
fn Found.add(edit self, outcome: Symbol, take way: List<Symbol>) {
  claim @has(outcome) and every other: Symbol {
    if (old self).has(other) { @has(other) }
  }

  claim @accents.size >= old @accents.size
    and every at in 0..old @accents.size { @accents.key_at(at) == (old @accents).key_at(at) }

  match outcome {
    :text(text) => _ = @pieces.get_or_insert(text.char_list(), way)
    :accent(accent) => _ = @accents.get_or_insert(accent, way)
  }
}

// The chord for a symbol that borrows least from this level and these locks. Among equals it's the
// one on the key that the user pressed.
pub fn Planner.chord(
  self,
  symbol: Symbol,
  level: Level,
  locks: Locks,
  pressed: KeyCode?,
) -> Chord? {
  claim (result is not none) == @can_press(symbol)
  claim if result is some(chord) { chord.symbol(@layout) == symbol }

  chords = try @chords.get(symbol)
  try chords.min_by(chord => cost(chord, level, locks, pressed))
}

// The keypad is the last resort, since programs treat it differently. Next worst is to toggle a
// lock.
pub fn cost(
  chord: Chord,
  level: Level,
  locks: Locks,
  pressed: KeyCode?,
) -> (Bool, Bool, Int, Bool) {
  is_elsewhere = pressed != chord.key
  borrowed = [
    chord.level.has_shift != level.has_shift,
    chord.level.has_alt_graph != level.has_alt_graph,
  ]
  (
    chord.key.kind == :keypad and is_elsewhere,
    chord.locks(locks) != locks,
    borrowed.count(is_borrowed => is_borrowed),
    is_elsewhere,
  )
}
