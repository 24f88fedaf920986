// Works out which presses give a text on a layout.

import ./keys { KeyCode, Locks }
import ./layout { Layout, Level, Symbol }
import ./strokes { ending_in, is_split, just, spelled_by }

// One press, with the state that it needs. `is_locked` is about the one lock that affects the key.
pub data Chord { key: KeyCode, level: Level, is_locked: Bool }

// These locks, with the one that the chord depends on set as it needs.
pub fn Chord.locks(self, current: Locks) -> Locks {
  if @key.kind == :keypad {
    Locks { ..current, num: @is_locked }
  } else {
    Locks { ..current, caps: @is_locked }
  }
}

pub spec fn Chord.symbol(self, layout: Layout) -> Symbol? {
  layout.symbol(@key, @level, @locks(Locks {}))
}

// The symbols to type for a text, in order, and the characters that they leave out.
pub data Spelling { symbols: List<Symbol> = [], missing: List<Char> = [] }

pub type Planner {
  // Every way to press each symbol.
  chords: Map<Symbol, List<Chord>>,
  // The fewest symbols that give each piece of text. All but the last of them leave an accent
  // waiting.
  pieces: Map<List<Char>, List<Symbol>>,
  longest_piece: Int,
  pub readonly layout: ProofOnly<Layout>,
}
  claim are_chords_right(@layout, @chords)
  claim every piece, way in @pieces { spelled_by(@layout, way) == just(piece) }

spec fn are_chords_right(layout: Layout, chords: Map<Symbol, List<Chord>>) -> Bool {
  every symbol, ways in chords {
    every chord in ways { chord.symbol(layout) == symbol }
  }
}

pub fn Planner.new(layout: Layout) -> Planner {
  claim identical(result.layout, layout)

  chords = list_chords(layout)
  pieces = list_pieces(layout, chords.keys())
  longest_piece = pieces.map((piece, _) => piece.size).max() else 0
  Planner { chords, pieces, longest_piece, layout: proof_only(layout) }
}

fn list_chords(layout: Layout) -> Map<Symbol, List<Chord>> {
  claim are_chords_right(layout, result)

  var chords = Map<Symbol, List<Chord>>()
  for key in KeyCode.all {
    for level in Level.all {
      for is_locked in [false, true] {
        chord = Chord { key, level, is_locked }
        if layout.symbol(key, level, chord.locks(Locks {})) is some(symbol) {
          chords.get_or_insert(symbol, []).push(chord)
        }
      }
    }
  }

  chords
}

// A breadth-first search over the accents that can be left waiting. It uses only the combinations
// that the layout has, since systems differ in what they do with an accent that doesn't combine.
fn list_pieces(layout: Layout, symbols: [Symbol]) -> Map<List<Char>, List<Symbol>> {
  claim every piece, way in result { spelled_by(layout, way) == just(piece) }

  var found = Found {}, searched = 0
  for symbol in symbols {
    invariant found.is_right(layout)

    found.add(symbol, [symbol])
  }

  // A space goes first, as it's the one way to an accent alone that every system has.
  followers = symbols.sorted_by(symbol => symbol != :text(" "))
  while searched < found.accents.size {
    invariant found.is_right(layout)

    accent = found.accents.key_at(searched)
    start = found.accents.value_at(searched)
    for next in followers {
      invariant found.is_right(layout)

      if layout.combine(accent, next) is some(combined) { found.add(combined, start + [next]) }
    }

    searched += 1
  }

  found.pieces
}

type Found {
  pieces: Map<List<Char>, List<Symbol>> = Map(),
  accents: Map<Char, List<Symbol>> = Map(),
}

spec fn Found.is_right(self, layout: Layout) -> Bool {
  (every piece, way in @pieces { spelled_by(layout, way) == just(piece) })
    and every accent, way in @accents { spelled_by(layout, way) == ending_in([], :accent(accent)) }
}

// Keeps the first way that's found to each result.
fn Found.add(edit self, outcome: Symbol, take way: List<Symbol>) {
  match outcome {
    :text(text) => _ = @pieces.get_or_insert(text.char_list(), way)
    :accent(accent) => _ = @accents.get_or_insert(accent, way)
  }
}

// Spells a text so that as few characters as possible are missing. A key may type several
// characters, so taking the longest piece each time could strand one that had a way.
pub fn Planner.spell(self, text: Str) -> Spelling {
  // The symbols type the text, apart from the missing characters, and leave no accent waiting.
  claim spelled_by(@layout, result.symbols) is some(typed)
    and typed.accent is none
    and is_split(text.chars.remaining(), typed.text, result.missing)

  chars = text.char_list()

  // For the text from each position on: how many characters are lost, and the size of the piece to
  // start with. That's 0 if the first character is lost.
  var lost = List.filled(chars.size + 1, 0), sizes = List.filled(chars.size, 0)
  for at in reverse 0..chars.size {
    lost[at] = lost[at + 1] + 1
    for size in 1..=min(@longest_piece, chars.size - at) {
      if lost[at + size] <= lost[at] and @pieces.has(chars[at..at + size]) {
        lost[at] = lost[at + size]
        sizes[at] = size
      }
    }
  }

  var spelling = Spelling {}, at = 0
  spec var kept: [Char] = []
  while at < chars.size {
    invariant spelled_by(@layout, spelling.symbols) == just(kept)
    invariant at <= chars.size and is_split(chars[..at], kept, spelling.missing)

    if sizes[at] == 0 {
      spelling.missing.push(chars[at])
      at += 1
    } else {
      piece = chars[at..at + sizes[at]]
      proof strokes.spelling_more(@layout, spelling.symbols, @pieces[piece], kept)
      proof strokes.keeping_more(chars[..at], kept, spelling.missing, piece)
      spec kept = kept + piece
      spelling.symbols.extend(@pieces[piece])
      at += piece.size
    }
  }

  spelling
}

// The chord for a symbol that borrows least from this level and these locks. Among equals it's the
// one on the key that the user pressed.
pub fn Planner.chord(
  self,
  symbol: Symbol,
  level: Level,
  locks: Locks,
  pressed: KeyCode?,
) -> Chord? {
  claim if result is some(chord) { chord.symbol(@layout) == symbol }

  chords = try @chords.get(symbol)
  try chords.min_by(chord => cost(chord, level, locks, pressed))
}

// The chords that could stand for a symbol in a shortcut, with the cheapest first. A shortcut
// ignores the locks, and doesn't care whether ^ is an accent or a character.
pub fn Planner.shortcut_chords(
  self,
  symbol: Symbol,
  level: Level,
  pressed: KeyCode,
) -> List<Chord> {
  [some(symbol), lookalike(symbol)].flat_map(wanted => {
    chords = @chords.get(wanted else return []) else return []
    chords
      .filter(chord => chord.key.has_character_shortcuts() and not chord.is_locked)
      .sorted_by(chord => cost(chord, level, Locks {}, pressed))
  })
}

fn lookalike(symbol: Symbol) -> Symbol? {
  match symbol {
    :accent(accent) => :text("{accent}")
    :text(text) => if text.char_list() is [only] { :accent(only) } else { none }
  }
}

// The keypad is the last resort, since programs treat it differently. Next worst is to toggle a
// lock.
fn cost(chord: Chord, level: Level, locks: Locks, pressed: KeyCode?) -> (Bool, Bool, Int, Bool) {
  is_elsewhere = pressed != chord.key
  borrowed = [
    chord.level.has_shift != level.has_shift,
    chord.level.has_alt_graph != level.has_alt_graph,
  ]
  (
    chord.key.kind == :keypad and is_elsewhere,
    chord.locks(locks) != locks,
    borrowed.count(is_borrowed => is_borrowed),
    is_elsewhere,
  )
}
