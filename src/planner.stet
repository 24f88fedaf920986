// Works out which presses give a text on a layout.

part proofs/planner

import ./keys { KeyCode, Locks }
import ./layout { Layout, Level, Symbol }
import ./strokes {
  Stroke, can_type, ending_in, is_split, just, printed, spelled_by, typed_by, typed_symbol,
}

// One press, with the state that it needs. `is_locked` is about the one lock that affects the key.
pub data Chord { key: KeyCode, level: Level, is_locked: Bool }

// These locks, with the one that the chord depends on set as it needs.
pub fn Chord.locks(self, current: Locks) -> Locks {
  if @key.kind == :keypad {
    Locks { ..current, num: @is_locked }
  } else {
    Locks { ..current, caps: @is_locked }
  }
}

pub spec fn Chord.symbol(self, layout: Layout) -> Symbol? {
  layout.symbol(@key, @level, @locks(Locks {}))
}

// The symbols to type for a text, in order, and the characters that they leave out.
pub data Spelling { symbols: List<Symbol> = [], missing: List<Char> = [] }

pub type Planner {
  // Every way to press each symbol.
  chords: Map<Symbol, List<Chord>>,
  // The fewest symbols that give each piece of text. All but the last of them leave an accent
  // waiting.
  pieces: Map<List<Char>, List<Symbol>>,
  longest_piece: Int,
  pub readonly layout: ProofOnly<Layout>,
}
  claim are_chords_right(@layout, @chords) and has_every_chord(@layout, @chords)
  claim every piece, way in @pieces { spelled_by(@layout, way) == just(piece) }
  claim every _, way in @pieces { uses_only(@chords.keys(), way) }
  claim every piece, _ in @pieces { piece.size <= @longest_piece }
  claim has_every_piece(@layout, @pieces)

pub spec fn Planner.can_press(self, symbol: Symbol) -> Bool { @chords.has(symbol) }

pub fn Planner.new(layout: Layout) -> Planner {
  claim identical(result.layout, layout)

  chords = list_chords(layout)
  prove every stroke: Stroke {
    if typed_symbol(layout, stroke) is some(symbol) { chords.keys().has(symbol) }
  } by {
    has_a_chord(layout, chords, stroke)
  }

  pieces = list_pieces(layout, chords.keys())
  longest_piece = pieces.map((piece, _) => piece.size).max() else 0
  Planner { chords, pieces, longest_piece, layout: proof_only(layout) }
}

fn list_chords(layout: Layout) -> Map<Symbol, List<Chord>> {
  claim are_chords_right(layout, result) and has_every_chord(layout, result)

  var chords = Map<Symbol, List<Chord>>()
  candidates = all_chords()
  for at, chord in candidates {
    invariant every done in candidates[..at] { is_listed(layout, chords, done) }

    if layout.symbol(chord.key, chord.level, chord.locks(Locks {})) is some(symbol) {
      chords.get_or_insert(symbol, []).push(chord)
    }
  }

  chords
}

fn all_chords() -> List<Chord> {
  claim every chord: Chord { result.has(chord) }

  var chords = List<Chord>()
  for key_at, key in KeyCode.all {
    for level_at, level in Level.all {
      invariant every chord: Chord {
        if Int(chord.key) < key_at or (chord.key == key and Int(chord.level) < level_at) {
          chords.has(chord)
        }
      }

      chords.push(Chord { key, level, is_locked: false })
      chords.push(Chord { key, level, is_locked: true })
    }
  }

  chords
}

// A breadth-first search over the accents that can be left waiting. It uses only the combinations
// that the layout has, since systems differ in what they do with an accent that doesn't combine.
fn list_pieces(layout: Layout, symbols: [Symbol]) -> Map<List<Char>, List<Symbol>> {
  proved require every stroke: Stroke {
    if typed_symbol(layout, stroke) is some(symbol) { symbols.has(symbol) }
  }

  claim every piece, way in result { spelled_by(layout, way) == just(piece) }
  claim every _, way in result { uses_only(symbols, way) }
  claim has_every_piece(layout, result)

  var found = Found {}, searched = 0
  for at, symbol in symbols {
    invariant found.is_right(layout, symbols) and every done in symbols[..at] { found.has(done) }

    found.add(symbol, [symbol])
  }

  // A space goes first, as it's the one way to an accent alone that every system has.
  followers = symbols.sorted_by(symbol => symbol != :text(" "))
  while searched < found.accents.size {
    invariant found.is_right(layout, symbols) and found.is_searched(layout, symbols, searched)

    accent = found.accents.key_at(searched)
    start = found.accents.value_at(searched)
    for at, next in followers {
      invariant found.is_right(layout, symbols) and found.is_searched(layout, symbols, searched)
      invariant searched < found.accents.size and found.accents.key_at(searched) == accent
      invariant every done in followers[..at] {
        if layout.combine(accent, done) is some(combined) { found.has(combined) }
      }

      if layout.combine(accent, next) is some(combined) { found.add(combined, start + [next]) }
    }

    searched += 1
  }

  prove every presses: List<Stroke> {
    if typed_by(layout, presses) is some(typed) { is_made_of(found.pieces, typed.text) }
  } by {
    nothing_else_is_typed(layout, symbols, found, presses)
  }

  found.pieces
}

type Found {
  pieces: Map<List<Char>, List<Symbol>> = Map(),
  accents: Map<Char, List<Symbol>> = Map(),
}

// Keeps the first way that's found to each result.
fn Found.add(edit self, outcome: Symbol, take way: List<Symbol>) {
  claim @has(outcome) and every other: Symbol {
    if (old self).has(other) { @has(other) }
  }

  claim @accents.size >= old @accents.size
    and every at in 0..old @accents.size { @accents.key_at(at) == (old @accents).key_at(at) }

  match outcome {
    :text(text) => _ = @pieces.get_or_insert(text.char_list(), way)
    :accent(accent) => _ = @accents.get_or_insert(accent, way)
  }
}

// Spells a text so that as few characters as possible are missing. A key may type several
// characters, so taking the longest piece each time could strand one that had a way. To lose a
// character at a `needed` position counts for more than losing all the rest.
pub fn Planner.spell(self, text: Str, needed: Set<Int> = Set()) -> Spelling {
  // The symbols type the text, apart from the missing characters, and leave no accent waiting.
  claim spelled_by(@layout, result.symbols) is some(typed)
    and typed.accent is none
    and is_split(text.chars.remaining(), typed.text, result.missing)

  // Nothing is missing from a text that can be typed, and nor is a character that can be.
  claim if can_type(@layout, text.chars.remaining()) { result.missing == [] }
  claim every char in result.missing { not can_type(@layout, [char]) }

  claim every symbol in result.symbols { @can_press(symbol) }

  chars = text.char_list()

  // For the text from each position on: how many characters are lost, and the size of the piece to
  // start with. That's 0 if the first character is lost.
  var lost = List.filled(chars.size + 1, 0), sizes = List.filled(chars.size, 0)
  for at in reverse 0..chars.size {
    invariant lost[chars.size] == 0
      and every done in at..chars.size { @is_best_at(chars, lost, sizes, done) }
    invariant every left in 0..at { sizes[left] == 0 }

    lost[at] = lost[at + 1] + if needed.has(at) { chars.size } else { 1 }
    for size in 1..min(@longest_piece, chars.size - at) + 1 {
      invariant lost[chars.size] == 0
        and every done in at + 1..chars.size { @is_best_at(chars, lost, sizes, done) }
      invariant every left in 0..at { sizes[left] == 0 }
      invariant @is_best_before(chars, lost, sizes, at, at + size)

      if lost[at + size] <= lost[at] and @pieces.has(chars[at..at + size]) {
        lost[at] = lost[at + size]
        sizes[at] = size
      }
    }
  }

  proof @loses_nothing(chars, lost, sizes, chars.size)
  var spelling = Spelling {}, at = 0
  spec var kept: [Char] = []
  while at < chars.size {
    invariant spelled_by(@layout, spelling.symbols) == just(kept)
    invariant at <= chars.size and is_split(chars[..at], kept, spelling.missing)
    invariant every symbol in spelling.symbols { @can_press(symbol) }
    invariant spelling.missing.size + lost[at] <= lost[0]
    invariant every char in spelling.missing { not is_made_of(@pieces, [char]) }

    if sizes[at] == 0 {
      spelling.missing.push(chars[at])
      at += 1
    } else {
      piece = chars[at..at + sizes[at]]
      proof strokes.spelling_more(@layout, spelling.symbols, @pieces[piece], kept)
      proof strokes.keeping_more(chars[..at], kept, spelling.missing, piece)
      spec kept = kept + piece
      spelling.symbols.extend(@pieces[piece])
      at += piece.size
    }
  }

  spelling
}

// Whether some presses type all of a text.
pub fn Planner.can_type(self, chars: [Char]) -> Bool {
  claim result == can_type(@layout, chars)

  text = Text.from_chars(chars)
  proof strokes.has_these_chars(text, chars)
  spelling = @spell(text)
  proof @strokes_exist(spelling.symbols)
  proof strokes.losing_nothing(chars, (spelled_by(@layout, spelling.symbols) else just([])).text)
  spelling.missing.is_empty()
}

// The chord for a symbol that borrows least from this level and these locks. Among equals it's the
// one on the key that the user pressed.
pub fn Planner.chord(
  self,
  symbol: Symbol,
  level: Level,
  locks: Locks,
  pressed: KeyCode?,
) -> Chord? {
  claim (result is not none) == @can_press(symbol)
  claim if result is some(chord) { chord.symbol(@layout) == symbol }

  chords = try @chords.get(symbol)
  try chords.min_by(chord => cost(chord, level, locks, pressed))
}

// The chords that could stand for a symbol in a shortcut, with the cheapest first. A shortcut
// ignores the locks, and doesn't care whether ^ is an accent or a character.
pub fn Planner.shortcut_chords(
  self,
  symbol: Symbol,
  level: Level,
  pressed: KeyCode,
) -> List<Chord> {
  claim every chord: Chord {
    result.has(chord)
      == (chord.key.kind == :writing
        and chord.key != :space
        and not chord.is_locked
        and printed(chord.symbol(@layout)) == printed(symbol))
  }

  exact = @exact_shortcut_chords(symbol, level, pressed)
  other = lookalike(symbol) else return exact
  exact + @exact_shortcut_chords(other, level, pressed)
}

fn Planner.exact_shortcut_chords(
  self,
  symbol: Symbol,
  level: Level,
  pressed: KeyCode,
) -> List<Chord> {
  claim every chord: Chord {
    result.has(chord)
      == (chord.key.has_character_shortcuts()
        and not chord.is_locked
        and chord.symbol(@layout) == symbol)
  }

  chords = @chords.get(symbol) else return []
  chords
    .filter(chord => chord.key.has_character_shortcuts() and not chord.is_locked)
    .sorted_by(chord => cost(chord, level, Locks {}, pressed))
}

fn lookalike(symbol: Symbol) -> Symbol? {
  claim every other: Symbol {
    (printed(other) == printed(symbol)) == (other == symbol or result == other)
  }

  match symbol {
    :accent(accent) => :text("{accent}")
    :text(text) => if text.char_list() is [only] { :accent(only) } else { none }
  }
}

// The keypad is the last resort, since programs treat it differently. Next worst is to toggle a
// lock.
fn cost(chord: Chord, level: Level, locks: Locks, pressed: KeyCode?) -> (Bool, Bool, Int, Bool) {
  is_elsewhere = pressed != chord.key
  borrowed = [
    chord.level.has_shift != level.has_shift,
    chord.level.has_alt_graph != level.has_alt_graph,
  ]
  (
    chord.key.kind == :keypad and is_elsewhere,
    chord.locks(locks) != locks,
    borrowed.count(is_borrowed => is_borrowed),
    is_elsewhere,
  )
}
