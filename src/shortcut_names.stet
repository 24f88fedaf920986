// Programs know a shortcut on a writing key by a character, which is its name. That's usually what
// the key types. But a keyboard with no Latin letters borrows the names of a US one, so that Ctrl+С
// in Russian is Ctrl+C.

part proofs/shortcut_names

import ./definitions/strokes { printed }
import ./keys { KeyCode, Locks }
import ./layout { Layout, Level, Symbol }
import ./planner { Chord }

// How a layout names its shortcuts.
pub type ShortcutNames =
  // By what its keys type.
  | own
  // As a US keyboard does, apart from these presses, whose names systems don't agree on.
  | us_except(Set<(KeyCode, Level)>)

// For a remote layout, `neighbors` is all of that machine's layouts.
pub fn ShortcutNames.new(layout: Layout, neighbors: [Layout] = []) -> ShortcutNames {
  if has_latin_letter(layout) { return :own }
  latin = neighbors.filter(other => has_latin_letter(other))
  :us_except(if latin.is_empty() { Set() } else { disputed_presses(layout, latin) })
}

// The name of a key's shortcut in the layout that these names are for. No lock changes it.
pub fn ShortcutNames.name(self, layout: Layout, key: KeyCode, level: Level) -> Symbol? {
  match self {
    :own => layout.symbol(key, level, Locks {})
    :us_except(disputed) => if disputed.has((key, level)) { none } else { us_name(key, level) }
  }
}

fn us_name(key: KeyCode, level: Level) -> Symbol? {
  if level.has_alt_graph or key.qwerty.is_empty() { return none }
  :text(if level.has_shift { key.qwerty[1..] } else { key.qwerty[..1] })
}

fn has_latin_letter(layout: Layout) -> Bool {
  KeyCode.all.any(
    key => layout.symbol(key, :plain, Locks {}) is some(:text(text))
      and text.size == 1
      and text[0].is_letter()
  )
}

// The presses whose US name isn't the one that Linux would give them, beside these Latin layouts.
fn disputed_presses(layout: Layout, latin: [Layout]) -> Set<(KeyCode, Level)> {
  var disputed = Set<(KeyCode, Level)>()
  for key in KeyCode.all {
    for level in Level.all {
      name = us_name(key, level) else continue
      if not is_linux_name(name, layout, key, level, latin) { disputed.add((key, level)) }
    }
  }

  disputed
}

// Linux goes by what the press types if that's ASCII, and otherwise by one of the Latin layouts.
fn is_linux_name(
  name: Symbol,
  layout: Layout,
  key: KeyCode,
  level: Level,
  latin: [Layout],
) -> Bool {
  own = chars_on(layout, key, level)
  if own.any(char => Int(char) < 128) { return own == name.chars() }
  latin.all(other => chars_on(other, key, level) == name.chars())
}

fn chars_on(layout: Layout, key: KeyCode, level: Level) -> List<Char> {
  layout.symbol(key, level, Locks {})?.chars() else []
}

// Finds the keys of a layout that have each name.
pub type ShortcutKeys {
  chords: Map<Symbol, List<Chord>>,
  pub readonly layout: ProofOnly<Layout>,
  pub readonly names: ProofOnly<ShortcutNames>,
}
  claim every name, chords in @chords {
    every chord in chords { name_of(@layout, @names, chord) == name }
  }
  claim every chord: Chord { is_listed(@layout, @names, @chords, chord) }

pub fn ShortcutKeys.new(layout: Layout, names: ShortcutNames) -> ShortcutKeys {
  claim identical(result.layout, layout) and identical(result.names, names)

  var chords = Map<Symbol, List<Chord>>()
  candidates = planner.all_chords()
  for at, chord in candidates {
    invariant every done in candidates[..at] { is_listed(layout, names, chords, done) }

    if chord.is_locked or not chord.key.has_character_shortcuts() { continue }
    if names.name(layout, chord.key, chord.level) is some(name) {
      chords.get_or_insert(name, []).push(chord)
    }
  }

  ShortcutKeys { chords, layout: proof_only(layout), names: proof_only(names) }
}

// The chords that have a name, with those that borrow least from this level first. A shortcut
// doesn't care whether ^ is an accent or a character, though the same kind goes before the other.
pub fn ShortcutKeys.chords_for(self, name: Symbol, level: Level, pressed: KeyCode) -> List<Chord> {
  claim every chord: Chord {
    result.has(chord)
      == (chord.key.kind == :writing
        and chord.key != :space
        and not chord.is_locked
        and printed(@names.name(@layout, chord.key, chord.level)) == printed(name))
  }

  exact = @exact_chords_for(name, level, pressed)
  other = lookalike(name) else return exact
  exact + @exact_chords_for(other, level, pressed)
}

fn ShortcutKeys.exact_chords_for(
  self,
  name: Symbol,
  level: Level,
  pressed: KeyCode,
) -> List<Chord> {
  claim every chord: Chord {
    result.has(chord) == (name_of(@layout, @names, chord) == name)
  }

  chords = @chords.get(name) else return []
  chords.sorted_by(chord => planner.cost(chord, level, Locks {}, pressed))
}

fn lookalike(symbol: Symbol) -> Symbol? {
  claim every other: Symbol {
    (printed(other) == printed(symbol)) == (other == symbol or result == other)
  }

  match symbol {
    :accent(accent) => :text("{accent}")
    :text(text) => if text.char_list() is [only] { :accent(only) } else { none }
  }
}
