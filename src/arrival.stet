// Rules 1 and 2 of NOTES.md: what a local press means, and what it takes for that to have arrived.
// The translator's claims are written in these terms, and none of it runs.

import ./keys { KeyCode }
import ./layout { Layout, Level, Symbol }
import ./strokes {
  Stroke, Typed, can_type, chosen_level, commands, ending_in, is_shortcut, is_split, just, typed_by,
  typed_next, typed_symbol,
}

pub spec type Meaning =
  // The text that the press completes, which may be empty, and the accent that's left waiting.
  | text(Typed)
  // The accent that was waiting, alone, and then the key by its position.
  | position(List<Char>)
  | shortcut

// What a press means, after an accent that may be waiting.
pub spec fn meaning(local: Layout, accent: Char?, stroke: Stroke) -> Meaning {
  key = stroke.key
  waiting = Typed { text: [], accent }
  if key.kind is :modifier | :lock { return :text(waiting) }
  if is_shortcut(local, stroke) { return :shortcut }
  if key.kind != :function and typed_symbol(local, stroke) is some(symbol) {
    return :text(after_symbol(local, accent, symbol))
  }

  moves_cursor = key.kind == :keypad and not chosen_level(local, stroke.modifiers).has_alt_graph
  if key.kind != :function and not moves_cursor { return :text(waiting) }
  if accent is not none and key is :backspace | :escape { return :text(just([])) }
  :position(alone(accent))
}

// An accent that doesn't combine with the symbol comes first, alone.
pub spec fn after_symbol(local: Layout, accent: Char?, symbol: Symbol) -> Typed {
  typed_next(local, Typed { text: [], accent }, symbol) else ending_in(alone(accent), symbol)
}

pub spec fn alone(accent: Char?) -> [Char] {
  if accent is some(waiting) { [waiting] } else { [] }
}

// Every stroke types, so none is a shortcut. Together they type the text that was meant, less the
// missing characters, and leave no accent waiting. Nothing is missing that could have been typed.
pub spec fn text_arrives(remote: Layout, meant: [Char], sent: [Stroke], missing: [Char]) -> Bool {
  opaque

  typed_by(remote, sent) is some(typed)
    and typed.accent is none
    and is_split(meant, typed.text, missing)
    and (missing == [] or not can_type(remote, meant))
    and every char in missing { not can_type(remote, [char]) }
}

// A key that means its position arrives after the accent, with the user's modifiers and locks, and
// never as a character. If `may_repeat`, it may be left for the remote machine to repeat.
pub spec fn position_arrives(
  local: Layout,
  remote: Layout,
  accent: [Char],
  meant: Stroke,
  may_repeat: Bool,
  sent: [Stroke],
  missing: [Char],
) -> Bool {
  is_only_the_accent = text_arrives(remote, accent, sent, missing)
  key = position_there(remote, meant) else return is_only_the_accent
  (may_repeat and is_only_the_accent)
    or (sent.last() is some(last)
      and text_arrives(remote, accent, sent[..sent.size - 1], missing)
      and last.key == key
      and looks_the_same(local, remote, meant, last)
      and (key.kind == :function or typed_symbol(remote, last) is none))
}

// A keypad key that would type there is replaced by the key that moves the same way, if any does.
pub spec fn position_there(remote: Layout, meant: Stroke) -> KeyCode? {
  level: Level = if meant.modifiers.shift { :shift } else { :plain }
  would_type =
    meant.key.kind == :keypad and remote.symbol(meant.key, level, meant.locks) is not none
  if would_type { keys.navigation_key(meant.key) } else { meant.key }
}

// Whether a program sees the same Ctrl, Alt, Meta, Shift and locks with both strokes.
pub spec fn looks_the_same(local: Layout, remote: Layout, meant: Stroke, sent: Stroke) -> Bool {
  commands(remote, sent.modifiers) == commands(local, meant.modifiers)
    and sent.modifiers.shift == meant.modifiers.shift
    and sent.locks == meant.locks
}
