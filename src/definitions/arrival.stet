// Rules 1 and 2 of NOTES.md: what a local press means, and what it takes for that to have arrived.
// The translator's claims are written in these terms, and none of it runs.

import ../keys { KeyCode, Locks }
import ../layout { Layout, Level, Symbol }
import ../letters { composed_form, is_mark }
import ../shortcut_names { ShortcutNames }
import ./strokes {
  Modifiers, Stroke, Typed, can_type, chosen_level, commands, ending_in, is_shortcut, is_split,
  just, printed, typed_by, typed_next, typed_symbol,
}

pub spec type Meaning =
  // The text that the press completes, which may be empty, and the accent that's left waiting.
  | text(Typed)
  // The accent that was waiting, alone, and then the key by its position.
  | position(List<Char>)
  | shortcut

// What a press means, after an accent that may be waiting.
pub spec fn meaning(local: Layout, accent: Char?, stroke: Stroke) -> Meaning {
  key = stroke.key
  waiting = Typed { text: [], accent }
  if key.kind is :modifier | :lock { return :text(waiting) }
  if is_shortcut(local, stroke) { return :shortcut }
  if key.kind != :function and typed_symbol(local, stroke) is some(symbol) {
    return :text(after_symbol(local, accent, symbol))
  }

  level = chosen_level(local, stroke.modifiers)
  if key.kind != :function and not moves_cursor(local, key, level, stroke.locks) {
    return :text(waiting)
  }

  if accent is not none and key is :backspace | :escape { return :text(just([])) }
  :position(alone(accent))
}

// An accent that doesn't combine with the symbol comes first, alone.
pub spec fn after_symbol(local: Layout, accent: Char?, symbol: Symbol) -> Typed {
  typed_next(local, Typed { text: [], accent }, symbol) else ending_in(alone(accent), symbol)
}

pub spec fn alone(accent: Char?) -> [Char] {
  if accent is some(waiting) { [waiting] } else { [] }
}

// What a paste means, after an accent that may be waiting. It's left as it was written if the
// remote can type it whole.
pub spec fn pasted(remote: [Layout], accent: [Char], text: [Char]) -> [Char] {
  is_whole = can_type(remote, text) or can_type(remote, accent + text)
  accent + if is_whole { text } else { with_letters_composed(remote, text) }
}

// A letter is a character and the marks that follow it, if there are any. It means its composed
// form if the remote can type only that.
pub spec fn with_letters_composed(remote: [Layout], text: [Char]) -> [Char] {
  claim if not text.any(char => is_mark(char)) { result == text }

  if text.size == 0 { return [] }
  start = text.find_last_where(char => not is_mark(char)) else 0
  with_letters_composed(remote, text[..start]) + form_to_type(remote, text[start..])
}

pub spec fn form_to_type(remote: [Layout], written: [Char]) -> [Char] {
  if written.size > 1
      and composed_form(written) returns composed
      and can_type(remote, composed)
      and not can_type(remote, written) {
    return composed
  }

  written
}

// Every stroke types, so none is a shortcut. Together they type the text that was meant, less the
// missing characters, and leave no accent waiting. Nothing is missing that could have been typed.
pub spec fn text_arrives(remote: [Layout], meant: [Char], sent: [Stroke], missing: [Char]) -> Bool {
  opaque

  typed_by(remote, sent) is some(typed)
    and typed.accent is none
    and is_split(meant, typed.text, missing)
    and (missing == [] or not can_type(remote, meant))
    and every char in missing { not can_type(remote, [char]) }
}

// A key that means its position arrives after the accent, with the user's modifiers and locks, and
// never as a character. If `may_repeat`, it may be left for the remote machine to repeat. `on` is
// the layout that the accent leaves on.
pub spec fn position_arrives(
  local: Layout,
  remotes: [Layout],
  on: Int,
  accent: [Char],
  meant: Stroke,
  may_repeat: Bool,
  sent: [Stroke],
  missing: [Char],
) -> Bool {
  remote = remotes.get(on) else return false
  is_only_the_accent = text_arrives(remotes, accent, sent, missing)
  key = position_there(local, remote, meant) else return is_only_the_accent
  (may_repeat and is_only_the_accent)
    or (sent.last() is some(last)
      and text_arrives(remotes, accent, sent[..sent.size - 1], missing)
      and last.key == key
      and last.layout == on
      and looks_the_same(local, remote, meant, last)
      and (key.kind == :function or typed_symbol(remote, last) is none))
}

// A keypad key that wouldn't move the cursor there is replaced by the key that moves the same way,
// if any does.
pub spec fn position_there(local: Layout, remote: Layout, meant: Stroke) -> KeyCode? {
  is_passed_on = local.right_alt != :alt and remote.right_alt == :alt_graph
  down = Modifiers { ..meant.modifiers, alt_right: meant.modifiers.alt_right and is_passed_on }
  is_replaced = meant.key.kind == :keypad
    and not moves_cursor(remote, meant.key, chosen_level(remote, down), meant.locks)
  if is_replaced { keys.navigation_key(meant.key) } else { meant.key }
}

// A keypad key moves the cursor unless it types at this level, or would without AltGr.
spec fn moves_cursor(layout: Layout, key: KeyCode, level: Level, locks: Locks) -> Bool {
  key.kind == :keypad and every other: Level {
    if other.has_shift == level.has_shift and (level.has_alt_graph or not other.has_alt_graph) {
      layout.symbol(key, other, locks) is none
    }
  }
}

// Whether a program sees the same Ctrl, Alt, Meta, Shift and locks with both strokes.
pub spec fn looks_the_same(local: Layout, remote: Layout, meant: Stroke, sent: Stroke) -> Bool {
  commands(remote, sent.modifiers) == commands(local, meant.modifiers)
    and sent.modifiers.shift == meant.modifiers.shift
    and sent.locks == meant.locks
}

// One end's layout, and the names of its shortcuts.
pub spec data End { layout: Layout, names: ShortcutNames }

// All that's sent for a shortcut is one stroke, which is the same shortcut. Or nothing is sent and
// its characters are reported, but only if there's no such stroke.
pub spec fn shortcut_arrives(
  local: End,
  remote: End,
  meant: Stroke,
  may_repeat: Bool,
  sent: [Stroke],
  missing: [Char],
) -> Bool {
  if sent.size == 1 {
    return is_same_shortcut(local, remote, meant, sent[0]) and missing == []
  }

  sent.size == 0
    and ((may_repeat and missing == [])
      or (missing == shortcut_name(local, meant) and not can_send(local, remote, meant)))
}

// It doesn't type, it has the same Ctrl, Alt and Meta, and it's on the same character. On Space,
// the keypad or a function key, it's in the same place, with the same Shift.
pub spec fn is_same_shortcut(local: End, remote: End, meant: Stroke, sent: Stroke) -> Bool {
  if not is_shortcut(remote.layout, sent) or sent.locks != meant.locks { return false }
  if not is_named_by_character(meant.key) {
    return sent.key == meant.key and looks_the_same(local.layout, remote.layout, meant, sent)
  }

  is_named_by_character(sent.key)
    and commands(remote.layout, sent.modifiers) == commands(local.layout, meant.modifiers)
    and shortcut_name(local, meant).size > 0
    and shortcut_name(remote, sent) == shortcut_name(local, meant)
    // Windows would add Ctrl+Alt to it.
    and not (sent.modifiers.alt_right and remote.layout.right_alt == :windows_alt_graph)
}

pub spec fn can_send(local: End, remote: End, meant: Stroke) -> Bool {
  any sent: Stroke { is_same_shortcut(local, remote, meant, sent) }
}

pub spec fn is_named_by_character(key: KeyCode) -> Bool { key.kind == :writing and key != :space }

// The characters on a shortcut's key. Caps Lock doesn't change a name.
pub spec fn shortcut_name(end: End, stroke: Stroke) -> [Char] {
  level = chosen_level(end.layout, stroke.modifiers)
  if is_named_by_character(stroke.key) {
    return printed(end.names.name(end.layout, stroke.key, level))
  }

  printed(end.layout.symbol(stroke.key, level, stroke.locks))
}
