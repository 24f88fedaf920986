// Sends a key that's pressed with Ctrl, Alt or Meta as the same shortcut.

part of translator

// Sends a key's shortcut in the nearest layout that has it. Returns its name if none does.
fn Translator.press_shortcut(edit self, key: KeyCode) -> List<Char> {
  proved require key.kind is not :modifier | :lock and not @remote.is_switch_key(key, @held)
  claim @only_typed(old self, key)
  claim if (old self).is_ready() and (old self).meaning(key) is :shortcut {
    @has_sent(old self, key, @remote.strokes(), result)
  }

  // The user has given up on the accent, and typing it would take lifting the shortcut's modifiers.
  @accent = none

  count = @remote_layouts.size
  for ahead in 0..count {
    invariant identical(self, Translator { ..old self, accent: none })
    invariant if @holds_command() { @cannot_send_within(@remote.layout, ahead, key) }

    layout = (@remote.layout + ahead) % count
    if @shortcut_in(layout, key) is some(shortcut) {
      @send_shortcut(layout, shortcut, key)
      return []
    }
  }

  @shortcut_symbol(key)?.chars() else []
}

// The remote key for a shortcut, and the modifiers that have to be down.
data Shortcut { key: KeyCode, modifiers: Set<KeyCode> }

fn Translator.send_shortcut(edit self, layout: Int, shortcut: Shortcut, key: KeyCode) {
  proved require 0 <= layout < @remote_layouts.size and shortcut.is_for(key)
  proved require not @remote.is_switch_key(shortcut.key, shortcut.modifiers)

  @switch_to(layout)
  @remote.set_modifiers_without_tap(shortcut.modifiers)
  if key.has_character_shortcuts() {
    @send_key(shortcut.key, key)
  } else {
    @send_position(key, key)
  }
}

// What a key's shortcut is known by. Caps Lock doesn't turn Ctrl+Z into Ctrl+Shift+Z.
fn Translator.shortcut_symbol(self, key: KeyCode) -> Symbol? {
  claim strokes.printed(result) == arrival.shortcut_name(@local_end(), @stroke(key))

  level = @local_layout.level(@held)
  if key.has_character_shortcuts() { return @shortcut_names.name(@local_layout, key, level) }
  @local_layout.symbol(key, level, @locks)
}

// How a key's shortcut would be sent if this remote layout were on, if it could be.
fn Translator.shortcut_in(self, layout: Int, key: KeyCode) -> Shortcut? {
  proved require 0 <= layout < @remote_layouts.size and key.kind is not :modifier | :lock
  claim if result is some(shortcut) {
    shortcut.is_for(key) and modifiers_among(shortcut.modifiers).meta == @meant_modifiers().meta
  }

  claim if @holds_command() { @is_shortcut_in(layout, key, result) }

  there = @remote_layouts[layout]
  down = @mirrored_in(there)
  if not key.has_character_shortcuts() {
    // On Windows, Ctrl+Alt types the third symbol of Space or a keypad key too.
    if there.typing_level(key, down, @locks) is not none { return none }
    return Shortcut { key, modifiers: down }
  }

  symbol = try @shortcut_symbol(key)
  chords = @shortcut_keys[layout].chords_for(symbol, there.level(down), key)
  for at, chord in chords {
    invariant every tried in chords[..at] { not @fits_shortcut(layout, tried) }

    modifiers = shortcut_modifiers(there, down, chord.level)
    if is_remote_shortcut(there, chord, modifiers, @locks) {
      proof @is_the_shortcut(layout, key, chord)
      return Shortcut { key: chord.key, modifiers }
    }
  }

  prove every sent: Stroke {
    not is_same_shortcut(@local_end(), @remote_end(layout), @stroke(key), sent)
  } by {
    @has_no_other_shortcut(layout, key, chords, sent)
  }

  none
}

// The Ctrl, Alt and Meta keys among those that are down, and the keys that choose this level.
fn shortcut_modifiers(layout: Layout, down: Set<KeyCode>, level: Level) -> Set<KeyCode> {
  claim every key in result { key.kind == :modifier }
  claim modifiers_among(result) == with_level(layout, modifiers_among(down), level)

  commands = layout.command_keys(down)
  choosers = remote.keys_for(level, down)
  spec kept = commands
  modifiers = commands.union(choosers)
  prove every key: KeyCode { modifiers.has(key) == (kept.has(key) or choosers.has(key)) }
  modifiers
}

// On Windows, AltGr would add Ctrl+Alt to a shortcut, and Ctrl+Alt may type a character.
fn is_remote_shortcut(layout: Layout, chord: Chord, modifiers: Set<KeyCode>, locks: Locks) -> Bool {
  not (chord.level.has_alt_graph and layout.right_alt == :windows_alt_graph)
    and layout.typing_level(chord.key, modifiers, locks) is none
}
