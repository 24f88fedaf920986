// Sends a key that types, or a paste, as the same characters. A function that returns characters
// returns those that are missing.

part of translator

fn Translator.press_typing_key(edit self, key: KeyCode, level: Level) -> List<Char> {
  proved require key.kind is :writing | :keypad
  proved require @local_layout.typing_level(key, @held, @locks) == level
  claim @only_typed(old self, key)
  claim if (old self).is_ready() { @has_sent(old self, key, @remote.strokes(), result) }

  if @local_layout.symbol(key, level, @locks) is some(symbol) {
    @send_text(@combine_with_accent(symbol), key)
  } else if @local_layout.moves_cursor(key, level, @locks) {
    @press_by_position(key)
  } else {
    []
  }
}

// The text that a symbol completes. An accent that doesn't combine with it comes first, alone.
fn Translator.combine_with_accent(edit self, symbol: Symbol) -> Text {
  claim identical(self, Translator { ..old self, accent: @accent })
  claim arrival.after_symbol(@local_layout, old @accent, symbol)
    == Typed { text: result.chars.remaining(), accent: @accent }

  var outcome = symbol
  if @accent is some(waiting) and @local_layout.combine(waiting, symbol) is some(combined) {
    @accent = none
    outcome = combined
  }

  first = @take_accent()
  match outcome {
    :text(text) => first + text
    :accent(accent) => {
      @accent = accent
      first
    }
  }
}

fn Translator.take_accent(edit self) -> Text {
  claim identical(self, Translator { ..old self, accent: none })
  claim result.chars.remaining() == alone(old @accent)
    and result.is_empty() == (old @accent is none)

  if @accent.take() is some(accent) { "{accent}" } else { "" }
}

// Types a text, and leaves its last key down for the local key that was pressed, if one was.
fn Translator.send_text(edit self, text: Str, pressed: KeyCode?) -> List<Char> {
  claim @only_typed(old self, pressed) and @accent == old @accent
  claim @stays_for(old self, text.chars.remaining())
  claim if (old @remote).strokes() == [] {
    text_arrives(@remote_layouts, text.chars.remaining(), @remote.strokes(), result)
  }

  spelling = @speller.spell(text, @remote.layout)
  @send_symbols(spelling.symbols, pressed)
  spelling.missing
}

fn Translator.send_symbols(edit self, symbols: [Placed], pressed: KeyCode?) {
  proved require every placed in symbols { @speller.can_press(placed) }
  claim @only_typed(old self, pressed) and @accent == old @accent
  claim @has_stayed(old self) or any placed in symbols { placed.layout != old @remote.layout }
  claim if (old @remote).strokes() == [] {
    typed_by(@remote_layouts, @remote.strokes()) == spelled_across(@remote_layouts, symbols)
  }

  for index, placed in symbols {
    invariant @only_typed(old self, pressed) and @accent == old @accent
    invariant if (old @remote).strokes() == [] {
      typed_by(@remote_layouts, @remote.strokes())
          == spelled_across(@remote_layouts, symbols[..index])
        and @remote.strokes().size == index
        and (index == 0 or @remote.strokes()[index - 1].layout == symbols[index - 1].layout)
    }

    @send_symbol(placed, pressed, is_last: index == symbols.size - 1)
  }
}

// Presses the key for a symbol in its layout, and leaves what it borrows for the caller to restore.
fn Translator.send_symbol(edit self, placed: Placed, pressed: KeyCode?, is_last: Bool) {
  proved require @speller.can_press(placed)
  claim @only_typed(old self, pressed) and @accent == old @accent
  claim if placed.layout == old @remote.layout { @has_stayed(old self) }
  claim @remote.strokes().last() is some(stroke)
    and @remote.strokes() == (old @remote).strokes() + [stroke]
    and stroke.layout == placed.layout
    and typed_symbol(@remote_layouts[placed.layout], stroke) == placed.symbol

  // It's best to borrow little beyond the modifiers that are down, or those that a switch has
  // lifted.
  var lifted_by_switch: Set<KeyCode>? = none
  if placed.layout != @remote.layout {
    @switch_to(placed.layout)
    lifted_by_switch = @mirrored_modifiers()
  }

  level = @remote_layout().level(lifted_by_switch else @remote.modifiers)
  chord = @speller.planners[placed.layout].chord(placed.symbol, level, @remote.locks, pressed)
    else panic("a spelling has only symbols that can be pressed")

  // Toggling a lock lifts the modifiers, so they go second.
  @remote.set_locks_to_type(chord.locks(@remote.locks))
  modifiers = remote.keys_for(chord.level, lifted_by_switch else @remote.modifiers)
  @remote.set_modifiers_without_tap(modifiers)
  prove chord.key.kind != :lock
    and typed_symbol(@remote_layout(), @remote.stroke(chord.key)) == placed.symbol
  if is_last and pressed is some(holder) {
    @send_key(chord.key, holder)
  } else {
    // Otherwise the last press would be a repeat, which the remote machine may ignore.
    if pressed is some(holder) { @remote.release(holder) }
    @remote.tap(chord.key)
  }
}
