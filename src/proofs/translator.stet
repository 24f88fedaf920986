// The terms in which the translator's private steps say what they do, and lemmas about shortcuts.

part of translator

// The state in which a press starts to be sent.
spec fn Translator.is_ready(self) -> Bool {
  @has_focus and @remote.strokes() == [] and @has_nothing_to_restore()
}

spec fn Translator.has_nothing_to_restore(self) -> Bool {
  @remote.locks == @locks and every key: KeyCode {
    @remote.modifiers.has(key) == (key.kind == :modifier and @is_meant_to_be_down(key))
  }
}

// Whether all that has happened since `before` is typing on behalf of this local key.
spec fn Translator.only_typed(self, before: Translator, pressed: KeyCode?) -> Bool {
  identical(self, Translator { ..before, remote: @remote, accent: @accent })
    and @remote.follows(before.remote, pressed)
    and @remote.keeps_presses(before.remote, pressed)
    and (@leaves_nothing_to_type() or not before.leaves_nothing_to_type())
    and @has_switched_safely(before)
}

spec fn Translator.holds_command(self) -> Bool {
  strokes.has_command(@local_layout, modifiers_among(@held))
}

// Whether this could be a local key's shortcut, going by the kinds of its keys.
spec fn Shortcut.is_for(self, key: KeyCode) -> Bool {
  (every modifier in @modifiers { modifier.kind == :modifier })
    and key.kind is not :modifier | :lock
    and if arrival.is_named_by_character(key) {
      arrival.is_named_by_character(@key)
    } else {
      @key == key
    }
}

// Whether this is a key's shortcut in a remote layout, or is none because it has none.
spec fn Translator.is_shortcut_in(self, layout: Int, key: KeyCode, found: Shortcut?) -> Bool {
  require 0 <= layout < @remote_layouts.size

  shortcut = found else return not @can_send_in(layout, key)
  modifiers = modifiers_among(shortcut.modifiers)
  sent = Stroke { key: shortcut.key, modifiers, locks: @locks, layout }
  is_same_shortcut(@local_end(), @remote_end(layout), @stroke(key), sent)
}

// These modifiers, with Shift and AltGr changed to choose this level.
spec fn with_level(layout: Layout, down: Modifiers, level: Level) -> Modifiers {
  is_phantom = down.alt_right and layout.right_alt == :windows_alt_graph
  Modifiers {
    ..down,
    shift: level.has_shift,
    control_left: down.control_left and not is_phantom,
    alt_right: level.has_alt_graph or (down.alt_right and layout.right_alt == :alt),
  }
}

spec fn Translator.shortcut_stroke(self, layout: Int, chord: Chord) -> Stroke {
  require 0 <= layout < @remote_layouts.size

  there = @remote_layouts[layout]
  down = Modifiers {
    ..modifiers_among(@held),
    control_left: @is_meant_in(there, :control_left),
    alt_left: @is_meant_in(there, :alt_left),
    alt_right: @is_meant_in(there, :alt_right),
    meta: @meant_modifiers().meta,
  }

  Stroke { key: chord.key, modifiers: with_level(there, down, chord.level), locks: @locks, layout }
}

spec fn Translator.fits_shortcut(self, layout: Int, chord: Chord) -> Bool {
  there = @remote_layouts.get(layout) else return false
  not (chord.level.has_alt_graph and there.right_alt == :windows_alt_graph)
    and strokes.is_shortcut(there, @shortcut_stroke(layout, chord))
}

// Whether a chord has the name of a local key's shortcut.
spec fn Translator.has_name_of(self, layout: Int, key: KeyCode, chord: Chord) -> Bool {
  planner = @shortcut_planners.get(layout) else return false
  name = arrival.shortcut_name(@local_end(), @stroke(key))
  arrival.is_named_by_character(chord.key)
    and not chord.is_locked
    and name.size > 0
    and strokes.printed(chord.symbol(planner.layout)) == name
}

proof fn Translator.is_the_shortcut(self, layout: Int, key: KeyCode, chord: Chord) {
  require 0 <= layout < @remote_layouts.size and arrival.is_named_by_character(key)
  require @has_name_of(layout, key, chord) and @fits_shortcut(layout, chord)

  claim is_same_shortcut(
    @local_end(),
    @remote_end(layout),
    @stroke(key),
    @shortcut_stroke(layout, chord),
  )
}

proof fn Translator.has_no_other_shortcut(
  self,
  layout: Int,
  key: KeyCode,
  chords: [Chord],
  sent: Stroke,
) {
  require 0 <= layout < @remote_layouts.size and arrival.is_named_by_character(key)
  require every chord: Chord {
    if @has_name_of(layout, key, chord) { chords.has(chord) }
  }

  require every chord in chords { not @fits_shortcut(layout, chord) }

  claim not is_same_shortcut(@local_end(), @remote_end(layout), @stroke(key), sent)

  chord = Chord {
    key: sent.key,
    level: strokes.chosen_level(@remote_layouts[layout], sent.modifiers),
    is_locked: false,
  }

  prove if is_same_shortcut(@local_end(), @remote_end(layout), @stroke(key), sent) {
    @fits_shortcut(layout, chord)
  }
}
