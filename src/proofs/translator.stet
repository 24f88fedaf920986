// Why the translator finds a remote layout's press for a shortcut, if it has one.

part of translator

spec fn Translator.shortcut_stroke(self, layout: Int, chord: Chord) -> Stroke {
  require 0 <= layout < @remote_layouts.size

  there = @remote_layouts[layout]
  down = Modifiers {
    ..modifiers_among(@held),
    control_left: @is_meant_in(there, :control_left),
    alt_left: @is_meant_in(there, :alt_left),
    alt_right: @is_meant_in(there, :alt_right),
    meta: @meant_modifiers().meta,
  }

  Stroke { key: chord.key, modifiers: with_level(there, down, chord.level), locks: @locks, layout }
}

spec fn Translator.fits_shortcut(self, layout: Int, chord: Chord) -> Bool {
  there = @remote_layouts.get(layout) else return false
  not (chord.level.has_alt_graph and there.right_alt == :windows_alt_graph)
    and strokes.is_shortcut(there, @shortcut_stroke(layout, chord))
}

// Whether a chord has the name of a local key's shortcut.
spec fn Translator.has_name_of(self, layout: Int, key: KeyCode, chord: Chord) -> Bool {
  there = @shortcut_keys.get(layout) else return false
  name = arrival.shortcut_name(@local_end(), @stroke(key))
  arrival.is_named_by_character(chord.key)
    and not chord.is_locked
    and name.size > 0
    and strokes.printed(there.names.name(there.layout, chord.key, chord.level)) == name
}

proof fn Translator.is_the_shortcut(self, layout: Int, key: KeyCode, chord: Chord) {
  require 0 <= layout < @remote_layouts.size and arrival.is_named_by_character(key)
  require @has_name_of(layout, key, chord) and @fits_shortcut(layout, chord)

  claim is_same_shortcut(
    @local_end(),
    @remote_end(layout),
    @stroke(key),
    @shortcut_stroke(layout, chord),
  )
}

proof fn Translator.has_no_other_shortcut(
  self,
  layout: Int,
  key: KeyCode,
  chords: [Chord],
  sent: Stroke,
) {
  require 0 <= layout < @remote_layouts.size and arrival.is_named_by_character(key)
  require every chord: Chord {
    if @has_name_of(layout, key, chord) { chords.has(chord) }
  }

  require every chord in chords { not @fits_shortcut(layout, chord) }

  claim not is_same_shortcut(@local_end(), @remote_end(layout), @stroke(key), sent)

  chord = Chord {
    key: sent.key,
    level: strokes.chosen_level(@remote_layouts[layout], sent.modifiers),
    is_locked: false,
  }

  prove if is_same_shortcut(@local_end(), @remote_end(layout), @stroke(key), sent) {
    @fits_shortcut(layout, chord)
  }
}
