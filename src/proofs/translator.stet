// The terms in which the translator's private steps say what they do, and lemmas about shortcuts.

part of translator

// The state in which a press starts to be sent.
spec fn Translator.is_ready(self) -> Bool {
  @has_focus and @remote.strokes() == [] and @remote.locks == @locks and every key: KeyCode {
    @remote.modifiers.has(key) == (key.kind == :modifier and @is_meant_to_be_down(key))
  }
}

// Whether all that has happened since `before` is typing on behalf of this local key.
spec fn Translator.only_typed(self, before: Translator, pressed: KeyCode?) -> Bool {
  identical(self, Translator { ..before, remote: @remote, accent: @accent })
    and @remote.follows(before.remote, pressed)
    and @remote.keeps_presses(before.remote, pressed)
    and (@leaves_nothing_to_type() or not before.leaves_nothing_to_type())
}

spec fn Translator.is_ready_for_shortcut(self) -> Bool {
  @is_ready() and strokes.has_command(@local_layout, modifiers_among(@held))
}

spec fn Translator.is_shortcut_sent(self, key: KeyCode, sent: [Stroke], missing: [Char]) -> Bool {
  shortcut_arrives(@local_end(), @remote_end(), @stroke(key), @may_repeat(key), sent, missing)
}

// The remote modifiers, with Shift and AltGr changed to choose this level.
spec fn Translator.with_level(self, level: Level) -> Modifiers {
  down = modifiers_among(@remote.modifiers)
  is_phantom = down.alt_right and @remote_layout().right_alt == :windows_alt_graph
  Modifiers {
    ..down,
    shift: level.has_shift,
    control_left: down.control_left and not is_phantom,
    alt_right: level.has_alt_graph or (down.alt_right and @remote_layout().right_alt == :alt),
  }
}

spec fn Translator.shortcut_stroke(self, chord: Chord) -> Stroke {
  Stroke { key: chord.key, modifiers: @with_level(chord.level), locks: @remote.locks }
}

spec fn Translator.fits_shortcut(self, chord: Chord) -> Bool {
  not (chord.level.has_alt_graph and @remote_layout().right_alt == :windows_alt_graph)
    and strokes.is_shortcut(@remote_layout(), @shortcut_stroke(chord))
}

// Whether a chord has the name of a local key's shortcut.
spec fn Translator.has_name_of(self, key: KeyCode, chord: Chord) -> Bool {
  name = arrival.shortcut_name(@local_end(), @stroke(key))
  arrival.is_named_by_character(chord.key)
    and not chord.is_locked
    and name.size > 0
    and strokes.printed(chord.symbol(@shortcut_planners[@remote.layout].layout)) == name
}

proof fn Translator.is_the_shortcut(self, key: KeyCode, chord: Chord) {
  require arrival.is_named_by_character(key) and @has_name_of(key, chord) and @fits_shortcut(chord)

  claim if @is_ready() {
    is_same_shortcut(@local_end(), @remote_end(), @stroke(key), @shortcut_stroke(chord))
  }
}

proof fn Translator.has_no_other_shortcut(self, key: KeyCode, chords: [Chord], sent: Stroke) {
  require arrival.is_named_by_character(key)
  require every chord: Chord {
    if @has_name_of(key, chord) { chords.has(chord) }
  }

  require every chord in chords { not @fits_shortcut(chord) }

  claim if @is_ready() {
    not is_same_shortcut(@local_end(), @remote_end(), @stroke(key), sent)
  }

  chord = Chord {
    key: sent.key,
    level: strokes.chosen_level(@remote_layout(), sent.modifiers),
    is_locked: false,
  }

  prove if @is_ready() and is_same_shortcut(@local_end(), @remote_end(), @stroke(key), sent) {
    @fits_shortcut(chord)
  }
}
