// Why ShortcutKeys finds every chord that has a name.

part of shortcut_names

spec fn name_of(layout: Layout, names: ShortcutNames, chord: Chord) -> Symbol? {
  if chord.is_locked or not chord.key.has_character_shortcuts() { return none }
  names.name(layout, chord.key, chord.level)
}

spec fn is_listed(
  layout: Layout,
  names: ShortcutNames,
  chords: Map<Symbol, List<Chord>>,
  chord: Chord,
) -> Bool {
  name = name_of(layout, names, chord) else return true
  chords.get(name) is some(listed) and listed.has(chord)
}
