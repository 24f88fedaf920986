import /samples

test "the chord that borrows least is chosen" {
  german = Planner(samples.german())
  caps = Locks { caps: true }
  expect german.chord(:text("a"), :plain, caps, none)
    == Chord { key: :a, level: :shift, is_locked: true }
  expect german.chord(:text("ß"), :plain, caps, none)
    == Chord { key: :minus, level: :plain, is_locked: false }
  expect german.chord(:text(" "), :shift, Locks {}, none)?.level == :shift
  expect german.chord(:text("é"), :plain, Locks {}, none) is none
}

test "the keypad is used only if it was pressed, or there's no other way" {
  german = Planner(samples.german())
  expect german.chord(:text("*"), :plain, Locks {}, :digit_8)?.key == :bracket_right
  expect german.chord(:text("+"), :plain, Locks {}, :numpad_add)?.key == :numpad_add
  expect Planner(Layout()).chord(:text("7"), :plain, Locks {}, none)?.key == :numpad_7
}
