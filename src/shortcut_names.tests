import /samples { french, german, russian, us }

test "a layout with Latin letters keeps its own names, whatever is beside it" {
  expect ShortcutNames(french(), [us(), french(), russian()]) is :own
}

test "a layout with none borrows the US names, less those that a Latin neighbor disputes" {
  alone = ShortcutNames(russian())
  beside_french = ShortcutNames(russian(), [french(), russian()])
  expect alone.name(russian(), :a, :shift) == :text("A")
  expect beside_french.name(russian(), :a, :shift) is none
  expect beside_french.name(russian(), :c, :plain) == :text("c")
}

test "the layout from for_shortcuts types the names that the translator goes by" {
  sample = each(us(), german(), french(), russian())
  names = ShortcutNames(sample)
  typing_names = sample.for_shortcuts()
  for key in KeyCode.all.filter(key => key.has_character_shortcuts()) {
    for level in Level.all {
      expect typing_names.symbol(key, level, Locks {}) == names.name(sample, key, level)
    }
  }
}
