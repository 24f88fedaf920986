import ./layout_text
import /samples

test "a character is typed directly if it can be, and otherwise with an accent" {
  french = Planner(samples.french())
  expect french.spell("^ê") == Spelling { symbols: [:text("^"), :accent('^'), :text("e")] }
  expect Planner(samples.german()).spell("^").symbols == [:accent('^'), :text(" ")]
}

test "what can't be typed is listed, and the rest is kept" {
  spelling = Planner(samples.us()).spell("äh😀ä")
  expect spelling == Spelling { symbols: [:text("h")], missing: ['ä', '😀', 'ä'] }
}

test "accents can be chained, even in a circle" {
  greek = layout_text.parse("""
    KeyI ι
    Semicolon dead:´ dead:¨
    accent ´ dead:¨ dead:΅
    accent ΅ ι ΐ  dead:¨ dead:´
    """)

  expect Planner(greek).spell("ΐ").symbols == [:accent('´'), :accent('¨'), :text("ι")]
}

test "a combination is no use if one of its keys is absent" {
  planner = Planner(layout_text.parse("KeyA a dead:´\naccent ´ e é\naccent ^ a â"))
  expect planner.spell("éâ") == Spelling { missing: ['é', 'â'] }
}

test "keys for several characters are used in a way that loses none" {
  planner = Planner(layout_text.parse("KeyA a text:ab\nKeyB text:bc"))
  expect planner.spell("abc") == Spelling { symbols: [:text("a"), :text("bc")] }
  expect planner.spell("abab") == Spelling { symbols: [:text("ab"), :text("ab")] }
}

test "the chord that borrows least is chosen" {
  german = Planner(samples.german())
  caps = Locks { caps: true }
  expect german.chord(:text("a"), :plain, caps, none)
    == Chord { key: :a, level: :shift, is_locked: true }
  expect german.chord(:text("ß"), :plain, caps, none)
    == Chord { key: :minus, level: :plain, is_locked: false }
  expect german.chord(:text(" "), :shift, Locks {}, none)?.level == :shift
  expect german.chord(:text("é"), :plain, Locks {}, none) is none
}

test "the keypad is used only if it was pressed, or there's no other way" {
  german = Planner(samples.german())
  expect german.chord(:text("*"), :plain, Locks {}, :digit_8)?.key == :bracket_right
  expect german.chord(:text("+"), :plain, Locks {}, :numpad_add)?.key == :numpad_add
  expect Planner(Layout()).chord(:text("7"), :plain, Locks {}, none)?.key == :numpad_7
}
