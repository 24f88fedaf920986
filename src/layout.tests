fn typed(layout: Layout, key: KeyCode, locks: Locks) -> List<Symbol?> {
  Level.all.map(level => layout.symbol(key, level, locks))
}

test "Caps Lock exchanges only a small letter and its capital" {
  var layout = Layout(:alt_graph)
  layout.set_key(:quote, [:text("i"), :text("İ"), :text("@")])
  layout.set_key(:minus, [:text("ß"), :text("?"), :text("ę"), :text("Ę")])
  caps = Locks { caps: true }
  expect typed(layout, :quote, Locks {}) == [:text("i"), :text("İ"), :text("@"), none]
  expect typed(layout, :quote, caps) == [:text("İ"), :text("i"), :text("@"), none]
  expect typed(layout, :minus, caps) == [:text("ß"), :text("?"), :text("Ę"), :text("ę")]
}

test "a layout can say what Caps Lock does to a key" {
  var layout = Layout()
  layout.set_locked(:bracket_left, [:text("Ü"), :text("È")])
  layout.set_key(:bracket_left, [:text("ü"), :text("è")])
  expect layout.symbol(:bracket_left, :shift, Locks { num: true }) == :text("è")
  expect layout.symbol(:bracket_left, :shift, Locks { caps: true }) == :text("È")
}

test "the keypad's digits need Num Lock, and no Shift" {
  layout = Layout()
  expect layout.symbol(:numpad_7, :plain, Locks { num: true }) == :text("7")
  expect layout.symbol(:numpad_7, :shift, Locks { num: true }) is none
  expect layout.symbol(:numpad_7, :plain, Locks { caps: true }) is none
  expect layout.symbol(:numpad_add, :shift, Locks {}) == :text("+")
}

test "a keyboard with no AltGr types nothing at its levels" {
  expect Layout().symbol(:space, :alt_graph, Locks {}) is none
  expect Layout(:alt_graph).symbol(:space, :alt_graph, Locks {}) == :text(" ")
}

test "a key that means the same everywhere can't be given symbols" {
  var layout = Layout()
  key: KeyCode = each(:enter, :shift_left, :caps_lock)
  expect layout.set_key(key, [:text("x")]) fails NotATypingKey { .. }
  expect layout.set_locked(key, [:text("x")]) fails NotATypingKey { .. }
}

test "an accent combines with what's listed, and with a space" {
  var layout = Layout()
  layout.set_combination('´', :text("e"), :text("é"))
  expect layout.combine('´', :text("e")) == :text("é")
  expect layout.combine('´', :text("x")) is none
  expect layout.combine('´', :text(" ")) == :text("´")

  layout.set_combination('´', :text(" "), :text("'"))
  expect layout.combine('´', :text(" ")) == :text("'")
}

test "Num Lock doesn't exchange a keypad key's letter with its capital" {
  var layout = Layout()
  layout.set_key(:numpad_add, [:text("a"), :text("A")])
  expect typed(layout, :numpad_add, Locks { num: true }) == typed(layout, :numpad_add, Locks {})
}

test "Caps Lock exchanges several small letters only with all capitals" {
  var layout = Layout()
  layout.set_key(:c, [:text("ch"), :text("CH")])
  layout.set_key(:l, [:text("lj"), :text("Lj")])
  expect layout.symbol(:c, :plain, Locks { caps: true }) == :text("CH")
  expect layout.symbol(:l, :plain, Locks { caps: true }) == :text("lj")
}

type Word = comma | letter | accent | nothing

table symbol_for(word: Word) -> Symbol? {
  :comma   => :text(",")
  :letter  => :text("a")
  :accent  => :accent('^')
  :nothing => none
}

data Description { is_locked: Bool, words: [Word; 4] }

test "under Num Lock, a keypad key goes by how it was last described, in any order" (
  right_alt: RightAlt,
  descriptions: List<Description>,
) {
  for key in KeyCode.all.filter(key => key.kind == :keypad) {
    var layout = Layout(right_alt), said_of_lock: List<Symbol?>? = none
    usual = typed(layout, key, Locks { num: true })
    is_digit = layout.symbol(key, :plain, Locks {}) is none and usual[0] is not none
    for description in descriptions {
      symbols = description.words.map(word => symbol_for(word))
      if description.is_locked {
        layout.set_locked(key, symbols)
        said_of_lock = if right_alt == :alt {
          [symbols[0], symbols[1], none, none]
        } else {
          symbols
        }
      } else {
        layout.set_key(key, symbols)
      }

      unlocked = typed(layout, key, Locks {})
      expect typed(layout, key, Locks { num: true })
        == (said_of_lock else if is_digit and unlocked[0] is none { usual } else { unlocked })
    }
  }
}
