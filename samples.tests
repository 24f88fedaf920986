import unicode
import ./src/keys { KeyCode, Locks }
import ./src/layout { Level, Symbol }

test "the samples differ where the keyboards do" {
  typed =
    [us(), german(), french(), russian()].map(sample => sample.symbol(:semicolon, :plain, Locks {}))
  expect typed == [:text(";"), :text("ö"), :text("m"), :text("ж")]
}

test "the US sample agrees with the table of keys" {
  sample = us()
  for key in KeyCode.all.filter(key => not key.qwerty.is_empty()) {
    expect sample.symbol(key, :plain, Locks {}) == :text(key.qwerty[..1])
    expect sample.symbol(key, :shift, Locks {}) == :text(key.qwerty[1..])
  }
}

table mark_of(accent: Char) -> Str? {
  '`'  => "\u{300}"
  '´'  => "\u{301}"
  '^'  => "\u{302}"
  '¨'  => "\u{308}"
  else => none
}

// On the samples' keys, Linux composes an accent with a character just as Unicode does, apart from
// these. Each has the accent, the character and what they make, as libxkbcommon 1.5 gives it.
const other_pairs = """
  ^0⁰ ^1¹ ^2² ^3³ ^4⁴ ^5⁵ ^6⁶ ^7⁷ ^8⁸ ^9⁹ ^+⁺ ^-⁻ ^=⁼ ^(⁽ ^)⁾ ^.·
  ^éế ^ÉẾ ^èề ^ÈỀ ^àầ ^ÀẦ
  ´vǘ ´VǗ ´jj\u{301} ´JJ\u{301}
  `vǜ `VǛ `mm\u{300} `MM\u{300}
  ¨ùǜ ¨ÙǛ ¨'\u{344}
  """

fn made_on_linux(accent: Char, next: Str) -> Text? {
  if next == " " {
    return if accent == '´' { "'" } else if accent == '¨' { "\"" } else { "{accent}" }
  }

  for pair in other_pairs.words() {
    if pair.strip_prefix("{accent}{next}") is some(made) { return made }
  }

  composed = unicode.nfc(next + (mark_of(accent) else panic("{accent} has no mark")))
  if composed.char_count() == 1 { composed } else { none }
}

test "each accent key makes what Linux does of each character on the keys, and nothing else" {
  sample = each(german(), french())
  var symbols = Set<Symbol>()
  for key in KeyCode.all {
    for locks in [Locks {}, Locks { caps: true, num: true }] {
      symbols.extend(Level.all.filter_map(level => sample.symbol(key, level, locks)))
    }
  }

  for first in symbols {
    :accent(accent) = first else continue
    for next in symbols {
      :text(text) = next else continue
      expect sample.combine(accent, next)
        == made_on_linux(accent, text).map(made => Symbol.text(made))
    }
  }
}
