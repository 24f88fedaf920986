import ./keys { Locks }

const every_part = """
  # A comment.
  altgr

  KeyQ q Q @
  Backslash # none U+00A0 space
  Equal dead:´ dead:¨
  KeyB text:لا
  locked NumpadDecimal ,
  accent ´ e é  dead:¨ dead:΅
  accent ΅ ι ΐ
  """

test "every part of the format is read" {
  read = parse(every_part)
  expect read.right_alt == :alt_graph
  expect read.symbol(:q, :alt_graph, Locks {}) == :text("@")
  expect read.symbol(:backslash, :plain, Locks {}) == :text("#")
  expect read.symbol(:backslash, :shift, Locks {}) is none
  expect read.symbol(:backslash, :alt_graph, Locks {}) == :text("\u{a0}")
  expect read.symbol(:backslash, :shift_alt_graph, Locks {}) == :text(" ")
  expect read.symbol(:equal, :shift, Locks {}) == :accent('¨')
  expect read.symbol(:b, :plain, Locks {}) == :text("لا")
  expect read.symbol(:numpad_decimal, :plain, Locks { num: true }) == :text(",")
  expect read.combine('´', :accent('¨')) == :accent('΅')
  expect read.combine('΅', :text("ι")) == :text("ΐ")
}

test "a file that was saved on Windows is read" {
  expect parse("\u{feff}KeyA a A\r\nKeyB b B\r\n").symbol(:a, :shift, Locks {}) == :text("A")
}

fn refusal(text: Str) -> Text? {
  _ = parse(text) catch e {
    return "{e}".trim_suffix(" one character, space, U+XXXX, dead:X or text:XY")
  }

  none
}

test refusal {
  ""                      => none
  "\nKeyQQ q"             => "line 2 of the layout: no key is called KeyQQ"
  "Enter x"               => "line 1 of the layout: Enter can't be given symbols"
  "locked Tab x"          => "line 1 of the layout: Tab can't be given symbols"
  "KeyQ spcae"            => "line 1 of the layout: spcae isn't"
  "KeyQ U+D800"           => "line 1 of the layout: U+D800 isn't"
  "KeyQ text:"            => "line 1 of the layout: text: isn't"
  "altgr\nKeyQ a b c d e" => "line 2 of the layout: a key has at most four symbols"
  "KeyQ q Q @"            => "line 1 of the layout: a third or fourth symbol needs an altgr line at the top"
  "KeyQ q\nKeyQ w"        => "line 2 of the layout: this was already given"
  "accent ^ a â a ä"      => "line 1 of the layout: this was already given"
  "accent ^ a â e"        => "line 1 of the layout: a word is missing, or out of place"
  "KeyQ q\naltgr"         => "line 2 of the layout: a word is missing, or out of place"
  "locked"                => "line 1 of the layout: a word is missing, or out of place"
}
