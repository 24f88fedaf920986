import ./keys { KeyCode }
import ./layout_text
import /samples

fn in_first(symbols: [Symbol]) -> List<Placed> {
  symbols.map(symbol => Placed { layout: 0, symbol })
}

test "a character is typed directly if it can be, and otherwise with an accent" {
  french = Speller([samples.french()])
  expect french.spell("^ê")
    == Spelling { symbols: in_first([:text("^"), :accent('^'), :text("e")]) }
  expect Speller([samples.german()]).spell("^").symbols == in_first([:accent('^'), :text(" ")])
}

test "what can't be typed is listed, and the rest is kept" {
  spelling = Speller([samples.us()]).spell("äh😀ä")
  expect spelling == Spelling { symbols: in_first([:text("h")]), missing: ['ä', '😀', 'ä'] }
}

test "accents can be chained, even in a circle" {
  greek = layout_text.parse("""
    KeyI ι
    Semicolon dead:´ dead:¨
    accent ´ dead:¨ dead:΅
    accent ΅ ι ΐ  dead:¨ dead:´
    """)

  expect Speller([greek]).spell("ΐ").symbols == in_first([:accent('´'), :accent('¨'), :text("ι")])
}

test "a combination is no use if one of its keys is absent" {
  speller = Speller([layout_text.parse("KeyA a dead:´\naccent ´ e é\naccent ^ a â")])
  expect speller.spell("éâ") == Spelling { missing: ['é', 'â'] }
}

test "keys for several characters are used in a way that loses none" {
  speller = Speller([layout_text.parse("KeyA a text:ab\nKeyB text:bc")])
  expect speller.spell("abc") == Spelling { symbols: in_first([:text("a"), :text("bc")]) }
  expect speller.spell("abab") == Spelling { symbols: in_first([:text("ab"), :text("ab")]) }
}

// Spells a text in layouts that have a key for each of these words. The answer has each symbol
// after the number of its layout, and then each missing character after a question mark.
fn spell_in(layouts: [Str], text: Str, first: Int = 0) -> Text {
  speller = Speller(layouts.map(words => layout_with(words)))
  spelling = speller.spell(text, first)
  typed = spelling.symbols.map(placed => "{placed.layout}{Text.from_chars(placed.symbol.chars())}")
  (typed + spelling.missing.map(char => "?{char}")).join(" ")
}

fn layout_with(words: Str) -> Layout {
  var text = ""
  for at, word in words.words().list() { text.add("{KeyCode.all[at].code} text:{word}\n") }
  layout_text.parse(text)
}

test "a layout is kept until it can't type a character, and then the nearest one ahead is used" {
  layouts: List<Str> = ["a x", "b c x", "c x"]
  expect spell_in(layouts, "xcxax") == "0x 1c 1x 0a 0x"
  expect spell_in(layouts, "xbac", first: 2) == "2x 1b 0a 1c"
}

test "a character that no layout has leaves the layout as it is" {
  expect spell_in(["a", "a b"], "€a€", first: 1) == "1a ?€ ?€"
}

test "an accent and its letter are typed in the same layout" {
  speller = Speller([samples.us(), samples.german()])
  expect speller.spell("é").symbols
    == [Placed { layout: 1, symbol: :accent('´') }, Placed { layout: 1, symbol: :text("e") }]

  halves = ["KeyA dead:´\naccent ´ e é", "KeyE e\naccent ´ e é"]
  expect Speller(halves.map(text => layout_text.parse(text))).spell("é").missing == ['é']
}

test "a long key isn't used if that would take a switch that shorter ones don't" {
  layouts: List<Str> = ["a ab bc", "c d"]
  expect spell_in(layouts, "abc") == "0a 0bc"
  expect spell_in(layouts, "abc€abcd") == "0a 0bc 0a 0bc 1d ?€"
}

test "a layout is left early if that loses less, but not if it loses as much" {
  expect spell_in(["a", "ab"], "ab") == "1ab"
  expect spell_in(["ab", "a", "bc"], "abc") == "1a 2bc"
  expect spell_in(["bc", "ab"], "abc") == "0bc ?a"
  expect spell_in(["ab", "bc"], "abc") == "0ab ?c"
}
