// A paste may have an accent as a separate character, as a Mac's file names do. A character and the
// combining marks that follow it are a letter.

import keybridge { Layout, Translator, parse_layout }
import /samples { french, german, russian, us }
import ./script { play, written }

fn paste(take remote: Layout, text: Str) -> Text {
  var translator = Translator(us(), remote)
  written(translator.type_text(text))
}

test "a letter arrives in its composed form if only that can be typed" {
  expect paste(german(), "Mu\u{308}ller") == "+shift_left m -shift_left bracket_left l l e r"
  expect paste(german(), "Mu\u{308}ller") == paste(german(), "Müller")
  expect paste(german(), "u\u{308}\u{301}") == "equal v"
  expect paste(russian(), "мои\u{306}") == "v j q"
  expect paste(french(), "E\u{301}e\u{302}")
    == "caps_lock digit_2 bracket_left +shift_left e -shift_left caps_lock"
  expect paste(french(), "E\u{301}e\u{302}") == paste(french(), "Éê")
}

test "a letter is composed whatever order its marks are in, and whatever kind they are" {
  remote = parse_layout("KeyA ệ\nKeyB U+0B95\nKeyC U+0BCA")
  expect paste(remote, each("e\u{323}\u{302}", "e\u{302}\u{323}", "ê\u{323}")) == "a"
  expect paste(remote, "\u{b95}\u{bc6}\u{bbe}") == "b c"
}

test "a composed form may still have a mark" {
  expect paste(parse_layout("KeyA ẹ\nKeyB U+0301"), "e\u{301}\u{323}") == "a b"
}

test "a letter that can't be typed in either form loses parts, which are reported as given" {
  expect paste(german(), "u\u{308}q\u{301}") == "bracket_left q ?\u{301}"
  expect paste(us(), "e\u{301}") == "e ?\u{301}"
  expect paste(german(), "a\u{308}\u{301}") == "a ?\u{308} ?\u{301}"
  expect paste(german(), "u\u{308}\u{20dd}") == "u ?\u{308} ?\u{20dd}"
  expect paste(german(), "\u{301}\r\n\u{341}") == "enter ?\u{301} ?\u{341}"
}

test "a letter that can be typed as it's written isn't composed" {
  remote = parse_layout("KeyE e E\nQuote U+0301\nDigit2 é")
  expect paste(remote, "e\u{301}") == "e quote"
  expect paste(remote, "e\u{301}ñ") == "e quote ?ñ"
}

test "no letter is composed in a text that can be typed whole" {
  remote = parse_layout("KeyA text:ae\u{301}\nKeyB é")
  expect paste(remote, "ae\u{301}") == "a"
  expect paste(remote, "ae\u{301}ñ") == "b ?a ?ñ"
}

test "nothing but a letter is rewritten" {
  // These are the angstrom sign, and a Korean syllable in parts, which aren't marks.
  expect paste(parse_layout("KeyA Å 가\nKeyB ü"), "\u{212b}\u{1100}\u{1161}u\u{308}")
    == "b ?\u{212b} ?\u{1100} ?\u{1161}"
  expect paste(parse_layout("KeyA U+0301"), "\u{341}") == "?\u{341}"
  expect paste(parse_layout("KeyE e\nQuote U+0301"), "é") == "?é"
}

test "a letter and its mark aren't joined across two pastes" {
  var translator = Translator(us(), french())
  expect written(translator.type_text("e")) == "e"
  expect written(translator.type_text("\u{301}")) == "?\u{301}"
}

test "a mark isn't joined to a pressed key's letter, or to an accent that was waiting" {
  local = parse_layout("KeyA text:e\u{301}\nKeyB dead:¨\nKeyE e\nQuote U+0301")
  var translator = Translator(local, parse_layout("KeyE e é\nKeyX ¨ ΅"))
  expect play(edit translator, "a e quote b") == "e e ?\u{301} ?\u{301}"
  expect written(translator.type_text("\u{301}")) == "x ?\u{301}"
}

test "an accent that was waiting doesn't change whether a text can be typed whole" {
  remote = parse_layout("KeyA text:ae\u{301}\nKeyB é\nKeyC text:^e\u{301}")
  var translator = Translator(german(), remote)
  expect play(edit translator, "equal") == ""
  expect written(translator.type_text("ae\u{301}")) == "a ?´"
  expect play(edit translator, "backquote") == ""
  expect written(translator.type_text("e\u{301}")) == "c"
}

test "a key for several characters doesn't take a letter away from its accent" {
  // Typing the first key would lose fewer characters.
  remote = parse_layout("KeyA text:abẹ\nKeyB text:ẹ\u{301}")
  expect paste(remote, each("abe\u{323}\u{301}", "abẹ\u{301}")) == "b ?a ?b"
}

test "a composed letter can share a key with what's beside it" {
  expect paste(parse_layout("KeyA text:aé\nKeyB é"), "ae\u{301}") == "a"
}

test "a long paste is composed all through" {
  line = "Mu\u{308}ller q\u{301}\r\n"
  expect paste(german(), line.repeat(20_000)) == paste(german(), "Müller q\u{301}\n".repeat(20_000))
}
