// Accent keys on the local keyboard. On a German one, `equal` is ´ and `backquote` is ^.

import keybridge { Locks, Translator, parse_layout }
import /samples { french, german, us }
import ./script { play, written }

test "an accent sends nothing until its letter, which may have a key of its own there" {
  var translator = Translator(german(), french())
  expect play(edit translator, "equal") == ""
  expect play(edit translator, "+e") == "+digit_2"
  expect play(edit translator, "-e e") == "-digit_2 e"
}

test "an accent waits through Shift and Caps Lock, and goes to the remote accent key" {
  var translator = Translator(german(), french())
  expect play(edit translator, "backquote +shift_left o -shift_left")
    == "shift_left bracket_left +shift_left o -shift_left"
  expect play(edit translator, "backquote caps_lock o") == "caps_lock bracket_left o"
}

test "an accented letter that's missing doesn't arrive bare" {
  var translator = Translator(german(), us())
  expect play(edit translator, "equal e e") == "e ?é"
}

test "an accent that doesn't combine is typed alone" {
  var translator = Translator(german(), us())
  caret = "+shift_left digit_6 -shift_left"
  held_caret = "+shift_left +digit_6 -shift_left -digit_6"
  expect play(edit translator, "backquote space") == held_caret
  expect play(edit translator, "backquote x") == "{caret} x"
  expect play(edit translator, "backquote enter") == "{caret} enter"
  expect play(edit translator, "backquote numpad_4") == "{caret} numpad_4"
  expect play(edit translator, "backquote equal") == held_caret
  expect written(translator.type_text("e")) == "e ?´"
}

test "Backspace and Escape take back only the accent" {
  var translator = Translator(german(), us())
  expect play(edit translator, "equal backspace e backspace") == "e backspace"
  expect play(edit translator, "equal escape e") == "e"
}

test "a change of focus drops the accent" {
  var translator = Translator(german(), french())
  _ = play(edit translator, "equal")
  expect written(translator.lose_focus()) == ""
  _ = translator.gain_focus([], Locks {})
  expect play(edit translator, "e") == "e"
}

test "local accents can be chained" {
  greek = parse_layout("KeyI ι\nKeyA dead:´\nKeyB dead:¨\naccent ´ dead:¨ dead:΅\naccent ΅ ι ΐ")
  var translator = Translator(greek, parse_layout("KeyX ΐ"))
  expect play(edit translator, "a b i") == "x"
}

test "Enter and Tab are never pressed to finish an accent, since they'd act as themselves" {
  remote = parse_layout("KeyA dead:´\naccent ´ U+000A x  U+0009 y")
  var translator = Translator(us(), remote)
  expect play(edit translator, "x y") == "?x ?y"
}

test "the German sample makes ć and ², as Linux does" {
  var translator = Translator(german(), german())
  expect play(edit translator, "equal +c") == "equal +c"
  expect play(edit translator, "-c") == "-c"
  expect play(edit translator, "backquote +digit_2") == "+alt_right +digit_2 -alt_right"

  var to_us = Translator(german(), us())
  expect play(edit to_us, "equal c") == "?ć"
}

test "a paste uses the samples' accent pairs, but doesn't make or use one where it needn't" {
  var to_french = Translator(us(), french()), to_german = Translator(us(), german())
  expect written(to_french.type_text("ŵ")) == "bracket_left z"
  expect written(to_german.type_text("Petrović")) == "+shift_left p -shift_left e t r o v i equal c"
  expect written(to_german.type_text("^2")) == "backquote space digit_2"
  expect written(to_german.type_text("²³")) == "+alt_right digit_2 digit_3 -alt_right"
  expect written(to_french.type_text("²")) == "backquote"
}

test "an accent pair may make a letter and a separate mark, and the bare letter keeps its key" {
  var translator = Translator(german(), german())
  expect play(edit translator, "equal j j") == "equal j j"
  expect written(translator.type_text("jj\u{301}m")) == "j equal j m"
}

test "a character that an accent makes in the layout that's on needs no switch to its own key" {
  var translator = Translator.with_layouts(us(), [french(), german()], :meta_space)
  expect written(translator.type_text("³")) == "bracket_left +shift_left digit_3 -shift_left"
}

test "of two different accents before a letter, the first is typed alone" {
  var translator = Translator(german(), german())
  expect play(edit translator, "backquote") == ""
  expect play(edit translator, "equal") == "backquote space"
  expect play(edit translator, "e") == "equal e"
}
