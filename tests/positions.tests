// Keys that go by position, and changes of focus.

import keybridge { Locks, Translator }
import /samples { german, us }
import ./script { play, written }

test "function keys and modifiers go by position" {
  var translator = Translator(german(), us())
  expect play(edit translator, "+shift_right +arrow_left +arrow_left -shift_right -arrow_left f5")
    == "+shift_right +arrow_left +arrow_left -shift_right -arrow_left f5"
}

test "a release with no press sends nothing" {
  var translator = Translator(german(), us())
  expect play(edit translator, "-enter -shift_left -caps_lock") == ""
}

test "AltGr never arrives as Alt" {
  var to_us = Translator(german(), us()), to_german = Translator(german(), german())
  expect play(edit to_us, "+alt_right enter -alt_right") == "enter"
  expect play(edit to_german, "+alt_right enter -alt_right") == "+alt_right enter -alt_right"
}

test "Alt never arrives as AltGr, and stays down while either Alt key is" {
  var translator = Translator(us(), german())
  expect play(edit translator, "+alt_right +alt_left -alt_right tab") == "+alt_left tab"
  expect play(edit translator, "-alt_left") == "-alt_left"
}

test "a lock key that's held toggles once" {
  var translator = Translator(us(), german())
  expect play(edit translator, "+caps_lock +caps_lock -caps_lock") == "caps_lock"
  expect written(translator.gain_focus([], Locks { caps: true })) == ""
}

test "losing the focus releases everything, and later events are ignored" {
  var translator = Translator(us(), german())
  expect play(edit translator, "+alt_left +tab") == "+alt_left +tab"
  expect written(translator.lose_focus()) == "-tab -alt_left"
  expect play(edit translator, "-tab +enter +shift_left caps_lock -alt_left") == ""
}

test "gaining the focus toggles the locks that differ, and then presses the modifiers" {
  var translator = Translator(us(), german())
  _ = translator.lose_focus()
  output = translator.gain_focus([:shift_left, :tab], Locks { caps: true }, Locks { num: true })
  expect written(output) == "caps_lock num_lock +shift_left"
  expect play(edit translator, "-tab -shift_left") == "-shift_left"
}

test "remote locks that aren't reported are as they were left" {
  var translator = Translator(us(), german())
  expect play(edit translator, "num_lock scroll_lock") == "num_lock scroll_lock"
  _ = translator.lose_focus()
  expect written(translator.gain_focus([], Locks { num: true })) == "scroll_lock"
}

test "gaining the focus makes up for a loss that wasn't reported" {
  var translator = Translator(us(), german())
  _ = play(edit translator, "+control_left +enter")
  expect written(translator.gain_focus([], Locks {})) == "-enter -control_left"
}

test "a paste is typed without the focus, and doesn't bring it back" {
  var translator = Translator(us(), german())
  expect written(translator.lose_focus()) == ""
  expect written(translator.type_text("z")) == "y"
  expect play(edit translator, "z") == ""
}
