// A remote machine that repeats keys by itself.

import keybridge { Translator }
import /samples { german, us }
import ./script { play }

test "a character's key is up before its modifiers are restored, and each repeat taps it" {
  var translator = Translator(us(), german(), :by_remote)
  slash = "+shift_left digit_7 -shift_left"
  expect play(edit translator, "+slash +slash -slash") == "{slash} {slash}"
  expect play(edit translator, "+control_left +slash") == "+control_left {slash}"
}

test "a key that goes by position is held, and left to repeat there" {
  var translator = Translator(us(), german(), :by_remote)
  expect play(edit translator, "+backspace +backspace +backspace") == "+backspace"
  expect play(edit translator, "-backspace") == "-backspace"
}

test "Space and the keypad aren't left down, where letting go of a modifier would make them type" {
  var translator = Translator(german(), us(), :by_remote)
  expect play(edit translator, "num_lock +shift_left +numpad_decimal -shift_left +numpad_decimal")
    == "num_lock +shift_left numpad_decimal -shift_left comma"
  expect play(edit translator, "+control_left +space +space -control_left")
    == "+control_left space space -control_left"
}
