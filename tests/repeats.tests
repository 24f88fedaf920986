// A remote machine that repeats keys by itself.

import keybridge { Translator }
import /samples { german, us }
import ./script { play }

test "a character's key is up before its modifiers are restored, and each repeat taps it" {
  var translator = Translator(us(), german(), :by_remote)
  slash = "+shift_left digit_7 -shift_left"
  expect play(edit translator, "+slash +slash -slash") == "{slash} {slash}"
  expect play(edit translator, "+control_left +slash") == "+control_left {slash}"
}

test "a key that goes by position is held, and left to repeat there" {
  var translator = Translator(us(), german(), :by_remote)
  expect play(edit translator, "+backspace +backspace +backspace") == "+backspace"
  expect play(edit translator, "-backspace") == "-backspace"
}
