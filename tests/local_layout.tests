// The local layout can be replaced at any time.

import keybridge { Locks, Translator, parse_layout }
import /samples { french, german, us }
import ./script { play, written }

test "a new local layout leaves keys down, and drops a waiting accent" {
  var translator = Translator(german(), us())
  expect play(edit translator, "+y equal") == "+z"
  expect written(translator.set_local_layout(us())) == ""
  expect play(edit translator, "-y e") == "-z e"
}

test "later presses, repeats and shortcuts go by the new layout" {
  var translator = Translator(us(), us())
  expect play(edit translator, "+q") == "+q"
  expect written(translator.set_local_layout(french())) == ""
  expect play(edit translator, "+q -q w +control_left w") == "-q a z +control_left z"
}

test "an Alt that becomes AltGr is lifted without a tap" {
  var translator = Translator(us(), us())
  expect play(edit translator, "+alt_right") == "+alt_right"
  expect written(translator.set_local_layout(german())) == "control_left -alt_right"
  expect play(edit translator, "-alt_right") == ""
}

test "an AltGr that becomes Alt is pressed, and letting go of it is no tap" {
  var translator = Translator(german(), german())
  expect play(edit translator, "+alt_right") == "+alt_right"
  expect written(translator.set_local_layout(us())) == "-alt_right +alt_left control_left"
  expect play(edit translator, "-alt_right") == "-alt_left"
}

test "a Ctrl that becomes part of Windows's AltGr is lifted without a tap of Ctrl+Shift" {
  var translator = Translator(german(), us())
  expect play(edit translator, "+alt_right +control_left +shift_left")
    == "+control_left +shift_left"
  expect written(translator.set_local_layout(parse_layout("altgr windows")))
    == "alt_left -control_left"
}

test "the user's tap goes on through a new local layout that changes no modifier" {
  var translator = Translator(us(), us())
  expect play(edit translator, "+alt_left +shift_left") == "+alt_left +shift_left"
  expect written(translator.set_local_layout(german())) == ""
  expect play(edit translator, "-shift_left -alt_left") == "-shift_left -alt_left"
}

test "the layout can change without the focus, and doesn't bring it back" {
  var translator = Translator(us(), us())
  expect written(translator.lose_focus()) == ""
  expect written(translator.set_local_layout(german())) == ""
  expect play(edit translator, "y") == ""
  expect written(translator.gain_focus([], Locks {})) == ""
  expect play(edit translator, "y") == "z"
}
