// A tap of Alt or Meta opens a menu, which takes the keys that follow. A tap of Alt+Shift switches
// the layout. Neither happens if another key is pressed before the release, and Ctrl will do.

import keybridge { Locks, Translator }
import /samples { german, us }
import ./script { play, written }

test "text that's pasted while Meta is down doesn't go to the Start menu" {
  var translator = Translator(us(), german())
  expect play(edit translator, "+meta_left") == "+meta_left"
  expect written(translator.type_text("ls\n"))
    == "control_left -meta_left l s enter +meta_left control_left"
  expect play(edit translator, "-meta_left") == "-meta_left"
}

test "a shortcut that can't be sent doesn't arrive as a tap of its modifier" {
  var translator = Translator(german(), us())
  expect play(edit translator, "+alt_left bracket_left bracket_left -alt_left e")
    == "+alt_left control_left -alt_left e ?ü ?ü"
}

test "leaving or coming back with Alt down doesn't tap it" {
  var translator = Translator(us(), us())
  expect play(edit translator, "+alt_right") == "+alt_right"
  expect written(translator.lose_focus()) == "control_left -alt_right"
  expect written(translator.gain_focus([:alt_right], Locks {})) == "+alt_right control_left"
  expect play(edit translator, "-alt_right") == "-alt_right"
}

test "a Shift that's lifted for a shortcut doesn't tap Alt+Shift" {
  var translator = Translator(german(), us())
  expect play(edit translator, "+alt_left +shift_left") == "+alt_left +shift_left"
  expect play(edit translator, "+digit_7")
    == "control_left -shift_left +slash +shift_left control_left"
}

test "the user's own taps arrive, even if the key repeats" {
  var translator = Translator(us(), german(), each(:forwarded, :by_remote))
  expect play(edit translator, "+alt_left +alt_left -alt_left meta_right alt_right")
    == "alt_left meta_right alt_left"
  expect play(edit translator, "+alt_left shift_left -alt_left") == "+alt_left shift_left -alt_left"
}

test "Ctrl isn't tapped where there's no tap to prevent" {
  var translator = Translator(us(), german())
  expect play(edit translator, "+alt_left +slash") == "+alt_left +shift_left +digit_7 -shift_left"
  expect written(translator.lose_focus()) == "-digit_7 -alt_left"
  expect written(translator.type_text("@")) == "+alt_right q -alt_right"
}

test "Ctrl isn't tapped for a key that the remote machine repeats, which could make Ctrl+Alt+Delete" {
  var translator = Translator(us(), german(), :by_remote)
  expect play(edit translator, "+delete +alt_left +delete") == "+delete +alt_left"
}
