// A remote machine that repeats keys by itself.

import keybridge { Switch, Translator }
import /samples { german, russian, us }
import ./fixtures { to_us_and_russian }
import ./script { alt_shift, control_shift, meta_space, play, written }

test "with :by_remote, a character's key is up before its modifiers are restored, at each repeat" {
  var translator = Translator(us(), german(), :by_remote)
  slash = "+shift_left digit_7 -shift_left"
  expect play(edit translator, "+slash +slash -slash") == "{slash} {slash}"
  expect play(edit translator, "+control_left +slash") == "+control_left {slash}"
}

test "with :by_remote, a key that goes by position is held, and left to repeat there" {
  var translator = Translator(us(), german(), :by_remote)
  expect play(edit translator, "+backspace +backspace +backspace") == "+backspace"
  expect play(edit translator, "-backspace") == "-backspace"
}

test "Space and the keypad aren't left down, where letting go of a modifier would make them type" {
  var translator = Translator(german(), us(), :by_remote)
  expect play(edit translator, "num_lock +shift_left +numpad_decimal -shift_left +numpad_decimal")
    == "num_lock +shift_left numpad_decimal -shift_left comma"
  expect play(edit translator, "+control_left +space +space -control_left")
    == "+control_left space space -control_left"
}

test "a held arrow is lifted before a switch, where it could repeat and spoil it" {
  var translator = to_us_and_russian(russian(), repeats: :by_remote)
  expect play(edit translator, "+arrow_left") == "+arrow_left"
  expect play(edit translator, "digit_1") == "digit_1"
  expect play(edit translator, "+f") == "-arrow_left {alt_shift} f"
  expect play(edit translator, "-arrow_left") == ""
}

test "a held arrow stays down through a switch where repeats are forwarded" {
  var translator = to_us_and_russian(russian(), repeats: :forwarded)
  expect play(edit translator, "+arrow_left digit_1") == "+arrow_left digit_1"
  expect play(edit translator, "f") == "{alt_shift} f"
  expect play(edit translator, "-arrow_left") == "-arrow_left"
}

test "with :by_remote, any switch lifts every key, and the modifiers last" {
  (switch, tap) = each(
    (Switch.alt_shift, alt_shift),
    (Switch.control_shift, control_shift),
    (Switch.meta_space, meta_space),
  )
  var translator = to_us_and_russian(russian(), switch, :by_remote)
  held = "+shift_right +delete +scroll_lock"
  expect play(edit translator, held) == held
  expect written(translator.type_text("я"))
    == "-delete -scroll_lock -shift_right {tap} z +shift_right"
  expect play(edit translator, "-delete +scroll_lock -scroll_lock -shift_right") == "-shift_right"
}

test "a shortcut lifts a held arrow only if it switches" {
  var translator = Translator.with_layouts(german(), [us(), german()], :alt_shift, :by_remote)
  expect play(edit translator, "+arrow_up +control_left c") == "+arrow_up +control_left c"
  expect play(edit translator, "quote") == "-arrow_up -control_left {alt_shift} +control_left quote"
}

test "an arrow that a switch has lifted is pressed again if it goes on repeating here" {
  var translator = to_us_and_russian(russian(), repeats: :by_remote)
  expect play(edit translator, "+arrow_left") == "+arrow_left"
  expect written(translator.type_text("я")) == "-arrow_left {alt_shift} z"
  expect play(edit translator, "+arrow_left +arrow_left") == "+arrow_left"
  expect play(edit translator, "-arrow_left") == "-arrow_left"
}

test "an arrow is pressed again if its own repeat sends an accent that needs a switch" {
  var translator = Translator.with_layouts(german(), [us(), german()], :alt_shift, :by_remote)
  expect play(edit translator, "+arrow_left equal") == "+arrow_left"
  expect play(edit translator, "+arrow_left") == "-arrow_left {alt_shift} equal equal +arrow_left"
}
