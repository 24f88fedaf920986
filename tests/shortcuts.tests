// Keys that are pressed with Ctrl, Alt or Meta.

import keybridge { Layout, Translator, parse_layout }
import /samples { french, german, russian, us }
import ./script { play }

fn with_control(take local: Layout, take remote: Layout, script: Str) -> Text {
  var translator = Translator(local, remote)
  expect play(edit translator, "+control_left") == "+control_left"
  play(edit translator, script)
}

test "a shortcut follows its letter" {
  expect with_control(german(), us(), "y") == "z"
  expect with_control(french(), us(), "q +shift_left w") == "a +shift_left z"
}

test "Alt and Meta make shortcuts, as Ctrl does" {
  var translator = Translator(us(), german())
  expect play(edit translator, "+alt_right z -alt_right") == "+alt_left y -alt_left"
  expect play(edit translator, "+meta_right z -meta_right") == "+meta_right y -meta_right"

  var same = Translator(us(), us())
  expect play(edit same, "+alt_right z -alt_right") == "+alt_right z -alt_right"
}

test "Caps Lock doesn't change a shortcut" {
  expect with_control(us(), german(), "caps_lock z minus") == "caps_lock y slash"
}

test "Shift and AltGr are borrowed for a shortcut's symbol, and Ctrl stays down" {
  expect with_control(german(), us(), "+shift_left +digit_7")
    == "+shift_left alt_left -shift_left +slash +shift_left alt_left"
  expect with_control(us(), german(), "+bracket_left") == "+alt_right +digit_8 -alt_right"
}

test "a keyboard with no Latin letters names its shortcuts as a US one does" {
  expect with_control(russian(), french(), "a comma") == "q m"
  expect with_control(french(), russian(), "q") == "a"
  expect with_control(russian(), russian(), "c slash") == "c slash"
}

test "an accent key stands for its character in a shortcut" {
  expect with_control(us(), german(), "+backquote") == "+shift_left +equal -shift_left"
  expect with_control(german(), us(), "+shift_left +equal")
    == "+shift_left alt_left -shift_left +backquote +shift_left alt_left"
}

test "a shortcut that has no key there is reported, and no other is sent" {
  expect with_control(german(), us(), "bracket_left") == "?ü"
  expect with_control(french(), german(), "digit_2") == "?é"
}

test "shortcuts on the keypad, Space and function keys go by position" {
  expect with_control(german(), us(), "num_lock numpad_decimal space f4")
    == "num_lock numpad_decimal space f4"
}

test "a shortcut drops a waiting accent" {
  var translator = Translator(german(), french())
  expect play(edit translator, "equal +alt_left tab -alt_left e") == "+alt_left tab -alt_left e"
}

test "a character's shortcut never arrives as one on Space" {
  remote = parse_layout("KeyA a A\nSpace space _")
  expect with_control(us(), remote, "+shift_left minus") == "+shift_left alt_left ?_"
}
