// On Windows, AltGr is Ctrl+Alt.

import keybridge { Translator, parse_layout }
import /samples { german, us }
import ./fixtures { windows }
import ./script { play }

test "the Ctrl that comes with AltGr doesn't make a shortcut" {
  var translator = Translator(windows(), us())
  expect play(edit translator, "+control_left +alt_right +control_left +alt_right")
    == "control_left"
  expect play(edit translator, "digit_8 w backspace numpad_4") == "bracket_left backspace numpad_4"
  expect play(edit translator, "num_lock numpad_4") == "num_lock"
  expect play(edit translator, "-control_left -alt_right") == ""
}

test "Ctrl+Alt types a key's third symbol, and is a shortcut if there's none" {
  var translator = Translator(windows(), us())
  expect play(edit translator, "+control_left +alt_left w space")
    == "+control_left +alt_left w space"
  expect play(edit translator, "+digit_8")
    == "-control_left -alt_left +bracket_left +control_left +alt_left"
  expect play(edit translator, "+meta_left q") == "+meta_left q"
}

test "Ctrl+Alt is always a shortcut on a layout that isn't Windows's" {
  var translator = Translator(german(), us())
  expect play(edit translator, "+control_left +alt_left q") == "+control_left +alt_left q"
}

test "a shortcut that would type a character on Windows isn't sent" {
  var translator = Translator(us(), windows())
  expect play(edit translator, "+control_left q bracket_left") == "+control_left q ?["
  expect play(edit translator, "+alt_left q w") == "+alt_left w ?q"
}

test "AltGr is only borrowed on Windows, and never for a space, which it would swallow" {
  var translator = Translator(german(), windows())
  expect play(edit translator, "+alt_right +q +space") == "+alt_right +q -alt_right +space"
}

test "AltGr doesn't swallow a real Ctrl on Windows" {
  var translator = Translator(german(), windows())
  expect play(edit translator, "+control_left +alt_right enter -alt_right q")
    == "+control_left enter q"
}

test "a shortcut on Space or the keypad isn't sent if it would type there" {
  remote = parse_layout("altgr windows\nSpace space space U+00A0\nNumpadMultiply * * ×")
  var translator = Translator(us(), remote)
  expect play(edit translator, "+control_left space +alt_left") == "+control_left space +alt_left"
  expect play(edit translator, "numpad_multiply space numpad_add") == "numpad_add ?* ? "
}

test "whether Ctrl+Alt types depends on the locks, as it does for AltGr" {
  layout = parse_layout("altgr windows\nKeyS s S\nlocked KeyS S s $\nKeyM m M µ\nlocked KeyM M m")
  var to_windows = Translator(us(), layout), from_windows = Translator(layout, us())
  start = "caps_lock +control_left +alt_left"
  expect play(edit to_windows, start) == start and play(edit from_windows, start) == start
  expect play(edit to_windows, "s m") == "m ?s"
  expect play(edit from_windows, "m +s")
    == "m -control_left -alt_left +shift_left +digit_4 -shift_left +control_left +alt_left"
}
