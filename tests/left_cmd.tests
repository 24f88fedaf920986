// A Mac's left Cmd, which is the left Meta, can stand for Ctrl.

import keybridge { Layout, Locks, Switch, Translator, parse_layout }
import /samples { german, us }
import ./fixtures { windows }
import ./script { play, written }

fn from_mac(take local: Layout, take remote: Layout) -> Translator {
  Translator(local, remote, left_meta: :control)
}

fn to_us_and_german(switch: Switch) -> Translator {
  Translator.with_layouts(german(), [us(), german()], switch, left_meta: :control)
}

test "Cmd+Z is Ctrl+Z, but only if that's asked for" {
  var translator = from_mac(us(), german())
  expect play(edit translator, "+meta_left z -meta_left") == "+control_left y -control_left"

  var plain = Translator(us(), german())
  expect play(edit plain, "+meta_left z -meta_left") == "+meta_left y -meta_left"
}

test "Ctrl stays down for as long as Cmd does" {
  var translator = from_mac(us(), german())
  expect play(edit translator, "+meta_left") == "+control_left"
  expect play(edit translator, "+slash") == "+shift_left +digit_7 -shift_left"
  expect play(edit translator, "-slash") == "-digit_7"
  expect play(edit translator, "arrow_left") == "arrow_left"
  expect play(edit translator, "-meta_left") == "-control_left"
  expect play(edit translator, "meta_left") == "control_left"
}

test "a shortcut with Cmd that can't be sent is reported" {
  var translator = from_mac(german(), us())
  expect play(edit translator, "+meta_left") == "+control_left"
  expect play(edit translator, "+bracket_left") == "?ü"
}

test "the right Cmd is still Meta" {
  var translator = from_mac(us(), german())
  expect play(edit translator, "+meta_right e -meta_right") == "+meta_right e -meta_right"
  expect play(edit translator, "+meta_left +meta_right +arrow_right")
    == "+control_left +meta_right +arrow_right"
}

test "a Cmd that's down on gaining the focus is Ctrl, and is lifted for a paste" {
  var translator = from_mac(us(), german())
  expect written(translator.lose_focus()) == ""
  expect written(translator.gain_focus([:meta_left], Locks {})) == "+control_left"
  expect written(translator.type_text("y")) == "-control_left z +control_left"
  expect written(translator.lose_focus()) == "-control_left"
}

test "a switch by Meta+Space is still pressed with Meta" {
  var translator = to_us_and_german(:meta_space)
  expect play(edit translator, "+meta_left") == "+control_left"
  expect play(edit translator, "+bracket_left")
    == "-control_left +meta_left space -meta_left +control_left +bracket_left"
}

test "the user's Space is held back under either Cmd, if Meta+Space is the switch" {
  var translator = to_us_and_german(:meta_space)
  expect play(edit translator, "+meta_left space -meta_left") == "control_left"
  expect play(edit translator, "+meta_right space -meta_right")
    == "+meta_right control_left -meta_right"
  expect play(edit translator, "+control_left space -control_left")
    == "+control_left space -control_left"

  var to_us = Translator.with_layouts(german(), [us()], :meta_space, left_meta: :control)
  expect play(edit to_us, "+meta_left space -meta_left") == "+control_left space -control_left"
}

test "Cmd with a Ctrl key is just Ctrl, until both are up" {
  var translator = from_mac(us(), german())
  (first, second) = each(("meta_left", "control_left"), ("control_left", "meta_left"))
  expect play(edit translator, "+meta_left +control_left z -{first} z") == "+control_left y y"
  expect play(edit translator, "-{second} z") == "-control_left y"
  expect play(edit translator, "+control_right +meta_left z -meta_left -control_right")
    == "+control_right +control_left y -control_left -control_right"
}

test "Cmd+Shift is no tap of Ctrl+Shift, with any switch or none" {
  var translator = if each(false, true) {
    to_us_and_german(each(Switch.all))
  } else {
    from_mac(us(), german())
  }

  expect play(edit translator, "+meta_left shift_left -meta_left")
    == "+control_left +shift_left alt_left -shift_left -control_left"
  expect play(edit translator, "+shift_left meta_left -shift_left")
    == "+shift_left +control_left alt_left -control_left -shift_left"
}

test "the user's own tap of Ctrl+Shift arrives, unless Cmd was down at some point in it" {
  var translator = from_mac(us(), german())
  own = "+control_left shift_left -control_left"
  expect play(edit translator, own) == own
  expect play(edit translator, "+control_left +shift_left") == "+control_left +shift_left"
  expect play(edit translator, "meta_left") == ""
  expect play(edit translator, "-shift_left") == "alt_left -shift_left"
  expect play(edit translator, "-control_left {own}") == "-control_left {own}"
  expect play(edit translator, "+control_left meta_left shift_left -control_left") == own
}

test "a shortcut with Cmd+Shift gains no key to spoil a tap" {
  var translator = from_mac(us(), german())
  expect play(edit translator, "+meta_left +shift_left z -shift_left -meta_left")
    == "+control_left +shift_left y -shift_left -control_left"
}

test "Cmd+Alt isn't sent where Ctrl+Alt would type" {
  var translator = from_mac(us(), windows())
  expect play(edit translator, "+meta_left +alt_left q w") == "+control_left +alt_left w ?q"
}

test "with a local Windows layout, Cmd is never part of AltGr" {
  var translator = from_mac(windows(), us())
  expect play(edit translator, "+meta_left +alt_left q +control_left q -alt_left")
    == "+control_left +alt_left q q -alt_left"
  expect play(edit translator, "+alt_right +q") == "+shift_left +digit_2 -shift_left"
}

test "a Mac's keypad digit goes by its character alone, and by its position under Cmd" {
  mac = parse_layout("Numpad4 4")
  var alone = from_mac(mac, us()), with_cmd = from_mac(mac, us())
  expect play(edit alone, "+numpad_4") == "+digit_4"
  expect play(edit with_cmd, "+meta_left +numpad_4") == "+control_left +numpad_4"
}
