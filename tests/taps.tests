// A tap of Alt or Meta opens a menu, which takes the keys that follow. A tap of Alt+Shift switches
// the layout. Neither happens if another key is pressed before the release, and Ctrl will do. A tap
// of Ctrl+Shift switches the layout too, and for that Alt will do.

import keybridge { Layout, Locks, Translator, parse_layout }
import /samples { german, us }
import ./script { play, written }

test "text that's pasted while Meta is down doesn't go to the Start menu" {
  var translator = Translator(us(), german())
  expect play(edit translator, "+meta_left") == "+meta_left"
  expect written(translator.type_text("ls\n"))
    == "control_left -meta_left l s enter +meta_left control_left"
  expect play(edit translator, "-meta_left") == "-meta_left"
}

test "a shortcut that can't be sent doesn't arrive as a tap of its modifier" {
  var translator = Translator(german(), us())
  expect play(edit translator, "+alt_left bracket_left bracket_left -alt_left e")
    == "+alt_left control_left -alt_left e ?ü ?ü"
}

test "leaving or coming back with Alt down doesn't tap it" {
  var translator = Translator(us(), us())
  expect play(edit translator, "+alt_right") == "+alt_right"
  expect written(translator.lose_focus()) == "control_left -alt_right"
  expect written(translator.gain_focus([:alt_right], Locks {})) == "+alt_right control_left"
  expect play(edit translator, "-alt_right") == "-alt_right"
}

test "a Shift that's lifted for a shortcut doesn't tap Alt+Shift" {
  var translator = Translator(german(), us())
  expect play(edit translator, "+alt_left +shift_left") == "+alt_left +shift_left"
  expect play(edit translator, "+digit_7")
    == "control_left -shift_left +slash +shift_left control_left"
}

test "the user's own taps arrive, even if the key repeats" {
  var translator = Translator(us(), german(), each(:forwarded, :by_remote))
  expect play(edit translator, "+alt_left +alt_left -alt_left meta_right alt_right")
    == "alt_left meta_right alt_left"
  expect play(edit translator, "+alt_left shift_left -alt_left") == "+alt_left shift_left -alt_left"
}

test "Ctrl isn't tapped where there's no tap to prevent" {
  var translator = Translator(us(), german())
  expect play(edit translator, "+alt_left +slash") == "+alt_left +shift_left +digit_7 -shift_left"
  expect written(translator.lose_focus()) == "-digit_7 -alt_left"
  expect written(translator.type_text("@")) == "+alt_right q -alt_right"
}

test "Ctrl isn't tapped for a key that the remote machine repeats, which could make Ctrl+Alt+Delete" {
  var translator = Translator(us(), german(), :by_remote)
  expect play(edit translator, "+delete +alt_left +delete") == "+delete +alt_left"
}

fn holding_control_shift(take local: Layout, take remote: Layout) -> Translator {
  var translator = Translator(local, remote)
  expect play(edit translator, "+control_left +shift_left") == "+control_left +shift_left"
  translator
}

const german_text: Str = embed "../layouts/german.txt"

fn german_windows() -> Layout {
  parse_layout(german_text.replace("\naltgr\n", "\naltgr windows\n")) catch e { panic("{e}") }
}

test "a paste with Ctrl+Shift+V doesn't switch the layout, before the text or after it" {
  var translator = holding_control_shift(us(), us())
  expect written(translator.type_text("ls"))
    == "alt_left -control_left -shift_left l s +control_left +shift_left alt_left"
  expect play(edit translator, "-control_left") == "-control_left"
  expect play(edit translator, "-shift_left") == "-shift_left"
}

test "a Shift that's lifted for a shortcut doesn't tap Ctrl+Shift" {
  var translator = holding_control_shift(german(), us())
  expect play(edit translator, "+digit_7") == "alt_left -shift_left +slash +shift_left alt_left"
}

test "a shortcut that can't be sent doesn't arrive as a tap of Ctrl+Shift" {
  var translator = holding_control_shift(german(), us())
  expect play(edit translator, "+bracket_left") == "alt_left ?Ü"
}

test "Shift and then Windows's AltGr doesn't tap Ctrl+Shift" {
  var translator = Translator(german_windows(), us())
  expect play(edit translator, "+shift_left +control_left") == "+shift_left +control_left"
  expect play(edit translator, "+alt_right") == "alt_left -control_left"
  expect play(edit translator, "-control_left -alt_right -shift_left") == "-shift_left"
}

test "Windows's AltGr doesn't tap Ctrl+Shift if it goes up before its Ctrl" {
  var translator = Translator(german_windows(), us())
  expect play(edit translator, "+control_left +alt_right +shift_left") == "control_left +shift_left"
  expect play(edit translator, "-alt_right") == "+control_left alt_left"
  expect play(edit translator, "-control_left -shift_left") == "-control_left -shift_left"
}

test "leaving or coming back with Ctrl and Shift down doesn't tap them" {
  var translator = holding_control_shift(us(), us())
  expect written(translator.lose_focus()) == "alt_left -control_left -shift_left"
  expect written(translator.gain_focus([:control_left, :shift_left], Locks {}))
    == "+control_left +shift_left alt_left"
}

test "the user's own tap of Ctrl+Shift arrives, and a Shift that's borrowed under Ctrl is no tap" {
  var translator = Translator(us(), german())
  expect play(edit translator, "+control_left shift_left") == "+control_left shift_left"
  expect play(edit translator, "+slash") == "+shift_left +digit_7 -shift_left"
}

test "Alt isn't tapped after a real shortcut, or when Alt or Meta was down too" {
  var translator = holding_control_shift(us(), us())
  other = each("v", "alt_right", "meta_left")
  expect play(edit translator, other) == other
  expect written(translator.lose_focus()) == "-control_left -shift_left"
}

test "Alt isn't tapped before AltGr is lifted, since that's no tap of Ctrl+Shift" {
  local = parse_layout("altgr\nKeyA a b c D")
  var translator = holding_control_shift(local, german())
  expect play(edit translator, "+alt_right +a") == "alt_right +d +alt_right alt_left"
}

test "Alt isn't tapped for a key that the remote machine repeats" {
  var translator = Translator(us(), german(), :by_remote)
  expect play(edit translator, "+delete +control_left +shift_left +delete")
    == "+delete +control_left +shift_left"
}

test "a press after a repeat still spoils a tap, since the remote may not have repeated the key" {
  var translator = Translator(german(), us(), :by_remote)
  (modifier, spoiler) = each(("control_left", "alt_left"), ("alt_left", "control_left"))
  expect play(edit translator, "+shift_left +backspace +{modifier} +backspace")
    == "+shift_left +backspace +{modifier}"
  expect play(edit translator, "bracket_left") == "{spoiler} ?Ü"
}
