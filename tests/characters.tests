// Keys that go by the character that they type.

import keybridge { Layout, Locks, Translator, parse_layout }
import /samples { french, german, us }
import ./script { play, written }

test "a letter goes to the key that types it" {
  var translator = Translator(german(), us())
  expect play(edit translator, "y +shift_right z -shift_right") == "z +shift_right y -shift_right"
}

test "modifiers are borrowed for one press, and restored at once" {
  var translator = Translator(us(), german())
  expect play(edit translator, "+shift_right") == "+shift_right"
  expect play(edit translator, "+digit_2") == "-shift_right +alt_right +q -alt_right +shift_right"
  expect play(edit translator, "-shift_right -digit_2") == "-shift_right -q"
  expect play(edit translator, "slash") == "+shift_left +digit_7 -shift_left -digit_7"
}

test "each repeat borrows again, and follows a change of Shift" {
  var translator = Translator(us(), french())
  expect play(edit translator, "+digit_1 +digit_1")
    == "+shift_left +digit_1 -shift_left +shift_left +digit_1 -shift_left"
  expect play(edit translator, "+shift_left +digit_1 -digit_1")
    == "shift_left -digit_1 +slash +shift_left -slash"
}

test "two keys that choose the same remote key both type" {
  var translator = Translator(us(), german())
  expect play(edit translator, "+digit_7 +slash")
    == "+digit_7 +shift_left -digit_7 +digit_7 -shift_left"
  expect play(edit translator, "-digit_7") == ""
  expect play(edit translator, "-slash") == "-digit_7"
}

test "a character that the remote layout lacks is reported, and nothing is sent" {
  var translator = Translator(german(), us())
  expect play(edit translator, "semicolon +alt_right e -alt_right") == "?ö ?€"
}

test "a key that types nothing here types nothing there" {
  var translator = Translator(us(), german())
  expect play(edit translator, "intl_backslash") == ""
}

test "a remote accent key is used for a letter that has no key" {
  var translator = Translator(french(), german())
  expect play(edit translator, "+digit_2") == "equal +e"
  expect play(edit translator, "+digit_2 -digit_2") == "-e equal e"
}

test "Caps Lock is borrowed if there's no other way" {
  var translator = Translator(us(), french())
  expect written(translator.type_text("ÉÇé")) == "caps_lock digit_2 digit_9 caps_lock digit_2"
  expect written(translator.type_text("À")) == "caps_lock digit_0 caps_lock"
}

test "Caps Lock is let go before a letter is typed" {
  var translator = Translator(us(), french())
  expect play(edit translator, "+caps_lock a -caps_lock") == "caps_lock q"
}

test "the keypad stays the keypad, unless it would type something else" {
  var translator = Translator(german(), us())
  expect play(edit translator, "numpad_decimal numpad_add") == "numpad_decimal numpad_add"
  expect play(edit translator, "num_lock numpad_4 numpad_decimal") == "num_lock numpad_4 comma"
}

test "a keypad key that moves the cursor never arrives as a digit" {
  var translator = Translator(us(), parse_layout("Numpad4 4\nNumpad5 5"))
  expect play(edit translator, "numpad_4 numpad_5") == "arrow_left"
}

test "text is typed without the modifiers that the user holds" {
  var translator = Translator(us(), german())
  _ = translator.gain_focus([:control_left], Locks {})
  expect written(translator.type_text("Zy\r\n\tñ"))
    == "-control_left +shift_left y -shift_left z enter tab +control_left ?ñ"
}

test "each keypad key has the stand-in that's printed on it" {
  names = "0123456789".char_list().map(digit => "{digit}")
  always_types = names.map(name => "Numpad{name} {name}").join("\n") + "\nNumpadDecimal ."
  var translator = Translator(us(), parse_layout(always_types))
  expect play(edit translator, names.map(name => "numpad_{name}").join(" ") + " numpad_decimal")
    == "insert end arrow_down page_down arrow_left arrow_right home arrow_up page_up delete"
}

test "a long paste arrives whole" {
  var translator = Translator(us(), german())
  line = "Zé@ñ\r\n"
  once = translator.type_text(line)
  expect written(once) == "+shift_left y -shift_left equal e +alt_right q -alt_right enter ?ñ"

  all = translator.type_text(line.repeat(20_000))
  expect all.events == List.filled(20_000, once.events).flat_map(events => events)
  expect all.missing == List.filled(20_000, 'ñ')
}

test "Num Lock is let go before a keypad key moves the cursor, or Linux would type its digit" {
  var translator = Translator(us(), german())
  expect play(edit translator, "num_lock +num_lock") == "num_lock +num_lock"
  expect play(edit translator, "numpad_4 -num_lock") == "-num_lock numpad_4"
}

test "a keypad key that would type once Num Lock is off isn't sent while that key is still down" {
  var translator = Translator(us(), parse_layout("Numpad5 5 a"))
  expect play(edit translator, "num_lock +num_lock +shift_left numpad_5")
    == "num_lock +num_lock +shift_left"
}

test "the keypad still works while AltGr is down, as it is after typing a brace" {
  var translator = Translator(german(), german())
  expect play(edit translator, "+alt_right digit_0 numpad_4 numpad_decimal")
    == "+alt_right digit_0 numpad_4 numpad_decimal"
  expect play(edit translator, "num_lock numpad_4 numpad_decimal")
    == "num_lock numpad_4 numpad_decimal"
}

test "a keypad key gets a stand-in under AltGr if it would type there, or do nothing" {
  var translator = Translator(german(), parse_layout("altgr\nNumpad4 none none ←\nNumpad6 6"))
  expect play(edit translator, "+alt_right numpad_4 numpad_6 numpad_8")
    == "+alt_right arrow_left arrow_right numpad_8"
}

const mac_keypad = "Period . :\nComma , ;\nNumpad4 4\nNumpadDecimal ,"

fn decimal_under_num_lock(take local: Layout, take remote: Layout) -> Text {
  var translator = Translator(local, remote)
  expect written(translator.gain_focus([], Locks { num: true }, Locks { num: true })) == ""
  play(edit translator, "+numpad_decimal")
}

test "a Mac's keypad types the same under Num Lock, at either end" {
  expect decimal_under_num_lock(us(), parse_layout(mac_keypad)) == "+period"
  expect decimal_under_num_lock(parse_layout(mac_keypad), us()) == "+comma"
}

test "a locked line overrules a Mac's keypad under Num Lock, wherever it is in the text" {
  locked = "locked NumpadDecimal ."
  remote = parse_layout(each("{locked}\n{mac_keypad}", "{mac_keypad}\n{locked}"))
  expect decimal_under_num_lock(us(), remote) == "+numpad_decimal"
}

test "a pasted LF is Enter even after a character that's left out, and a lone CR is reported" {
  var first = Translator(us(), german()), second = Translator(us(), german())
  expect written(first.type_text("zя\n")) == "y enter ?я"
  expect written(second.type_text("z\rz")) == "y y ?\r"
}

test "the user's Shift is lifted for a character that has none there, and pressed again" {
  var translator = Translator(french(), us())
  expect play(edit translator, "+shift_left") == "+shift_left"
  expect play(edit translator, "+digit_1") == "-shift_left +digit_1 +shift_left"
  expect play(edit translator, "-digit_1 -shift_left") == "-digit_1 -shift_left"
}

test "a symbol that a sample leaves out sends nothing, and isn't reported" {
  var translator = Translator(german(), german())
  expect play(edit translator, "+alt_right") == "+alt_right"
  expect play(edit translator, "slash") == ""
  expect play(edit translator, "-alt_right") == "-alt_right"
}
