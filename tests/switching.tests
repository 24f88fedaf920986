// A remote machine with several layouts, and a switch that moves it on to the next.

import keybridge { Locks, NoLayouts, Switch, Translator, UnknownLayout, parse_layout }
import /samples { french, german, russian, us }
import ./fixtures { to_us_and_russian }
import ./script { alt_shift, control_shift, meta_space, play, written }

test "an empty list of layouts is refused" {
  expect Translator.with_layouts(us(), [], each(Switch.all)) fails NoLayouts {}
}

test "a key switches only if the layout that's on can't type it" {
  var translator = to_us_and_russian(us())
  expect play(edit translator, "a") == "a" and translator.active_layout() == 0
  expect written(translator.set_local_layout(russian())) == ""
  expect play(edit translator, "+f") == "{alt_shift} +f"
  expect play(edit translator, "-f") == "-f"
  expect play(edit translator, "d digit_1 enter") == "d digit_1 enter"
  expect translator.active_layout() == 1
}

test "a paste switches on reaching a character that needs it" {
  var translator = to_us_and_russian(us())
  expect written(translator.type_text("ls Отчёт.txt"))
    == "l s space {alt_shift} +shift_left j -shift_left n x backquote n slash {alt_shift} t x t"
  expect written(translator.type_text("€")) == "?€"
  expect written(translator.type_text("и\u{306}")) == "{alt_shift} q"
}

test "each switch moves to the next layout, and from the last to the first" {
  var translator = Translator.with_layouts(us(), [us(), russian(), german()], :control_shift)
  twice = "{control_shift} {control_shift}"
  expect written(translator.type_text("aéя")) == "a {twice} equal e {twice} z"
  expect translator.active_layout() == 1
}

test "a long paste can switch at every character" {
  var translator = to_us_and_russian(us())
  expect written(translator.type_text("яa".repeat(50_000)))
    == List.filled(50_000, "{alt_shift} z {alt_shift} a").join(" ")
}

test "the user's own Shift is lifted for a switch, and then pressed again" {
  var translator = to_us_and_russian(russian())
  shift = each("shift_left", "shift_right")
  expect play(edit translator, "+{shift}") == "+{shift}"
  expect play(edit translator, "+f") == "-{shift} {alt_shift} +{shift} +f"
  expect play(edit translator, "-f -{shift}") == "-f -{shift}"
}

test "AltGr is passed on once a layout that has it is on" {
  var translator = Translator.with_layouts(german(), [us(), german()], :meta_space)
  expect play(edit translator, "+alt_right") == ""
  expect play(edit translator, "+e") == "{meta_space} +alt_right +e"
  expect play(edit translator, "-e") == "-e"
  expect play(edit translator, "-alt_right") == "-alt_right"
}

test "a right Alt is the left one before and after a switch to AltGr, and is never tapped" {
  var translator = Translator.with_layouts(us(), [us(), german()], :alt_shift)
  expect play(edit translator, "+alt_right") == "+alt_left"
  expect written(translator.type_text("ü"))
    == "control_left -alt_left {alt_shift} bracket_left +alt_left control_left"
  expect play(edit translator, "-alt_right") == "-alt_left"
}

test "beside German, Russian gets the right Alt as the left one, since Linux keeps it for AltGr" {
  var translator = Translator.with_layouts(us(), [german(), russian()], :meta_space)
  expect written(translator.type_text("я")) == "{meta_space} z"
  expect play(edit translator, "+alt_right f f4 -alt_right") == "+alt_left f f4 -alt_left"
}

test "the right Alt is sent as the left one if any layout in the list has AltGr, and only then" {
  var translator = Translator.with_layouts(us(), [us(), german()], :meta_space)
  expect play(edit translator, "+alt_right f -alt_right") == "+alt_left f -alt_left"

  var without = to_us_and_russian(us(), :meta_space)
  expect play(edit without, "+alt_right f -alt_right") == "+alt_right f -alt_right"
}

test "a borrowed lock is put back after a switch" {
  var translator = Translator.with_layouts(us(), [french(), russian()], :alt_shift)
  expect written(translator.type_text("ÉЯ")) == "caps_lock digit_2 {alt_shift} z caps_lock"
}

test "an accent that was waiting before Enter is text" {
  var translator = Translator.with_layouts(german(), [us(), german()], :alt_shift)
  expect play(edit translator, "equal") == ""
  expect play(edit translator, "enter") == "{alt_shift} equal equal enter"
}

test "a key stays down through a switch, but Space is lifted for Meta+Space" {
  var translator = to_us_and_russian(russian(), :meta_space)
  expect play(edit translator, "+arrow_up +space") == "+arrow_up +space"
  expect play(edit translator, "f") == "-space {meta_space} f"
  expect play(edit translator, "-space -arrow_up") == "-arrow_up"
}

test "a keypad key that moves the cursor causes no switch" {
  remote = parse_layout("Numpad4 4\nNumpad5 5")
  var translator = Translator.with_layouts(us(), [remote, us()], :alt_shift)
  expect play(edit translator, "numpad_4 numpad_5") == "arrow_left"
}

test "a letter is left as it's written if the layouts can type that between them" {
  var translator =
    Translator.with_layouts(us(), [german(), parse_layout("KeyA U+0308")], :alt_shift)
  expect written(translator.type_text("u\u{308}")) == "u {alt_shift} a"
}

test "a shortcut is sent in the layout that's on, if it can be" {
  var translator = to_us_and_russian(russian())
  expect play(edit translator, "f +control_left") == "{alt_shift} f +control_left"
  expect play(edit translator, "+c") == "+c" and translator.active_layout() == 1
}

test "a shortcut that the layout that's on can't send switches to the nearest one that can" {
  var translator = Translator.with_layouts(german(), [us(), german()], :meta_space)
  expect play(edit translator, "+control_left") == "+control_left"
  expect play(edit translator, "+bracket_left")
    == "-control_left {meta_space} +control_left +bracket_left"

  var further = Translator.with_layouts(german(), [us(), russian(), german(), german()], :alt_shift)
  expect play(edit further, "+alt_right +meta_left -alt_right") == "+meta_left"
  expect play(edit further, "quote")
    == "control_left -meta_left {alt_shift} {alt_shift} +meta_left quote"
}

test "beside French, Russian doesn't send Ctrl+A, which Linux would take for Ctrl+Q" {
  var translator = Translator.with_layouts(us(), [french(), russian()], :meta_space)
  expect written(translator.type_text("я")) == "{meta_space} z"
  expect play(edit translator, "+control_left c digit_1") == "+control_left c digit_1"
  expect play(edit translator, "+a") == "-control_left {meta_space} +control_left +q"
  expect translator.active_layout() == 0
}

test "beside US, Russian doesn't send Ctrl+/ on the key that types its point" {
  var translator = to_us_and_russian(us(), :meta_space)
  expect written(translator.type_text("я")) == "{meta_space} z"
  expect play(edit translator, "+control_left z") == "+control_left z"
  expect play(edit translator, "+slash") == "-control_left {meta_space} +control_left +slash"
  expect translator.active_layout() == 0

  var alone = Translator.with_layouts(us(), [russian()], :meta_space)
  expect written(alone.type_text("я")) == "z"
  expect play(edit alone, "+control_left +slash") == "+control_left +slash"
}

test "a US name needs every Latin layout to agree, and is reported if no layout can send it" {
  var translator = Translator.with_layouts(us(), [russian(), us(), german()], :meta_space)
  expect play(edit translator, "+control_left x z")
    == "+control_left x -control_left {meta_space} +control_left z"

  var lacking = Translator.with_layouts(us(), [russian(), parse_layout("KeyA a")], :meta_space)
  expect play(edit lacking, "+control_left a digit_1 b") == "+control_left a digit_1 ?b"
}

test "a key that types anything else in ASCII loses its US name, but one that types nothing doesn't" {
  remote = parse_layout("KeyA text:ф@\nKeyB dead:^\nKeyC dead:´\nBackquote dead:`")
  var translator = Translator.with_layouts(us(), [remote, us()], :meta_space)
  expect play(edit translator, "+control_left c d backquote") == "+control_left c d backquote"
  key = each("a", "b")
  expect play(edit translator, key) == "-control_left {meta_space} +control_left {key}"
}

test "with no Latin layout in the list, every US name is used" {
  var translator = Translator.with_layouts(us(), [russian(), parse_layout("KeyA α")], :meta_space)
  expect play(edit translator, "+control_left a slash") == "+control_left a slash"
}

test "a shortcut with the switch's own modifiers switches just once" {
  var translator = Translator.with_layouts(german(), [us(), german()], :control_shift)
  expect play(edit translator, "+control_left +shift_right") == "+control_left +shift_right"
  expect play(edit translator, "quote")
    == "alt_left -control_left -shift_right {control_shift} +control_left +shift_right quote"
}

test "a shortcut's Alt is the one that its layout needs" {
  var translator =
    Translator.with_layouts(parse_layout("KeyA a\nKeyB ü"), [us(), german()], :alt_shift)
  expect play(edit translator, "+alt_right b -alt_right")
    == "+alt_left control_left -alt_left {alt_shift} +alt_left bracket_left -alt_left"
}

test "a shortcut that no layout can send is reported, and causes no switch" {
  var translator = to_us_and_russian(german())
  expect play(edit translator, "+alt_left bracket_left") == "+alt_left control_left ?ü"
  expect translator.active_layout() == 0
}

test "a shortcut that would type on Windows switches to a layout where it doesn't" {
  on_windows = parse_layout("altgr windows\nKeyQ q Q @\nSpace space space U+00A0")
  var translator = Translator.with_layouts(us(), [on_windows, us()], :alt_shift)
  key = each("q", "space")
  expect play(edit translator, "+control_left +alt_left") == "+control_left +alt_left"
  expect play(edit translator, key)
    == "-control_left -alt_left {alt_shift} +control_left +alt_left {key}"
}

test "the user's tap of Alt+Shift doesn't switch the remote machine" {
  var translator = to_us_and_russian(us())
  expect play(edit translator, "+alt_left shift_left -alt_left")
    == "+alt_left +shift_left control_left -shift_left -alt_left"
  expect play(edit translator, "+shift_right +alt_right -alt_right -shift_right")
    == "+shift_right +alt_right control_left -alt_right -shift_right"
  expect translator.active_layout() == 0
}

test "the user's tap of Ctrl+Shift doesn't switch the remote machine, if that's its switch" {
  var translator = to_us_and_russian(us(), :control_shift)
  expect play(edit translator, control_shift)
    == "+control_left +shift_left alt_left -shift_left -control_left"
  expect translator.active_layout() == 0
}

test "the user's tap of the switch is spoiled even if the local layout changes during it" {
  var translator = to_us_and_russian(us())
  expect play(edit translator, "+alt_left +shift_left") == "+alt_left +shift_left"
  expect written(translator.set_local_layout(russian())) == ""
  expect play(edit translator, "-alt_left -shift_left") == "control_left -alt_left -shift_left"
}

test "the user's Meta+Space sends no Space, and no tap of Meta" {
  var translator = to_us_and_russian(us(), :meta_space)
  expect play(edit translator, meta_space) == "+meta_left control_left -meta_left"
  expect play(edit translator, "+meta_right +space +space -space -meta_right")
    == "+meta_right control_left -meta_right"
  expect translator.active_layout() == 0
}

test "the user's Meta+Space is held back whatever else is held, and if Space went down first" {
  var translator = to_us_and_russian(us(), :meta_space)
  expect play(edit translator, "+control_left +meta_left space -control_left -meta_left")
    == "+control_left +meta_left -control_left -meta_left"
  expect play(edit translator, "+shift_left +meta_left space -shift_left -meta_left")
    == "+shift_left +meta_left control_left -shift_left -meta_left"
  expect play(edit translator, "+space +meta_left +space -space -meta_left")
    == "+space +meta_left control_left -space -meta_left"
}

test "the user's Meta+Space drops a waiting accent" {
  var translator = to_us_and_russian(german(), :meta_space)
  expect play(edit translator, "equal {meta_space} e") == "+meta_left control_left -meta_left e"
}

test "the user's taps and shortcuts arrive as they are, unless they're the switch" {
  (switch, tap) = each(
    (Switch.alt_shift, control_shift),
    (Switch.control_shift, alt_shift),
    (Switch.alt_shift, meta_space),
    (Switch.meta_space, alt_shift),
    (Switch.meta_space, control_shift),
  )
  var translator = to_us_and_russian(us(), switch)
  script = each(
    tap,
    "alt_left meta_left",
    "+control_left space -control_left",
    "+meta_left shift_left -meta_left",
    "+alt_left +shift_left tab -shift_left -alt_left",
    "+control_left +shift_left t -shift_left -control_left",
  )
  expect play(edit translator, script) == script
}

test "with one layout, the switch's keys are like any others" {
  var translator = Translator.with_layouts(us(), [us()], each(Switch.all))
  script = each(alt_shift, control_shift, meta_space)
  expect play(edit translator, script) == script
}

test "on gaining the focus, the layout is the one that's said to be on, or else as it was left" {
  var translator = to_us_and_russian(us())
  expect written(translator.lose_focus()) == ""
  expect written(translator.gain_focus_in(1, [], Locks {})) == ""
  expect written(translator.lose_focus()) == ""
  expect written(translator.gain_focus([], Locks {})) == ""
  expect translator.active_layout() == 1
  expect play(edit translator, "+a") == "{alt_shift} +a"
  expect translator.gain_focus_in(2, [], Locks {}) fails UnknownLayout { layout: 2 }
  expect play(edit translator, "-a") == "-a"
}

test "a layout that isn't in the list changes nothing, and doesn't give the focus" {
  var translator = to_us_and_russian(us())
  layout = each(-1, 2, Int.max_value())
  expect written(translator.lose_focus()) == ""
  expect translator.gain_focus_in(
    layout,
    [:shift_left],
    Locks { caps: true },
    Locks { num: true },
  ) fails UnknownLayout { .. }
  expect play(edit translator, "a") == "" and translator.active_layout() == 0
  expect written(translator.gain_focus([], Locks {})) == ""
}

test "the modifiers and locks are restored as the layout that's said to be on needs them" {
  var translator = Translator.with_layouts(us(), [us(), german()], :alt_shift)
  expect play(edit translator, "+alt_right") == "+alt_left"
  expect written(translator.gain_focus_in(1, [:alt_right], Locks {}, Locks { caps: true }))
    == "control_left -alt_left caps_lock +alt_left control_left"

  var from_german = Translator.with_layouts(german(), [us(), german()], :alt_shift)
  expect play(edit from_german, "+alt_right") == ""
  expect written(from_german.gain_focus_in(1, [:alt_right], Locks {})) == "+alt_right"
  expect written(from_german.gain_focus_in(0, [:alt_right], Locks {})) == "-alt_right"
}

test "a tap that began in one layout is spoiled even if another is said to be on" {
  var translator = Translator.with_layouts(german(), [german(), us()], :control_shift)
  held = "+alt_right +control_left +shift_left"
  expect play(edit translator, held) == held
  expect written(translator.gain_focus_in(1, [], Locks {}))
    == "alt_left -alt_right -control_left -shift_left"
}

test "a right Alt is the left one beside Windows's AltGr, and is lifted without a tap" {
  var translator = Translator.with_layouts(us(), [us(), parse_layout("altgr windows")], :alt_shift)
  expect play(edit translator, "+meta_left +alt_right") == "+meta_left +alt_left"
  expect written(translator.gain_focus_in(1, [], Locks {})) == "control_left -meta_left -alt_left"
}

test "a paste can be tried on a copy, which leaves the original as it was" {
  var translator = to_us_and_russian(us(), :meta_space)
  var trial = copy translator
  expect written(trial.type_text("я€")) == "{meta_space} z ?€" and trial.active_layout() == 1
  expect translator.active_layout() == 0 and play(edit translator, "+a") == "+a"
}

test "an empty list and an unknown layout each fail with a message that says so" {
  var translator = to_us_and_russian(us()), messages = List<Text>()
  _ = Translator.with_layouts(us(), [], :meta_space) catch e { messages.push("{e}") }
  _ = translator.gain_focus_in(2, [], Locks {}) catch e { messages.push("{e}") }
  expect messages
    == ["the remote machine needs at least one layout", "the remote machine has no layout number 2"]
}

test "the user's right Shift is kept through a switch, but not through a borrowed lock alone" {
  remote = parse_layout("KeyA a A\nlocked KeyA a É")
  var staying = Translator.with_layouts(us(), [remote, us()], :meta_space)
  expect play(edit staying, "+shift_right") == "+shift_right"
  expect written(staying.type_text("É"))
    == "-shift_right caps_lock +shift_left a -shift_left caps_lock +shift_right"

  var switching = Translator.with_layouts(us(), [us(), remote], :meta_space)
  expect play(edit switching, "+shift_right") == "+shift_right"
  expect written(switching.type_text("É"))
    == "-shift_right {meta_space} caps_lock +shift_right a -shift_right caps_lock +shift_right"
}
