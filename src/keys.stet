// The physical keys of a keyboard, which are the same whatever its layout.

pub type KeyKind =
  | writing   // Types a character that depends on the layout.
  | keypad    // Types a character too, but programs also know it by its position.
  | function  // Means the same in every layout, as Enter, the arrows and F1 do.
  | modifier
  | lock

// A key's position, named for what a US keyboard has there. So `:y` is the key that types z in
// Germany. `code` is its name in a browser's KeyboardEvent.code, and `qwerty` is what a writing key
// types on a US keyboard, without Shift and with it.
pub table KeyCode      | code: Str            | kind: KeyKind | qwerty: Str {
  a                    | "KeyA"               | :writing      | "aA"
  b                    | "KeyB"               | :writing      | "bB"
  c                    | "KeyC"               | :writing      | "cC"
  d                    | "KeyD"               | :writing      | "dD"
  e                    | "KeyE"               | :writing      | "eE"
  f                    | "KeyF"               | :writing      | "fF"
  g                    | "KeyG"               | :writing      | "gG"
  h                    | "KeyH"               | :writing      | "hH"
  i                    | "KeyI"               | :writing      | "iI"
  j                    | "KeyJ"               | :writing      | "jJ"
  k                    | "KeyK"               | :writing      | "kK"
  l                    | "KeyL"               | :writing      | "lL"
  m                    | "KeyM"               | :writing      | "mM"
  n                    | "KeyN"               | :writing      | "nN"
  o                    | "KeyO"               | :writing      | "oO"
  p                    | "KeyP"               | :writing      | "pP"
  q                    | "KeyQ"               | :writing      | "qQ"
  r                    | "KeyR"               | :writing      | "rR"
  s                    | "KeyS"               | :writing      | "sS"
  t                    | "KeyT"               | :writing      | "tT"
  u                    | "KeyU"               | :writing      | "uU"
  v                    | "KeyV"               | :writing      | "vV"
  w                    | "KeyW"               | :writing      | "wW"
  x                    | "KeyX"               | :writing      | "xX"
  y                    | "KeyY"               | :writing      | "yY"
  z                    | "KeyZ"               | :writing      | "zZ"
  digit_1              | "Digit1"             | :writing      | "1!"
  digit_2              | "Digit2"             | :writing      | "2@"
  digit_3              | "Digit3"             | :writing      | "3#"
  digit_4              | "Digit4"             | :writing      | "4$"
  digit_5              | "Digit5"             | :writing      | "5%"
  digit_6              | "Digit6"             | :writing      | "6^"
  digit_7              | "Digit7"             | :writing      | "7&"
  digit_8              | "Digit8"             | :writing      | "8*"
  digit_9              | "Digit9"             | :writing      | "9("
  digit_0              | "Digit0"             | :writing      | "0)"
  backquote            | "Backquote"          | :writing      | "`~"
  minus                | "Minus"              | :writing      | "-_"
  equal                | "Equal"              | :writing      | "=+"
  bracket_left         | "BracketLeft"        | :writing      | "[\{"
  bracket_right        | "BracketRight"       | :writing      | "]}"
  backslash            | "Backslash"          | :writing      | "\\|"
  semicolon            | "Semicolon"          | :writing      | ";:"
  quote                | "Quote"              | :writing      | "'\""
  comma                | "Comma"              | :writing      | ",<"
  period               | "Period"             | :writing      | ".>"
  slash                | "Slash"              | :writing      | "/?"
  intl_backslash       | "IntlBackslash"      | :writing      | ""
  intl_ro              | "IntlRo"             | :writing      | ""
  intl_yen             | "IntlYen"            | :writing      | ""
  space                | "Space"              | :writing      | "  "
  numpad_0             | "Numpad0"            | :keypad       | ""
  numpad_1             | "Numpad1"            | :keypad       | ""
  numpad_2             | "Numpad2"            | :keypad       | ""
  numpad_3             | "Numpad3"            | :keypad       | ""
  numpad_4             | "Numpad4"            | :keypad       | ""
  numpad_5             | "Numpad5"            | :keypad       | ""
  numpad_6             | "Numpad6"            | :keypad       | ""
  numpad_7             | "Numpad7"            | :keypad       | ""
  numpad_8             | "Numpad8"            | :keypad       | ""
  numpad_9             | "Numpad9"            | :keypad       | ""
  numpad_decimal       | "NumpadDecimal"      | :keypad       | ""
  numpad_comma         | "NumpadComma"        | :keypad       | ""
  numpad_add           | "NumpadAdd"          | :keypad       | ""
  numpad_subtract      | "NumpadSubtract"     | :keypad       | ""
  numpad_multiply      | "NumpadMultiply"     | :keypad       | ""
  numpad_divide        | "NumpadDivide"       | :keypad       | ""
  numpad_equal         | "NumpadEqual"        | :keypad       | ""
  shift_left           | "ShiftLeft"          | :modifier     | ""
  shift_right          | "ShiftRight"         | :modifier     | ""
  control_left         | "ControlLeft"        | :modifier     | ""
  control_right        | "ControlRight"       | :modifier     | ""
  alt_left             | "AltLeft"            | :modifier     | ""
  alt_right            | "AltRight"           | :modifier     | ""
  meta_left            | "MetaLeft"           | :modifier     | ""
  meta_right           | "MetaRight"          | :modifier     | ""
  caps_lock            | "CapsLock"           | :lock         | ""
  num_lock             | "NumLock"            | :lock         | ""
  scroll_lock          | "ScrollLock"         | :lock         | ""
  enter                | "Enter"              | :function     | ""
  numpad_enter         | "NumpadEnter"        | :function     | ""
  tab                  | "Tab"                | :function     | ""
  backspace            | "Backspace"          | :function     | ""
  escape               | "Escape"             | :function     | ""
  insert               | "Insert"             | :function     | ""
  delete               | "Delete"             | :function     | ""
  home                 | "Home"               | :function     | ""
  end                  | "End"                | :function     | ""
  page_up              | "PageUp"             | :function     | ""
  page_down            | "PageDown"           | :function     | ""
  arrow_left           | "ArrowLeft"          | :function     | ""
  arrow_right          | "ArrowRight"         | :function     | ""
  arrow_up             | "ArrowUp"            | :function     | ""
  arrow_down           | "ArrowDown"          | :function     | ""
  print_screen         | "PrintScreen"        | :function     | ""
  pause                | "Pause"              | :function     | ""
  context_menu         | "ContextMenu"        | :function     | ""
  f1                   | "F1"                 | :function     | ""
  f2                   | "F2"                 | :function     | ""
  f3                   | "F3"                 | :function     | ""
  f4                   | "F4"                 | :function     | ""
  f5                   | "F5"                 | :function     | ""
  f6                   | "F6"                 | :function     | ""
  f7                   | "F7"                 | :function     | ""
  f8                   | "F8"                 | :function     | ""
  f9                   | "F9"                 | :function     | ""
  f10                  | "F10"                | :function     | ""
  f11                  | "F11"                | :function     | ""
  f12                  | "F12"                | :function     | ""
  f13                  | "F13"                | :function     | ""
  f14                  | "F14"                | :function     | ""
  f15                  | "F15"                | :function     | ""
  f16                  | "F16"                | :function     | ""
  f17                  | "F17"                | :function     | ""
  f18                  | "F18"                | :function     | ""
  f19                  | "F19"                | :function     | ""
  f20                  | "F20"                | :function     | ""
  f21                  | "F21"                | :function     | ""
  f22                  | "F22"                | :function     | ""
  f23                  | "F23"                | :function     | ""
  f24                  | "F24"                | :function     | ""
  audio_volume_mute    | "AudioVolumeMute"    | :function     | ""
  audio_volume_down    | "AudioVolumeDown"    | :function     | ""
  audio_volume_up      | "AudioVolumeUp"      | :function     | ""
  media_play_pause     | "MediaPlayPause"     | :function     | ""
  media_stop           | "MediaStop"          | :function     | ""
  media_track_previous | "MediaTrackPrevious" | :function     | ""
  media_track_next     | "MediaTrackNext"     | :function     | ""
  browser_back         | "BrowserBack"        | :function     | ""
  browser_forward      | "BrowserForward"     | :function     | ""
  convert              | "Convert"            | :function     | ""
  non_convert          | "NonConvert"         | :function     | ""
  kana_mode            | "KanaMode"           | :function     | ""
  lang_1               | "Lang1"              | :function     | ""
  lang_2               | "Lang2"              | :function     | ""
}

pub fn KeyCode.from_code(code: Str) -> KeyCode? { KeyCode.all.first_where(key => key.code == code) }

// Whether programs know a shortcut on this key by the key's character. They know Space, the keypad
// and the function keys by position, whatever those type.
pub fn KeyCode.has_character_shortcuts(self) -> Bool { @kind == :writing and self != :space }

// The key that does what a keypad key does when it isn't typing.
pub table navigation_key(key: KeyCode) -> KeyCode? {
  :numpad_0       => :insert
  :numpad_1       => :end
  :numpad_2       => :arrow_down
  :numpad_3       => :page_down
  :numpad_4       => :arrow_left
  :numpad_6       => :arrow_right
  :numpad_7       => :home
  :numpad_8       => :arrow_up
  :numpad_9       => :page_up
  :numpad_decimal => :delete
  else            => none
}

// Which locks are on.
pub data Locks { caps: Bool = false, num: Bool = false, scroll: Bool = false }

// The locks after a press of this key.
pub fn Locks.after(self, key: KeyCode) -> Locks {
  match key {
    :caps_lock => Locks { ..self, caps: not @caps }
    :num_lock => Locks { ..self, num: not @num }
    :scroll_lock => Locks { ..self, scroll: not @scroll }
    else => self
  }
}

// Whether either key of a modifier is among those that are down.
pub fn has_control(down: Set<KeyCode>) -> Bool {
  down.has(:control_left) or down.has(:control_right)
}

pub fn has_shift(down: Set<KeyCode>) -> Bool { down.has(:shift_left) or down.has(:shift_right) }
pub fn has_meta(down: Set<KeyCode>) -> Bool { down.has(:meta_left) or down.has(:meta_right) }
