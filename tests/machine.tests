// A slow, plain model of a computer with a keyboard, which stands for both ends in judge.tests. It
// reads a layout's text for itself, and shares only the names of keys and events with the package.

import keybridge { KeyCode, Locks, Switch }
import unicode

pub data Commands { control: Bool, alt: Bool, meta: Bool }

pub const no_commands = Commands { control: false, alt: false, meta: false }

// What a press does, as a program would see it.
pub type Effect =
  | typed(Char)
  | shortcut(Commands, Text)
  | function(Commands, Bool, KeyCode)  // The Bool is Shift.

pub data Machine {
  lines: List<List<Text>>,
  has_latin_letter: Bool = true,
  // The machine's layouts that have Latin letters, if it has several.
  latin_layouts: List<Machine> = [],
  down: Set<KeyCode> = Set(),
  locks: Locks = Locks {},
  // Whether a lock that's turned off still counts until its key is up, as on Linux.
  has_slow_locks: Bool = false,
  // Whether the user means Ctrl by the left Cmd. The machine itself still takes that key for Meta.
  has_cmd_for_control: Bool = false,
  // The accent that's waiting, as a word such as "dead:^".
  accent: Text? = none,
  // Whether the last key to go down was a modifier, and Alt or Meta was down then, without Ctrl.
  is_tapping: Bool = false,
  // The same for Ctrl and Shift, without Alt, Meta or a Cmd that stands for Ctrl.
  is_tapping_control_shift: Bool = false,
}

const operators: List<(Text, Text)> = [
  ("Space", "space"),
  ("NumpadAdd", "+"),
  ("NumpadSubtract", "-"),
  ("NumpadMultiply", "*"),
  ("NumpadDivide", "/"),
]

// The keys that every layout has go last, so that the layout's own line for one is found first.
pub fn Machine.new(layout: Str) -> Machine {
  is_windows = layout.contains("altgr windows")
  var shared_keys = ""
  for (name, word) in operators {
    shared_keys.add(name + " {word}".repeat(if is_windows { 2 } else { 4 }) + "\n")
  }

  // A keypad key that types with no lock doesn't get its usual digit under Num Lock.
  own_lines = words_by_line(layout)
  for char in "0123456789.".chars {
    name = if char == '.' { "NumpadDecimal" } else { "Numpad{char}" }
    if own_lines.any(line => line.size > 1 and line[0] == name and line[1] != "none") { continue }
    shared_keys.add("locked {name} {char} none {if is_windows { "none" } else { "{char}" }}\n")
  }

  var machine = Machine { lines: words_by_line("{layout}\n{shared_keys}") }
  machine.has_latin_letter = KeyCode.all.any(
    key => machine.word(key, false, false, false) is some(word)
      and word.char_list() is ['a'..='z' | 'A'..='Z']
  )
  machine
}

// The same keys and locks under another machine's layout.
pub fn Machine.with_layout(self, other: Machine) -> Machine {
  Machine {
    ..self,
    lines: other.lines,
    has_latin_letter: other.has_latin_letter,
    latin_layouts: other.latin_layouts,
  }
}

fn words_by_line(text: Str) -> List<List<Text>> {
  text.lines().map(line => line.words().map(word => copy word))
}

pub const us_text: Str = embed "../layouts/us.txt"
const us_machine = Machine { lines: words_by_line(us_text) }

pub fn Machine.is_windows(self) -> Bool { @lines.has(["altgr", "windows"]) }
pub fn Machine.has_alt_graph(self) -> Bool { @is_windows() or @lines.has(["altgr"]) }
pub fn Machine.shift(self) -> Bool { @down.has(:shift_left) or @down.has(:shift_right) }
pub fn Machine.alt_graph(self) -> Bool { @has_alt_graph() and @down.has(:alt_right) }

pub fn Machine.commands(self) -> Commands {
  Commands {
    control: @down.has(:control_right)
      or @holds_cmd_for_control()
      or (@down.has(:control_left) and not (@is_windows() and @alt_graph())),
    alt: @down.has(:alt_left) or (@down.has(:alt_right) and not @has_alt_graph()),
    meta: (@down.has(:meta_left) and not @has_cmd_for_control) or @down.has(:meta_right),
  }
}

pub fn Machine.holds_cmd_for_control(self) -> Bool {
  @down.has(:meta_left) and @has_cmd_for_control
}

fn Machine.holds_meta_key(self) -> Bool { @down.has(:meta_left) or @down.has(:meta_right) }

fn Machine.is_control(self, key: KeyCode) -> Bool {
  key is :control_left | :control_right or (key == :meta_left and @has_cmd_for_control)
}

// The word that the layout has for a key.
pub fn Machine.word(self, key: KeyCode, shift: Bool, alt_graph: Bool, is_locked: Bool) -> Text? {
  if alt_graph and not @has_alt_graph() { return none }
  pair = if alt_graph { 2 } else { 0 }
  var column = pair + if shift { 1 } else { 0 }
  var words = @words_after([key.code]) else []
  if is_locked and @words_after(["locked", key.code]) is some(locked) {
    words = locked
  } else if is_locked
      and key.kind != :keypad
      and words.get(pair + 1) is some(capital)
      and is_pair(words[pair], capital) {
    column = pair + if shift { 0 } else { 1 }
  }

  word = try words.get(column)
  if word == "none" { none } else { word }
}

// The word that names a shortcut on a key, if systems agree on it. Without Latin letters, some go
// by US. Linux goes by what the key types if that's ASCII, and otherwise by one of the Latin
// layouts.
pub fn Machine.shortcut_word(self, key: KeyCode, shift: Bool, alt_graph: Bool) -> Text? {
  if @has_latin_letter { return @word(key, shift, alt_graph, false) }
  name = try us_machine.word(key, shift, alt_graph, false)
  own = text_of(@word(key, shift, alt_graph, false) else "")
  on_linux = @latin_layouts.map(latin => if own.bytes.any(byte => byte < 128) {
    copy own
  } else {
    text_of(latin.word(key, shift, alt_graph, false) else "")
  })

  if on_linux.all(other => other == name) { name } else { none }
}

// The word that a key has now, if Ctrl, Alt and Meta are left out.
pub fn Machine.plain_word(self, key: KeyCode) -> Text? {
  @word(key, @shift(), @alt_graph(), @is_locked(key))
}

pub fn Machine.is_locked(self, key: KeyCode) -> Bool {
  if @has_slow_locks and @down.has(if key.kind == :keypad { :num_lock } else { :caps_lock }) {
    return true
  }

  if key.kind == :keypad { @locks.num } else { @locks.caps }
}

fn is_pair(small: Str, capital: Str) -> Bool {
  not [small, capital].any(word => word == "none" or word.starts_with("dead:"))
    and text_of(small).char_list().all(unicode.is_lower)
    and text_of(capital).char_list().all(unicode.is_upper)
}

fn Machine.words_after(self, start: [Str]) -> List<Text>? {
  line = try @lines.first_where(
    line => line.size >= start.size
      and line[0] == start[0]
      and line[start.size - 1] == start[start.size - 1]
  )
  copy line[start.size..]
}

fn Machine.combined(self, accent: Str, next: Str) -> Text? {
  for line in @lines {
    if line.size < 2 or line[0] != "accent" or "dead:{line[1]}" != accent { continue }
    for pair in line[2..].chunks(2) {
      if pair[0] == next { return pair[1] }
    }
  }

  if next == "space" { text_of(accent) } else { none }
}

pub fn text_of(word: Str) -> Text {
  if word.strip_prefix("U+")?.parse_digits(16) is some(code) {
    return "{Char.of(u32(code)) else panic("{word} is no character")}"
  }

  if word == "space" { " " } else { word.trim_prefix("dead:").trim_prefix("text:") }
}

pub fn typing(text: Str) -> List<Effect> { text.char_list().map(char => Effect.typed(char)) }

// What a key would do if it were pressed now, with no accent waiting. It's none for an accent key.
pub fn Machine.would_do(self, key: KeyCode) -> List<Effect>? {
  var trial = Machine { ..self, accent: none }
  effects = trial.press(key)
  if trial.accent is none { effects } else { none }
}

// Presses a key, or repeats it if it's down.
pub fn Machine.press(edit self, key: KeyCode) -> List<Effect> {
  is_new = @down.add(key)
  if is_new and key == :caps_lock { @locks.caps = not @locks.caps }
  if is_new and key == :num_lock { @locks.num = not @locks.num }
  if is_new and key == :scroll_lock { @locks.scroll = not @locks.scroll }

  commands = @commands()
  if is_new or key.kind is not :modifier | :lock {
    @is_tapping = key.kind == :modifier and (commands.alt or commands.meta) and not commands.control
    @is_tapping_control_shift =
      key.kind == :modifier and @holds_control_shift() and not @holds_cmd_for_control()
  }

  if key.kind is :modifier | :lock { return [] }

  is_control_alt = @is_windows()
    and not @holds_meta_key()
    and (@alt_graph() or (commands.control and commands.alt))
    and @word(key, @shift(), true, @is_locked(key)) is not none
  if commands != no_commands and not is_control_alt {
    @accent = none
    if key.kind != :writing or key == :space { return [:function(commands, @shift(), key)] }
    word = @shortcut_word(key, @shift(), @alt_graph()) else return []
    return [:shortcut(commands, text_of(word))]
  }

  if @word(key, @shift(), @alt_graph() or is_control_alt, @is_locked(key)) is some(word) {
    return @type_word(word)
  }

  // AltGr can silence a key that types, but doesn't stop one that moves the cursor.
  if key.kind == :writing or @word(key, @shift(), false, @is_locked(key)) is not none { return [] }
  alone = @flush_accent()
  if key is :backspace | :escape and not alone.is_empty() { return [] }
  alone + [Effect.function(commands, @shift(), key)]
}

// Lets a key go. Returns whether that was a tap, which opens a menu or switches the layout.
pub fn Machine.release(edit self, key: KeyCode) -> Bool {
  commands = @commands()
  taps_menu_key = key.kind == :modifier and @is_tapping and (commands.alt or commands.meta)
  taps_control_shift = (@is_control(key) or key is :shift_left | :shift_right)
    and @is_tapping_control_shift
    and @holds_control_shift()
  @down.swap_remove(key) and (taps_menu_key or taps_control_shift)
}

// Whether the modifiers of this switch are down.
pub fn Machine.holds(self, switch: Switch) -> Bool {
  commands = @commands()
  match switch {
    :alt_shift => commands.alt and @shift() and not commands.control
    :control_shift => @holds_control_shift()
    :meta_space => @holds_meta_key()
  }
}

// Whether a machine with this switch would take a press or a release of this key for it.
pub fn Machine.is_switched_by(self, key: KeyCode, is_press: Bool, switch: Switch) -> Bool {
  is_shift = key is :shift_left | :shift_right
  is_alt = key == :alt_left or (key == :alt_right and not @has_alt_graph())
  is_control = @is_control(key)
  @holds(switch) and match switch {
    :alt_shift => not is_press and @is_tapping and (is_alt or is_shift)
    :control_shift => not is_press and @is_tapping_control_shift and (is_control or is_shift)
    :meta_space => is_press and key == :space
  }
}

pub fn Machine.holds_control_shift(self) -> Bool {
  @shift() and @commands() == Commands { ..no_commands, control: true }
}

pub fn Machine.end_tap(edit self) {
  @is_tapping = false
  @is_tapping_control_shift = false
}

fn Machine.type_word(edit self, word: Str) -> List<Effect> {
  combined = if @accent is some(accent) { @combined(accent, word) } else { none }
  alone = @flush_accent()
  effects = if combined is none { alone } else { [] }
  outcome = combined else copy word
  if not outcome.starts_with("dead:") { return effects + typing(text_of(outcome)) }
  @accent = outcome
  effects
}

pub fn Machine.flush_accent(edit self) -> List<Effect> {
  if @accent.take() is some(accent) { typing(text_of(accent)) } else { [] }
}

// The texts that one key types, alone or after accents that combine with it.
pub fn Machine.repertoire(self) -> Set<Text> {
  var pressable = Set<Text>()
  for key in KeyCode.all.filter(key => key.kind is :writing | :keypad) {
    for state in 0..8 {
      if @word(key, state % 2 == 1, state / 2 % 2 == 1, state >= 4) is some(word) {
        pressable.add(word)
      }
    }
  }

  var reached = copy pressable
  loop {
    before = reached.size
    for accent in reached.keys().filter(word => word.starts_with("dead:")) {
      reached.extend(pressable.filter_map(next => @combined(accent, next)))
    }

    if reached.size == before { break }
  }

  Set.of(reached.keys().filter(word => not word.starts_with("dead:")).map(word => text_of(word)))
}
