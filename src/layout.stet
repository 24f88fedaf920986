// What each key of a keyboard types.

import unicode
import ./definitions/strokes {
  Stroke, chosen_level, has_command, is_shortcut, modifiers_among, typed_symbol,
}
import ./keys { KeyCode, Locks }
import ./shortcut_names { ShortcutNames }

// What one press types. That's nearly always one character, but some layouts have keys for several.
pub type KeyText = Text where it.size > 0

// An accent key types nothing until the next key. It's known by the accent as it looks alone.
pub type Symbol = text(KeyText) | accent(Char)

pub fn Symbol.chars(self) -> List<Char> {
  match self {
    :text(text) => text.char_list()
    :accent(accent) => [accent]
  }
}

// The modifiers that choose among a key's symbols.
pub table Level   | has_shift: Bool | has_alt_graph: Bool {
  plain           | false           | false
  shift           | true            | false
  alt_graph       | false           | true
  shift_alt_graph | true            | true
}

// A key's symbols, in the order of Level's cases. The key types nothing at a level that's left out.
pub type Symbols = List<Symbol?> where it.size <= 4

// What the Alt key on the right is. On Windows, AltGr and Ctrl+Alt are the same thing: either one
// types a key's third symbol, and a press of AltGr comes with a press of the left Ctrl.
pub type RightAlt = alt | alt_graph | windows_alt_graph

pub type Layout {
  pub readonly right_alt: RightAlt,
  unlocked: Map<KeyCode, Symbols> = Map(),
  locked: Map<KeyCode, Symbols> = Map(),
  // The keypad's usual digits and point, for Num Lock to fall back on.
  digits: Map<KeyCode, Symbols> = Map(),
  combinations: Map<(Char, Symbol), Symbol> = Map(),
}
  claim every key, _ in @unlocked { key.kind is not :modifier | :lock }
  claim every key, _ in @locked { key.kind is not :modifier | :lock }
  claim every key, _ in @digits { key.kind == :keypad }
  claim every pub method except [set_locked] { identical(@locked, old @locked) }

// Symbols were given to a key that means the same in every layout, such as Enter or Shift.
pub data NotATypingKey { key: KeyCode }

NotATypingKey is Shown {
  fn text(self) -> Text { "{@key.code} can't be given symbols" }
}

// A layout that has only what keyboards share: Space, Enter, Tab and the keypad.
pub fn Layout.new(right_alt: RightAlt = :alt) -> Layout {
  // Only `set_locked` can overrule what `set_key` says of a keypad key.
  claim result.locked.is_empty()

  var layout = Layout { right_alt }
  layout.unlocked[:enter] = [:text("\n")]
  layout.unlocked[:tab] = [:text("\t")]

  // These keys ignore AltGr, except on Windows, where they type nothing with it.
  ignores_alt_graph = right_alt != :windows_alt_graph
  for key in KeyCode.all {
    if steady_text(key) is some(text) {
      layout.unlocked[key] =
        List.filled(if ignores_alt_graph { 4 } else { 2 }, some(Symbol.text(text)))
    } else if num_lock_text(key) is some(text) {
      layout.digits[key] = [:text(text), none, if ignores_alt_graph { :text(text) } else { none }]
    }
  }

  layout
}

// The keys that type the same with Shift, and under any lock.
table steady_text(key: KeyCode) -> Str? {
  :space           => " "
  :numpad_add      => "+"
  :numpad_subtract => "-"
  :numpad_multiply => "*"
  :numpad_divide   => "/"
  else             => none
}

// The keys that type only under Num Lock, and without Shift.
table num_lock_text(key: KeyCode) -> Str? {
  :numpad_0       => "0"
  :numpad_1       => "1"
  :numpad_2       => "2"
  :numpad_3       => "3"
  :numpad_4       => "4"
  :numpad_5       => "5"
  :numpad_6       => "6"
  :numpad_7       => "7"
  :numpad_8       => "8"
  :numpad_9       => "9"
  :numpad_decimal => "."
  else            => none
}

// Says what a key types. Unless `set_locked` says otherwise, Caps Lock exchanges a small letter
// with the capital that Shift gives, except on the keypad, and changes nothing else. Nor does Num
// Lock change a keypad key that types something with no modifier.
pub fn Layout.set_key(edit self, key: KeyCode, take symbols: Symbols) fails NotATypingKey {
  claim fails == (key.kind is not :writing | :keypad)
  claim if succeeds { @types_under(key, Locks {}, old symbols) }
  claim if key.kind == :keypad and symbol_at(old symbols, :plain) is not none {
    @locked.has(key) or @types_under(key, Locks { num: true }, old symbols)
  }

  claim @differs_only_on(old self, key)

  if key.kind is not :writing | :keypad { fail NotATypingKey { key } }
  @unlocked[key] = symbols
}

// Says what a key types while its lock is on. That's Num Lock on the keypad, and otherwise Caps
// Lock.
pub fn Layout.set_locked(edit self, key: KeyCode, take symbols: Symbols) fails NotATypingKey {
  claim fails == (key.kind is not :writing | :keypad)
  claim if succeeds {
    @types_under(key, Locks { caps: key.kind == :writing, num: key.kind == :keypad }, old symbols)
  }

  claim @differs_only_on(old self, key)
  claim every other, _ in @locked { other == key or (old @locked).has(other) }
  claim every level: Level {
    @symbol(key, level, Locks {}) == (old self).symbol(key, level, Locks {})
  }

  if key.kind is not :writing | :keypad { fail NotATypingKey { key } }
  @locked[key] = symbols
}

// Says what an accent and the next key give together. If that's an accent, it waits for a third
// key.
pub fn Layout.set_combination(edit self, accent: Char, take next: Symbol, take combined: Symbol) {
  claim old next == :text("\n")
    or old next == :text("\t")
    or @combine(accent, old next) == old combined
  claim every pair: (Char, Symbol) {
    pair == (accent, old next) or @combine(pair.0, pair.1) == (old self).combine(pair.0, pair.1)
  }

  @combinations[(accent, next)] = combined
}

// What a key types, if anything.
pub fn Layout.symbol(self, key: KeyCode, level: Level, locks: Locks) -> Symbol? {
  if level.has_alt_graph and @right_alt == :alt { return none }
  is_locked = if key.kind == :keypad { locks.num } else { locks.caps }
  if is_locked and @locked.get(key) is some(symbols) { return symbol_at(symbols, level) }
  if is_locked and @digits.get(key) is some(symbols) and not @types_alone(key) {
    return symbol_at(symbols, level)
  }

  symbols = try @unlocked.get(key)
  is_exchanged = is_locked and key.kind != :keypad and is_case_pair(symbols, level.has_alt_graph)
  symbol_at(symbols, level_of(level.has_shift != is_exchanged, level.has_alt_graph))
}

// Whether a key types something with no modifier or lock.
fn Layout.types_alone(self, key: KeyCode) -> Bool {
  @unlocked.get(key) is some(symbols) and symbol_at(symbols, :plain) is not none
}

// Whether this is a keypad key that isn't typing. AltGr may silence a digit, as it does on Windows,
// but doesn't make it an arrow.
pub fn Layout.moves_cursor(self, key: KeyCode, level: Level, locks: Locks) -> Bool {
  key.kind == :keypad
    and @symbol(key, level, locks) is none
    and @symbol(key, level_of(level.has_shift, false), locks) is none
}

// What an accent and the next key give together, or none if they don't combine. Unless the layout
// says otherwise, a space gives the accent alone. Enter and Tab never combine, whatever it says.
pub fn Layout.combine(self, accent: Char, next: Symbol) -> Symbol? {
  if next == :text("\n") or next == :text("\t") { return none }
  if @combinations.get((accent, next)) is some(combined) { return combined }
  if next == :text(" ") { :text("{accent}") } else { none }
}

// The level that these keys choose while they're down.
pub fn Layout.level(self, down: Set<KeyCode>) -> Level {
  level_of(keys.has_shift(down), @right_alt != :alt and down.has(:alt_right))
}

// Those of these keys that turn a press into a shortcut: Ctrl, Alt and Meta.
pub fn Layout.command_keys(self, down: Set<KeyCode>) -> Set<KeyCode> {
  claim every key: KeyCode {
    result.has(key)
      == (down.has(key)
        and key.kind == :modifier
        and key is not :shift_left | :shift_right
        and not @is_phantom(key, down)
        and (key != :alt_right or @right_alt == :alt))
  }

  down.filter(key => match key {
    :control_left => not @is_phantom(key, down)
    :control_right | :alt_left | :meta_left | :meta_right => true
    :alt_right => @right_alt == :alt
    else => false
  })
}

// Whether this is the left Ctrl that Windows reports along with AltGr, which nobody pressed.
pub fn Layout.is_phantom(self, key: KeyCode, down: Set<KeyCode>) -> Bool {
  key == :control_left and @right_alt == :windows_alt_graph and down.has(:alt_right)
}

// The level at which a key types while these keys are down, or none if it's a shortcut.
pub fn Layout.typing_level(self, key: KeyCode, down: Set<KeyCode>, locks: Locks) -> Level? {
  spec stroke = Stroke { key, modifiers: modifiers_among(down), locks }

  claim (result is none) == is_shortcut(self, stroke)
  claim if result is some(level) {
    @symbol(key, level, locks) == typed_symbol(self, stroke)
      and (has_command(self, stroke.modifiers) or level == chosen_level(self, stroke.modifiers))
  }

  commands = @command_keys(down)
  if commands.is_empty() { return @level(down) }

  is_control_alt = down.has(:alt_right) or (keys.has_control(commands) and commands.has(:alt_left))
  if @right_alt != :windows_alt_graph or keys.has_meta(commands) or not is_control_alt {
    return none
  }

  level = level_of(keys.has_shift(down), true)
  if @symbol(key, level, locks) is none { none } else { level }
}

// A layout whose keys type the names of this one's shortcuts. It's only for the package's callers,
// since the translator goes by ShortcutNames itself.
pub fn Layout.for_shortcuts(self) -> Layout {
  claim result.right_alt == @right_alt

  if ShortcutNames(self) is :own { return self }

  var qwerty = Layout(@right_alt)
  for key in KeyCode.all {
    // Without this, the proof takes a long search.
    invariant qwerty.right_alt == @right_alt

    if key.qwerty.char_list() is [plain, shifted] {
      // So this gives no symbols to a modifier or a lock.
      prove key.kind == :writing
      qwerty.unlocked[key] = [:text("{plain}"), :text("{shifted}")]
    }
  }

  qwerty
}

table level_of(has_shift: Bool, has_alt_graph: Bool) -> Level {
  false | false => :plain
  true  | false => :shift
  false | true  => :alt_graph
  true  | true  => :shift_alt_graph
}

fn symbol_at(symbols: Symbols, level: Level) -> Symbol? { try symbols.get(Int(level)) }

// Whether a key types a small letter, and a capital with Shift. They needn't be the same letter in
// Unicode's eyes, as Turkish i and İ aren't.
fn is_case_pair(symbols: Symbols, has_alt_graph: Bool) -> Bool {
  symbol_at(symbols, level_of(false, has_alt_graph)) is some(:text(small))
    and symbol_at(symbols, level_of(true, has_alt_graph)) is some(:text(capital))
    and small.char_list().all(unicode.is_lower)
    and capital.char_list().all(unicode.is_upper)
}

// Whether a key types these symbols: alone, with Shift, and if there's an AltGr, with it and both.
spec fn Layout.types_under(self, key: KeyCode, locks: Locks, symbols: [Symbol?]) -> Bool {
  every at, level in [Level.plain, :shift, :alt_graph, :shift_alt_graph] {
    is_there = at < symbols.size and (at < 2 or @right_alt != :alt)
    @symbol(key, level, locks) == if is_there { symbols[at] } else { none }
  }
}

spec fn Layout.differs_only_on(self, before: Layout, key: KeyCode) -> Bool {
  every other: (KeyCode, Level, Locks) {
    other.0 == key or @symbol(other.0, other.1, other.2) == before.symbol(other.0, other.1, other.2)
  }
}
