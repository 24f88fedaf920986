// Decides what each local event means, and has the remote keyboard do the same. This file has the
// public calls and their claims, and the parts in translator/ do the work.

part translator/typing, translator/shortcuts, translator/positions
part translator/modifiers, translator/taps, translator/repeats
part definitions/translator, proofs/translator

import ./definitions/arrival {
  End, Meaning, alone, is_same_shortcut, looks_the_same, position_arrives, shortcut_arrives,
  text_arrives,
}
import ./definitions/strokes {
  Modifiers, Stroke, Typed, modifiers_among, spelled_across, typed_by, typed_symbol,
}
import ./keys { KeyCode, Locks }
import ./layout { Layout, Level, RightAlt, Symbol }
import ./letters
import ./planner { Chord }
import ./remote { Event, Remote, Switch, distance, is_left_down, locks_before, strokes_in }
import ./shortcut_names { ShortcutKeys, ShortcutNames }
import ./speller { Placed, Speller }

pub data Output {
  // What to send to the remote machine, in order.
  events: List<Event> = [],
  // The characters that no remote layout can produce. Nothing is sent in their place.
  missing: List<Char> = [],
}

// Who makes a key repeat while it's held.
pub type Repeats =
  // The remote machine repeats a key only when it's sent `down` again.
  | forwarded
  // It repeats any key that stays down, as it does with a USB keyboard. That would be without the
  // borrowed modifiers, so a key that could type is tapped, and never held.
  | by_remote

// What the local left Meta, which is a Mac's left Cmd, stands for on the remote machine.
pub type LeftMeta = meta | control

// The list of remote layouts was empty.
pub data NoLayouts {}

NoLayouts is Shown {
  fn text(self) -> Text { "the remote machine needs at least one layout" }
}

// The remote machine was said to be in a layout that isn't in its list.
pub data UnknownLayout { layout: Int }

UnknownLayout is Shown {
  fn text(self) -> Text { "the remote machine has no layout number {@layout}" }
}

pub type Translator {
  local_layout: Layout,
  remote_layouts: List<Layout>,
  speller: Speller,
  // A shortcut goes from a local key to its name, and from that to a key of a remote layout.
  shortcut_names: ShortcutNames,
  shortcut_keys: List<ShortcutKeys>,
  repeats: Repeats,
  left_meta: LeftMeta,
  remote: Remote,
  // The local keys that are down, and the local locks.
  held: Set<KeyCode> = Set(),
  locks: Locks = Locks {},
  // An accent waits here and not on the remote machine, which may have no key for it. So nothing is
  // ever left waiting there.
  accent: Char? = none,
  has_focus: Bool = true,
  // Whether a left Meta that stands for Ctrl has been down since a modifier's press last changed
  // the remote modifiers, and so is part of any tap that's begun.
  is_meta_in_tap: Bool = false,
}
  claim identical(@speller.layouts, @remote_layouts)
  claim @remote.right_alts.size == @remote_layouts.size == @shortcut_keys.size
  claim every at, layout in @remote_layouts {
    @remote.right_alts[at] == layout.right_alt and identical(@shortcut_keys[at].layout, layout)
  }

  // It keeps to the layouts, the switch and the options that it was given.
  claim every pub method {
    identical(@remote_layouts, old @remote_layouts)
      and identical(@shortcut_keys, old @shortcut_keys)
      and @remote.switch == old @remote.switch
      and @repeats == old @repeats
      and @left_meta == old @left_meta
  }

  claim every pub method except [set_local_layout] {
    identical(@local_end(), (old self).local_end())
  }

  // The remote layout changes only by the events, unless the caller says that it has.
  claim every pub method except [gain_focus_in] { @remote.setup() == (old @remote).setup() }

  // Only a press or a paste switches the remote layout.
  claim every pub method except [press, type_text, gain_focus_in] { @has_stayed(old self) }

  // No call leaves anything borrowed, and the caller is given every event.
  claim every pub method {
    if succeeds { @is_restored() }
  }

  // So programs at both ends see the same Ctrl, Alt, Meta and Shift. AltGr never passes for one.
  claim every pub method {
    here = @meant_modifiers()
    there = remote.modifiers_after(@sent())
    if succeeds {
      strokes.commands(@remote_layout(), there) == strokes.commands(@local_layout, here)
        and there.shift == here.shift
    }
  }

  // A machine may keep one layout's AltGr in all the others. So unless the user holds AltGr, those
  // keys mean the same in each of its layouts.
  claim every pub method {
    here = @meant_modifiers()
    there = remote.modifiers_after(@sent())
    if succeeds and not (here.alt_right and @local_layout.right_alt != :alt) {
      every layout in @remote_layouts {
        strokes.commands(layout, there) == strokes.commands(@local_layout, here)
          and not strokes.chosen_level(layout, there).has_alt_graph
      }
    }
  }

  // A remote key is down only for a local key that's down too.
  claim every pub method {
    if (old self).has_no_stray_key() { @has_no_stray_key() }
  }

  // No key that could type is left down on a machine that would repeat it.
  claim every pub method {
    if (old self).leaves_nothing_to_type() { @leaves_nothing_to_type() }
  }

  // Nor is any key down there to repeat in the middle of a switch.
  claim every pub method { @has_switched_safely(old self) }

  // A left Meta that stands for Ctrl is part of a tap while it's down, and stays so while nothing
  // is sent.
  claim every pub method {
    if succeeds and @holds_meta_for_control() { @is_meta_in_tap }
  }

  claim every pub method {
    if (old self).is_restored() and old @is_meta_in_tap and @sent() == (old self).sent() {
      @is_meta_in_tap or not @is_tap_begun()
    }
  }

  // Only `lose_focus` stops presses from being handled.
  claim every pub method except [lose_focus] {
    if old @has_focus { @has_focus }
  }

  // The events toggle a remote lock exactly when the local one changes.
  claim every pub method except [gain_focus, gain_focus_in] {
    if (old self).is_restored() { @first_locks() == (old self).first_locks() }
  }

// Starts with the focus, with no key down and every lock off. If that may not be so, call
// `gain_focus` first.
pub fn Translator.new(
  take local: Layout,
  take remote: Layout,
  repeats: Repeats = :forwarded,
  left_meta: LeftMeta = :meta,
) -> Translator {
  claim result.is_new(old local, [old remote], repeats, left_meta)
  claim identical(result.local_end().names, ShortcutNames(old local))
  claim identical(result.remote_end(0).names, ShortcutNames(old remote))

  // With one layout, it makes no difference which switch is named.
  start(local, [remote], :alt_shift, repeats, left_meta)
}

// The same, for a remote machine whose switch takes it through these layouts in order, and from the
// last to the first. The first is on at the start.
pub fn Translator.with_layouts(
  take local: Layout,
  take remote: List<Layout>,
  switch: Switch,
  repeats: Repeats = :forwarded,
  left_meta: LeftMeta = :meta,
) -> Translator fails NoLayouts {
  claim fails == (old remote).is_empty()
  claim if succeeds { result.is_new(old local, old remote, repeats, left_meta) }
  claim if succeeds {
    identical(result.local_end().names, ShortcutNames(old local))
  }

  claim if succeeds {
    every at, layout in old remote {
      identical(result.remote_end(at).names, ShortcutNames(layout, old remote))
    }
  }

  claim if succeeds and old remote.size > 1 { result.remote.switch == switch }

  if remote.is_empty() { fail NoLayouts {} }
  start(local, remote, switch, repeats, left_meta)
}

fn start(
  take local: Layout,
  take remote: List<Layout>,
  switch: Switch,
  repeats: Repeats,
  left_meta: LeftMeta,
) -> Translator {
  Translator {
    speller: Speller(remote),
    shortcut_names: ShortcutNames(local),
    shortcut_keys: remote.map(layout => ShortcutKeys(layout, ShortcutNames(layout, remote))),
    remote: Remote(remote.map(layout => layout.right_alt), switch),
    local_layout: local,
    remote_layouts: remote,
    repeats,
    left_meta,
  }
}

// Which remote layout is on, as its position in the list, from 0.
pub fn Translator.active_layout(self) -> Int {
  // It's the one that the events so far have left on.
  claim if @is_restored() { result == @seen().layout }

  @remote.layout
}

// Handles a local key going down. For a key that's down already, this is an auto-repeat.
pub fn Translator.press(edit self, key: KeyCode) -> Output {
  claim if (old self).is_restored() { @sent() == (old self).sent() + result.events }
  claim every other: KeyCode {
    @held.has(other) == ((old @held).has(other) or (other == key and @has_focus))
  }

  claim @locks
    == if @has_focus and not (old @held).has(key) { (old @locks).after(key) } else { old @locks }

  // The only remote key that changes hands goes to this local key.
  claim every remote_key, holder in @remote.holders {
    holder == key or (old @remote.holders).get(remote_key) == holder
  }

  // Whatever it presses and leaves down is this local key's, even if another had it before.
  claim if (old self).is_restored() {
    every stroke in @strokes_since(old self, result) {
      (@remote.holders.get(stroke.key) else key) == key
    }
  }

  // What the press means arrives, or is reported.
  claim if (old self).is_restored() {
    @has_sent(old self, key, @strokes_since(old self, result), result.missing)
  }

  // Under a left Meta that stands for Ctrl, Cmd+L can neither lock the screen nor type an l.
  claim if (old self).is_restored() and (old self).holds_meta_for_control() {
    @are_control_shortcuts(@strokes_since(old self, result))
  }

  // No press makes a tap, and any other key than a modifier spoils one that was begun.
  claim if (old self).is_restored() { @taps() == (old self).taps() }
  claim if (old self).is_restored() and key.kind != :modifier {
    not @is_tap_begun() or (old self).may_repeat(key)
  }

  // Without the focus, the release might never be seen.
  if not @has_focus { return @finish([]) }

  cause = @cause_of_press(key)
  is_repeat = not @held.add(key)
  var missing = List<Char>()
  match key.kind {
    :modifier => {}  // `finish` sends it.
    :lock => if not is_repeat {
      @locks = @locks.after(key)
      @remote.hold(key, key)
    }
    :function | :writing | :keypad => {
      spec ready = self
      prove @stroke(key) == (old self).stroke(key)
      prove @meaning(key) == (old self).meaning(key)
      prove if (old self).is_restored() { @is_ready() }
      missing = @press_key(key)
      prove if (old self).is_restored() { @has_sent(ready, key, @remote.strokes(), missing) }
      prove if (old self).is_restored() { @has_sent(old self, key, @remote.strokes(), missing) }
    }
  }

  // The strokes are right already, and restoring the modifiers and locks adds none.
  prove if (old self).is_restored() and key.kind is :modifier | :lock { @remote.strokes() == [] }
  @finish(missing, cause)
}

// Handles a local key going up.
pub fn Translator.release(edit self, key: KeyCode) -> Output {
  claim if (old self).is_restored() { @sent() == (old self).sent() + result.events }
  claim every other: KeyCode {
    @held.has(other) == ((old @held).has(other) and other != key)
  }

  claim @locks == old @locks and @accent == old @accent
  claim if (old self).is_restored() { @types_nothing(old self, result) }

  // It lifts the remote key that its press chose, and leaves the others as they were.
  claim if (old self).is_restored() {
    every remote_key: KeyCode {
      remote_key.kind == :modifier
        or is_left_down(@sent(), remote_key)
          == (is_left_down((old self).sent(), remote_key)
            and (old @remote.holders).get(remote_key) != key)
    }
  }

  // It can finish a tap that a press began, but can't begin one.
  claim if (old self).is_restored() and not (old self).is_tap_begun() {
    @taps() == (old self).taps() and not @is_tap_begun()
  }

  // It finishes none that a left Meta which stands for Ctrl has been part of.
  claim if (old self).is_restored() and old @is_meta_in_tap {
    @taps() == (old self).taps() and @is_meta_in_tap
  }

  @held.swap_remove(key)
  @remote.release(key)
  @finish([], :release)
}

// Types text that didn't come from keys, such as a paste or an input method's result. A line break
// is typed as Enter, and a tab as Tab. A letter with separate accents is composed if it can only be
// typed that way. This leaves no key down, so it doesn't need the focus.
pub fn Translator.type_text(edit self, text: Str) -> Output {
  claim if (old self).is_restored() { @sent() == (old self).sent() + result.events }
  claim identical(@held, old @held) and @locks == old @locks and @accent is none

  // It leaves no key down that wasn't down already.
  claim every remote_key, holder in @remote.holders {
    (old @remote.holders).get(remote_key) == holder
  }

  // The text arrives as the same characters or as composed letters, or is reported. There's no
  // switch if the layout that's on can type it.
  claim if (old self).is_restored() {
    written = text.replace("\r\n", "\n").chars.remaining()
    meant = arrival.pasted(@remote_layouts, alone(old @accent), written)
    text_arrives(@remote_layouts, meant, @strokes_since(old self, result), result.missing)
      and @stays_for(old self, meant)
  }

  claim if (old self).is_restored() { @taps() == (old self).taps() and not @is_tap_begun() }

  accent = @take_accent()
  spelling = letters.spell_paste(@speller, accent, text.replace("\r\n", "\n"), @remote.layout)
  @send_symbols(spelling.symbols, none)
  @finish(spelling.missing)
}

// Releases every remote key. Presses are then ignored until `gain_focus`.
pub fn Translator.lose_focus(edit self) -> Output {
  claim if (old self).is_restored() { @sent() == (old self).sent() + result.events }
  claim every key: KeyCode { not is_left_down(@sent(), key) }
  claim @held.is_empty() and @locks == old @locks and @accent is none
  claim if (old self).is_restored() { @types_nothing(old self, result) }
  claim if (old self).is_restored() { @taps() == (old self).taps() and not @is_tap_begun() }

  @has_focus = false
  @held.clear()
  @accent = none
  @remote.release_all()
  @finish([])
}

// Makes the remote locks and modifiers match the local ones. `held` is the local keys that are
// down, of which only the modifiers are pressed. Pass `remote_locks` if the remote machine reports
// them. Otherwise they're taken to be as this translator left them.
pub fn Translator.gain_focus(
  edit self,
  held: [KeyCode],
  locks: Locks,
  remote_locks: Locks? = none,
) -> Output {
  claim @has_gained_focus(old self, held, locks, remote_locks, result)

  @start_over(held, locks, remote_locks)
  @finish([])
}

// The same, given which remote layout is on, as its position in the list, from 0. It's a call of
// its own so that `gain_focus` can't fail.
pub fn Translator.gain_focus_in(
  edit self,
  layout: Int,
  held: [KeyCode],
  locks: Locks,
  remote_locks: Locks? = none,
) -> Output fails UnknownLayout {
  claim fails == not (0 <= layout < @remote_layouts.size)
  claim if fails { identical(self, old self) }
  claim if succeeds {
    @has_gained_focus(old self, held, locks, remote_locks, result)
  }

  claim if succeeds {
    @remote.layout == layout and @seen().switches == (old self).seen().switches
  }

  if not (0 <= layout < @remote_layouts.size) { fail UnknownLayout { layout } }
  @start_over(held, locks, remote_locks)
  @remote.report_layout(layout)
  @finish([])
}

// Takes the focus, with these local keys and locks, and lifts every remote key.
fn Translator.start_over(edit self, held: [KeyCode], locks: Locks, remote_locks: Locks?) {
  claim identical(self, Translator {
    ..old self,
    remote: @remote,
    held: @held,
    locks,
    accent: none,
    has_focus: true,
  })

  claim every key: KeyCode {
    @held.has(key) == held.has(key)
      and not @remote.holders.has(key)
      and not @remote.modifiers.has(key)
  }

  claim @sent() == (old self).sent() and @remote.setup() == (old @remote).setup()
  claim @seen() == (old self).seen()
  claim if (old self).is_restored() {
    @remote.strokes() == []
      and @remote.first_locks() == locks_before(@sent(), remote_locks else old @locks)
  }

  @has_focus = true
  @held = Set.of(held)
  @locks = locks
  @accent = none
  if remote_locks is some(reported) { @remote.report_locks(reported) }
  @remote.release_all()
}

// Replaces the local layout, and drops any accent that was waiting. Keys that are down stay down,
// but the right Alt may now mean something else, so the remote modifiers may have to change.
pub fn Translator.set_local_layout(edit self, take layout: Layout) -> Output {
  claim if (old self).is_restored() { @sent() == (old self).sent() + result.events }
  claim identical(@local_layout, old layout)
  claim identical(@local_end().names, ShortcutNames(old layout))
  claim identical(@held, old @held) and @locks == old @locks and @accent is none
  claim @has_focus == old @has_focus
  claim if (old self).is_restored() { @types_nothing(old self, result) }
  claim if (old self).is_restored() { identical(@remote.holders, old @remote.holders) }

  // It makes no tap. If it sends anything, it leaves none begun.
  claim if (old self).is_restored() {
    @taps() == (old self).taps() and (result.events == [] or not @is_tap_begun())
  }

  @shortcut_names = ShortcutNames(layout)
  @local_layout = layout
  @accent = none
  @finish([], :new_local_layout)
}

// Sends any key but a modifier or a lock. Returns the characters that are missing.
fn Translator.press_key(edit self, key: KeyCode) -> List<Char> {
  proved require key.kind is not :modifier | :lock
  claim @only_typed(old self, key)
  claim if (old self).is_ready() { @has_sent(old self, key, @remote.strokes(), result) }
  claim if (old self).is_ready() {
    every stroke in @remote.strokes() { (@remote.holders.get(stroke.key) else key) == key }
  }

  // The user means that for the local machine, which drops the accent as for any shortcut.
  if @remote.is_switch_key(key, @held) {
    @accent = none
    return []
  }

  match @local_layout.typing_level(key, @held, @locks) {
    none => @press_shortcut(key)
    some(_) if key.kind == :function => @press_by_position(key)
    some(level) => @press_typing_key(key, level)
  }
}

fn Translator.remote_layout(self) -> read Layout { @remote_layouts[@remote.layout] }
fn Translator.remote_level(self) -> Level { @remote_layout().level(@remote.modifiers) }

// Every call ends here, so that the remote modifiers and locks are the user's again. It's inline
// so that a call pays only for its own cause's rule.
inline fn Translator.finish(edit self, take missing: List<Char>, cause: Cause = :other) -> Output {
  claim result.missing == old missing
    and identical(self, Translator { ..old self, remote: @remote, is_meta_in_tap: @is_meta_in_tap })
  claim @is_restored() and @first_locks() == (old @remote).first_locks()
  claim @remote.setup() == (old @remote).setup() and @has_stayed(old self)
  claim @sent() == (old self).sent() + result.events
  claim if old @remote.locks == @locks { identical(@remote.holders, old @remote.holders) }
  claim every key, holder in @remote.holders { (old @remote.holders).get(key) == holder }
  claim strokes_in(result.events, (old self).sent(), @first_locks(), @remote.setup())
    == (old @remote).strokes()

  // Only a release finishes a tap, and only one that was begun, with no left Meta for Ctrl in it.
  claim @remote.taps() == (old @remote).taps()
    or (cause == :release and old @remote.is_tapping and not old @is_meta_in_tap)

  // `:other` leaves no tap begun, and a release or a new local layout begins none.
  claim if cause == :other { not @remote.is_tapping }
  claim if cause == :release and old @remote.locks == @locks {
    old @remote.is_tapping or not @remote.is_tapping
  }

  claim if cause == :new_local_layout and old @remote.locks == @locks {
    result.events == old @remote.unsent or not @remote.is_tapping
  }

  // A cause that leaves a tap open adds no event if there's nothing to restore.
  claim if cause is not :release | :other and (old self).has_nothing_to_restore() {
    result.events == old @remote.unsent
  }

  // That Meta is remembered until a modifier's press sends something.
  claim if @holds_meta_for_control() { @is_meta_in_tap }
  claim if old @is_meta_in_tap {
    @is_meta_in_tap or (cause == :modifier_press and result.events != [])
  }

  @remote.set_locks(@locks)
  @settle_modifiers(cause)
  Output { events: @remote.take_events(), missing }
}
