// The remote keyboard, as the events that were sent have left it. Every event is made here.

part definitions/remote, proofs/remote

import ./definitions/strokes { Modifiers, Stroke, modifiers_among }
import ./keys { KeyCode, Locks, has_control, has_meta, has_shift }
import ./layout { Level, RightAlt }

// A `down` for a key that's already down is an auto-repeat.
pub type Event = down(KeyCode) | up(KeyCode)

// The keys that move the remote machine on to its next layout, in the order that they're pressed.
pub table Switch | first: KeyCode | second: KeyCode {
  alt_shift      | :alt_left      | :shift_left
  control_shift  | :control_left  | :shift_left
  meta_space     | :meta_left     | :space
}

pub type Remote {
  // What the right Alt is in each layout, and which of those is on.
  pub readonly right_alts: List<RightAlt> = [:alt],
  pub readonly layout: Int = 0,
  pub readonly switch: Switch? = none,
  pub readonly locks: Locks = Locks {},
  // The modifier keys that are down.
  pub readonly modifiers: Set<KeyCode> = Set(),
  // Every other key that's down, with the local key that holds it there.
  pub readonly holders: Map<KeyCode, KeyCode> = Map(),
  // Whether lifting a modifier now would be a tap of Alt or Meta, which opens a menu, or of
  // Alt+Shift or Ctrl+Shift, which can switch the layout.
  pub readonly is_tapping: Bool = false,
  pub readonly unsent: List<Event> = [],
  // Every event that `take_events` has returned.
  pub readonly sent: ProofOnly<List<Event>> = proof_only([]),
  pub readonly report: ProofOnly<Report> = proof_only(no_report()),
}
  claim 0 <= @layout < @right_alts.size and (@switch is none) == (@right_alts.size == 1)
  claim every key in @modifiers { key.kind == :modifier }
  claim every key, _ in @holders { key.kind != :modifier }
  claim @is_tapping == is_tap_begun(@sent + @unsent, @right_alts[@layout])
  claim if @is_tapping { can_be_tapped(@modifiers, @right_alts[@layout]) }

  // The keys that are down here are the ones that the events leave down.
  claim every key: KeyCode {
    is_left_down(@sent + @unsent, key) == (@modifiers.has(key) or @holders.has(key))
  }

  // The locks here change exactly when the events toggle them.
  claim every pub method except [report_locks] { @first_locks() == (old self).first_locks() }

  // The layout that's on here is the one that the events leave on.
  claim @layout == @seen().layout and 0 <= @report.at <= @sent.size + @unsent.size
  claim every pub method except [report_layout] { @setup() == (old self).setup() }

  // No other method makes a tap, or switches.
  claim every pub method except [set_modifiers_allowing_tap] { @taps() == (old self).taps() }
  claim every pub method except [switch_to, report_layout] { @has_stayed(old self) }

// With one layout there's nothing to switch to, so the switch's keys are like any others.
pub fn Remote.new(take right_alts: List<RightAlt>, switch: Switch) -> Remote {
  require not right_alts.is_empty()

  Remote { switch: if right_alts.size > 1 { switch } else { none }, right_alts }
}

// Returns the events since the last call.
pub fn Remote.take_events(edit self) -> List<Event> {
  @sent = proof_only(@sent + @unsent)
  replace(edit @unsent, [])
}

// Leaves exactly these modifiers down, without tapping any.
pub fn Remote.set_modifiers_without_tap(edit self, wanted: Set<KeyCode>) {
  proved require every key in wanted { key.kind == :modifier }
  claim every key: KeyCode { @modifiers.has(key) == wanted.has(key) }
  claim @has_only_moved_modifiers(old self)
  claim if wanted == old @modifiers { identical(self, old self) }

  if @would_tap(wanted) { @spoil_tap() }
  @set_modifiers_allowing_tap(wanted)
}

// Whether it would be a tap to leave only these modifiers down.
fn Remote.would_tap(self, wanted: Set<KeyCode>) -> Bool {
  @is_tapping and @modifiers.any(key => not wanted.has(key) and finishes_tap(key, @modifiers))
}

// Spoils a tap that has begun, by pressing another key. Ctrl does nothing by itself, and nor does
// Alt while Ctrl is down.
pub fn Remote.spoil_tap(edit self) {
  claim every key: KeyCode { @modifiers.has(key) == (old @modifiers).has(key) }
  claim @has_only_moved_modifiers(old self)
  claim not @is_tapping

  if not @is_tapping { return }
  spoiler: KeyCode = if has_control(@modifiers) { :alt_left } else { :control_left }
  @press_modifier(spoiler)
  @lift_modifier(spoiler)
}

// Leaves exactly these modifiers down, even if that's a tap, unless it's one of the switch. Those
// that have to go are lifted first, so that two which aren't wanted together, such as Alt and
// Shift, never meet.
pub fn Remote.set_modifiers_allowing_tap(edit self, wanted: Set<KeyCode>) {
  proved require every key in wanted { key.kind == :modifier }
  claim every key: KeyCode { @modifiers.has(key) == wanted.has(key) }
  claim @has_only_moved_modifiers(old self)
  claim if not (old self).would_tap(wanted) { @taps() == (old self).taps() }
  claim if wanted == old @modifiers { identical(self, old self) }

  unwanted = @modifiers.difference(wanted)
  for key in unwanted {
    invariant if @is_tapping { old @is_tapping }
    invariant @has_only_moved_modifiers(old self)
    invariant if wanted == old @modifiers { identical(self, old self) }
    invariant if not (old self).would_tap(wanted) { @taps() == (old self).taps() }
    invariant every other: KeyCode {
      @modifiers.has(other)
        == ((old @modifiers).has(other) and (wanted.has(other) or _rest.has(other)))
    }

    if @would_switch(key) { @spoil_tap() }
    @lift_modifier(key)
  }

  for key in wanted {
    invariant @has_only_moved_modifiers(old self)
    invariant if wanted == old @modifiers { identical(self, old self) }
    invariant if not (old self).would_tap(wanted) { @taps() == (old self).taps() }
    invariant every other: KeyCode {
      @modifiers.has(other)
        == (wanted.has(other) and ((old @modifiers).has(other) or not _rest.has(other)))
    }

    @press_modifier(key)
  }
}

// Whether to lift this modifier would finish a tap of the switch.
fn Remote.would_switch(self, key: KeyCode) -> Bool {
  is_alt = key == :alt_left or (key == :alt_right and @right_alts[@layout] == :alt)
  @is_tapping and match @switch {
    some(:alt_shift) => has_alt(@modifiers, @right_alts[@layout])
      and has_shift(@modifiers)
      and (is_alt or key is :shift_left | :shift_right)
    some(:control_shift) => has_control(@modifiers) and finishes_tap(key, @modifiers)
    some(:meta_space) | none => false
  }
}

// Whether a press of this key would be the switch, while these keys are down.
pub fn Remote.is_switch_key(self, key: KeyCode, down: Set<KeyCode>) -> Bool {
  @switch == :meta_space and key == :space and has_meta(down)
}

// Switches until this layout is on. If it wasn't, that leaves no modifier down.
pub fn Remote.switch_to(edit self, layout: Int) {
  require 0 <= layout < @right_alts.size
  claim @layout == layout and @locks == old @locks
  claim @follows(old self, none) and @strokes() == (old self).strokes()
  claim if layout == old @layout { identical(self, old self) }
  claim @seen().switches
    == (old self).seen().switches + distance(old @layout, layout, @right_alts.size)
  claim if (old @holders).is_empty() { @crowded_switches() == (old self).crowded_switches() }

  if layout == @layout { return }
  switch = @switch else panic("a machine with several layouts has a switch")
  @set_modifiers_without_tap(Set())

  // Otherwise the press of Space would be a repeat, which the remote machine may ignore.
  @lift(switch.second)
  while @layout != layout { @tap_switch(switch) }
}

fn Remote.tap_switch(edit self, switch: Switch) {
  proved require @switch == switch and not @holders.has(switch.second)
  proved require every key: KeyCode { not @modifiers.has(key) }
  claim identical(self, Remote { ..old self, layout: @layout, unsent: @unsent })
  claim @layout == if old @layout + 1 == @right_alts.size { 0 } else { old @layout + 1 }
  claim @follows(old self, none) and @strokes() == (old self).strokes()
  claim @seen().switches == (old self).seen().switches + 1
  claim if @holders.is_empty() { @crowded_switches() == (old self).crowded_switches() }

  @unsent.push(:down(switch.first))
  @unsent.push(:down(switch.second))
  @unsent.push(:up(switch.second))
  @unsent.push(:up(switch.first))
  @layout = (@layout + 1) % @right_alts.size
}

fn Remote.press_modifier(edit self, key: KeyCode) {
  proved require key.kind == :modifier
  claim every other: KeyCode {
    @modifiers.has(other) == ((old @modifiers).has(other) or other == key)
  }

  claim @has_only_moved_modifiers(old self)
  claim @taps() == (old self).taps()
  claim if (old @modifiers).has(key) { identical(self, old self) }

  if not @modifiers.add(key) { return }
  @unsent.push(:down(key))
  @is_tapping = can_be_tapped(@modifiers, @right_alts[@layout])
}

fn Remote.lift_modifier(edit self, key: KeyCode) {
  proved require not @would_switch(key)
  claim every other: KeyCode {
    @modifiers.has(other) == ((old @modifiers).has(other) and other != key)
  }

  claim @has_only_moved_modifiers(old self)
  claim if not old @is_tapping { not @is_tapping }
  claim if not (old @is_tapping and finishes_tap(key, old @modifiers)) {
    @taps() == (old self).taps()
  }

  if not @modifiers.swap_remove(key) { return }
  @unsent.push(:up(key))
  @is_tapping = @is_tapping and can_be_tapped(@modifiers, @right_alts[@layout])
}

// Whether these modifiers include Alt or Meta but not Ctrl, or Ctrl and Shift but not Alt or Meta.
fn can_be_tapped(down: Set<KeyCode>, right_alt: RightAlt) -> Bool {
  has_menu_key = has_alt(down, right_alt) or has_meta(down)
  if has_menu_key { not has_control(down) } else { has_control(down) and has_shift(down) }
}

// Whether lifting one of these modifiers finishes the tap that they've begun. AltGr is no part of a
// tap of Ctrl+Shift.
fn finishes_tap(key: KeyCode, down: Set<KeyCode>) -> Bool {
  key != :alt_right or not has_control(down)
}

fn has_alt(down: Set<KeyCode>, right_alt: RightAlt) -> Bool {
  down.has(:alt_left) or (down.has(:alt_right) and right_alt == :alt)
}

// Taps each lock key that differs. That lifts the modifiers, since with one of them a lock key can
// mean something else, as Ctrl+Num Lock means Pause.
pub fn Remote.set_locks(edit self, wanted: Locks) {
  claim @locks == wanted and @follows(old self, none)
  claim if old @locks == wanted { identical(self, old self) }
  claim @strokes() == (old self).strokes()

  if @locks == wanted { return }
  @set_modifiers_without_tap(Set())
  if @locks.caps != wanted.caps { @tap(:caps_lock) }
  if @locks.num != wanted.num { @tap(:num_lock) }
  if @locks.scroll != wanted.scroll { @tap(:scroll_lock) }
}

// The same, once any Caps Lock or Num Lock key is up, since on Linux a lock doesn't go off till
// then.
pub fn Remote.set_locks_to_type(edit self, wanted: Locks) {
  claim @locks == wanted and @follows(old self, none) and @strokes() == (old self).strokes()

  @lift(:caps_lock)
  @lift(:num_lock)
  @set_locks(wanted)
}

// The modifier keys that choose a level. A Shift key that's among those `down` is kept.
pub fn keys_for(level: Level, down: Set<KeyCode>) -> Set<KeyCode> {
  claim every key in result { key.kind == :modifier }
  claim modifiers_among(result) == strokes.modifiers_for(level)

  var wanted = Set<KeyCode>()
  if level.has_shift {
    if down.has(:shift_right) { wanted.add(:shift_right) }
    if down.has(:shift_left) or wanted.is_empty() { wanted.add(:shift_left) }
  }

  if level.has_alt_graph { wanted.add(:alt_right) }
  wanted
}

// Records what the remote machine says that its locks are.
pub fn Remote.report_locks(edit self, locks: Locks) { @locks = locks }

// Records which layout the remote machine says is on. No modifier may be down, since the right Alt
// may now mean something else.
pub fn Remote.report_layout(edit self, layout: Int) {
  require 0 <= layout < @right_alts.size
  proved require every key: KeyCode { not @modifiers.has(key) }
  claim identical(self, Remote { ..old self, layout, report: @report })
  claim @seen() == Seen { ..(old self).seen(), layout }
  claim @strokes().size == (old self).strokes().size

  spec report = Report { at: @sent.size + @unsent.size, seen: Seen { ..@seen(), layout } }
  proof as_many_strokes(@unsent, @sent, @first_locks(), @setup(), report)
  @report = proof_only(report)
  @layout = layout
}

// Presses a key and lets it go.
pub fn Remote.tap(edit self, key: KeyCode) {
  proved require key.kind != :modifier and not @is_switch_key(key, @modifiers)
  claim @follows(old self, none) and @has_pressed(old self, key) and not @holders.has(key)

  @lift(key)
  @unsent.push(:down(key))
  @unsent.push(:up(key))
  @locks = @locks.after(key)
  @is_tapping = false
}

// Presses a key, and keeps it down for a local key. If that one holds it already, this is a repeat.
// If another does, the key is lifted first, so that the press counts.
pub fn Remote.hold(edit self, key: KeyCode, holder: KeyCode) {
  proved require key.kind != :modifier and not @is_switch_key(key, @modifiers)
  claim @follows(old self, holder) and @has_pressed(old self, key) and @holders.get(key) == holder
  claim every other, _ in @holders { other == key or (old @holders).has(other) }

  if @holders.get(key) != holder {
    @release(holder)
    @lift(key)
    @holders[key] = holder
    @locks = @locks.after(key)
  }

  @unsent.push(:down(key))
  @is_tapping = false
}

// Lifts what a local key holds.
pub fn Remote.release(edit self, holder: KeyCode) {
  claim every key: KeyCode {
    @holders.get(key)
      == if (old @holders).get(key) == holder { none } else { (old @holders).get(key) }
  }

  claim @strokes() == (old self).strokes()

  before = copy @holders
  for key, held_by in before {
    invariant every other: KeyCode {
      is_lifted = before.get(other) == holder and not _rest.has(other)
      @holders.get(other) == if is_lifted { none } else { before.get(other) }
    }

    if held_by == holder { @lift(key) }
  }
}

// Lifts every key. The modifiers go last, or a key that's still down could repeat without them.
pub fn Remote.release_all(edit self) {
  claim every key: KeyCode { not @holders.has(key) and not @modifiers.has(key) }
  claim @strokes() == (old self).strokes()

  for key in @holders.keys() { @lift(key) }
  @set_modifiers_without_tap(Set())
}

pub fn Remote.lift(edit self, key: KeyCode) {
  claim @strokes() == (old self).strokes()
  claim every other: KeyCode {
    @holders.get(other) == if other == key { none } else { (old @holders).get(other) }
  }

  if @holders.swap_remove(key) is not none { @unsent.push(:up(key)) }
}
