// What a list of events does to the remote machine: which keys it leaves down, what's a tap or a
// switch, and which strokes it makes. The claims of Remote and Translator are written in these
// terms.

part of remote

// Whether these events press a key an odd number of times, leaving out repeats. For a lock key,
// that's whether they change its lock.
pub spec fn is_toggled(events: [Event], key: KeyCode) -> Bool {
  last = events.last() else return false
  before = events[..events.size - 1]
  is_toggled(before, key) != (last == :down(key) and not is_left_down(before, key))
}

// What the locks must have been at the start, if only these events have led to `now`.
pub spec fn locks_before(events: [Event], now: Locks) -> Locks {
  Locks {
    caps: now.caps != is_toggled(events, :caps_lock),
    num: now.num != is_toggled(events, :num_lock),
    scroll: now.scroll != is_toggled(events, :scroll_lock),
  }
}

pub spec fn Remote.first_locks(self) -> Locks { locks_before(@sent + @unsent, @locks) }

// Whether nothing has been taken, reported or tapped since `before`, and no key has gone to another
// holder than this one.
pub spec fn Remote.follows(self, before: Remote, holder: KeyCode?) -> Bool {
  @sent == before.sent
    and @setup() == before.setup()
    and @taps() == before.taps()
    and @first_locks() == before.first_locks()
    and every key, held_by in @holders { holder == held_by or before.holders.get(key) == held_by }
}

// Whether the last of these events that names a key is a press.
pub spec fn is_left_down(events: [Event], key: KeyCode) -> Bool {
  last = events.last() else return false
  match last {
    :down(pressed) if pressed == key => true
    :up(lifted) if lifted == key => false
    else => is_left_down(events[..events.size - 1], key)
  }
}

pub spec fn modifiers_after(events: [Event]) -> Modifiers {
  Modifiers {
    shift: is_left_down(events, :shift_left) or is_left_down(events, :shift_right),
    control_left: is_left_down(events, :control_left),
    control_right: is_left_down(events, :control_right),
    alt_left: is_left_down(events, :alt_left),
    alt_right: is_left_down(events, :alt_right),
    meta: is_left_down(events, :meta_left) or is_left_down(events, :meta_right),
  }
}

// Whether the last key to go down was a modifier, and what has been down since is Alt or Meta
// without Ctrl, or else Ctrl and Shift without Alt or Meta.
pub spec fn is_tap_begun(events: [Event], right_alt: RightAlt) -> Bool {
  last = events.last() else return false
  down = modifiers_after(events)
  has_menu_key = down.alt_left or (down.alt_right and right_alt == :alt) or down.meta
  is_control_down = down.control_left or down.control_right
  (if has_menu_key { not is_control_down } else { is_control_down and down.shift }) and match last {
    :down(key) => key.kind == :modifier
    :up(_) => is_tap_begun(events[..events.size - 1], right_alt)
  }
}

// Whether this event lifts a modifier while a tap is begun. For a tap of Ctrl+Shift, it has to be
// one of those two.
pub spec fn is_tap(before: [Event], event: Event, right_alt: RightAlt) -> Bool {
  is_control_down = is_left_down(before, :control_left) or is_left_down(before, :control_right)
  event is :up(key)
    and key.kind == :modifier
    and is_tap_begun(before, right_alt)
    and (not is_control_down or key is :control_left | :control_right | :shift_left | :shift_right)
}

// Whether this event moves the machine on to its next layout.
pub spec fn is_switch(before: [Event], event: Event, right_alt: RightAlt, switch: Switch?) -> Bool {
  down = modifiers_after(before)
  lifts_shift = event is :up(:shift_left | :shift_right)
  lifts_alt = event == :up(:alt_left) or (event == :up(:alt_right) and right_alt == :alt)
  has_alt = down.alt_left or (down.alt_right and right_alt == :alt)
  match switch {
    none => false
    some(:alt_shift) =>
      is_tap(before, event, right_alt) and has_alt and down.shift and (lifts_shift or lifts_alt)
    some(:control_shift) =>
      is_tap(before, event, right_alt) and (down.control_left or down.control_right)
    some(:meta_space) => event == :down(:space) and down.meta
  }
}

// What it takes to tell what some events do to the machine's layout.
pub spec data Setup { right_alts: List<RightAlt>, switch: Switch?, report: Report }

// The last time that the machine said which layout is on: how many events it had had, and how
// things stood then.
pub spec data Report { at: Int, seen: Seen }

pub spec fn no_report() -> Report {
  Report { at: 0, seen: Seen { layout: 0, switches: 0, crowded_switches: 0, taps: 0 } }
}

pub spec fn Setup.right_alt(self, layout: Int) -> RightAlt { @right_alts.get(layout) else :alt }

// The layout that's on, how often it has been switched, and how many other taps there have been. A
// switch is crowded if it comes while any key but a modifier is down.
pub spec data Seen { layout: Int, switches: Int, crowded_switches: Int, taps: Int }

pub spec fn seen_after(events: [Event], setup: Setup) -> Seen {
  if events.size <= max(setup.report.at, 0) { return setup.report.seen }
  last = events[events.size - 1]
  before = events[..events.size - 1]
  seen = seen_after(before, setup)
  right_alt = setup.right_alt(seen.layout)
  if is_switch(before, last, right_alt, setup.switch) {
    layout = if seen.layout + 1 == setup.right_alts.size { 0 } else { seen.layout + 1 }
    is_crowded = any key: KeyCode { key.kind != :modifier and is_left_down(before, key) }
    crowded_switches = seen.crowded_switches + if is_crowded { 1 } else { 0 }
    return Seen { layout, switches: seen.switches + 1, crowded_switches, taps: seen.taps }
  }

  // To lift the Alt of a switch, straight after its Shift, is no second tap.
  ends_switch =
    setup.switch == :alt_shift and before.last() == :up(:shift_left) and last == :up(:alt_left)
  is_other_tap = is_tap(before, last, right_alt) and not ends_switch
  Seen { ..seen, taps: seen.taps + if is_other_tap { 1 } else { 0 } }
}

pub spec fn Remote.setup(self) -> Setup {
  Setup { right_alts: @right_alts, switch: @switch, report: @report }
}

pub spec fn Remote.seen(self) -> Seen { seen_after(@sent + @unsent, @setup()) }
pub spec fn Remote.taps(self) -> Int { @seen().taps }
pub spec fn Remote.crowded_switches(self) -> Int { @seen().crowded_switches }

// Whether there has been no switch since `before`.
pub spec fn Remote.has_stayed(self, before: Remote) -> Bool {
  @layout == before.layout
    and @seen().switches == before.seen().switches
    and @crowded_switches() == before.crowded_switches()
}

// How many switches it takes to get from one layout to another.
pub spec fn distance(from: Int, to: Int, count: Int) -> Int {
  if from <= to { to - from } else { to + count - from }
}

// The strokes that these events make, on a machine that began with the `first` locks and has had
// the `earlier` events since. A repeat is a stroke too, but the Space of a switch isn't.
pub spec fn strokes_in(events: [Event], earlier: [Event], first: Locks, setup: Setup) -> [Stroke] {
  last = events.last() else return []
  before = events[..events.size - 1]
  modifiers = modifiers_after(earlier + before)
  if last is :down(key)
      and key.kind is not :modifier | :lock
      and not (setup.switch == :meta_space and key == :space and modifiers.meta) {
    // Toggling is its own inverse, so `locks_before` also gives the locks after.
    locks = locks_before(earlier + before, first)
    stroke = Stroke { key, modifiers, locks, layout: seen_after(earlier + before, setup).layout }
    return strokes_in(before, earlier, first, setup) + [stroke]
  }

  strokes_in(before, earlier, first, setup)
}

// The strokes among the events that haven't been taken yet.
pub spec fn Remote.strokes(self) -> [Stroke] {
  strokes_in(@unsent, @sent, @first_locks(), @setup())
}

// The stroke that a press of this key would be now.
pub spec fn Remote.stroke(self, key: KeyCode) -> Stroke {
  Stroke { key, modifiers: modifiers_among(@modifiers), locks: @locks, layout: @layout }
}

// Whether each key that has been struck since `before`, and is still down, is this holder's.
pub spec fn Remote.keeps_presses(self, before: Remote, holder: KeyCode?) -> Bool {
  every key, held_by in @holders {
    holder == held_by or not @has_struck(key) or before.has_struck(key)
  }
}

pub spec fn Remote.has_struck(self, key: KeyCode) -> Bool {
  any stroke in @strokes() { stroke.key == key }
}

// Whether all that has been pressed since `before` is this key, with the modifiers as they were.
pub spec fn Remote.has_pressed(self, before: Remote, key: KeyCode) -> Bool {
  @strokes() == before.strokes() + if key.kind == :lock { [] } else { [before.stroke(key)] }
}

pub spec fn Remote.has_only_moved_modifiers(self, before: Remote) -> Bool {
  identical(self, Remote {
    ..before,
    modifiers: @modifiers,
    is_tapping: @is_tapping,
    unsent: @unsent,
  })
    and @first_locks() == before.first_locks()
    and @has_stayed(before)
    and @strokes() == before.strokes()
}
