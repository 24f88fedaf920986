// The terms in which the translator's claims are written.

part of translator

// Every event that the caller has been given.
pub spec fn Translator.sent(self) -> [Event] { @remote.sent }

pub spec fn Translator.first_locks(self) -> Locks { locks_before(@sent(), @locks) }

// Whether it has these layouts, with the first one on, and has the focus, and nothing has happened.
spec fn Translator.is_new(
  self,
  local: Layout,
  remotes: [Layout],
  repeats: Repeats,
  left_meta: LeftMeta,
) -> Bool {
  identical(@local_layout, local)
    and identical(@remote_layouts, remotes)
    and @repeats == repeats
    and @left_meta == left_meta
    and @leaves_nothing_to_type()
    and @is_restored()
    and @has_no_stray_key()
    and @sent() == []
    and @remote.layout == 0
    and @held.is_empty()
    and @locks == Locks {}
    and @accent is none
    and @has_focus
}

spec fn Translator.has_gained_focus(
  self,
  before: Translator,
  held: [KeyCode],
  locks: Locks,
  remote_locks: Locks?,
  output: Output,
) -> Bool {
  @has_focus
    and @accent is none
    and @locks == locks
    and (every key: KeyCode { @held.has(key) == held.has(key) })
    and (every key: KeyCode { key.kind == :modifier or not is_left_down(@sent(), key) })
    and if before.is_restored() {
      @sent() == before.sent() + output.events
        and @types_nothing(before, output)
        and @taps() == before.taps()
        and not @is_tap_begun()
        // The events take the remote locks from what they were to the local ones.
        and @first_locks() == locks_before(before.sent(), remote_locks else before.locks)
    }
}

// The strokes that the remote machine gets from a call's output, given the translator before it.
spec fn Translator.strokes_since(self, before: Translator, output: Output) -> [Stroke] {
  strokes_in(output.events, before.sent(), @first_locks(), @remote.setup())
}

// Whether these strokes and this report are right for a press, and the right accent is left
// waiting.
spec fn Translator.has_sent(
  self,
  before: Translator,
  key: KeyCode,
  sent: [Stroke],
  missing: [Char],
) -> Bool {
  match before.meaning(key) {
    :text(meant) => text_arrives(@remote_layouts, meant.text, sent, missing)
      and @accent == meant.accent
      and @stays_for(before, meant.text)
    :position(accent) => @accent is none
      and @stays_for(before, accent)
      and position_arrives(
        @local_layout,
        @remote_layouts,
        @remote.layout,
        accent,
        before.stroke(key),
        before.may_repeat(key),
        sent,
        missing,
      )
    :shortcut => @accent is none
      and before.has_led_to_nearest(key, @remote)
      and (every stroke in sent { stroke.layout == @remote.layout })
      and shortcut_arrives(
        @local_end(),
        @remote_end(@remote.layout),
        before.stroke(key),
        before.may_repeat(key),
        sent,
        missing,
      )
  }
}

// Whether each stroke has Ctrl, types nothing, and has Meta only if the user holds the right one.
spec fn Translator.are_control_shortcuts(self, sent: [Stroke]) -> Bool {
  every stroke in sent {
    @remote_layouts.get(stroke.layout) is some(layout)
      and strokes.commands(layout, stroke.modifiers).control
      and typed_symbol(layout, stroke) is none
      and stroke.modifiers.meta == @held.has(:meta_right)
  }
}

spec fn Translator.local_end(self) -> End { End { layout: @local_layout, names: @shortcut_names } }

spec fn Translator.remote_end(self, layout: Int) -> End {
  require 0 <= layout < @remote_layouts.size

  End { layout: @remote_layouts[layout], names: @shortcut_keys[layout].names }
}

// Whether the remote machine has gone straight to the nearest layout that can send this key's
// shortcut, or has stayed where it was because none can.
spec fn Translator.has_led_to_nearest(self, key: KeyCode, after: Remote) -> Bool {
  count = @remote_layouts.size
  ahead = distance(@remote.layout, after.layout, count)
  after.seen().switches == @seen().switches + ahead
    and if @can_send_in(after.layout, key) {
      @cannot_send_within(@remote.layout, ahead, key)
    } else {
      ahead == 0 and @cannot_send_within(@remote.layout, count, key)
    }
}

spec fn Translator.can_send_in(self, layout: Int, key: KeyCode) -> Bool {
  0 <= layout < @remote_layouts.size
    and arrival.can_send(@local_end(), @remote_end(layout), @stroke(key))
}

// Whether it takes at least this many switches to reach a layout that can send a key's shortcut.
spec fn Translator.cannot_send_within(self, from: Int, switches: Int, key: KeyCode) -> Bool {
  every layout in 0..@remote_layouts.size {
    if distance(from, layout, @remote_layouts.size) < switches { not @can_send_in(layout, key) }
  }
}

// Whether a function key is down already, on a machine that repeats it by itself.
spec fn Translator.may_repeat(self, key: KeyCode) -> Bool {
  @repeats == :by_remote and key.kind == :function and @remote.holders.get(key) == key
}

spec fn Translator.types_nothing(self, before: Translator, output: Output) -> Bool {
  @strokes_since(before, output) == [] and output.missing == []
}

spec fn Translator.seen(self) -> remote.Seen { @remote.seen() }

// Whether the remote machine has seen no switch since `before`.
spec fn Translator.has_stayed(self, before: Translator) -> Bool {
  @remote.has_stayed(before.remote)
}

// The same, if the layout that was on can type all of this text.
spec fn Translator.stays_for(self, before: Translator, text: [Char]) -> Bool {
  @has_stayed(before) or not strokes.can_type([before.remote_layout()], text)
}

// How many taps of Alt, Meta, Alt+Shift or Ctrl+Shift the remote machine has seen, switches apart,
// and whether it could be seeing another.
spec fn Translator.taps(self) -> Int { @seen().taps }

spec fn Translator.is_tap_begun(self) -> Bool {
  remote.is_tap_begun(@sent(), @remote_layout().right_alt)
}

// The stroke that the user would mean by a press of this local key now.
spec fn Translator.stroke(self, key: KeyCode) -> Stroke {
  Stroke { key, modifiers: @meant_modifiers(), locks: @locks }
}

// A left Meta that stands for Ctrl counts as the right Ctrl, which is never part of AltGr.
spec fn Translator.meant_modifiers(self) -> Modifiers {
  down = modifiers_among(@held)
  if not @holds_meta_for_control() { return down }
  Modifiers { ..down, control_right: true, meta: @held.has(:meta_right) }
}

spec fn Translator.holds_meta_for_control(self) -> Bool {
  @left_meta == :control and @held.has(:meta_left)
}

spec fn Translator.meaning(self, key: KeyCode) -> Meaning {
  if not @has_focus { return :text(Typed { text: [], accent: @accent }) }

  // This goes by the keys themselves, whatever the left Meta stands for.
  modifiers = modifiers_among(@held)

  // The user's own Meta+Space sends nothing.
  if @remote.switch == :meta_space and key == :space and modifiers.meta {
    return :text(strokes.just([]))
  }

  arrival.meaning(@local_layout, @accent, Stroke { key, modifiers, locks: @locks })
}

pub spec fn Translator.is_restored(self) -> Bool {
  @remote.unsent.size == 0 and @remote.locks == @locks and every key: KeyCode {
    if key.kind == :modifier { is_left_down(@sent(), key) == @is_meant_to_be_down(key) }
  }
}

// Whether the user holds the modifier that this remote key stands for.
spec fn Translator.is_meant_to_be_down(self, key: KeyCode) -> Bool {
  @is_meant_in(@remote_layout(), key)
}

spec fn Translator.is_meant_in(self, layout: Layout, key: KeyCode) -> Bool {
  holds_right_alt = @held.has(:alt_right) and @local_layout.right_alt == :alt
  holds_alt_graph = @held.has(:alt_right) and @local_layout.right_alt != :alt
  is_only_alt = layout.right_alt == :alt
    and every other in @remote_layouts { other.right_alt == :alt }
  match key {
    :alt_left => @held.has(key) or (holds_right_alt and not is_only_alt)
    :alt_right => match layout.right_alt {
      :alt => holds_right_alt and is_only_alt
      :alt_graph => holds_alt_graph
      :windows_alt_graph => false
    }
    :control_left => @holds_meta_for_control()
      or (@held.has(key)
        and not (holds_alt_graph and @local_layout.right_alt == :windows_alt_graph))
    :meta_left => @held.has(key) and @left_meta == :meta
    else => @held.has(key)
  }
}

spec fn Translator.leaves_nothing_to_type(self) -> Bool {
  @repeats == :forwarded or every key, _ in @remote.holders { key.kind is :function | :lock }
}

spec fn Translator.has_switched_safely(self, before: Translator) -> Bool {
  @repeats == :forwarded or @remote.crowded_switches() == before.remote.crowded_switches()
}

pub spec fn Translator.has_no_stray_key(self) -> Bool {
  every _, holder in @remote.holders { @held.has(holder) }
}

// Only the claims of the translator's private steps use the rest.

// The state in which a press starts to be sent.
spec fn Translator.is_ready(self) -> Bool {
  @has_focus and @remote.strokes() == [] and @has_nothing_to_restore()
}

spec fn Translator.has_nothing_to_restore(self) -> Bool {
  @remote.locks == @locks and every key: KeyCode {
    @remote.modifiers.has(key) == (key.kind == :modifier and @is_meant_to_be_down(key))
  }
}

// Whether all that has happened since `before` is typing on behalf of this local key.
spec fn Translator.only_typed(self, before: Translator, pressed: KeyCode?) -> Bool {
  identical(self, Translator { ..before, remote: @remote, accent: @accent })
    and @remote.follows(before.remote, pressed)
    and @remote.keeps_presses(before.remote, pressed)
    and (@leaves_nothing_to_type() or not before.leaves_nothing_to_type())
    and @has_switched_safely(before)
}

spec fn Translator.holds_command(self) -> Bool {
  strokes.has_command(@local_layout, modifiers_among(@held))
}

// Whether this could be a local key's shortcut, going by the kinds of its keys.
spec fn Shortcut.is_for(self, key: KeyCode) -> Bool {
  (every modifier in @modifiers { modifier.kind == :modifier })
    and key.kind is not :modifier | :lock
    and if arrival.is_named_by_character(key) {
      arrival.is_named_by_character(@key)
    } else {
      @key == key
    }
}

// Whether this is a key's shortcut in a remote layout, or is none because it has none.
spec fn Translator.is_shortcut_in(self, layout: Int, key: KeyCode, found: Shortcut?) -> Bool {
  require 0 <= layout < @remote_layouts.size

  shortcut = found else return not @can_send_in(layout, key)
  modifiers = modifiers_among(shortcut.modifiers)
  sent = Stroke { key: shortcut.key, modifiers, locks: @locks, layout }
  is_same_shortcut(@local_end(), @remote_end(layout), @stroke(key), sent)
}

// These modifiers, with Shift and AltGr changed to choose this level.
spec fn with_level(layout: Layout, down: Modifiers, level: Level) -> Modifiers {
  is_phantom = down.alt_right and layout.right_alt == :windows_alt_graph
  Modifiers {
    ..down,
    shift: level.has_shift,
    control_left: down.control_left and not is_phantom,
    alt_right: level.has_alt_graph or (down.alt_right and layout.right_alt == :alt),
  }
}
