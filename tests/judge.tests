// Plays the same session on a model of the local machine and, through a Translator, on a model of
// the remote one. Each of the rules in NOTES.md is checked after every step.

import keybridge {
  Event, KeyCode, LeftMeta, Locks, Output, Repeats, Switch, Translator, parse_layout,
}
import unicode
import ./machine { Commands, Effect, Machine, no_commands, text_of, typing }
import ./outcomes { Outcome, best_outcomes }

pub type Step =
  | press(KeyCode)
  | release(KeyCode)
  | paste(Text)
  | change_local(Text)
  | leave
  // What's held and locked on coming back, and what someone has done to the remote locks.
  | come_back(List<KeyCode>, Locks, Locks?)
  // The same, after someone has put this remote layout on. It may not be in the list.
  | come_back_in(Int, List<KeyCode>, Locks, Locks?)

pub type Session {
  translator: Translator,
  pub readonly local: Machine,
  remote: Machine,
  // A machine for each remote layout, what each can type, and which is on.
  layouts: List<Machine>,
  repertoires: List<Set<Text>>,
  on: Int = 0,
  switch: Switch?,
  repeats: Repeats,
  has_focus: Bool = true,
  // The remote key that each local key's latest press left down.
  chosen: Map<KeyCode, KeyCode> = Map(),
  // Whether the last press that was sent began a tap of Ctrl+Shift. The remote machine may have
  // ended it since by repeating a key, but the translator can't be sure of that.
  has_sent_control_shift: Bool = false,
  // Whether a Cmd that stands for Ctrl has been down since that press.
  has_held_cmd: Bool = false,
}

pub fn Session.new(
  local: Str,
  remote: Str,
  repeats: Repeats,
  left_meta: LeftMeta = :meta,
) -> Session {
  translator = Translator(parse_layout(local), parse_layout(remote), repeats, left_meta)
  session_with(translator, local, [Machine(remote)], none, repeats, left_meta)
}

pub fn Session.with_layouts(
  local: Str,
  remote: [Text],
  switch: Switch,
  repeats: Repeats,
  left_meta: LeftMeta = :meta,
) -> Session {
  layouts = remote.map(text => parse_layout(text))
  translator = Translator.with_layouts(parse_layout(local), layouts, switch, repeats, left_meta)
  latin_layouts = remote.map(text => Machine(text)).filter(machine => machine.has_latin_letter)
  machines = remote.map(text => Machine { ..Machine(text), latin_layouts })
  used: Switch? = if remote.size > 1 { switch } else { none }
  session_with(translator, local, machines, used, repeats, left_meta)
}

fn session_with(
  take translator: Translator,
  local: Str,
  take layouts: List<Machine>,
  switch: Switch?,
  repeats: Repeats,
  left_meta: LeftMeta,
) -> Session {
  Session {
    translator,
    local: Machine { ..Machine(local), has_cmd_for_control: left_meta == :control },
    // A machine with any Windows layout runs Windows, where a lock changes at once.
    remote: Machine {
      ..layouts[0],
      has_slow_locks: not layouts.any(layout => layout.is_windows()),
    },
    repertoires: layouts.map(layout => layout.repertoire()),
    layouts,
    switch,
    repeats,
  }
}

pub fn Session.play(edit self, step: Step) {
  match step {
    :press(key) => @press(key)
    :release(key) => @release(key)
    :paste(text) => @paste(text)
    :change_local(layout) => @change_local(layout)
    :leave => @leave()
    :come_back(held, locks, remote_locks) => @come_back(held, locks, remote_locks)
    :come_back_in(layout, held, locks, remote_locks) =>
      @come_back_in(layout, held, locks, remote_locks)
  }

  if @local.holds_cmd_for_control() { @has_held_cmd = true }
  @expect_ends_to_agree()
}

// What has to hold after any step.
fn Session.expect_ends_to_agree(self) {
  expect @translator.active_layout() == @on
  expect @remote.commands() == @local.commands() and @remote.shift() == @local.shift()
  expect @remote.alt_graph()
    == (@local.alt_graph() and @remote.has_alt_graph() and not @remote.is_windows())
  expect @remote.locks == @local.locks and @remote.accent is none

  // Such a machine may repeat a key at any time, so what that types would be its own choice.
  if @repeats == :by_remote {
    for key in @remote.down {
      expect @remote.would_do(key) is some(effects)
        and not effects.any(effect => effect is :typed(_))
    }
  }
}

fn Session.press(edit self, key: KeyCode) {
  // Such a machine has repeated the key by now, if this one has.
  if @repeats == :by_remote and @chosen.get(key) == key and key.kind == :function {
    @remote.end_tap()
  }

  is_own_switch = @switch is some(switch) and @local.is_switched_by(key, true, switch)
  effects = if @has_focus { @local.press(key) } else { [] }
  output = @translator.press(key)
  @expect_arrival(if is_own_switch { [] } else { effects }, output)
  for event in output.events {
    if event is :down(sent) and sent.kind != :modifier and @remote.down.has(sent) {
      @chosen[key] = sent
    }
  }
}

fn Session.release(edit self, key: KeyCode) {
  may_be_switch = @switch is some(switch) and switch != :meta_space and @local.holds(switch)
  may_be_cmd_tap = @has_held_cmd and @has_sent_control_shift
  is_tap = @local.release(key) and not may_be_cmd_tap
  before = @remote.down.filter(held => held.kind != :modifier and @chosen.get(key) != held)
  output = @translator.release(key)
  @expect_arrival([], output, may_tap: is_tap)

  // No other tap is spoiled. Windows's AltGr may leave a Ctrl to be pressed.
  expect may_be_switch
    or may_be_cmd_tap
    or key == :alt_right
    or output.events.all(event => event is :up(_))
  expect @remote.down.filter(held => held.kind != :modifier) == before
}

fn Session.paste(edit self, text: Str) {
  @local.end_tap()
  (meant, needed) = @pasted(@local.flush_accent(), text.split_text("\r\n").list().join("\n"))
  @expect_arrival(meant, @translator.type_text(text), needed: needed)
}

fn Session.change_local(edit self, layout: Str) {
  @local = @local.with_layout(Machine(layout))
  @local.accent = none
  before = copy @remote.down
  output = @translator.set_local_layout(parse_layout(layout))
  @expect_arrival([], output)
  expect before.difference(@remote.down).all(key => key.kind == :modifier)
  expect output.events.is_empty() == (@remote.down == before)
  if not output.events.is_empty() { @local.end_tap() }
}

fn Session.leave(edit self) {
  @has_focus = false
  @local.down.clear()
  @local.accent = none
  @expect_arrival([], @translator.lose_focus())
  expect @remote.down.is_empty()
}

fn Session.come_back(edit self, held: [KeyCode], locks: Locks, remote_locks: Locks?) {
  @focus_machines(held, locks, remote_locks)
  @expect_arrival([], @translator.gain_focus(held, locks, remote_locks))
  expect @remote.down.all(key => key.kind == :modifier)
}

fn Session.come_back_in(
  edit self,
  layout: Int,
  held: [KeyCode],
  locks: Locks,
  remote_locks: Locks?,
) {
  if not (0 <= layout < @layouts.size) {
    expect @translator.gain_focus_in(layout, held, locks, remote_locks) fails _
    return
  }

  @put_on(layout)
  @focus_machines(held, locks, remote_locks)
  @expect_arrival([], @translator.gain_focus_in(layout, held, locks, remote_locks))
  expect @remote.down.all(key => key.kind == :modifier)
}

// Leaves both machines as the user finds them on coming back.
fn Session.focus_machines(edit self, held: [KeyCode], locks: Locks, remote_locks: Locks?) {
  @has_focus = true
  @local = Machine { ..@local, down: Set.of(held), locks, accent: none }
  @local.end_tap()
  @remote.locks = remote_locks else @remote.locks
}

fn Session.put_on(edit self, layout: Int) {
  expect @remote.accent is none
  @on = layout

  // A right Alt that's down stays what it was until it's up.
  if not @remote.down.has(:alt_right) { @remote = @remote.with_layout(@layouts[layout]) }
}

// What a paste means after a waiting accent, and the positions in that of the letters that have to
// arrive whole.
fn Session.pasted(self, accent: [Effect], text: Str) -> (List<Effect>, List<Int>) {
  as_written = accent + typing(text)
  if @can_type(text.char_list()) or @can_type(chars_of(as_written)) { return (as_written, []) }

  var parts = List<Text>()
  for char in text.chars {
    if parts.is_empty() or char is not '\u{300}'..='\u{36f}' { parts.push("") }
    parts[parts.size - 1].push_char(char)
  }

  var meant = copy accent, needed = List<Int>()
  for part in parts {
    composed = unicode.nfc(part)
    must_arrive = part.char_count() > 1 and @can_type(composed.char_list())
    is_composed = must_arrive and not @can_type(part.char_list())
    for effect in typing(if is_composed { composed } else { part }) {
      if must_arrive { needed.push(meant.size) }
      meant.push(effect)
    }
  }

  (meant, needed)
}

fn Session.can_type(self, chars: [Char]) -> Bool {
  best_outcomes(@repertoires, chars, [])[0].missing.is_empty()
}

fn chars_of(effects: [Effect]) -> List<Char> {
  effects.filter_map(effect => if effect is :typed(char) { some(char) } else { none })
}

// Sends the output to the remote machine, and compares what that does with what was meant.
fn Session.expect_arrival(
  edit self,
  meant: [Effect],
  output: Output,
  may_tap: Bool = false,
  needed: [Int] = [],
) {
  first = @on
  var arrived = List<Effect>(), switches = 0, at = 0
  while at < output.events.size {
    if @switch is some(switch)
        and output.events[at..].first_items(4) == events_of(switch)
        and not @remote.down.any(key => key.kind == :modifier) {
      @take_switch(switch)
      switches += 1
      at += 4
    } else {
      arrived.append(@take_event(output.events[at], may_tap))
      at += 1
    }
  }

  // Any text comes first, and then at most one shortcut or key that goes by position.
  chars = chars_of(meant)
  var last = Outcome {}
  if meant.size > chars.size { last = @outcome_of(meant[chars.size], output) }
  allowed = best_outcomes(@repertoires, chars, needed).map(text => text.then(last))
  expect allowed.has(Outcome { arrived, missing: output.missing })

  if meant is [only] and is_shortcut(only) {
    expect switches == (@switches_to_reach(first, layout => @can_send(layout, only)) else 0)
  } else {
    @expect_switches_for(chars, needed, first, switches)
  }
}

fn events_of(switch: Switch) -> List<Event> {
  (first, second) = match switch {
    :alt_shift => (KeyCode.alt_left, KeyCode.shift_left)
    :control_shift => (KeyCode.control_left, KeyCode.shift_left)
    :meta_space => (KeyCode.meta_left, KeyCode.space)
  }

  [:down(first), :down(second), :up(second), :up(first)]
}

// Plays the events of a switch, which the remote machine has to take for exactly one.
fn Session.take_switch(edit self, switch: Switch) {
  expect @remote.accent is none

  // A key that repeated in the middle would spoil it.
  expect @repeats == :forwarded or @remote.down.is_empty()
  next = (@on + 1) % @layouts.size
  var switches = 0
  for event in events_of(switch) {
    match event {
      :down(key) => {
        expect not @remote.down.has(key)
        if @remote.is_switched_by(key, true, switch) { switches += 1 }
        _ = @remote.press(key)
      }
      :up(key) => {
        if @remote.is_switched_by(key, false, switch) { switches += 1 }
        _ = @remote.release(key)
      }
    }
  }

  expect switches == 1
  @put_on(next)
}

// Plays any other event, which mustn't switch.
fn Session.take_event(edit self, event: Event, may_tap: Bool) -> List<Effect> {
  match event {
    :down(key) => {
      expect not (@switch is some(switch) and @remote.is_switched_by(key, true, switch))
      expect not @remote.down.has(key)
        or (@repeats == :forwarded and key.kind is not :modifier | :lock)

      // Linux may keep one layout's AltGr in the others, so there the right Alt is never just Alt.
      expect key != :alt_right
        or @layouts[@on].has_alt_graph()
        or not @layouts.any(layout => layout.has_alt_graph())

      // An Alt that the user doesn't hold is only ever pressed to spoil a tap.
      expect key != :alt_left
        or @local.commands().alt
        or (@has_sent_control_shift and @remote.holds_control_shift())
      effects = @remote.press(key)
      @has_sent_control_shift = @remote.is_tapping_control_shift
      @has_held_cmd = false
      effects
    }
    :up(key) => {
      expect not (@switch is some(switch) and @remote.is_switched_by(key, false, switch))
      expect @remote.down.has(key)
      is_tap = @remote.release(key)
      expect may_tap or not is_tap
      @chosen.retain((_, sent) => sent != key)
      if key == :alt_right { @remote = @remote.with_layout(@layouts[@on]) }
      []
    }
  }
}

// A text switches only if that loses less of it. If no key types several of its characters, each
// one goes to the nearest layout that has it.
fn Session.expect_switches_for(self, chars: [Char], needed: [Int], first: Int, switches: Int) {
  fewest = best_outcomes(@repertoires, chars, needed)[0].missing.size
  staying = best_outcomes(@repertoires[first..first + 1], chars, needed)
  expect (switches == 0) == staying.any(outcome => outcome.missing.size == fewest)

  text = Text.from_chars(chars)
  if @repertoires.any(keys => keys.any(key => key.char_count() > 1 and text.contains(key))) {
    return
  }

  var expected = 0
  for char in chars {
    from = first + expected
    expected += @switches_to_reach(from, layout => @repertoires[layout].has("{char}")) else 0
  }

  expect switches == expected
}

fn Session.switches_to_reach(self, from: Int, will_do: fn(Int) -> Bool) -> Int? {
  for switches in 0..@layouts.size {
    if will_do((from + switches) % @layouts.size) { return switches }
  }

  none
}

// What should become of a shortcut, or of a key that goes by position.
fn Session.outcome_of(self, meant: Effect, output: Output) -> Outcome {
  match meant {
    :typed(_) => panic("text came after another key")
    :shortcut(_, name) => if @can_send(@on, meant) {
      Outcome { arrived: [meant] }
    } else {
      Outcome { missing: name.char_list() }
    }
    :function(commands, shift, key) => {
      // What should be sent depends on the locks, and not on a lock key that has yet to be lifted.
      is_same_there = Machine { ..@remote, has_slow_locks: false }.would_do(key) == [meant]
      if commands != no_commands and not is_same_there {
        return Outcome { missing: text_of(@local.plain_word(key) else "").char_list() }
      }

      sent = if is_same_there { key } else { printed_on(key) else return Outcome {} }

      // The remote machine repeats this one for itself.
      is_repeating =
        @repeats == :by_remote and @chosen.get(key) == sent and not output.events.has(:down(sent))
      Outcome { arrived: if is_repeating { [] } else { [:function(commands, shift, sent)] } }
    }
  }
}

// What a keypad key has printed below its digit.
table printed_on(key: KeyCode) -> KeyCode? {
  :numpad_7       => :home
  :numpad_8       => :arrow_up
  :numpad_9       => :page_up
  :numpad_4       => :arrow_left
  :numpad_6       => :arrow_right
  :numpad_1       => :end
  :numpad_2       => :arrow_down
  :numpad_3       => :page_down
  :numpad_0       => :insert
  :numpad_decimal => :delete
  else            => none
}

fn is_shortcut(effect: Effect) -> Bool {
  effect is :shortcut(_, _) or (effect is :function(commands, _, _) and commands != no_commands)
}

// Whether a remote layout has a shortcut, under the locks that are on.
fn Session.can_send(self, layout: Int, shortcut: Effect) -> Bool {
  var machine = Machine { ..@layouts[layout], locks: @remote.locks }
  match shortcut {
    :typed(_) => panic("text is no shortcut")
    :shortcut(commands, name) => has_shortcut(machine, commands, name)
    :function(commands, shift, key) => {
      if commands.control { machine.down.add(:control_left) }
      if commands.alt { machine.down.add(:alt_left) }
      if commands.meta { machine.down.add(:meta_left) }
      if shift { machine.down.add(:shift_left) }
      machine.would_do(key) == [shortcut]
    }
  }
}

fn has_shortcut(remote: Machine, commands: Commands, name: Str) -> Bool {
  is_windows = remote.is_windows()
  is_control_alt = is_windows and commands.control and commands.alt and not commands.meta
  KeyCode.all.any(
    key => key.kind == :writing and key != :space and [false, true].any(shift => {
      second = remote.shortcut_word(key, shift, true)
      if is_control_alt and remote.word(key, shift, true, remote.locks.caps) is not none {
        return false
      }

      [remote.shortcut_word(key, shift, false), if is_windows { none } else { second }].any(
        word => word is some(found) and text_of(found) == name
      )
    })
  )
}
