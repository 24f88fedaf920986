// Plays the same session on a model of the local machine and, through a Translator, on a model of
// the remote one. Each of the rules in NOTES.md is checked after every step.

import keybridge { KeyCode, Locks, Output, Repeats, Translator, parse_layout }
import random
import unicode
import ./machine { Commands, Effect, Machine, no_commands, text_of, typing }

type Step =
  | press(KeyCode)
  | release(KeyCode)
  | paste(Text)
  | change_local(Text)
  | leave
  // What's held and locked on coming back, and what someone has done to the remote locks.
  | come_back(List<KeyCode>, Locks, Locks?)

type Session {
  translator: Translator,
  local: Machine,
  remote: Machine,
  repertoire: Set<Text>,
  repeats: Repeats,
  has_focus: Bool = true,
  // The remote key that each local key's latest press left down.
  chosen: Map<KeyCode, KeyCode> = Map(),
  // Whether the last press that was sent began a tap of Ctrl+Shift. The remote machine may have
  // ended it since by repeating a key, but the translator can't be sure of that.
  has_sent_control_shift: Bool = false,
}

fn Session.new(local: Str, remote: Str, repeats: Repeats) -> Session {
  Session {
    translator: Translator(parse_layout(local), parse_layout(remote), repeats),
    local: Machine(local),
    remote: Machine { ..Machine(remote), has_slow_locks: not Machine(remote).is_windows() },
    repertoire: Machine(remote).repertoire(),
    repeats,
  }
}

fn Session.play(edit self, step: Step) {
  match step {
    :press(key) => {
      // Such a machine has repeated the key by now, if this one has.
      if @repeats == :by_remote and @chosen.get(key) == key and key.kind == :function {
        @remote.end_tap()
      }

      meant = if @has_focus { @local.press(key) } else { [] }
      output = @translator.press(key)
      @expect_arrival(meant, output)
      for event in output.events {
        if event is :down(sent) and sent.kind != :modifier and @remote.down.has(sent) {
          @chosen[key] = sent
        }
      }
    }
    :release(key) => {
      is_tap = @local.release(key)
      before = @remote.down.filter(held => held.kind != :modifier and @chosen.get(key) != held)
      @expect_arrival([], @translator.release(key), may_tap: is_tap)
      expect @remote.down.filter(held => held.kind != :modifier) == before
    }
    :paste(text) => {
      @local.end_tap()
      (meant, needed) = @pasted(@local.flush_accent(), text.split_text("\r\n").list().join("\n"))
      @expect_arrival(meant, @translator.type_text(text), needed: needed)
    }
    :change_local(layout) => {
      @local = @local.with_layout(layout)
      before = copy @remote.down
      output = @translator.set_local_layout(parse_layout(layout))
      @expect_arrival([], output)
      expect before.difference(@remote.down).all(key => key.kind == :modifier)
      expect output.events.is_empty() == (@remote.down == before)
      if not output.events.is_empty() { @local.end_tap() }
    }
    :leave => {
      @has_focus = false
      @local.down.clear()
      @local.accent = none
      @expect_arrival([], @translator.lose_focus())
      expect @remote.down.is_empty()
    }
    :come_back(held, locks, remote_locks) => {
      @has_focus = true
      @local = Machine { ..@local, down: Set.of(held), locks, accent: none }
      @local.end_tap()
      @remote.locks = remote_locks else @remote.locks
      @expect_arrival([], @translator.gain_focus(held, locks, remote_locks))
      expect @remote.down.all(key => key.kind == :modifier)
    }
  }

  expect @remote.commands() == @local.commands() and @remote.shift() == @local.shift()
  expect @remote.alt_graph()
    == (@local.alt_graph() and @remote.has_alt_graph() and not @remote.is_windows())
  expect @remote.locks == @local.locks and @remote.accent is none

  // Such a machine may repeat a key at any time, so what that types would be its own choice.
  if @repeats == :by_remote {
    for key in @remote.down {
      expect @remote.would_do(key) is some(effects)
        and not effects.any(effect => effect is :typed(_))
    }
  }
}

// What a paste means after a waiting accent, and the positions in that of the letters that have to
// arrive whole.
fn Session.pasted(self, accent: [Effect], text: Str) -> (List<Effect>, List<Int>) {
  as_written = accent + typing(text)
  if @can_type(text.char_list()) or @can_type(chars_of(as_written)) { return (as_written, []) }

  var parts = List<Text>()
  for char in text.chars {
    if parts.is_empty() or char is not '\u{300}'..='\u{36f}' { parts.push("") }
    parts[parts.size - 1].push_char(char)
  }

  var meant = copy accent, needed = List<Int>()
  for part in parts {
    composed = unicode.nfc(part)
    must_arrive = part.char_count() > 1 and @can_type(composed.char_list())
    is_composed = must_arrive and not @can_type(part.char_list())
    for effect in typing(if is_composed { composed } else { part }) {
      if must_arrive { needed.push(meant.size) }
      meant.push(effect)
    }
  }

  (meant, needed)
}

fn Session.can_type(self, chars: [Char]) -> Bool { @best_outcomes(chars, [])[0].missing.is_empty() }

fn chars_of(effects: [Effect]) -> List<Char> {
  effects.filter_map(effect => if effect is :typed(char) { some(char) } else { none })
}

// Sends the output to the remote machine, and compares what that does with what was meant.
fn Session.expect_arrival(
  edit self,
  meant: [Effect],
  output: Output,
  may_tap: Bool = false,
  needed: [Int] = [],
) {
  var arrived = List<Effect>()
  for event in output.events {
    match event {
      :down(key) => {
        expect not @remote.down.has(key)
          or (@repeats == :forwarded and key.kind is not :modifier | :lock)

        // An Alt that the user doesn't hold is only ever pressed to spoil a tap.
        expect key != :alt_left
          or @local.commands().alt
          or (@has_sent_control_shift and @remote.holds_control_shift())
        arrived.append(@remote.press(key))
        @has_sent_control_shift = @remote.is_tapping_control_shift
      }
      :up(key) => {
        expect @remote.down.has(key)
        is_tap = @remote.release(key)
        expect may_tap or not is_tap
        @chosen.retain((_, sent) => sent != key)
      }
    }
  }

  // Any text comes first, and then at most one shortcut or key that goes by position.
  chars = chars_of(meant)
  var last = Outcome {}
  if meant.size > chars.size { last = @outcome_of(meant[chars.size], output) }
  allowed = @best_outcomes(chars, needed).map(text => text.then(last))
  expect allowed.has(Outcome { arrived, missing: output.missing })
}

// What the remote machine's programs see, and what's reported in place of the rest.
data Outcome { arrived: List<Effect> = [], missing: List<Char> = [] }

fn Outcome.then(self, next: Outcome) -> Outcome {
  Outcome { arrived: @arrived + next.arrived, missing: @missing + next.missing }
}

// Tries every way to type some of these characters, including those at the `needed` positions, and
// keeps the ways that leave out the fewest. There can be several only if a key types several
// characters.
fn Session.best_outcomes(self, chars: [Char], needed: [Int], start: Int = 0) -> List<Outcome> {
  if start == chars.size { return [Outcome {}] }

  var outcomes = List<Outcome>(), piece = ""
  for at in start..chars.size {
    piece.push_char(chars[at])
    first = Outcome { arrived: @arrival_of(piece) else continue }
    outcomes.append(@best_outcomes(chars, needed, at + 1).map(rest => first.then(rest)))
  }

  if not needed.has(start) {
    skipped = Outcome { missing: [chars[start]] }
    outcomes.append(@best_outcomes(chars, needed, start + 1).map(rest => skipped.then(rest)))
  }

  fewest = outcomes.map(outcome => outcome.missing.size).min()
  outcomes.filter(outcome => outcome.missing.size == fewest)
}

// What arrives for a text that one key can finish.
fn Session.arrival_of(self, piece: Str) -> List<Effect>? {
  if piece == "\n" { return [Effect.function(no_commands, false, :enter)] }
  if piece == "\t" { return [Effect.function(no_commands, false, :tab)] }
  if @repertoire.has(piece) { typing(piece) } else { none }
}

// What should become of a shortcut, or of a key that goes by position.
fn Session.outcome_of(self, meant: Effect, output: Output) -> Outcome {
  match meant {
    :typed(_) => panic("text came after another key")
    :shortcut(commands, name) => if @has_shortcut(commands, name) {
      Outcome { arrived: [meant] }
    } else {
      Outcome { missing: name.char_list() }
    }
    :function(commands, shift, key) => {
      // What should be sent depends on the locks, and not on a lock key that has yet to be lifted.
      is_same_there = Machine { ..@remote, has_slow_locks: false }.would_do(key) == [meant]
      if commands != no_commands and not is_same_there {
        return Outcome { missing: text_of(@local.plain_word(key) else "").char_list() }
      }

      sent = if is_same_there { key } else { printed_on(key) else return Outcome {} }

      // The remote machine repeats this one for itself.
      is_repeating =
        @repeats == :by_remote and @chosen.get(key) == sent and not output.events.has(:down(sent))
      Outcome { arrived: if is_repeating { [] } else { [:function(commands, shift, sent)] } }
    }
  }
}

// What a keypad key has printed below its digit.
table printed_on(key: KeyCode) -> KeyCode? {
  :numpad_7       => :home
  :numpad_8       => :arrow_up
  :numpad_9       => :page_up
  :numpad_4       => :arrow_left
  :numpad_6       => :arrow_right
  :numpad_1       => :end
  :numpad_2       => :arrow_down
  :numpad_3       => :page_down
  :numpad_0       => :insert
  :numpad_decimal => :delete
  else            => none
}

fn Session.has_shortcut(self, commands: Commands, name: Str) -> Bool {
  is_windows = @remote.is_windows()
  is_control_alt = is_windows and commands.control and commands.alt and not commands.meta
  KeyCode.all.any(
    key => key.kind == :writing and key != :space and [false, true].any(shift => {
      second = @remote.shortcut_word(key, shift, true)
      if is_control_alt and @remote.word(key, shift, true, @remote.locks.caps) is not none {
        return false
      }

      [@remote.shortcut_word(key, shift, false), if is_windows { none } else { second }].any(
        word => word is some(found) and text_of(found) == name
      )
    })
  )
}

// Few keys and few symbols, so that they collide often.
const words: List<Text> =
  "a A b B é @ ^ 1 space text:ab text:AB text:b@ dead:´ dead:^ none".words().map(word => copy word)

const pastes: List<Text> = ["", "aéB", "â^´@ ", "^ab@", "ABab", "a\r\n\t\r\n", "a\u{302}be\u{301}"]

const typing_keys: List<KeyCode> = [
  :a,
  :b,
  :digit_1,
  :q,
  :space,
  :numpad_1,
  :numpad_5,
  :numpad_add,
  :end,
  :enter,
  :backspace,
]

const other_keys: List<KeyCode> = [
  :shift_left,
  :shift_right,
  :alt_right,
  :caps_lock,
  :num_lock,
  :scroll_lock,
  :control_left,
  :control_right,
  :alt_left,
  :meta_left,
]

fn pick<T: Copy>(edit rng: random.Rng, choices: [T]) -> T { choices[rng.below(choices.size)] }

fn random_layout(edit rng: random.Rng) -> Text {
  first_line = pick(edit rng, ["", "altgr", "altgr windows"])
  is_latin = rng.below(3) > 0
  var text = "{first_line}\nKeyQ {if is_latin { "q Q" } else { "й Й" }}\n"
  var starts: List<Text> = ["KeyA", "KeyB", "Digit1", "locked KeyB"]
  for start in ["Space", "locked Space", "Numpad1", "locked Numpad1", "Numpad5", "NumpadAdd"] {
    if rng.below(3) == 0 { starts.push(start) }
  }

  // Without the q, a layout has a Latin letter only if one of these keys happens to type an a.
  for start in starts {
    text.add(start)
    for _ in 0..if first_line.is_empty() { 2 } else { 4 } {
      word = pick(edit rng, words)
      text.add(" {if is_latin { word } else { word.replace("b", "б").replace("B", "Б") }}")
    }

    text.add("\n")
  }

  for accent in ["´", "^"] {
    for next in ["a", "B", "space", "text:ab", "dead:´", "U+000A"] {
      outcome = pick(edit rng, ["é", "â", "@", "text:^a", "dead:^", "", ""])
      if not outcome.is_empty() { text.add("accent {accent} {next} {outcome}\n") }
    }
  }

  text
}

fn random_locks(edit rng: random.Rng) -> Locks {
  Locks { caps: rng.below(2) == 0, num: rng.below(2) == 0, scroll: rng.below(2) == 0 }
}

fn random_step(edit rng: random.Rng, held: [KeyCode]) -> Step {
  match rng.below(41) {
    0 => :leave
    1 | 2 => :come_back(
      [pick(edit rng, other_keys), pick(edit rng, typing_keys)],
      random_locks(edit rng),
      if rng.below(2) == 0 { random_locks(edit rng) } else { none },
    )
    3 | 4 => :paste(pick(edit rng, pastes))
    5 => :release(pick(edit rng, typing_keys + other_keys))
    6..=11 => :press(pick(edit rng, other_keys))
    12..=24 if not held.is_empty() => :release(pick(edit rng, held))
    40 => :change_local(random_layout(edit rng))
    else => :press(pick(edit rng, typing_keys))
  }
}

test "a random session between random layouts arrives as it was meant" (
  seed: u64,
  repeats: Repeats,
) {
  var rng = random.new(seed)
  var session = Session(random_layout(edit rng), random_layout(edit rng), repeats)
  for _ in 0..300 {
    session.play(random_step(edit rng, session.local.down.keys()))
  }
}

// Few characters, which compose in many ways. U+0341 is another spelling of U+0301, and an accent
// that's waiting could compose with that too.
const letter_parts: List<Text> =
  "e e ẹ é b ¨ \u{301} \u{301} \u{323} \u{341}".words().map(word => copy word)

fn random_letters(edit rng: random.Rng, most: Int) -> Text {
  var text = ""
  for _ in 0..=rng.below(most) { text.add(pick(edit rng, letter_parts)) }
  text
}

test "a random paste of letters and marks arrives as it was meant" (seed: u64) {
  var rng = random.new(seed), remote = "KeyZ ΅\n"
  pasted = random_letters(edit rng, 6)

  // Keys for parts of the paste, as it's written or composed, overlap its letters in every way.
  for key in ["KeyA", "KeyB", "KeyC", "KeyD", "KeyE"] {
    source = "¨" + if rng.below(4) == 0 { random_letters(edit rng, 3) } else { pasted }
    chars = (if rng.below(2) == 0 { unicode.nfc(source) } else { source }).char_list()
    part = chars[rng.below(chars.size)..].first_items(1 + rng.below(4))
    remote.add("{key} text:{Text.from_chars(part)}\n")
  }

  var session = Session("KeyA dead:¨", remote, :forwarded)
  for step in [Step.paste(pasted), :press(:a), :paste(pasted)] { session.play(step) }
}

const sample_files = embed "../layouts/"

test "every press on each sample layout arrives on each other one" {
  local = sample_files[each(0..sample_files.size)].1.utf8_lossy()
  remote = sample_files[each(0..sample_files.size)].1.utf8_lossy()
  var session = Session(local, remote, :forwarded)
  modifier_sets: List<List<KeyCode>> = [
    [],
    [:shift_right],
    [:control_left],
    [:shift_left, :alt_left],
  ]
  for is_locked in [false, true] {
    for held in modifier_sets
        + if session.local.has_alt_graph() { [[KeyCode.alt_right]] } else { [] } {
      session.play(:come_back(held, Locks { caps: is_locked, num: is_locked }, none))
      for key in KeyCode.all.filter(key => key.kind is :writing | :keypad) {
        // If the key is an accent, it combines with the vowel.
        for step in [Step.press(key), :press(:e), :release(key), :release(:e)] {
          session.play(step)
        }
      }
    }
  }
}

test "AltGr changes nothing about the keypad of a sample layout" {
  local = sample_files[each(0..sample_files.size)].1.utf8_lossy()
  remote = sample_files[each(0..sample_files.size)].1.utf8_lossy()
  if not Machine(local).has_alt_graph() { return }

  locks = Locks { num: each(false, true) }
  shift: List<KeyCode> = if each(false, true) { [:shift_left] } else { [] }
  var plain = Session(local, remote, :forwarded)
  var with_alt_graph = Session(local, remote, :forwarded)
  plain.play(:come_back(shift, locks, none))
  with_alt_graph.play(:come_back(shift + [KeyCode.alt_right], locks, none))
  for key in KeyCode.all.filter(key => key.kind == :keypad) {
    expect with_alt_graph.local.would_do(key) == plain.local.would_do(key)
    with_alt_graph.play(:press(key))
    with_alt_graph.play(:release(key))
  }
}
