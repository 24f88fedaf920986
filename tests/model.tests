// Sessions that are played before the judge, between random layouts and between the samples.

import keybridge { KeyCode, LeftMeta, Locks, Repeats, Switch }
import random
import ./generators { pick, random_keys_for, random_layout, random_letters, random_step }
import ./judge { Session, Step }
import ./machine { Machine, us_text }

test "a random session between random layouts arrives as it was meant" (
  seed: u64,
  repeats: Repeats,
  left_meta: LeftMeta,
) {
  var rng = random.new(seed)
  var session = Session(random_layout(edit rng), random_layout(edit rng), repeats, left_meta)
  for _ in 0..300 {
    session.play(random_step(edit rng, session.local.down.keys()))
  }
}

test "a random session with a list of remote layouts arrives as it was meant" (
  seed: u64,
  switch: Switch,
  repeats: Repeats,
  left_meta: LeftMeta,
) {
  var rng = random.new(seed)
  remote = List.filled_by(pick(edit rng, [1, 2, 2, 3, 4]), _ => random_layout(edit rng))
  var session = Session.with_layouts(random_layout(edit rng), remote, switch, repeats, left_meta)
  for _ in 0..300 {
    session.play(random_step(edit rng, session.local.down.keys()))
  }
}

// Taps are rare in the sessions above, so this one has little but their keys.
test "a random session of Ctrl, Shift and a Cmd that stands for Ctrl arrives as it was meant" (
  seed: u64,
  switch: Switch,
  repeats: Repeats,
) {
  var rng = random.new(seed)
  remote = List.filled_by(1 + rng.below(2), _ => random_layout(edit rng))
  var session = Session.with_layouts(random_layout(edit rng), remote, switch, repeats, :control)
  keys = [KeyCode.meta_left, :control_left, :control_right, :shift_left, :shift_right, :alt_right]
  for _ in 0..300 {
    key = pick(edit rng, keys)
    session.play(match rng.below(20) {
      0 => random_step(edit rng, session.local.down.keys())
      1..=7 => :press(key)
      else => :release(key)
    })
  }
}

test "a random paste of letters and marks arrives as it was meant" (seed: u64) {
  var rng = random.new(seed)
  pasted = random_letters(edit rng, 6)
  keys = random_keys_for(edit rng, pasted)
  var session = Session("KeyA dead:¨", keys.join("\n"), :forwarded)
  for step in [Step.paste(pasted), :press(:a), :paste(pasted)] { session.play(step) }
}

test "a random paste arrives as it was meant if its keys are spread over several layouts" (
  seed: u64,
  switch: Switch,
) {
  var rng = random.new(seed), remote: List<Text> = ["", "", ""]
  pasted = random_letters(edit rng, 6)
  for key in random_keys_for(edit rng, pasted) { remote[rng.below(3)].add("{key}\n") }
  var session = Session.with_layouts("KeyA dead:¨", remote, switch, :forwarded)
  for step in [Step.paste(pasted), :press(:a), :paste(pasted)] { session.play(step) }
}

const sample_files = embed "../layouts/"

fn sample_texts() -> List<Text> { sample_files.map(file => file.1.utf8_lossy()) }

// A test that calls this runs once for each sample layout's text.
fn each_sample() -> Text { sample_texts()[each(0..sample_files.size)] }

test "every press on each sample layout arrives on each other one" {
  press_every_key(Session(each_sample(), each_sample(), :forwarded))
}

test "every press on each sample layout arrives on a machine that has them all" {
  press_every_key(Session.with_layouts(each_sample(), sample_texts(), each(Switch.all), :forwarded))
}

test "every shortcut arrives, whichever of two or three sample layouts is on" {
  remote = sample_texts().filter(_ => each(false, true))
  if remote.size is not 2 | 3 { return }

  var session = Session.with_layouts(us_text, remote, :meta_space, :forwarded)
  on = each(0..remote.size)
  modifier_sets: List<List<KeyCode>> = [[:control_left], [:control_left, :shift_left], [:alt_right]]
  for held in modifier_sets {
    for key in KeyCode.all.filter(key => key.kind == :writing) {
      session.play(:come_back_in(on, held, Locks {}, none))
      session.play(:press(key))
    }
  }
}

test "every shortcut with a left Cmd that stands for Ctrl arrives, between the sample layouts" {
  var session = Session(each_sample(), each_sample(), :forwarded, :control)
  for modifier in [KeyCode.meta_left, :shift_right] {
    session.play(:press(modifier))
    for key in KeyCode.all.filter(key => key.kind is :writing | :keypad) {
      session.play(:press(key))
      session.play(:release(key))
    }
  }
}

fn press_every_key(take start: Session) {
  var session = start
  modifier_sets: List<List<KeyCode>> = [
    [],
    [:shift_right],
    [:control_left],
    [:shift_left, :alt_left],
  ]
  for is_locked in [false, true] {
    for held in modifier_sets
        + if session.local.has_alt_graph() { [[KeyCode.alt_right]] } else { [] } {
      session.play(:come_back(held, Locks { caps: is_locked, num: is_locked }, none))
      for key in KeyCode.all.filter(key => key.kind is :writing | :keypad) {
        // If the key is an accent, it combines with the vowel.
        for step in [Step.press(key), :press(:e), :release(key), :release(:e)] {
          session.play(step)
        }
      }
    }
  }
}

test "every accent and the key after it arrive, between each pair of sample layouts" {
  var session = Session(each_sample(), each_sample(), :forwarded)
  var presses = List<List<Step>>(), accents = List<List<Step>>()
  for key in KeyCode.all.filter(key => key.kind == :writing) {
    for shift in [Step.release(:shift_left), :press(:shift_left)] {
      steps: List<Step> = [shift, :press(key), :release(key)]
      word = session.local.word(key, shift is :press(_), false, false) else continue
      if word.starts_with("dead:") { accents.push(steps) } else { presses.push(steps) }
    }
  }

  for accent in accents {
    for step in presses.flat_map(press => accent + press) { session.play(step) }
  }
}

test "AltGr changes nothing about the keypad of a sample layout" {
  local = each_sample()
  remote = each_sample()
  if not Machine(local).has_alt_graph() { return }

  locks = Locks { num: each(false, true) }
  shift: List<KeyCode> = if each(false, true) { [:shift_left] } else { [] }
  var plain = Session(local, remote, :forwarded)
  var with_alt_graph = Session(local, remote, :forwarded)
  plain.play(:come_back(shift, locks, none))
  with_alt_graph.play(:come_back(shift + [KeyCode.alt_right], locks, none))
  for key in KeyCode.all.filter(key => key.kind == :keypad) {
    expect with_alt_graph.local.would_do(key) == plain.local.would_do(key)
    with_alt_graph.play(:press(key))
    with_alt_graph.play(:release(key))
  }
}
