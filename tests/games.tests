// README.md's advice for a game, which wants every key in its own place.

import keybridge { Event, KeyCode, Locks, Output, Translator }
import random
import /samples { by_position, german }
import ./script { play }

fn for_a_game() -> Translator { Translator(by_position(), by_position()) }

test "the same real layout at both ends won't do for a game, since an accent key waits" {
  var real = Translator(german(), german()), game = for_a_game()
  expect play(edit real, "backquote") == ""
  expect play(edit game, "backquote intl_backslash +alt_right")
    == "backquote intl_backslash +alt_right"
}

test "in a game, every key goes down, repeats and goes up in place, under any modifiers and locks" {
  var held = List<KeyCode>()
  for modifier in [KeyCode.shift_right, :control_left, :alt_right, :meta_left] {
    if each(false, true) { held.push(modifier) }
  }

  var translator = for_a_game()
  _ = translator.gain_focus(held, Locks { caps: each(false, true), num: each(false, true) })
  for key in KeyCode.all.filter(key => key.kind is not :modifier | :lock) {
    expect play(edit translator, "+{key.name} +{key.name}") == "+{key.name} +{key.name}"
    expect play(edit translator, "-{key.name}") == "-{key.name}"
  }
}

test "a game's keys overlap just as they came, but typing or the keypad lifts a lock key" (
  seed: u64,
) {
  var rng = random.new(seed), translator = for_a_game()
  keys = KeyCode.all.filter(key => key.kind != :function or key is :enter | :arrow_up)
  var held = Set<KeyCode>(), held_there = Set<KeyCode>(), has_num_lock = false
  for _ in 0..300 {
    var expected = List<Event>()
    if held.size > rng.below(6) {
      key = held.keys()[rng.below(held.size)]
      held.swap_remove(key)
      if held_there.swap_remove(key) { expected.push(:up(key)) }
      expect translator.release(key) == Output { events: expected }
      continue
    }

    key = keys[rng.below(keys.size)]
    if not held.add(key) { continue }
    if key == :num_lock { has_num_lock = not has_num_lock }
    for lock in [KeyCode.caps_lock, :num_lock] {
      is_lifted = types(key, held, has_num_lock) or (lock == :num_lock and key.kind == :keypad)
      if is_lifted and held_there.swap_remove(lock) { expected.push(:up(lock)) }
    }

    held_there.add(key)
    expect translator.press(key) == Output { events: expected + [Event.down(key)] }
  }
}

fn types(key: KeyCode, held: Set<KeyCode>, has_num_lock: Bool) -> Bool {
  modifiers = held.filter(other => other.kind == :modifier)
  if modifiers.any(modifier => modifier is not :shift_left | :shift_right) { return false }
  match key {
    :numpad_add | :numpad_subtract | :numpad_multiply | :numpad_divide => true
    :numpad_comma | :numpad_equal => false
    else => key.kind == :writing or (key.kind == :keypad and has_num_lock and modifiers.is_empty())
  }
}
