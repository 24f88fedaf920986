// Random layouts, steps and pastes for model.tests.

import keybridge { KeyCode, Locks }
import random
import unicode
import ./judge { Step }

// Few keys and few symbols, so that they collide often.
const words: List<Text> =
  "a A b B é @ ^ 1 space text:ab text:AB text:b@ dead:´ dead:^ none".words().map(word => copy word)

const pastes: List<Text> = ["", "aéB", "â^´@ ", "^ab@", "ABab", "a\r\n\t\r\n", "a\u{302}be\u{301}"]

const typing_keys: List<KeyCode> = [
  :a,
  :b,
  :digit_1,
  :q,
  :space,
  :numpad_1,
  :numpad_5,
  :numpad_add,
  :end,
  :enter,
  :backspace,
]

const other_keys: List<KeyCode> = [
  :shift_left,
  :shift_right,
  :alt_right,
  :caps_lock,
  :num_lock,
  :scroll_lock,
  :control_left,
  :control_right,
  :alt_left,
  :meta_left,
  :meta_right,
]

pub fn pick<T: Copy>(edit rng: random.Rng, choices: [T]) -> T { choices[rng.below(choices.size)] }

pub fn random_layout(edit rng: random.Rng) -> Text {
  first_line = pick(edit rng, ["", "altgr", "altgr windows"])
  is_latin = rng.below(3) > 0
  var text = "{first_line}\nKeyQ {if is_latin { "q Q" } else { "й Й" }}\n"
  var starts: List<Text> = ["KeyA", "KeyB", "Digit1", "locked KeyB"]
  for start in ["Space", "locked Space", "Numpad1", "locked Numpad1", "Numpad5", "NumpadAdd"] {
    if rng.below(3) == 0 { starts.push(start) }
  }

  // Without the q, a layout has a Latin letter only if one of these keys happens to type an a.
  for start in starts {
    text.add(start)
    for _ in 0..if first_line.is_empty() { 2 } else { 4 } {
      word = pick(edit rng, words)
      text.add(" {if is_latin { word } else { word.replace("b", "б").replace("B", "Б") }}")
    }

    text.add("\n")
  }

  for accent in ["´", "^"] {
    for next in ["a", "B", "space", "text:ab", "dead:´", "U+000A"] {
      outcome = pick(edit rng, ["é", "â", "@", "text:^a", "dead:^", "", ""])
      if not outcome.is_empty() { text.add("accent {accent} {next} {outcome}\n") }
    }
  }

  text
}

fn random_locks(edit rng: random.Rng) -> Locks {
  Locks { caps: rng.below(2) == 0, num: rng.below(2) == 0, scroll: rng.below(2) == 0 }
}

pub fn random_step(edit rng: random.Rng, held: [KeyCode]) -> Step {
  match rng.below(42) {
    0 => :leave
    1 | 2 => :come_back(
      [pick(edit rng, other_keys), pick(edit rng, typing_keys)],
      random_locks(edit rng),
      if rng.below(2) == 0 { random_locks(edit rng) } else { none },
    )
    3 | 4 => :paste(pick(edit rng, pastes))
    5 => :release(pick(edit rng, typing_keys + other_keys))
    6..=11 => :press(pick(edit rng, other_keys))
    12..=24 if not held.is_empty() => :release(pick(edit rng, held))
    40 => :change_local(random_layout(edit rng))
    41 => :come_back_in(
      rng.below(5) - 1,
      [pick(edit rng, other_keys), pick(edit rng, other_keys)],
      random_locks(edit rng),
      if rng.below(2) == 0 { random_locks(edit rng) } else { none },
    )
    else => :press(pick(edit rng, typing_keys))
  }
}

// Few characters, which compose in many ways. U+0341 is another spelling of U+0301, and an accent
// that's waiting could compose with that too.
const letter_parts: List<Text> =
  "e e ẹ é b ¨ \u{301} \u{301} \u{323} \u{341}".words().map(word => copy word)

pub fn random_letters(edit rng: random.Rng, most: Int) -> Text {
  var text = ""
  for _ in 0..=rng.below(most) { text.add(pick(edit rng, letter_parts)) }
  text
}

// Keys for parts of a paste, as it's written or composed, which overlap its letters in every way.
pub fn random_keys_for(edit rng: random.Rng, pasted: Str) -> List<Text> {
  var lines: List<Text> = ["KeyZ ΅"]
  for key in ["KeyA", "KeyB", "KeyC", "KeyD", "KeyE"] {
    source = "¨" + if rng.below(4) == 0 { random_letters(edit rng, 3) } else { pasted }
    chars = (if rng.below(2) == 0 { unicode.nfc(source) } else { source }).char_list()
    part = chars[rng.below(chars.size)..].first_items(1 + rng.below(4))
    lines.push("{key} text:{Text.from_chars(part)}")
  }

  lines
}
