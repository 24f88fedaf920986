// A short way to write key events: "+shift_left" is a press, "-shift_left" a release, and "a" both.

import keybridge { KeyCode, Output, Translator }

// A tap of each switch.
pub const alt_shift = "+alt_left shift_left -alt_left"
pub const control_shift = "+control_left shift_left -control_left"
pub const meta_space = "+meta_left space -meta_left"

// Plays local events, and returns what they gave, written the same way.
pub fn play(edit translator: Translator, script: Str) -> Text {
  var all = Output {}
  for word in script.words() {
    key = KeyCode.from_name(word.trim_prefix("+").trim_prefix("-")) else panic("no key is {word}")
    if not word.starts_with("-") { gather(edit all, translator.press(key)) }
    if not word.starts_with("+") { gather(edit all, translator.release(key)) }
  }

  written(all)
}

fn gather(edit all: Output, output: Output) {
  all.events.extend(output.events)
  all.missing.extend(output.missing)
}

// The missing characters come last, each after a question mark.
pub fn written(output: Output) -> Text {
  var words = List<Text>()
  for event in output.events {
    match event {
      :down(key) => words.push("+{key.name}")
      :up(key) if words.last() == "+{key.name}" => words[words.size - 1] = key.name
      :up(key) => words.push("-{key.name}")
    }
  }

  (words + output.missing.map(missing => "?{missing}")).join(" ")
}
