// Someone at a US keyboard works on a machine that has a German one. A real client would call the
// translator from its window's event handlers, and write the events to its connection.

import keybridge { KeyCode, Locks, Output, Translator }
import keybridge/samples

// What the window reports.
type Input = down(KeyCode) | up(KeyCode) | paste(Text) | blur | focus(Locks)

fn handle(edit translator: Translator, input: Input) -> Output {
  match input {
    :down(key) => translator.press(key)
    :up(key) => translator.release(key)
    :paste(text) => translator.type_text(text)
    :blur => translator.lose_focus()
    :focus(locks) => translator.gain_focus([], locks)
  }
}

fn show(edit translator: Translator, title: Str, inputs: [Input]) {
  Console.print(title)
  var words = List<Text>()
  for input in inputs {
    output = handle(edit translator, input)
    for event in output.events {
      words.push(match event {
        :down(key) => "↓{key.code}"
        :up(key) => "↑{key.code}"
      })
    }

    for missing in output.missing { words.push("(can't type {missing})") }
  }

  Console.print("  {words.join(" ")}")
}

fn main() {
  var translator = Translator(samples.us(), samples.german())
  show(edit translator, "Typing @ borrows AltGr in place of Shift:", [
    :down(:shift_left),
    :down(:digit_2),
    :up(:digit_2),
    :up(:shift_left),
  ])

  show(edit translator, "Ctrl+Z is still undo:", [
    :down(:control_left),
    :down(:z),
    :up(:z),
    :up(:control_left),
  ])

  show(edit translator, "Pasting éñ uses the accent key:", [:paste("éñ")])
  show(edit translator, "Leaving with Alt down releases it, and opens no menu:", [
    :down(:alt_left),
    :blur,
  ])
  show(edit translator, "Coming back with Caps Lock on:", [:focus(Locks { caps: true })])
}
