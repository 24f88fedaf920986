// Layouts and translators that several files of tests use.

import keybridge { Layout, Repeats, Switch, Translator, parse_layout }
import /samples { russian, us }

pub fn to_us_and_russian(
  take local: Layout,
  switch: Switch = :alt_shift,
  repeats: Repeats = :forwarded,
) -> Translator {
  Translator.with_layouts(local, [us(), russian()], switch, repeats)
}

// A few keys of a German layout on Windows. The W has no third symbol.
pub fn windows() -> Layout {
  parse_layout("altgr windows\nKeyQ q Q @\nKeyW w W\nDigit8 8 ( [") catch e { panic("{e}") }
}
