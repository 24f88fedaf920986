// A few layouts to start from. Their text is in layouts/.

pub module

import ./keybridge { Layout, parse_layout }

const us_text: Str = embed "layouts/us.txt"
const german_text: Str = embed "layouts/german.txt"
const french_text: Str = embed "layouts/french.txt"
const russian_text: Str = embed "layouts/russian.txt"

pub fn us() -> Layout { parse(us_text) }
pub fn german() -> Layout { parse(german_text) }
pub fn french() -> Layout { parse(french_text) }
pub fn russian() -> Layout { parse(russian_text) }

// For a game, which wants every key in its own place. Give this for both ends, whatever their real
// layouts are. It has no accent keys and no AltGr, and every writing key types something.
pub fn by_position() -> Layout {
  parse(us_text + "IntlBackslash < >\nIntlRo \\ _\nIntlYen ¥ |")
}

fn parse(text: Str) -> Layout {
  parse_layout(text) catch _ { panic("a sample layout is invalid") }
}
