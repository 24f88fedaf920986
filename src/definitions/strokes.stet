// What a machine makes of a press. The claims about characters and shortcuts are written in these
// terms, for both ends, and none of it runs. It takes what a key types from `Layout.symbol`, and
// what an accent makes from `Layout.combine`.

import ../keys { KeyCode, Locks }
import ../layout { Layout, Level, Symbol }
import ../speller { Placed }

// A press of a key that isn't a modifier or a lock, with the state of those at that moment.
// `layout` is which of the machine's layouts is on. The local one has just one at a time.
pub spec data Stroke { key: KeyCode, modifiers: Modifiers, locks: Locks, layout: Int = 0 }

// Which modifiers are down. The left and right ones are told apart only where a layout does that.
pub spec data Modifiers {
  shift: Bool,
  control_left: Bool,
  control_right: Bool,
  alt_left: Bool,
  alt_right: Bool,
  meta: Bool,
}

pub spec fn modifiers_among(down: Set<KeyCode>) -> Modifiers {
  Modifiers {
    shift: down.has(:shift_left) or down.has(:shift_right),
    control_left: down.has(:control_left),
    control_right: down.has(:control_right),
    alt_left: down.has(:alt_left),
    alt_right: down.has(:alt_right),
    meta: down.has(:meta_left) or down.has(:meta_right),
  }
}

pub spec data Commands { control: Bool, alt: Bool, meta: Bool }

// Whether a program sees Ctrl, Alt and Meta.
pub spec fn commands(layout: Layout, down: Modifiers) -> Commands {
  is_part_of_alt_graph = layout.right_alt == :windows_alt_graph and down.alt_right
  Commands {
    control: down.control_right or (down.control_left and not is_part_of_alt_graph),
    alt: down.alt_left or (down.alt_right and layout.right_alt == :alt),
    meta: down.meta,
  }
}

pub spec fn has_command(layout: Layout, down: Modifiers) -> Bool {
  seen = commands(layout, down)
  seen.control or seen.alt or seen.meta
}

// The level that Shift and AltGr choose.
pub spec fn chosen_level(layout: Layout, down: Modifiers) -> Level {
  if down.alt_right and layout.right_alt != :alt { return with_alt_graph(down) }
  if down.shift { :shift } else { :plain }
}

spec fn with_alt_graph(down: Modifiers) -> Level {
  if down.shift { :shift_alt_graph } else { :alt_graph }
}

// The modifiers that choose a level, and no others.
pub spec fn modifiers_for(level: Level) -> Modifiers {
  Modifiers {
    shift: level.has_shift,
    control_left: false,
    control_right: false,
    alt_left: false,
    alt_right: level.has_alt_graph,
    meta: false,
  }
}

// What a stroke types. With Ctrl, Alt or Meta that's nothing, unless Windows takes them for AltGr.
pub spec fn typed_symbol(layout: Layout, stroke: Stroke) -> Symbol? {
  down = stroke.modifiers
  if not has_command(layout, down) {
    return layout.symbol(stroke.key, chosen_level(layout, down), stroke.locks)
  }

  seen = commands(layout, down)
  is_alt_graph = layout.right_alt == :windows_alt_graph
    and not seen.meta
    and (down.alt_right or (seen.control and seen.alt))
  if is_alt_graph {
    layout.symbol(stroke.key, with_alt_graph(down), stroke.locks)
  } else {
    none
  }
}

pub spec fn is_shortcut(layout: Layout, stroke: Stroke) -> Bool {
  has_command(layout, stroke.modifiers) and typed_symbol(layout, stroke) is none
}

// The text so far, and the accent that waits for the next key.
pub spec data Typed { text: List<Char>, accent: Char? }

pub spec fn just(text: [Char]) -> Typed { Typed { text, accent: none } }

// What these strokes type. It's none if any of them is a shortcut or types nothing, or if the
// layout changes while an accent waits.
pub spec fn typed_by(layouts: [Layout], strokes: [Stroke]) -> Typed? {
  last = strokes.last() else return just([])
  earlier = strokes[..strokes.size - 1]
  before = try typed_by(layouts, earlier)
  if before.accent is not none and earlier.last()?.layout != last.layout { return none }
  layout = try layouts.get(last.layout)
  typed_next(layout, before, try typed_symbol(layout, last))
}

pub spec fn can_type(layouts: [Layout], text: [Char]) -> Bool {
  any strokes: List<Stroke> { typed_by(layouts, strokes) == just(text) }
}

// The same as `typed_by`, given the strokes' symbols.
pub spec fn spelled_across(layouts: [Layout], symbols: [Placed]) -> Typed? {
  last = symbols.last() else return just([])
  earlier = symbols[..symbols.size - 1]
  before = try spelled_across(layouts, earlier)
  if before.accent is not none and earlier.last()?.layout != last.layout { return none }
  typed_next(try layouts.get(last.layout), before, last.symbol)
}

pub spec fn placed_in(layout: Int, symbols: [Symbol]) -> [Placed] {
  symbols.map(symbol => Placed { layout, symbol })
}

// The same, within one layout.
pub spec fn spelled_by(layout: Layout, symbols: [Symbol]) -> Typed? {
  last = symbols.last() else return just([])
  typed_next(layout, try spelled_by(layout, symbols[..symbols.size - 1]), last)
}

// It's none if the symbol doesn't combine with a waiting accent, since systems differ on that.
pub spec fn typed_next(layout: Layout, before: Typed, symbol: Symbol) -> Typed? {
  outcome = if before.accent is some(accent) { try layout.combine(accent, symbol) } else { symbol }
  ending_in(before.text, outcome)
}

pub spec fn ending_in(text: [Char], symbol: Symbol) -> Typed {
  match symbol {
    :text(more) => just(text + more.chars.remaining())
    :accent(accent) => Typed { text, accent }
  }
}

// How a symbol looks on its key, where an accent is just its character.
pub spec fn printed(symbol: Symbol?) -> [Char] {
  claim (result.size == 0) == (symbol is none)

  match symbol {
    none => []
    some(:text(text)) => text.chars.remaining()
    some(:accent(accent)) => [accent]
  }
}

// Whether each character of `whole` went to one of the other two, in order, and they have no
// others.
pub spec fn is_split(whole: [Char], kept: [Char], lost: [Char]) -> Bool {
  last = whole.last() else return kept.size == 0 and lost.size == 0
  rest = whole[..whole.size - 1]
  (kept.last() == last and is_split(rest, kept[..kept.size - 1], lost))
    or (lost.last() == last and is_split(rest, kept, lost[..lost.size - 1]))
}

pub proof fn spelling_more(
  layouts: [Layout],
  first: [Placed],
  layout: Int,
  second: [Symbol],
  text: [Char],
) {
  require spelled_across(layouts, first) == just(text) and 0 <= layout < layouts.size

  claim if spelled_by(layouts[layout], second) is some(more) {
    spelled_across(layouts, first + placed_in(layout, second))
      == Typed { text: text + more.text, accent: more.accent }
  }

  if second.size > 0 {
    spelling_more(layouts, first, layout, second[..second.size - 1], text)
  }
}

pub proof fn keeping_more(whole: [Char], kept: [Char], lost: [Char], more: [Char]) {
  require is_split(whole, kept, lost)

  claim is_split(whole + more, kept + more, lost)

  if more.size > 0 { keeping_more(whole, kept, lost, more[..more.size - 1]) }
}

pub proof fn losing_nothing(whole: [Char], kept: [Char]) {
  claim if is_split(whole, kept, []) { kept == whole }

  if whole.size > 0 and kept.size > 0 {
    losing_nothing(whole[..whole.size - 1], kept[..kept.size - 1])
  }
}

// The same code points are the same characters.
pub proof fn has_these_chars(text: Str, chars: [Char]) {
  require utf8_chars(text) == chars.map(char => Int(u32(char)))

  claim text.chars.remaining() == chars

  found = text.char_list()
  prove found.size == chars.size
  prove every at in 0..chars.size { Int(u32(found[at])) == utf8_chars(text)[at] }
  prove every at in 0..chars.size { found[at] == chars[at] }
}
