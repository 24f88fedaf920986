// What it takes for a spelling to be right.

part of speller

pub spec fn Speller.is_right(self, spelling: Spelling, text: [Char], first: Int) -> Bool {
  require 0 <= first < @layouts.size

  // The symbols type the text, apart from the missing characters, and leave no accent waiting.
  spelled_across(@layouts, spelling.symbols) is some(typed)
    and typed.accent is none
    and is_split(text, typed.text, spelling.missing)
    // Nothing is missing from a text that can be typed, and nor is a character that can be.
    and (if can_type(@layouts, text) { spelling.missing == [] })
    and (every char in spelling.missing { not can_type(@layouts, [char]) })
    // There's no switch in a text that the first layout can type.
    and (if can_type([@layouts[first]], text) {
      every placed in spelling.symbols { placed.layout == first }
    })
    and every placed in spelling.symbols { @can_press(placed) }
}

pub spec fn Speller.can_press(self, placed: Placed) -> Bool {
  @planners.get(placed.layout) is some(planner) and planner.can_press(placed.symbol)
}
