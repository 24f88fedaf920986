// Works out which symbols give a text on a machine with one or more layouts, and in which of them
// to type each.

part definitions/speller, proofs/speller

import ./definitions/strokes {
  Stroke, can_type, ending_in, is_split, just, spelled_across, typed_by, typed_symbol,
}
import ./keys { Locks }
import ./layout { Layout, Symbol }
import ./planner { Planner }

// A symbol, and which of the machine's layouts it's typed in.
pub data Placed { layout: Int, symbol: Symbol }

// The symbols to type for a text, in order, and the characters that they leave out.
pub data Spelling { symbols: List<Placed> = [], missing: List<Char> = [] }

pub type Speller {
  pub readonly planners: List<Planner>,
  pub readonly layouts: ProofOnly<List<Layout>>,
}
  claim @planners.size == @layouts.size and @planners.size > 0
  claim every at, planner in @planners { identical(planner.layout, @layouts[at]) }

pub fn Speller.new(layouts: [Layout]) -> Speller {
  require not layouts.is_empty()
  claim identical(result.layouts, layouts)

  Speller { planners: layouts.map(layout => Planner(layout)), layouts: proof_only(layouts) }
}

// The best way for one layout to go on from a position in a text.
data Step {
  // The size of the piece to type. It's 0 if the character is lost.
  size: Int,
  // How many characters are lost from here on, if any layout may be used after this step.
  lost: Int,
  // How far this layout gets before it has to give way to another.
  until: Int,
}

// For each position in a text, how few characters can be lost from there on, and each layout's
// step.
data Plan { lost: List<Int>, steps: List<List<Step>> }

// Spells a text so that as few characters as possible are missing. To lose a character at a
// `needed` position counts for more than losing all the rest. It stays in the `first` layout for as
// long as that loses no more, and then does the same in the nearest one ahead that can go on.
pub fn Speller.spell(self, text: Str, first: Int = 0, needed: Set<Int> = Set()) -> Spelling {
  require 0 <= first < @planners.size
  claim @is_right(result, text.chars.remaining(), first)

  chars = text.char_list()
  plan = @plan(chars, needed)
  prove every presses: List<Stroke> {
    if typed_by(@layouts, presses) is some(typed) { is_made_of(@planners, typed.text) }
  } by {
    nothing_else_is_typed(@planners, @layouts, presses)
  }

  prove every presses: List<Stroke> {
    if typed_by([@layouts[first]], presses) is some(typed) {
      is_made_of([@planners[first]], typed.text)
    }
  } by {
    nothing_else_is_typed([@planners[first]], [@layouts[first]], presses)
  }

  proof @loses_nothing(chars, plan, chars.size)
  proof @stays(chars, plan, first, chars.size)
  var spelling = Spelling {}, at = 0, layout = first
  spec var kept: [Char] = []
  while at < chars.size {
    invariant spelled_across(@layouts, spelling.symbols) == just(kept)
    invariant at <= chars.size and is_split(chars[..at], kept, spelling.missing)
    invariant every placed in spelling.symbols { @can_press(placed) }
    invariant spelling.missing.size + plan.lost[at] <= plan.lost[0]
    invariant every char in spelling.missing { not is_made_of(@planners, [char]) }
    invariant if is_made_of([@planners[first]], chars) {
      layout == first
        and until(plan.lost, plan.steps[first], at) >= chars.size
        and every placed in spelling.symbols { placed.layout == first }
    }

    step = plan.steps[layout][at]
    if step.lost > plan.lost[at] {
      layout = (layout + 1) % @planners.size
    } else if step.size == 0 {
      spelling.missing.push(chars[at])
      at += 1
    } else {
      piece = chars[at..at + step.size]
      way = @planners[layout].pieces[piece]
      proof strokes.spelling_more(@layouts, spelling.symbols, layout, way, kept)
      proof strokes.keeping_more(chars[..at], kept, spelling.missing, piece)
      spec kept = kept + piece
      place(edit spelling.symbols, layout, way)
      at += piece.size
    }
  }

  spelling
}

fn place(edit symbols: List<Placed>, layout: Int, way: [Symbol]) {
  claim symbols == old symbols + strokes.placed_in(layout, way)

  for symbol in way { symbols.push(Placed { layout, symbol }) }
}

// A key may type several characters, so taking the longest piece each time could strand one that
// had a way. So this works back from the end of the text.
fn Speller.plan(self, chars: [Char], needed: Set<Int>) -> Plan {
  claim @is_planned_from(chars, result, 0)

  end = Step { size: 0, lost: 0, until: chars.size }
  var plan = Plan {
    lost: List.filled(chars.size + 1, 0),
    steps: @planners.map(_ => List.filled(chars.size + 1, end)),
  }

  for at in reverse 0..chars.size {
    // The plan is right for the end of the text, which grows by a character each time.
    invariant @is_planned_from(chars, plan, at)

    penalty = if needed.has(at) { chars.size } else { 1 }
    var fewest = plan.lost[at + 1] + penalty
    for layout, planner in @planners {
      step = best_step(planner, chars, plan.lost, plan.steps[layout], at, penalty)
      plan.steps[layout][at] = step
      fewest = min(fewest, step.lost)
    }

    plan.lost[at] = fewest
  }

  plan
}

// The step that loses least. Among equals it's the one that stays longest in this layout, and then
// the longest piece.
fn best_step(
  planner: Planner,
  chars: [Char],
  lost: [Int],
  steps: [Step],
  at: Int,
  penalty: Int,
) -> Step {
  proved require 0 <= at < chars.size and lost.size == steps.size == chars.size + 1 and penalty > 0
  claim is_best_before(planner, chars, lost, steps, at, result, chars.size + 1)

  var best = Step { size: 0, lost: lost[at + 1] + penalty, until: stays_until(lost, steps, at + 1) }
  for size in 1..min(planner.longest_piece, chars.size - at) + 1 {
    invariant is_best_before(planner, chars, lost, steps, at, best, at + size)

    step = Step { size, lost: lost[at + size], until: stays_until(lost, steps, at + size) }
    is_as_good = step.lost < best.lost or (step.lost == best.lost and step.until >= best.until)
    if is_as_good and planner.pieces.has(chars[at..at + size]) { best = step }
  }

  best
}

// How far a layout gets from a position, without losing more than it has to.
fn stays_until(lost: [Int], steps: [Step], at: Int) -> Int {
  if steps[at].lost > lost[at] { at } else { steps[at].until }
}

// Whether some presses type all of a text, with whatever switches that takes.
pub fn Speller.can_type(self, chars: [Char]) -> Bool {
  claim result == can_type(@layouts, chars)

  text = Text.from_chars(chars)
  proof strokes.has_these_chars(text, chars)
  spelling = @spell(text)
  proof @strokes_exist(spelling.symbols)
  spec typed = spelled_across(@layouts, spelling.symbols) else just([])
  proof strokes.losing_nothing(chars, typed.text)
  spelling.missing.is_empty()
}
