// Why the speller finds every way to type a text.

part of speller

spec fn has_piece(planners: [Planner], piece: [Char]) -> Bool {
  any planner in planners { planner.pieces.has(piece) }
}

spec fn is_made_of(planners: [Planner], text: [Char]) -> Bool {
  text.size == 0 or any at in 0..text.size {
    has_piece(planners, text[at..]) and is_made_of(planners, text[..at])
  }
}

// All that can be typed is made of the planners' pieces.
proof fn nothing_else_is_typed(planners: [Planner], layouts: [Layout], presses: [Stroke]) {
  require planners.size == layouts.size
  require every at, planner in planners { identical(planner.layout, layouts[at]) }

  claim if typed_by(layouts, presses) is some(typed) {
    is_made_of(planners, typed.text)
      and if typed.accent is some(accent) {
        presses.last() is some(last)
          and planners.get(last.layout) is some(planner)
          and planner.has_found(:accent(accent))
      }
  }

  if presses.last() is some(last) {
    earlier = presses[..presses.size - 1]
    nothing_else_is_typed(planners, layouts, earlier)
    if typed_by(layouts, presses) is not none
        and typed_by(layouts, earlier) is some(before)
        and planners.get(last.layout) is some(planner)
        and typed_symbol(planner.layout, last) is some(symbol) {
      if before.accent is some(accent) {
        if planner.layout.combine(accent, symbol) is some(combined) {
          one_more_piece(planners, last.layout, before.text, combined)
        }
      } else {
        // With no accent waiting, the key's own symbol is the next piece.
        one_more_piece(planners, last.layout, before.text, symbol)
      }
    }
  }
}

proof fn one_more_piece(planners: [Planner], layout: Int, text: [Char], outcome: Symbol) {
  require 0 <= layout < planners.size and planners[layout].has_found(outcome)
  require is_made_of(planners, text)

  claim is_made_of(planners, ending_in(text, outcome).text)

  longer = ending_in(text, outcome).text
  if outcome is :text(more) { prove longer[text.size..] == more.chars.remaining() }
}

// Whether `plan` has been worked out for the text from this position on.
spec fn Speller.is_planned_from(self, chars: [Char], plan: Plan, start: Int) -> Bool {
  0 <= start <= chars.size
    and plan.lost.size == chars.size + 1
    and plan.lost[chars.size] == 0
    and (every lost in plan.lost { lost >= 0 })
    and plan.steps.size == @planners.size
    and every layout, steps in plan.steps {
      steps.size == chars.size + 1
        and steps[chars.size].until == chars.size
        and every at in start..chars.size {
          is_best_before(@planners[layout], chars, plan.lost, steps, at, steps[at], chars.size + 1)
            and plan.lost[at] <= steps[at].lost
        }
    }
}

// Whether a step can be taken, and is as good as any piece that ends before `limit`.
spec fn is_best_before(
  planner: Planner,
  chars: [Char],
  lost: [Int],
  steps: [Step],
  at: Int,
  step: Step,
  limit: Int,
) -> Bool {
  if not (0 <= at < chars.size
      and lost.size == steps.size == chars.size + 1
      and limit <= lost.size) {
    return false
  }

  size = step.size
  0 <= size <= chars.size - at
    and (size == 0 or planner.pieces.has(chars[at..at + size]))
    and (if size == 0 { step.lost > lost[at + 1] } else { step.lost == lost[at + size] })
    and step.until == until(lost, steps, at + max(size, 1))
    and every end in at + 1..limit {
      if planner.pieces.has(chars[at..end]) {
        step.lost < lost[end] or (step.lost == lost[end] and step.until >= until(lost, steps, end))
      }
    }
}

spec fn until(lost: [Int], steps: [Step], at: Int) -> Int {
  if 0 <= at < min(lost.size, steps.size) and steps[at].lost <= lost[at] {
    steps[at].until
  } else {
    at
  }
}

// A layout that can type the text up to `end` gets as far from the start as it would from there.
proof fn Speller.stays(self, chars: [Char], plan: Plan, layout: Int, end: Int) {
  require 0 <= end <= chars.size and 0 <= layout < @planners.size
  require @is_planned_from(chars, plan, 0)
  decreases end

  spec own = [@planners[layout]]
  spec steps = plan.steps[layout]

  claim if is_made_of(own, chars[..end]) and plan.lost[end] == 0 {
    plan.lost[0] == 0 and until(plan.lost, steps, 0) >= until(plan.lost, steps, end)
  }

  prove every at in 0..end {
    if has_piece(own, chars[at..end]) and is_made_of(own, chars[..at]) and plan.lost[end] == 0 {
      plan.lost[0] == 0 and until(plan.lost, steps, 0) >= until(plan.lost, steps, end)
    }
  } by {
    @stays(chars, plan, layout, at)
  }
}

proof fn Speller.loses_nothing(self, chars: [Char], plan: Plan, end: Int) {
  require 0 <= end <= chars.size and @is_planned_from(chars, plan, 0)
  decreases end

  claim if is_made_of(@planners, chars[..end]) { plan.lost[0] <= plan.lost[end] }

  prove every at in 0..end {
    if has_piece(@planners, chars[at..end]) and is_made_of(@planners, chars[..at]) {
      plan.lost[0] <= plan.lost[end]
    }
  } by {
    @loses_nothing(chars, plan, at)
  }
}

// Symbols that can be pressed spell nothing that presses couldn't type.
proof fn Speller.strokes_exist(self, symbols: [Placed]) {
  require every placed in symbols { @can_press(placed) }

  claim @strokes_for(symbols).size == symbols.size
  claim typed_by(@layouts, @strokes_for(symbols)) == spelled_across(@layouts, symbols)

  if symbols.size > 0 { @strokes_exist(symbols[..symbols.size - 1]) }
}

// One way to press these symbols.
spec fn Speller.strokes_for(self, symbols: [Placed]) -> [Stroke] {
  last = symbols.last() else return []
  planner = @planners.get(last.layout) else return []
  chord = planner.chords.get(last.symbol)?.first() else return []
  modifiers = strokes.modifiers_for(chord.level)
  @strokes_for(symbols[..symbols.size - 1])
    + [Stroke { key: chord.key, modifiers, locks: chord.locks(Locks {}), layout: last.layout }]
}
