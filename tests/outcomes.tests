// What may arrive of a text, found by trying every way to type it. It's part of the judge.

import ./machine { Effect, no_commands, typing }

// What the remote machine's programs see, and what's reported in place of the rest.
pub data Outcome { arrived: List<Effect> = [], missing: List<Char> = [] }

pub fn Outcome.then(self, next: Outcome) -> Outcome {
  Outcome { arrived: @arrived + next.arrived, missing: @missing + next.missing }
}

// Tries every way to type some of these characters, including those at the `needed` positions, and
// keeps the ways that leave out the fewest. There can be several only if a key types several
// characters.
pub fn best_outcomes(
  repertoires: [Set<Text>],
  chars: [Char],
  needed: [Int],
  start: Int = 0,
) -> List<Outcome> {
  if start == chars.size { return [Outcome {}] }

  var outcomes = List<Outcome>(), piece = ""
  for at in start..chars.size {
    piece.push_char(chars[at])
    first = Outcome { arrived: arrival_of(repertoires, piece) else continue }
    outcomes.append(best_outcomes(repertoires, chars, needed, at + 1).map(rest => first.then(rest)))
  }

  if not needed.has(start) {
    skipped = Outcome { missing: [chars[start]] }
    outcomes.append(
      best_outcomes(repertoires, chars, needed, start + 1).map(rest => skipped.then(rest))
    )
  }

  fewest = outcomes.map(outcome => outcome.missing.size).min()
  outcomes.filter(outcome => outcome.missing.size == fewest)
}

// What arrives for a text that one key can finish.
fn arrival_of(repertoires: [Set<Text>], piece: Str) -> List<Effect>? {
  if piece == "\n" { return [Effect.function(no_commands, false, :enter)] }
  if piece == "\t" { return [Effect.function(no_commands, false, :tab)] }
  if repertoires.any(repertoire => repertoire.has(piece)) { typing(piece) } else { none }
}
