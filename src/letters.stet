// A paste may have an accent as a separate character, where the remote keyboard only has the
// accented letter. A letter here is a character and the one or more combining marks that follow it.

import unicode
import ./definitions/arrival { form_to_type, pasted, with_letters_composed }
import ./definitions/strokes
import ./speller { Speller, Spelling }

// Spells a paste from the `first` layout, composing each letter that can only be typed that way.
// `accent` is one that was waiting, which goes first and is no part of a letter.
pub fn spell_paste(speller: Speller, accent: Str, text: Str, first: Int) -> Spelling {
  require 0 <= first < speller.planners.size
  claim speller.is_right(
    result,
    pasted(speller.layouts, accent.chars.remaining(), text.chars.remaining()),
    first,
  )

  chars = text.char_list()
  var typed = accent.char_list()
  if not chars.any(is_mark) or speller.can_type(chars) or speller.can_type(typed + chars) {
    return speller.spell(accent + text, first)
  }

  // `needed` is the positions in `typed` of the letters that have to arrive whole.
  var needed = Set<Int>(), start = 0
  for at in 0..chars.size {
    invariant start <= at and (at < chars.size or start == at)
    invariant start == 0 or start == chars.size or not is_mark(chars[start])
    invariant every mark in start + 1..min(at + 1, chars.size) { is_mark(chars[mark]) }
    invariant typed
      == accent.chars.remaining() + with_letters_composed(speller.layouts, chars[..start])

    if chars.get(at + 1) is some(next) and is_mark(next) { continue }
    written = chars[start..at + 1]
    start = at + 1
    if whole_form(speller, written) is some(form) {
      for offset in 0..form.size { needed.add(typed.size + offset) }
      typed.extend(form)
    } else {
      typed.extend(written)
    }
  }

  composed = Text.from_chars(typed)
  proof strokes.has_these_chars(composed, typed)
  speller.spell(composed, first, needed)
}

// The form in which a letter is typed, if its composed form can be. Otherwise it's none, as it is
// for a character with no marks.
fn whole_form(speller: Speller, written: [Char]) -> List<Char>? {
  claim (result else written) == form_to_type(speller.layouts, written)

  if written.size < 2 { return none }
  composed = composed_form(written)
  if not speller.can_type(composed) { return none }
  if speller.can_type(written) { written } else { composed }
}

pub fn is_mark(char: Char) -> Bool {
  unicode.category(char) is :nonspacing_mark | :spacing_mark | :enclosing_mark
}

pub fn composed_form(letter: [Char]) -> List<Char> {
  unicode.nfc(Text.from_chars(letter)).char_list()
}
