// A paste may have an accent as a separate character, where the remote keyboard only has the
// accented letter. A letter here is a character and the one or more combining marks that follow it.

import unicode

pub fn is_mark(char: Char) -> Bool {
  unicode.category(char) is :nonspacing_mark | :spacing_mark | :enclosing_mark
}

pub fn composed_form(letter: [Char]) -> List<Char> {
  unicode.nfc(Text.from_chars(letter)).char_list()
}
