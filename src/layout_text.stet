// Reads a layout from text. README.md describes the format.

import ./keys { KeyCode }
import ./layout { Layout, RightAlt, Symbol, Symbols }

pub data InvalidLayout { line_number: Int, problem: LayoutProblem }

pub type LayoutProblem =
  | unknown_key(Text)
  | not_a_typing_key(KeyCode)
  | not_a_symbol(Text)
  | too_many_symbols
  | needs_alt_graph
  | repeated
  | malformed

InvalidLayout is Shown {
  fn text(self) -> Text {
    reason = match @problem {
      :unknown_key(word) => "no key is called {word}"
      :not_a_typing_key(key) => "{key.code} can't be given symbols"
      :not_a_symbol(word) => "{word} isn't one character, space, U+XXXX, dead:X or text:XY"
      :too_many_symbols => "a key has at most four symbols"
      :needs_alt_graph => "a third or fourth symbol needs an altgr line at the top"
      :repeated => "this was already given"
      :malformed => "a word is missing, or out of place"
    }

    "line {@line_number} of the layout: {reason}"
  }
}

// What a line has defined. A second definition is refused, since it would silently undo the first.
type Entry = key(KeyCode) | locked(KeyCode) | combination(Char, Symbol)

type Reader { layout: Layout = Layout(), seen: Set<Entry> = Set() }

pub fn parse(text: Str) -> Layout fails InvalidLayout {
  var reader = Reader {}
  for index, line in text.trim_prefix("\u{feff}").lines() {
    if line.trim().starts_with("#") { continue }
    reader.read_line(line.words().list()) catch problem {
      fail InvalidLayout { line_number: index + 1, problem }
    }
  }

  reader.layout
}

fn Reader.read_line(edit self, words: [Str]) fails LayoutProblem {
  match words {
    [] => {}
    ["altgr"] => @start_with(:alt_graph)
    ["altgr", "windows"] => @start_with(:windows_alt_graph)
    ["accent", accent, _, ..] => @read_combinations(parse_char(accent), words[2..])
    ["locked", name, ..] => {
      key = parse_key(name)
      @define(:locked(key))
      @layout.set_locked(key, @parse_symbols(words[2..])) catch layout.NotATypingKey(_) {
        fail :not_a_typing_key(key)
      }
    }
    ["altgr" | "accent" | "locked", ..] => fail :malformed
    [name, ..] => {
      key = parse_key(name)
      @define(:key(key))
      @layout.set_key(key, @parse_symbols(words[1..])) catch layout.NotATypingKey(_) {
        fail :not_a_typing_key(key)
      }
    }
  }
}

fn Reader.start_with(edit self, right_alt: RightAlt) fails LayoutProblem {
  if not @seen.is_empty() or @layout.right_alt != :alt { fail :malformed }
  @layout = Layout(right_alt)
}

fn Reader.read_combinations(edit self, accent: Char, words: [Str]) fails LayoutProblem {
  for pair in words.chunks(2) {
    [next_word, combined_word] = pair else fail :malformed
    next = parse_symbol(next_word)
    @define(:combination(accent, next))
    @layout.set_combination(accent, next, parse_symbol(combined_word))
  }
}

fn Reader.define(edit self, take entry: Entry) fails LayoutProblem {
  if not @seen.put(entry) { fail :repeated }
}

fn Reader.parse_symbols(self, words: [Str]) -> Symbols fails LayoutProblem {
  if words.size > 4 { fail :too_many_symbols }
  if words.size > 2 and @layout.right_alt == :alt { fail :needs_alt_graph }
  words.map(word => if word == "none" { none } else { some(parse_symbol(word)) })
}

fn parse_key(word: Str) -> KeyCode fails LayoutProblem {
  KeyCode.from_code(word) else fail :unknown_key(word)
}

// Several characters need a prefix, or a misspelled "space" would be typed out.
fn parse_symbol(word: Str) -> Symbol fails LayoutProblem {
  if word.strip_prefix("dead:") is some(accent) { return :accent(parse_char(accent)) }
  if word.strip_prefix("text:") is some(text) and not text.is_empty() { return :text(text) }
  :text("{parse_char(word)}")
}

fn parse_char(word: Str) -> Char fails LayoutProblem {
  if word == "space" { return ' ' }
  if word.char_list() is [only] { return only }
  parse_code_point(word) else fail :not_a_symbol(word)
}

fn parse_code_point(word: Str) -> Char? {
  digits = try word.strip_prefix("U+")
  Char.of(try u32.of(try digits.parse_digits(16)))
}
