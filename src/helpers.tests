// Short ways to write what several modules' tests need.
import ./accents { Sequence }
import ./keys { Keystroke }
import ./layout { Tables }
import ./pairs { Pair }
import ./symbols { Symbol }

pub fn symbols_of(words: Str) -> List<Symbol> {
  words.words().map(word => symbols.parse_symbol(word) else panic("a test's symbol is misspelled"))
}

pub fn keystrokes_of(words: Str) -> List<Keystroke> {
  words.words().map(word => keys.parse_keystroke(word) else panic("a test's key is misspelled"))
}

pub fn sequence(words: Str, char: Char) -> Sequence {
  Sequence { symbols: symbols_of(words), char }
}

// Puts each of `row` on a key, from D01 on. `pairs` has a word such as "aA" for each pair.
pub fn tables_of(
  row: [Str],
  pairs: Str = "",
  sequences: [Sequence] = [],
  required: Str = "",
) -> Tables {
  var tables = Tables { name: "test", sequences, required: required.char_list() }
  first = keys.parse_position("D01") else panic("D01 is a key")
  for column, levels in row {
    for level, word in levels.words().list() {
      tables.keys[first + column][level] = symbols.parse_symbol(word)
    }
  }

  for word in pairs.words() {
    letters = word.char_list()
    tables.pairs.push(Pair { small: letters[0], capital: letters[1] })
  }

  tables
}
