// What a key carries, and how that is written in a layout's source and in messages.
import unicode

// An ordinary symbol types its character. A dead one waits for the next key, and its character is
// the accent as it looks alone, such as ^.
pub data Symbol { char: Char, is_dead: Bool = false }

pub Symbol is Ordered

// A compiled file holds a symbol as one number, which is negative for a dead key.
pub Symbol is StandIn {
  fn stand_in(self) -> Int {
    if @is_dead { -1 - Int(@char) } else { Int(@char) }
  }

  fn from_stand_in(take number: Int) -> Symbol? {
    code = try u32.of(if number < 0 { -1 - number } else { number })
    Symbol { char: try Char.of(code), is_dead: number < 0 }
  }
}

const dead_prefix = "dead:"

pub fn Symbol.spelled(self) -> Text {
  if @is_dead { "{dead_prefix}{spell_char(@char)}" } else { spell_char(@char) }
}

pub fn spell_symbols(symbols: [Symbol]) -> Text {
  symbols.map(symbol => symbol.spelled()).join(" ")
}

pub fn spell_chars(chars: [Char]) -> Text { chars.map(spell_char).join(" ") }

// Unicode calls these printable: the Braille blank, the object replacement and the null notehead.
const blank_symbols = ['\u{2800}', '\u{fffc}', '\u{1d159}']

// It leaves no mark of its own, and isn't the ordinary space. A combining accent does leave one.
pub fn is_unseen(char: Char) -> Bool {
  if char is ' '..='~' { return false }  // Most of a source is ASCII, which needs no lookup.
  not unicode.is_printable(char) or unicode.is_default_ignorable(char) or blank_symbols.has(char)
}

// It combines with the character before it, as an accent does.
pub fn is_mark(char: Char) -> Bool { unicode.category(char).label.starts_with("M") }

// A character is written as itself if it can be seen by itself, and otherwise as its code.
pub fn spell_char(char: Char) -> Text {
  if is_visible(char) { "{char}" } else { spell_code(char) }
}

// The code tells apart characters that look alike, such as ' and ’.
pub fn spell_with_code(char: Char) -> Text {
  if is_visible(char) { "{char} ({spell_code(char)})" } else { spell_code(char) }
}

fn is_visible(char: Char) -> Bool { not is_unseen(char) and not is_mark(char) and char != ' ' }
fn spell_code(char: Char) -> Text { "U+{Int(char).hex(4).upper_ascii()}" }

pub fn parse_symbol(word: Str) -> Symbol? {
  if word.strip_prefix(dead_prefix) is some(accent) {
    return Symbol { char: try parse_char(accent), is_dead: true }
  }

  Symbol { char: try parse_char(word) }
}

pub fn parse_char(word: Str) -> Char? {
  if word.char_list() is [char] { return char }
  if word.strip_prefix("U+") is some(digits) {
    return Char.of(try u32.of(try digits.parse_digits(16)))
  }

  compose(word)
}

// Some editors save ç as a c and a combining cedilla, which looks the same.
pub fn compose(word: Str) -> Char? {
  if unicode.nfc(word).char_list() is [composed] { composed } else { none }
}
