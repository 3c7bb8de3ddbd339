// Reads a lesson's text as the characters that are to be typed.
import unicode
import ./symbols

pub fn read_lines(text: Str) -> List<List<Char>> { text.lines().map(line => read_line(line)) }

// Normalizing the whole line would change more than accents: the ohm sign would become an omega.
fn read_line(line: Str) -> List<Char> {
  var chars = List<Char>(), rest = line
  while rest.chars.first() is some(base) {
    (accents, after) = unicode.split_prefix_where(rest[base.utf8_size()..], is_accent)
    push_composed(edit chars, base, accents)
    rest = after
  }

  chars
}

fn is_accent(char: Char) -> Bool { symbols.is_mark(char) and not symbols.is_unseen(char) }

// All the accents are tried together first, since two may make a letter where the first alone
// doesn't.
fn push_composed(edit chars: List<Char>, base: Char, accents: Str) {
  if accents.char_count() > 1 and symbols.compose("{base}{accents}") is some(letter) {
    return chars.push(letter)
  }

  chars.push(base)
  for accent in accents.chars {
    last = chars.size - 1
    if symbols.compose("{chars[last]}{accent}") is some(composed) {
      chars[last] = composed
    } else {
      chars.push(accent)
    }
  }
}
