// Reads a lesson's text as the characters that are to be typed.
import ./symbols

pub fn read_lines(text: Str) -> List<List<Char>> { text.lines().map(line => read_line(line)) }

// Normalizing the whole line would change more than accents: the ohm sign would become an omega.
fn read_line(line: Str) -> List<Char> {
  var chars = List<Char>()
  for char in line.chars {
    if symbols.is_mark(char)
        and chars.last() is some(base)
        and symbols.compose("{base}{char}") is some(composed) {
      chars[chars.size - 1] = composed
    } else {
      chars.push(char)
    }
  }

  chars
}
