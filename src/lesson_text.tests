import unicode

fn lines_of(text: Str) -> List<Text> {
  read_lines(text).map(line => line.map(char => "{char}").join(""))
}

test "a line ends with LF or CR LF, and the last needn't" {
  expect lines_of(each("a\n\nb", "a\r\n\r\nb\r\n", "a\n\r\nb\n")) == ["a", "", "b"]
  expect lines_of("\n") == [""]
  expect lines_of("").is_empty()
}

test "a byte-order mark is skipped only at the start" {
  expect lines_of("\u{feff}\u{feff}a\n\u{feff}b") == ["\u{feff}a", "\u{feff}b"]
  expect lines_of("\u{feff}").is_empty()
}

test "a base and its combining accents are the one letter" {
  expect lines_of("kas\u{327} ka\u{302}r I\u{307}") == ["kaş kâr İ"]
  expect lines_of(each("e\u{323}\u{302}", "e\u{302}\u{323}", "ê\u{323}")) == ["\u{1ec7}"]
}

test "an accent that makes no letter with what's before it stays a character of its own" {
  expect lines_of("e\u{323}\u{301}") == ["\u{1eb9}\u{301}"]
  expect lines_of("e\u{301}\u{323}") == ["é\u{323}"]
  expect lines_of("r\u{304}\u{323}\u{301}") == ["r\u{304}\u{323}\u{301}"]
  expect lines_of("a\n\u{302}") == ["a", "\u{302}"]
}

test "nothing else is changed" {
  line = each(
    " a\t\u{a0} ",
    "a\rb\r",
    "a\u{b}\u{c}\u{85}\u{2028}b",
    "i\u{307}",
    "x\u{301}\u{323}",          // Normalizing would swap these accents,
    "\u{2126}\u{212a}\u{37e}",  // replace these signs with letters and a semicolon,
    "\u{958}\u{344}",           // take these apart,
    "\u{1100}\u{1161}",         // and join these jamo.
    "\u{fb01}",
  )
  expect lines_of(line) == [line]
}

test "every accented letter is read from its parts as a source reads it" {
  for code in 0xc0..0x2300 {
    parts = unicode.nfd("{Char.of(u32(code)) else continue}")
    if not parts.char_list()[1..].all(symbols.is_mark) or parts.char_count() == 1 { continue }
    if symbols.parse_char(parts) is some(letter) { expect read_lines(parts) == [[letter]] }
  }
}

// Returns each way to save a base with these accents: in any order, with the first few composed.
fn spellings(base: Str, accents: [Char]) -> List<Text> {
  if accents.is_empty() { return [base] }

  var found = List<Text>()
  for at, accent in accents {
    longer = "{base}{accent}"
    others = accents[..at] + accents[at + 1..]
    found += spellings(longer, others) + spellings(unicode.nfc(longer), others)
  }

  found
}

test "however its accents are ordered or composed, a source's letter is that letter in a lesson" {
  set_time_limit(120s)
  for code in 0xc0..0x110000 {
    parts = unicode.nfd("{Char.of(u32(code)) else continue}").char_list()
    if parts.size == 1 or not parts[1..].all(symbols.is_mark) { continue }

    for word in spellings("{parts[0]}", parts[1..]) {
      letter = symbols.parse_char(word) else continue
      expect read_lines("{word}\nx{word} {word}\u{fe0f}")
        == [[letter], ['x', letter, ' ', letter, '\u{fe0f}']]
    }
  }
}
