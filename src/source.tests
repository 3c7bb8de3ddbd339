import unicode
import ./helpers { symbols_of }

fn changes(lines: Str) -> List<Change> {
  parse("a", "layout a\n{lines}")[0].statements.map(statement => statement.change)
}

fn complaint(text: Str) -> Text {
  _ = parse("a", text) catch e { return "{e.place}: {e.message}" }
  "accepted"
}

test "a file may hold several layouts, with comments, a byte-order mark and CR LF" {
  text = "\u{feff}// Two layouts\r\nlayout taban\r\n\r\n  layout türkçe-q extends taban // Q\r\n"
  expect parse("a", text) == [
    Declaration { name: "taban", parent: none, place: Place { file: "a", line: 2 } },
    Declaration { name: "türkçe-q", parent: "taban", place: Place { file: "a", line: 4 } },
  ]
}

test "each kind of line is read" {
  hat = Symbol { char: '^', is_dead: true }
  expect changes("key E03 same dead:^ none #")
    == [:key(3, [:inherited, :carries(hat), :blank, :carries(Symbol { char: '#' })])]
  expect changes("key E07 / // a slash") == [:key(7, [:carries(Symbol { char: '/' })])]
  expect changes("pair i İ") == [:pair(Pair { small: 'i', capital: 'İ' })]
  expect changes("sequence dead:^ U+0020 -> ^") == [:sequence([hat, Symbol { char: ' ' }], '^')]
  expect changes("sequence dead:^ a -> none") == [:no_sequence(symbols_of("dead:^ a"))]
  expect changes("require ı\tI U+0130") == [:required(['ı', 'I', 'İ'])]
}

test "a line that can't be read is refused, with its place" {
  (line, message) = each(
    ("layout", "expected `layout NAME` or"),
    ("layout b extends", "expected `layout NAME` or"),
    ("layout b/c", "`b/c` isn't a name"),
    ("layout U+0062", "`U+0062` isn't a name"),
    ("keys D01 q", "`keys` isn't one of"),
    ("key", "expected `key NAME`"),
    ("key D01", "expected `key NAME`"),
    ("key D01 a b c d e", "expected `key NAME`"),
    ("key D13 q", "there is no key `D13`"),
    ("key D01 qQ", "`qQ` isn't a character"),
    ("pair i", "expected `pair"),
    ("pair i U+0069", "a letter can't be paired with itself"),
    ("pair dead:^ ^", "`dead:^` isn't one character"),
    ("sequence", "expected `sequence"),
    ("sequence dead:^ a â", "expected `sequence"),
    ("sequence -> â", "a sequence is a dead key"),
    ("sequence dead:^ -> ^", "a sequence is a dead key"),
    ("sequence ^ a -> â", "a sequence is a dead key"),
    ("require", "expected `require`"),
    ("require abc", "`abc` isn't one character"),
  )
  expect complaint("layout a\n{line}").starts_with("a:2: {message}")
}

test "nothing comes before the first layout" {
  expect complaint("\nkey D01 q") == "a:2: expected `layout NAME` first"
}

test "one layout can't define the same thing twice, but two can" {
  (first, second, subject) = each(
    ("key D01 q", "key d01 f", "key D01"),
    ("pair i I", "pair ı I", "a pair for I"),
    ("sequence dead:^ a -> â", "sequence dead:^ U+0061 -> none", "sequence dead:^ a"),
  )
  expect complaint("layout a\n{first}\n{second}") == "a:3: {subject} was already given on line 2"
  expect complaint("layout a\n{first}\nlayout b\n{second}") == "accepted"
}

test "however its lines end, a source is refused or means what an editor shows" {
  // These are all of Unicode's mandatory line breaks.
  endings = ["\n", "\r\n", "\r", "\u{b}", "\u{c}", "\u{85}", "\u{2028}", "\u{2029}"]
  tails = ["", " ", " // ours"]
  lines = ["key D01 a", "require a", "pair a A"]
  shown = changes(lines.join("\n"))
  first = "{lines[0]}{tails[each(0..3)]}{endings[each(0..8)]}"
  second = "{lines[1]}{tails[each(0..3)]}{endings[each(0..8)]}"
  text = "{first}{second}{lines[2]}"
  if complaint("layout a\n{text}") == "accepted" {
    expect changes(text) == shown
  } else {
    expect not first.ends_with("\n") or not second.ends_with("\n")
  }
}

test "every kind of line means the same if its letter is saved with a combining accent" {
  letter = each("ç", "ğ", "İ", "ö", "Ş", "ü", "â", "Î", "ấ")
  text = """
    layout {letter}1 extends {letter}2
    key D01 {letter} dead:{letter}
    pair {letter} x
    sequence dead:^ {letter} -> {letter}
    sequence dead:´ {letter} -> none
    require {letter}
    """
  expect parse("a", unicode.nfd(text)) == parse("a", text)
}

fn unseen(line: Int, char: Char) -> Text {
  "a:{line}: U+{Int(char).hex(4).upper_ascii()} can't be seen: remove it, or write it as its code"
}

test "a character that can't be seen takes up no level, and is printed as its code" {
  set_time_limit(120s)
  for code in 0..0x110000 {
    char = Char.of(u32(code)) else continue
    if " \t\n\r\u{b}\u{c}\u{85}\u{2028}\u{2029}".char_list().has(char) { continue }

    // Separators, controls, formats, and private and unassigned codes leave no mark of their own.
    // Nor do three symbols, which no property of Unicode sets apart.
    kind = unicode.category(char).label
    is_blank = kind.starts_with("Z")
      or kind.starts_with("C")
      or unicode.is_default_ignorable(char)
      or code is 0x2800 | 0xfffc | 0x1d159
    expect symbols.spell_char(char).starts_with("U+") == (is_blank or kind.starts_with("M"))

    line = "key D01 {char} a"
    if is_blank {
      expect complaint("layout a\n{line}") == unseen(2, char)
    } else {
      expect changes(line)
        == [:key(13, [:carries(Symbol { char }), :carries(Symbol { char: 'a' })])]
    }
  }
}

test "a character that can't be seen is refused anywhere but in a comment, and the first is named" {
  char = each('\u{0}', '\u{a0}', '\u{ad}', '\u{200b}', '\u{3164}', '\u{fe0f}', '\u{feff}')
  line = each(
    "",
    "layout b extends a",
    "key D01 same dead:^ / U+0020",
    "pair a A",
    "sequence dead:^ a -> x",
    "require a",
  )
  for at in 0..=line.size {
    expect complaint("layout a\n{line[..at]}{char}{line[at..]} \u{2060}\n\u{2060}")
      == unseen(2, char)
  }

  expect complaint("layout a\n{line} {char}// ours") == unseen(2, char)
  expect parse("a", "layout a\n{line} //{char} {char}") == parse("a", "layout a\n{line}")
}

test "any jumble of words is read or refused" (picks: List<u8>, noise: Text) {
  words = "layout extends key pair sequence require D01 a İ dead:^ -> none same // U+ \n \n".split(
    ' '
  ).list()
  _ = complaint("layout a\n" + picks.map(pick => words[Int(pick) % words.size]).join(" ") + noise)
}
