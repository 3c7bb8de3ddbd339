test "a symbol reads back as it's spelled, and is one word" (symbol: Symbol) {
  expect parse_symbol(symbol.spelled()) == symbol
  expect symbol.spelled().words().count() == 1
}

test "the four kinds of i are four characters" {
  expect ["i", "İ", "ı", "I"].filter_map(word => parse_char(word)).map(char => Int(char))
    == [0x69, 0x130, 0x131, 0x49]
}

test "what can't be seen by itself is spelled as its code" {
  expect spell_chars(['ğ', ' ', '\u{a0}', '\u{1b}', '\u{302}', '\u{200c}', '#'])
    == "ğ U+0020 U+00A0 U+001B U+0302 U+200C #"
  expect Symbol { char: '^', is_dead: true }.spelled() == "dead:^"
}

test "a letter that was saved with a combining accent is the one letter" {
  expect parse_char("c\u{327}") == 'ç'
  expect parse_char("I\u{307}") == 'İ'
}

test "a word that isn't one character is refused" {
  word = each("", "ab", "U+", "U+D800", "U+110000", "U+-1", "dead:", "dead:dead:^", "i\u{307}")
  expect parse_symbol(word) is none
}
