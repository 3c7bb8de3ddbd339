test "the keys are those of a 105-key keyboard" {
  expect position_names.size == position_count
  expect Level.all.size == level_count
  expect parse_position("E00") == 0
  expect parse_position("D01") == 13
  expect parse_position("space") == 48
  expect parse_position(each("E13", "D00", "D13", "C00", "C13", "B11", "D1", "q", "")) is none
}

test "every keystroke reads back as it's spelled" {
  expect parse_keystroke(Keystroke.caps_lock.spelled()) == :caps_lock
  for position in 0..position_count {
    for level in Level.all {
      keystroke = Keystroke.key(position, level)
      expect parse_keystroke(keystroke.spelled()) == keystroke
    }
  }
}

test "capitals and the order of the modifiers don't matter" {
  expect parse_keystroke("AltGr+Shift+d01") == :key(13, :shift_altgr)
  expect parse_keystroke("CAPS") == :caps_lock
}

test "a keystroke has one key, and each modifier at most once" {
  word = each("shift", "shift+", "+D01", "shift+shift+D01", "ctrl+D01", "shift+caps", "D01+D02")
  expect parse_keystroke(word) is none
}

test "any word can be tried as a keystroke" (word: Text) { _ = parse_keystroke(word) }
