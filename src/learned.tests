import ./keys { Level }

fn allowed_by(learned: Learned) -> Text {
  var keystrokes = List<Keystroke>()
  for position in 0..keys.position_count {
    for level in Level.all { keystrokes.push(:key(position, level)) }
  }

  keystrokes.push(:caps_lock)
  keys.spell_keystrokes(keystrokes.filter(keystroke => learned.allows(keystroke)))
}

test "a list has keys and ranges, in capitals or not, in any order and with repeats" {
  expect allowed_by(parse("Space,c02-C04,E00,C03,e00,B10-B10")) == "E00 C02 C03 C04 B10 space"
}

test "a modifier or caps lock is allowed only if it's listed" {
  expect allowed_by(parse("D01,SHIFT")) == "D01 shift+D01"
  expect allowed_by(parse("AltGr,D01")) == "D01 altgr+D01"
  expect allowed_by(parse("D01,Caps,caps")) == "D01 caps"
  expect allowed_by(parse("shift,D01,altgr")) == "D01 shift+D01 altgr+D01 shift+altgr+D01"
  expect allowed_by(parse("shift,altgr")) == ""
}

test "the five rows and the three words are the whole keyboard" {
  expect parse("E00-E12,D01-D12,C01-C12,B00-B10,space-space,shift,altgr,caps") == whole_keyboard
  expect allowed_by(whole_keyboard).words().count() == 49 * 4 + 1
}

test "an unknown or empty item is refused, and so is a range that runs backward or leaves its row" {
  item = each(
    "",
    "a",
    "C13",
    " C01",
    "shift+C01",
    "C01-",
    "-C01",
    "C01-C13",
    "C01-C02-C03",
    "shift-caps",
    "C02-C01",
    "E12-D01",
    "D12-C01",
    "C12-B00",
    "B10-space",
  )
  expect parse(each(item, "D01,{item}", "{item},D01")) fails BadItem { item }
}

test "any text can be tried as a list" (list: Text) {
  _ = parse(list) catch _ {}
}
