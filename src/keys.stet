// The physical keyboard: its keys, its modifier levels, and how a keystroke is written.

// A key of the 105-key keyboard, named by its place as in ISO 9995, and not by what it types.
// E is the row of digits, and D, C and B are the rows below it.
pub type Position = Int where 0 <= it < position_count

pub const position_count = 49
pub const space_bar = position_count - 1
const position_names: List<Text> = list_position_names()

fn list_position_names() -> List<Text> {
  var names = List<Text>()
  for (row, first, last) in [("E", 0, 12), ("D", 1, 12), ("C", 1, 12), ("B", 0, 10)] {
    for column in first..=last { names.push("{row}{column.zero_pad(2)}") }
  }

  names.push("space")
  names
}

pub fn position_name(position: Position) -> Str { position_names[position] }

pub fn parse_position(name: Str) -> Position? {
  Position.of(try position_names.find_where(known => known.equals_no_case_ascii(name)))
}

// A key's name begins with the letter of its row, and the space bar is a row of its own.
pub fn share_a_row(one: Position, other: Position) -> Bool {
  position_name(one)[0] == position_name(other)[0]
}

pub const position_help = "E00 to E12, D01 to D12, C01 to C12, B00 to B10 and space"

// The modifiers that are held with a key, in the order that a layout lists them.
pub table Level | prefix: Str    | modifier_count: Size {
  plain         | ""             | 0
  shift         | "shift+"       | 1
  altgr         | "altgr+"       | 1
  shift_altgr   | "shift+altgr+" | 2
}

pub const level_count = 4

pub type Keystroke = key(Position, Level) | caps_lock

pub fn Keystroke.modifier_count(self) -> Size {
  match self {
    :key(_, level) => level.modifier_count
    :caps_lock => 0
  }
}

pub fn Keystroke.spelled(self) -> Text {
  match self {
    :key(position, level) => "{level.prefix}{position_name(position)}"
    :caps_lock => "caps"
  }
}

pub fn spell_keystrokes(keystrokes: [Keystroke]) -> Text {
  keystrokes.map(keystroke => keystroke.spelled()).join(" ")
}

// Reads a keystroke such as `shift+D01`, in capitals or not, with its modifiers in either order.
pub fn parse_keystroke(word: Str) -> Keystroke? {
  if word.equals_no_case_ascii("caps") { return :caps_lock }

  name_start = if word.find_last('+') is some(at) { at + 1 } else { 0 }
  modifiers = word[..name_start].lower_ascii()
  level = if modifiers == "altgr+shift+" {
    Level.shift_altgr
  } else {
    try Level.all.first_where(known => known.prefix == modifiers)
  }

  :key(try parse_position(word[name_start..]), level)
}
