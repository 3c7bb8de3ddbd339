// The keys that a class has learned so far, and how a list of them is written.
import ./keys { Keystroke, Position }

pub data Learned {
  positions: [Bool; keys.position_count] = [false; keys.position_count],
  has_shift: Bool = false,
  has_altgr: Bool = false,
  has_caps_lock: Bool = false,
}

pub const whole_keyboard = Learned {
  positions: [true; keys.position_count],
  has_shift: true,
  has_altgr: true,
  has_caps_lock: true,
}

// Returns true if all that the keystroke presses has been learned.
pub fn Learned.allows(self, keystroke: Keystroke) -> Bool {
  match keystroke {
    :caps_lock => @has_caps_lock
    :key(position, :plain) => @positions[position]
    :key(position, :shift) => @positions[position] and @has_shift
    :key(position, :altgr) => @positions[position] and @has_altgr
    :key(position, :shift_altgr) => @positions[position] and @has_shift and @has_altgr
  }
}

pub data BadItem { item: Text }

// Reads a list such as `C01-C11,space,shift`, in capitals or not.
pub fn parse(list: Str) -> Learned {
  var learned = Learned {}
  for item in list.split(',') {
    match item.lower_ascii() {
      "shift" => learned.has_shift = true
      "altgr" => learned.has_altgr = true
      "caps" => learned.has_caps_lock = true
      else => {
        (first, last) = parse_range(item) else fail BadItem { item }
        for position in first..=last { learned.positions[position] = true }
      }
    }
  }

  learned
}

// A key by itself is a range of one.
fn parse_range(item: Str) -> (Position, Position)? {
  (start, end) = item.cut('-')
  first = try keys.parse_position(start)
  last = try keys.parse_position(end else start)
  if first <= last and keys.share_a_row(first, last) { (first, last) } else { none }
}
