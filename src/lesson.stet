// Turns a lesson's lines into keystrokes, or says which of its characters stand in the way.
import ./keys { Keystroke }
import ./layout { Layout }
import ./learned { Learned }
import ./planner { Planner }
import ./symbols
import ./typing { Typing }
import ./ways

// A character that can't be typed with the keys that have been learned, and where it's first used.
pub data Obstacle { char: Char, line: Int, column: Int, count: Int, needs_other_keys: Bool }

// The obstacles are in order of first use.
pub data Refused { obstacles: List<Obstacle> }

// Returns the keystrokes for each line.
pub fn plan(layout: Layout, learned: Learned, lines: [List<Char>]) -> List<List<Keystroke>> {
  planner = Planner(layout, learned)
  var obstacles = find_obstacles(planner, lines)
  if not obstacles.is_empty() {
    typeable = ways.shortest_ways(layout)
    for edit obstacle in obstacles { obstacle.needs_other_keys = typeable.has(obstacle.char) }
    fail Refused { obstacles }
  }

  lines.map(line => planner.keystrokes_for(line) else panic("each character can be typed"))
}

fn find_obstacles(planner: Planner, lines: [List<Char>]) -> List<Obstacle> {
  var found = Map<Char, Obstacle>()
  for row, line in lines {
    for at, char in line {
      if planner.can_type(char) { continue }
      first_use = Obstacle {
        char,
        line: row + 1,
        column: at + 1,
        count: 0,
        needs_other_keys: false,
      }

      found.get_or_insert(char, first_use).count += 1
    }
  }

  found.values()
}

pub fn Obstacle.message(self) -> Text {
  verb = if @needs_other_keys { "can't yet type" } else { "can't type" }
  "line {@line}, column {@column}: {verb} {symbols.spell_with_code(@char)}, {@count} in all"
}

// Cuts a line's keystrokes into a step for each character that they type. A press of caps lock
// outside a sequence goes with the next character if it turns caps lock on, and else with the last.
pub fn split_into_steps(layout: Layout, keystrokes: [Keystroke]) -> List<[Keystroke]> {
  var ends = List<Size>(), typing = Typing {}, candidates = layout.accents.all_candidates()
  for at, keystroke in keystrokes {
    typing.press(layout, keystroke, edit candidates)
    if typing.typed.size > ends.size {
      ends.push(at + 1)
    } else if keystroke is :caps_lock and not typing.is_caps_on and typing.waiting.is_empty() {
      ends[ends.size - 1] = at + 1
    }
  }

  var steps = List<[Keystroke]>(), start = 0
  for end in ends {
    steps.push(keystrokes[start..end])
    start = end
  }

  steps
}
