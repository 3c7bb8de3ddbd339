// Turns a lesson's lines into keystrokes, or says which of its characters stand in the way.
import ./keys { Keystroke }
import ./layout { Layout }
import ./learned { Learned }
import ./lesson_rules { can_teach, is_easiest, uses_only }
import ./planner { Planner }
import ./symbols
import ./typing { Keyboard }
import ./typing_rules { Page, leaves_caps_on, page_of, symbols_given }
import ./ways

// A character that can't be typed with the keys that have been learned, and where it's first used.
pub data Obstacle { char: Char, line: Int, column: Int, count: Int, needs_other_keys: Bool }

// The obstacles are in order of first use.
pub data Refused { obstacles: List<Obstacle> }

// Returns the keystrokes for each line.
pub fn plan(layout: Layout, learned: Learned, lines: [List<Char>]) -> List<List<Keystroke>> {
  claim if succeeds {
    result.size == lines.size
      and every row, run in result { is_easiest(layout, learned, run, lines[row]) }
  }

  // A pupil who follows the keystrokes gets the line, needs no new key, and is ready for the next.
  claim if succeeds {
    every row, run in result {
      page_of(symbols_given(layout, run), layout.tables.sequences) == Page { typed: lines[row] }
        and not leaves_caps_on(run)
        and uses_only(learned, run)
    }
  }

  // A text is refused only for characters that can't be typed, and just those are named.
  claim succeeds == every line in lines {
    every char in line { can_teach(layout, learned, char) }
  }

  claim if fails refused {
    every char: Char {
      refused.obstacles.any(obstacle => obstacle.char == char)
        == (lines.any(line => line.has(char)) and not can_teach(layout, learned, char))
    }
  }

  claim if fails refused {
    every obstacle in refused.obstacles {
      obstacle.needs_other_keys == ways.can_type(layout, obstacle.char)
    }
  }

  planner = Planner(layout, learned)
  if not lines.all(line => line.all(char => planner.can_type(char))) {
    fail Refused { obstacles: find_obstacles(layout, planner, lines) }
  }

  var runs = List<List<Keystroke>>()
  for at, line in lines {
    invariant runs.size == at

    // Each line so far has its easiest run.
    invariant every row, run in runs { is_easiest(layout, learned, run, lines[row]) }

    runs.push(planner.keystrokes_for(line) else panic("each character can be typed"))
  }

  prove every row, run in runs {
    page_of(symbols_given(layout, run), layout.tables.sequences) == Page { typed: lines[row] }
  } by {
    lesson_rules.runs_type_their_line(layout, learned, run, lines[row])
  }

  runs
}

fn find_obstacles(layout: Layout, planner: Planner, lines: [List<Char>]) -> List<Obstacle> {
  claim every obstacle in result { is_obstacle(obstacle, layout, planner, lines) }
  claim every line in lines {
    every char in line {
      planner.can_teach(char) or result.any(obstacle => obstacle.char == char)
    }
  }

  typeable = ways.shortest_ways(layout)
  var found = Map<Char, Obstacle>()
  for row, line in lines {
    invariant every char, known in found {
      known.char == char and is_obstacle(known, layout, planner, lines)
    }

    // Each character so far can be typed, or has been found.
    invariant every done in lines[..row] { are_covered(done, planner, found) }

    for at, char in line {
      invariant every seen, known in found {
        known.char == seen and is_obstacle(known, layout, planner, lines)
      }

      invariant every done in lines[..row] { are_covered(done, planner, found) }
      invariant are_covered(line[..at], planner, found)

      if planner.can_type(char) { continue }
      needs_other_keys = typeable.has(char)
      first_use = Obstacle { char, line: row + 1, column: at + 1, count: 0, needs_other_keys }
      found.get_or_insert(char, first_use).count += 1
    }
  }

  found.values()
}

spec fn is_obstacle(
  obstacle: Obstacle,
  layout: Layout,
  planner: Planner,
  lines: [List<Char>],
) -> Bool {
  lines.any(line => line.has(obstacle.char))
    and not planner.can_teach(obstacle.char)
    and obstacle.needs_other_keys == ways.can_type(layout, obstacle.char)
}

spec fn are_covered(chars: [Char], planner: Planner, found: Map<Char, Obstacle>) -> Bool {
  every char in chars { planner.can_teach(char) or found.has(char) }
}

pub fn Obstacle.message(self) -> Text {
  verb = if @needs_other_keys { "can't yet type" } else { "can't type" }
  "line {@line}, column {@column}: {verb} {symbols.spell_with_code(@char)}, {@count} in all"
}

// A line's keystrokes, and where the step for each of its characters ends.
pub data Steps { run: List<Keystroke>, ends: List<Size> }

// Cuts a line's keystrokes into a step for each character that they type. A press of caps lock
// outside a sequence goes with the next character if it turns caps lock on, and else with the last.
pub fn split_into_steps(layout: Layout, take run: List<Keystroke>) -> Steps {
  var ends = List<Size>(), keyboard = Keyboard(layout)
  for at, keystroke in run {
    keyboard.press(keystroke)
    typing = keyboard.typing
    if typing.typed.size > ends.size {
      ends.push(at + 1)
    } else if keystroke is :caps_lock and not typing.is_caps_on and typing.waiting.is_empty() {
      ends[ends.size - 1] = at + 1
    }
  }

  Steps { run, ends }
}

// Returns each step's share of the run, or of any list that has an item for each keystroke.
pub fn Steps.cut<T>(self, items: [T]) -> List<[T]> {
  var pieces = List<[T]>(), start = 0
  for end in @ends {
    pieces.push(items[start..end])
    start = end
  }

  pieces
}
