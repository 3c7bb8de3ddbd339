// Finds the easiest keystrokes that type a whole line with the keys that have been learned.
//
// All that one character leaves for the next is whether caps lock is on. So the easiest route to
// each character is found once, for each state that caps lock may begin and end in, and a line is
// the easiest chain of those. A sequence is chained from the routes to its symbols in the same way.
import ./keys { Keystroke, Level }
import ./layout { Layout }
import ./learned { Learned }
import ./symbols { Symbol }

// A symbol is given by a key. A character is typed by an ordinary key or a whole sequence.
type Goal = symbol(Symbol) | character(Char)

// Whether caps lock is on before some keystrokes, and after them.
data Caps { before: Bool, after: Bool }

// The presses and then, to settle ties, the keys that are struck while caps lock is on.
type Cost = (Int, Int)

data Route { cost: Cost, keystrokes: List<Keystroke> }

type Routes = Map<(Goal, Caps), Route>

pub type Planner { easiest: Routes }

const every_caps = [
  Caps { before: false, after: false },
  Caps { before: false, after: true },
  Caps { before: true, after: false },
  Caps { before: true, after: true },
]

const off_at_both_ends = Caps { before: false, after: false }

pub fn Planner.new(layout: Layout, learned: Learned) -> Planner {
  var easiest = Routes()
  for position in 0..keys.position_count {
    for level in Level.all {
      for is_caps_on in [false, true] {
        symbol = layout.symbol_at(position, level, is_caps_on) else continue
        for caps in every_caps {
          route = by_key(:key(position, level), is_caps_on, caps)
          if not route.keystrokes.all(keystroke => learned.allows(keystroke)) { continue }
          keep_easier(edit easiest, :symbol(symbol), caps, route)
          if not symbol.is_dead {
            keep_easier(edit easiest, :character(symbol.char), caps, route)
          }
        }
      }
    }
  }

  for sequence in layout.tables.sequences {
    goals = sequence.symbols.map(symbol => Goal.symbol(symbol))
    for caps in every_caps {
      route = chain(easiest, goals, caps) else continue
      keep_easier(edit easiest, :character(sequence.char), caps, route)
    }
  }

  Planner { easiest }
}

pub fn Planner.can_type(self, char: Char) -> Bool {
  @easiest.has((:character(char), off_at_both_ends))
}

// Returns none if one of the characters can't be typed.
pub fn Planner.keystrokes_for(self, line: [Char]) -> List<Keystroke>? {
  route = try chain(@easiest, line.map(char => Goal.character(char)), off_at_both_ends)
  route.keystrokes
}

// Strikes one key with caps lock on or off, and presses caps lock around it as `caps` needs.
fn by_key(key: Keystroke, is_caps_on: Bool, caps: Caps) -> Route {
  var keystrokes = List<Keystroke>()
  if caps.before != is_caps_on { keystrokes.push(:caps_lock) }
  keystrokes.push(key)
  if caps.after != is_caps_on { keystrokes.push(:caps_lock) }
  Route {
    cost: (keystrokes.size + key.modifier_count(), if is_caps_on { 1 } else { 0 }),
    keystrokes,
  }
}

fn keep_easier(edit easiest: Routes, goal: Goal, caps: Caps, take route: Route) {
  if easiest.get((goal, caps)) is some(known)
      and not is_easier(route.cost, route.keystrokes, known.cost, known.keystrokes) {
    return
  }

  easiest[(goal, caps)] = route
}

// At the same cost, the first keystroke that differs decides. If one run only adds a press of caps
// lock to the other, the shorter wins, since what follows it is still free to begin with that
// press.
fn is_easier(cost: Cost, run: [Keystroke], other_cost: Cost, other: [Keystroke]) -> Bool {
  if cost != other_cost { return cost < other_cost }
  for at, keystroke in other {
    own = run.get(at) else return true
    if own != keystroke { return rank(own) < rank(keystroke) }
  }

  false
}

fn rank(keystroke: Keystroke) -> (Int, Int) {
  match keystroke {
    :key(position, level) => (Int(level), position)
    :caps_lock => (keys.level_count, 0)
  }
}

// The least cost of all the goals that are left, and how the first of them should leave caps lock.
data Choice { cost: Cost, leaves_caps_on: Bool }

// The choice at some point, if caps lock is off there and if it's on. It's none at a dead end.
data Choices { caps_off: Choice?, caps_on: Choice? }

fn Choices.starting(self, is_caps_on: Bool) -> Choice? {
  if is_caps_on { @caps_on } else { @caps_off }
}

// Returns the easiest route that reaches each of the goals in turn.
fn chain(easiest: Routes, goals: [Goal], caps: Caps) -> Route? {
  plan = look_ahead(easiest, goals, caps.after)
  start = try plan[0].starting(caps.before)
  var keystrokes = List<Keystroke>(), is_caps_on = caps.before
  for at, goal in goals {
    choice = plan[at].starting(is_caps_on) else panic("a plan led to a dead end")
    step = Caps { before: is_caps_on, after: choice.leaves_caps_on }
    keystrokes.extend(easiest[(goal, step)].keystrokes)
    is_caps_on = choice.leaves_caps_on
  }

  Route { cost: start.cost, keystrokes }
}

// Returns the choices before each goal, and after the last.
fn look_ahead(easiest: Routes, goals: [Goal], ends_with_caps_on: Bool) -> List<Choices> {
  done = Choice { cost: (0, 0), leaves_caps_on: ends_with_caps_on }
  end = if ends_with_caps_on {
    Choices { caps_off: none, caps_on: done }
  } else {
    Choices { caps_off: done, caps_on: none }
  }

  var plan = List.filled(goals.size + 1, end)
  for at in reverse 0..goals.size {
    plan[at] = Choices {
      caps_off: choose(easiest, goals[at], false, plan[at + 1]),
      caps_on: choose(easiest, goals[at], true, plan[at + 1]),
    }
  }

  plan
}

// Chooses between reaching a goal with caps lock left off, and with it left on.
fn choose(easiest: Routes, goal: Goal, is_caps_on: Bool, next: Choices) -> Choice? {
  var chosen: Choice? = none, chosen_keystrokes: [Keystroke] = []
  for after in [false, true] {
    rest = next.starting(after) else continue
    route = easiest.get((goal, Caps { before: is_caps_on, after })) else continue
    cost = (route.cost.0 + rest.cost.0, route.cost.1 + rest.cost.1)
    if chosen is some(known)
        and not is_easier(cost, route.keystrokes, known.cost, chosen_keystrokes) {
      continue
    }

    chosen = Choice { cost, leaves_caps_on: after }
    chosen_keystrokes = route.keystrokes
  }

  chosen
}
