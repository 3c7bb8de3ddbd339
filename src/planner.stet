// Finds the easiest keystrokes that type a whole line with the keys that have been learned.
//
// All that one character leaves for the next is whether caps lock is on. So the easiest route to
// each character is found once, for each state that caps lock may begin and end in, and a line is
// the easiest chain of those. A sequence is chained from the routes to its symbols in the same way.
part proofs/planner

import ./accents { Sequence }
import ./keys { Keystroke, Level, Position }
import ./layout { Layout }
import ./learned { Learned }
import ./lesson_rules {
  can_teach, is_allowed, is_easiest, is_learned, type_directly, presses, presses_in,
  type_each_directly, struck_under_caps, uses_only,
}
import ./proofs/costs { added }
import ./symbols { Symbol }
import ./typing_rules { leaves_caps_on, symbols_given }

// A symbol is given by a key. A character is typed by an ordinary key or a whole sequence.
type Goal = symbol(Symbol) | character(Char)

// Whether caps lock is on before some keystrokes, and after them.
data Caps { before: Bool, after: Bool }

const off_at_both_ends = Caps { before: false, after: false }

const every_caps = [
  Caps { before: false, after: false },
  Caps { before: false, after: true },
  Caps { before: true, after: false },
  Caps { before: true, after: true },
]

// The presses and then, to settle ties, the keys that are struck while caps lock is on.
type Cost = (Int, Int)

data Route { cost: Cost, keystrokes: List<Keystroke> }

// The easiest route that has been found so far to each goal.
type Routes {
  easiest: Map<(Goal, Caps), Route>,
  layout: ProofOnly<Layout>,
  learned: ProofOnly<Learned>,
}
  claim every wanted, route in @easiest { works(@layout, @learned, route, wanted.1, wanted.0) }

pub type Planner { routes: Routes }
  claim every char: Char { @routes.is_settled(:character(char)) }

pub spec fn Planner.layout(self) -> Layout { @routes.layout }
pub spec fn Planner.learned(self) -> Learned { @routes.learned }
pub spec fn Planner.can_teach(self, char: Char) -> Bool { can_teach(@layout(), @learned(), char) }

pub fn Planner.new(layout: Layout, learned: Learned) -> Planner {
  claim identical(result.layout(), layout) and identical(result.learned(), learned)

  var routes = Routes { easiest: Map(), layout: proof_only(layout), learned: proof_only(learned) }
  for position in 0..keys.position_count {
    invariant routes.has_tried_keys(position)

    routes.try_key(layout, learned, position)
  }

  for at, sequence in layout.tables.sequences {
    invariant routes.has_tried_keys(keys.position_count)
    invariant every tried in layout.tables.sequences[..at] {
      every caps: Caps {
        routes.has_tried(:character(tried.char), tried.symbols, caps)
      }
    }

    routes.try_sequence(sequence)
  }

  prove every char: Char {
    every caps: Caps { routes.has_tried(:character(char), [Symbol { char }], caps) }
  } by {
    keys_are_enough(routes, Symbol { char }, caps)
  }

  Planner { routes }
}

pub fn Planner.can_type(self, char: Char) -> Bool {
  claim result == @can_teach(char)

  proof what_can_be_taught(@routes, char)
  @routes.easiest.has((:character(char), off_at_both_ends))
}

// Returns none if one of the characters can't be typed.
pub fn Planner.keystrokes_for(self, line: [Char]) -> List<Keystroke>? {
  claim if result is some(run) { is_easiest(@layout(), @learned(), run, line) }
  claim if (every char in line { @can_teach(char) }) { result is not none }

  prove every char in line {
    @can_teach(char) == @routes.easiest.has((:character(char), off_at_both_ends))
  } by {
    what_can_be_taught(@routes, char)
  }

  goals = line.map(char => Goal.character(char))
  route = try @routes.chain(goals, off_at_both_ends)
  proof what_is_allowed(@layout(), @learned(), route.keystrokes, line)
  prove every other: List<Keystroke> {
    if is_allowed(@layout(), @learned(), other, line) {
      route.cost <= (presses(other), struck_under_caps(other))
    }
  } by {
    what_is_allowed(@layout(), @learned(), other, line)
  }

  route.keystrokes
}

fn Routes.try_key(edit self, layout: Layout, learned: Learned, position: Position) {
  proved require identical(@layout, layout) and identical(@learned, learned)
  claim @improves_on(old self)
  claim every strike: Strike {
    every caps: Caps {
      if strike.position == position { @has_tried_strike(strike, caps) }
    }
  }

  for done, level in Level.all {
    invariant @improves_on(old self)
    invariant every strike: Strike {
      every caps: Caps {
        if strike.position == position and Int(strike.level) < done {
          @has_tried_strike(strike, caps)
        }
      }
    }

    @try_strike(layout, learned, position, level, false)
    @try_strike(layout, learned, position, level, true)
  }
}

fn Routes.try_strike(
  edit self,
  layout: Layout,
  learned: Learned,
  position: Position,
  level: Level,
  is_caps_on: Bool,
) {
  proved require identical(@layout, layout) and identical(@learned, learned)
  claim @improves_on(old self)
  claim every caps: Caps {
    @has_tried_strike(Strike { position, level, is_caps_on }, caps)
  }

  symbol = layout.symbol_at(position, level, is_caps_on) else return
  for done, caps in every_caps {
    invariant @improves_on(old self)
    invariant every tried in every_caps[..done] {
      @has_tried_strike(Strike { position, level, is_caps_on }, tried)
    }

    route = by_key(:key(position, level), is_caps_on, caps)
    proof what_a_strike_does(layout, learned, Strike { position, level, is_caps_on }, caps)
    prove route.keystrokes == Strike { position, level, is_caps_on }.run(caps)
    if not route.keystrokes.all(keystroke => learned.allows(keystroke)) { continue }
    @keep_easier(:symbol(symbol), caps, route)
    if not symbol.is_dead { @keep_easier(:character(symbol.char), caps, route) }
  }
}

fn Routes.try_sequence(edit self, sequence: Sequence) {
  proved require @layout.tables.sequences.has(sequence), @has_tried_keys(keys.position_count)
  claim @improves_on(old self)
  claim every caps: Caps {
    @has_tried(:character(sequence.char), sequence.symbols, caps)
  }

  goals = sequence.symbols.map(symbol => Goal.symbol(symbol))
  prove goals == symbol_goals(sequence.symbols)
  prove every run: List<Keystroke> {
    every caps: Caps {
      reaches_each(@layout, @learned, run, caps, goals)
        == (fits(@layout, @learned, run, caps)
          and trace_of(@layout, caps.before, run).given == sequence.symbols)
    }
  } by {
    what_meets_symbols(
      trace_of(@layout, caps.before, run).given,
      sequence.symbols,
      @layout.tables.sequences,
    )
  }

  for done, caps in every_caps {
    invariant @improves_on(old self)
    invariant every tried in every_caps[..done] {
      @has_tried(:character(sequence.char), sequence.symbols, tried)
    }

    prove every symbol in sequence.symbols { @is_settled(:symbol(symbol)) } by {
      symbols_are_settled(self, symbol)
    }

    prove every goal in goals { @is_settled(goal) }
    route = @chain(goals, caps) else continue
    @keep_easier(:character(sequence.char), caps, route)
  }
}

// Strikes one key with caps lock on or off, and presses caps lock around it as `caps` needs.
fn by_key(key: Keystroke, is_caps_on: Bool, caps: Caps) -> Route {
  var keystrokes = List<Keystroke>()
  if caps.before != is_caps_on { keystrokes.push(:caps_lock) }
  keystrokes.push(key)
  if caps.after != is_caps_on { keystrokes.push(:caps_lock) }
  Route {
    cost: (keystrokes.size + key.modifier_count(), if is_caps_on { 1 } else { 0 }),
    keystrokes,
  }
}

fn Routes.keep_easier(edit self, goal: Goal, caps: Caps, take route: Route) {
  proved require works(@layout, @learned, route, caps, goal)
  claim @improves_on(old self) and @is_within(goal, caps, (old route).cost)

  if @easiest.get((goal, caps)) is some(known)
      and not is_easier(route.cost, route.keystrokes, known.cost, known.keystrokes) {
    return
  }

  @easiest[(goal, caps)] = route
}

// At the same cost, the first keystroke that differs decides. If one run only adds a press of caps
// lock to the other, the shorter wins, since what follows it is still free to begin with that
// press.
fn is_easier(cost: Cost, run: [Keystroke], other_cost: Cost, other: [Keystroke]) -> Bool {
  claim if result { cost <= other_cost } else { other_cost <= cost }

  if cost != other_cost { return cost < other_cost }
  for at, keystroke in other {
    own = run.get(at) else return true
    if own != keystroke { return rank(own) < rank(keystroke) }
  }

  false
}

fn rank(keystroke: Keystroke) -> (Int, Int) {
  match keystroke {
    :key(position, level) => (Int(level), position)
    :caps_lock => (keys.level_count, 0)
  }
}

// The least cost of all the goals that are left, and how the first of them should leave caps lock.
data Choice { cost: Cost, leaves_caps_on: Bool }

// The choice at some point, if caps lock is off there and if it's on. It's none at a dead end.
data Choices { caps_off: Choice?, caps_on: Choice? }

fn Choices.starting(self, is_caps_on: Bool) -> Choice? {
  if is_caps_on { @caps_on } else { @caps_off }
}

// Returns the easiest route that reaches each of the goals in turn.
fn Routes.chain(self, goals: [Goal], caps: Caps) -> Route? {
  claim if result is some(route) {
    reaches_each(@layout, @learned, route.keystrokes, caps, goals)
      and route.cost == trace_of(@layout, caps.before, route.keystrokes).cost()
  }

  claim every run: List<Keystroke> {
    if (not goals.is_empty() or caps.before == caps.after)
        and (every goal in goals { @is_settled(goal) })
        and reaches_each(@layout, @learned, run, caps, goals) {
      result is some(route) and route.cost <= trace_of(@layout, caps.before, run).cost()
    }
  }

  claim if caps == off_at_both_ends and (every goal in goals { @easiest.has((goal, caps)) }) {
    result is not none
  }

  plan = @look_ahead(goals, caps.after)
  prove every run: List<Keystroke> {
    if not goals.is_empty()
        and (every goal in goals { @is_settled(goal) })
        and reaches_each(@layout, @learned, run, caps, goals) {
      is_no_worse(plan[0].starting(caps.before), trace_of(@layout, caps.before, run).cost())
    }
  } by {
    no_run_beats_the_plan(self, plan, goals, caps, run, goals.size)
  }

  start = try plan[0].starting(caps.before)
  var keystrokes = List<Keystroke>(), is_caps_on = caps.before
  for at, goal in goals {
    invariant reaches_each(
      @layout,
      @learned,
      keystrokes,
      Caps { before: caps.before, after: is_caps_on },
      goals[..at],
    )
    invariant plan[at].starting(is_caps_on) is some(rest)
      and added(trace_of(@layout, caps.before, keystrokes).cost(), rest.cost) == start.cost

    choice = plan[at].starting(is_caps_on) else panic("a plan led to a dead end")
    step = Caps { before: is_caps_on, after: choice.leaves_caps_on }
    proof {
      prove @is_right_choice(choice, goal, is_caps_on, plan[at + 1])
      more = @easiest[(goal, step)].keystrokes
      prove works(@layout, @learned, @easiest[(goal, step)], step, goal)
      traces_join(@layout, caps.before, keystrokes, more)
      one_goal_more(
        trace_of(@layout, caps.before, keystrokes).given,
        goals[..at],
        trace_of(@layout, is_caps_on, more).given,
        goal,
        @layout.tables.sequences,
      )
      prove goals[..at + 1] == goals[..at] + [goal]
    }

    keystrokes.extend(@easiest[(goal, step)].keystrokes)
    is_caps_on = choice.leaves_caps_on
  }

  Route { cost: start.cost, keystrokes }
}

// Returns the choices before each goal, and after the last.
//
// This is apart from the `look_ahead` of ways.stet, which counts keystrokes and settles ties by
// modifiers. A lesson counts presses, and settles ties by the keys struck under caps lock and then
// by `rank`. It also has to keep to the keys that have been learned, and to plan routes that begin
// or end with caps lock on.
fn Routes.look_ahead(self, goals: [Goal], ends_with_caps_on: Bool) -> List<Choices> {
  spec is_simple = not ends_with_caps_on
    and every goal in goals { @easiest.has((goal, off_at_both_ends)) }
  claim @is_plan(result, goals, ends_with_caps_on, 0)
  claim if is_simple { result[0].caps_off is not none }

  done = Choice { cost: (0, 0), leaves_caps_on: ends_with_caps_on }
  end = if ends_with_caps_on {
    Choices { caps_off: none, caps_on: done }
  } else {
    Choices { caps_off: done, caps_on: none }
  }

  var plan = List.filled(goals.size + 1, end)
  for at in reverse 0..goals.size {
    // The plan is finished from here to its end.
    invariant @is_plan(plan, goals, ends_with_caps_on, at)
    invariant if is_simple { plan[at].caps_off is not none }

    plan[at] = Choices {
      caps_off: @choose(goals[at], false, plan[at + 1]),
      caps_on: @choose(goals[at], true, plan[at + 1]),
    }
  }

  plan
}

// Chooses between reaching a goal with caps lock left off, and with it left on.
fn Routes.choose(self, goal: Goal, is_caps_on: Bool, next: Choices) -> Choice? {
  claim @is_right_choice(result, goal, is_caps_on, next)

  var chosen: Choice? = none, chosen_keystrokes: [Keystroke] = []
  for after in [false, true] {
    rest = next.starting(after) else continue
    route = @easiest.get((goal, Caps { before: is_caps_on, after })) else continue
    cost = (route.cost.0 + rest.cost.0, route.cost.1 + rest.cost.1)
    if chosen is some(known)
        and not is_easier(cost, route.keystrokes, known.cost, chosen_keystrokes) {
      continue
    }

    chosen = Choice { cost, leaves_caps_on: after }
    chosen_keystrokes = route.keystrokes
  }

  chosen
}
