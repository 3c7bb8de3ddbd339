// Why the route that's planned types its line, and why no run is easier.
part of planner

// What a run of keystrokes comes to, if caps lock may be on as it begins.
spec data Trace { given: List<Symbol>, is_caps_on: Bool, presses: Int, under_caps: Int }

spec fn trace_of(layout: Layout, before: Bool, run: [Keystroke]) -> Trace {
  claim result.presses >= 0 and result.under_caps >= 0

  last = run.last() else return Trace { given: [], is_caps_on: before, presses: 0, under_caps: 0 }
  trace_of(layout, before, run[..run.size - 1]).then(layout, last)
}

spec fn Trace.then(self, layout: Layout, keystroke: Keystroke) -> Trace {
  match keystroke {
    :caps_lock => Trace { ..self, is_caps_on: not @is_caps_on, presses: @presses + 1 }
    :key(position, level) => Trace {
      given: if layout.symbol_at(position, level, @is_caps_on) is some(symbol) {
        @given + [symbol]
      } else {
        @given
      },
      is_caps_on: @is_caps_on,
      presses: @presses + presses_in(keystroke),
      under_caps: @under_caps + if @is_caps_on { 1 } else { 0 },
    }
  }
}

spec fn Trace.cost(self) -> (Int, Int) { (@presses, @under_caps) }

proof fn from_caps_off(layout: Layout, run: [Keystroke]) {
  spec trace = trace_of(layout, false, run)
  claim trace.given == symbols_given(layout, run) and trace.is_caps_on == leaves_caps_on(run)
  claim trace.presses == presses(run) and trace.under_caps == struck_under_caps(run)

  if run.last() is some(last) { from_caps_off(layout, run[..run.size - 1]) }
}

proof fn traces_join(layout: Layout, before: Bool, run: [Keystroke], more: [Keystroke]) {
  spec first = trace_of(layout, before, run)
  spec second = trace_of(layout, first.is_caps_on, more)
  spec whole = trace_of(layout, before, run + more)
  claim whole.given == first.given + second.given and whole.is_caps_on == second.is_caps_on
  claim whole.cost() == added(first.cost(), second.cost())

  if not more.is_empty() { traces_join(layout, before, run, more[..more.size - 1]) }
}

// The fewest of a run's keystrokes that give `count` of its symbols.
spec fn needed_for(layout: Layout, before: Bool, run: [Keystroke], count: Int) -> Int {
  claim 0 <= result <= run.size

  if run.is_empty() { return 0 }
  earlier = run[..run.size - 1]
  if trace_of(layout, before, earlier).given.size < count { return run.size }
  needed_for(layout, before, earlier, count)
}

proof fn runs_split(layout: Layout, before: Bool, run: [Keystroke], count: Int) {
  require 0 <= count <= trace_of(layout, before, run).given.size

  spec needed = needed_for(layout, before, run, count)
  claim trace_of(layout, before, run[..needed]).given.size == count
  claim if count == 0 { needed == 0 }

  if not run.is_empty() {
    earlier = run[..run.size - 1]
    if count <= trace_of(layout, before, earlier).given.size {
      runs_split(layout, before, earlier, count)
    }
  }
}

spec fn meets(symbols: [Symbol], goal: Goal, sequences: [Sequence]) -> Bool {
  match goal {
    :symbol(symbol) => symbols == [symbol]
    :character(char) => type_directly(symbols, char, sequences)
  }
}

spec fn meet_each(symbols: [Symbol], goals: [Goal], sequences: [Sequence]) -> Bool {
  decreases goals.size

  goal = goals.last() else return symbols.is_empty()
  any cut in 0..=symbols.size {
    meet_each(symbols[..cut], goals[..goals.size - 1], sequences)
      and meets(symbols[cut..], goal, sequences)
  }
}

proof fn one_goal_more(
  symbols: [Symbol],
  goals: [Goal],
  more: [Symbol],
  goal: Goal,
  sequences: [Sequence],
) {
  require meet_each(symbols, goals, sequences), meets(more, goal, sequences)
  claim meet_each(symbols + more, goals + [goal], sequences)

  prove (symbols + more)[..symbols.size] == symbols and (symbols + more)[symbols.size..] == more
}

spec fn symbol_goals(symbols: [Symbol]) -> [Goal] { symbols.map(symbol => Goal.symbol(symbol)) }
spec fn character_goals(line: [Char]) -> [Goal] { line.map(char => Goal.character(char)) }

proof fn what_meets_symbols(given: [Symbol], wanted: [Symbol], sequences: [Sequence]) {
  decreases wanted.size
  claim meet_each(given, symbol_goals(wanted), sequences) == (given == wanted)

  if wanted.last() is some(last) {
    earlier = wanted[..wanted.size - 1]
    prove every cut in 0..=given.size {
      meet_each(given[..cut], symbol_goals(earlier), sequences) == (given[..cut] == earlier)
    } by {
      what_meets_symbols(given[..cut], earlier, sequences)
    }

    if given == wanted {
      prove given[..earlier.size] == earlier and given[earlier.size..] == [last]
    }
  }
}

proof fn what_meets_characters(given: [Symbol], line: [Char], sequences: [Sequence]) {
  decreases line.size
  claim meet_each(given, character_goals(line), sequences)
    == type_each_directly(given, line, sequences)

  if not line.is_empty() {
    earlier = line[..line.size - 1]
    prove every cut in 0..=given.size {
      meet_each(given[..cut], character_goals(earlier), sequences)
        == type_each_directly(given[..cut], earlier, sequences)
    } by {
      what_meets_characters(given[..cut], earlier, sequences)
    }
  }
}

// The run uses only what has been learned, and takes caps lock from the one state to the other.
spec fn fits(layout: Layout, learned: Learned, run: [Keystroke], caps: Caps) -> Bool {
  uses_only(learned, run) and trace_of(layout, caps.before, run).is_caps_on == caps.after
}

spec fn reaches(
  layout: Layout,
  learned: Learned,
  run: [Keystroke],
  caps: Caps,
  goal: Goal,
) -> Bool {
  fits(layout, learned, run, caps)
    and meets(trace_of(layout, caps.before, run).given, goal, layout.tables.sequences)
}

spec fn reaches_each(
  layout: Layout,
  learned: Learned,
  run: [Keystroke],
  caps: Caps,
  goals: [Goal],
) -> Bool {
  fits(layout, learned, run, caps)
    and meet_each(trace_of(layout, caps.before, run).given, goals, layout.tables.sequences)
}

spec fn works(layout: Layout, learned: Learned, route: Route, caps: Caps, goal: Goal) -> Bool {
  reaches(layout, learned, route.keystrokes, caps, goal)
    and route.cost == trace_of(layout, caps.before, route.keystrokes).cost()
}

spec fn Routes.is_within(self, goal: Goal, caps: Caps, cost: (Int, Int)) -> Bool {
  @easiest.get((goal, caps)) is some(route) and route.cost <= cost
}

// Each route that was known is still there, or one that costs no more.
spec fn Routes.improves_on(self, earlier: Routes) -> Bool {
  identical(@layout, earlier.layout)
    and identical(@learned, earlier.learned)
    and every wanted, route in earlier.easiest { @is_within(wanted.0, wanted.1, route.cost) }
}

// The routes to this goal cost no more than any run that reaches it.
spec fn Routes.is_settled(self, goal: Goal) -> Bool {
  every caps: Caps {
    every run: List<Keystroke> {
      if reaches(@layout, @learned, run, caps, goal) {
        @is_within(goal, caps, trace_of(@layout, caps.before, run).cost())
      }
    }
  }
}

// The routes to this goal cost no more than any run that gives these symbols.
spec fn Routes.has_tried(self, goal: Goal, symbols: [Symbol], caps: Caps) -> Bool {
  every run: List<Keystroke> {
    if fits(@layout, @learned, run, caps) and trace_of(@layout, caps.before, run).given == symbols {
      @is_within(goal, caps, trace_of(@layout, caps.before, run).cost())
    }
  }
}

// One key at one level, with caps lock on or off.
spec data Strike { position: Position, level: Level, is_caps_on: Bool }

spec fn Strike.cost(self, caps: Caps) -> (Int, Int) {
  (
    presses_in(:key(@position, @level))
      + (if caps.before != @is_caps_on { 1 } else { 0 })
      + (if caps.after != @is_caps_on { 1 } else { 0 }),
    if @is_caps_on { 1 } else { 0 },
  )
}

spec fn Strike.is_possible(self, learned: Learned, caps: Caps) -> Bool {
  is_learned(learned, :key(@position, @level))
    and (learned.has_caps_lock or (caps.before == @is_caps_on and caps.after == @is_caps_on))
}

spec fn Routes.has_tried_strike(self, strike: Strike, caps: Caps) -> Bool {
  symbol = @layout.symbol_at(strike.position, strike.level, strike.is_caps_on) else return true
  if strike.is_possible(@learned, caps) {
    @is_within(:symbol(symbol), caps, strike.cost(caps))
      and (symbol.is_dead or @is_within(:character(symbol.char), caps, strike.cost(caps)))
  }
}

spec fn Routes.has_tried_keys(self, count: Int) -> Bool {
  every strike: Strike {
    every caps: Caps {
      if strike.position < count { @has_tried_strike(strike, caps) }
    }
  }
}

// The last of a run's keys that gives a symbol.
spec fn last_strike(layout: Layout, before: Bool, run: [Keystroke]) -> Strike? {
  last = try run.last()
  earlier = run[..run.size - 1]
  is_caps_on = trace_of(layout, before, earlier).is_caps_on
  if last is :key(position, level) and layout.symbol_at(position, level, is_caps_on) is not none {
    Strike { position, level, is_caps_on }
  } else {
    last_strike(layout, before, earlier)
  }
}

// A run that gives a symbol has to strike a key for it, with caps lock as that key needs.
proof fn a_symbol_needs_a_key(layout: Layout, learned: Learned, before: Bool, run: [Keystroke]) {
  require uses_only(learned, run)

  spec trace = trace_of(layout, before, run)
  spec caps = Caps { before, after: trace.is_caps_on }
  claim if trace.is_caps_on != before { learned.has_caps_lock and trace.presses >= 1 }
  claim if trace.given.last() is some(symbol) {
    last_strike(layout, before, run) is some(strike)
      and layout.symbol_at(strike.position, strike.level, strike.is_caps_on) == symbol
      and strike.is_possible(learned, caps)
      and strike.cost(caps).0 <= trace.presses
      and strike.cost(caps).1 <= trace.under_caps
  }

  if not run.is_empty() {
    a_symbol_needs_a_key(layout, learned, before, run[..run.size - 1])
  }
}

proof fn keys_are_enough(routes: Routes, symbol: Symbol, caps: Caps) {
  require routes.has_tried_keys(keys.position_count)
  claim routes.has_tried(:symbol(symbol), [symbol], caps)
  claim if not symbol.is_dead { routes.has_tried(:character(symbol.char), [symbol], caps) }

  prove every run: List<Keystroke> {
    if fits(routes.layout, routes.learned, run, caps)
        and trace_of(routes.layout, caps.before, run).given == [symbol] {
      routes.is_within(:symbol(symbol), caps, trace_of(routes.layout, caps.before, run).cost())
        and (symbol.is_dead
          or routes.is_within(
            :character(symbol.char),
            caps,
            trace_of(routes.layout, caps.before, run).cost(),
          ))
    }
  } by {
    a_symbol_needs_a_key(routes.layout, routes.learned, caps.before, run)
  }
}

// The cost of a goal's route and all that follows it, if there is such a route.
spec fn Routes.total(self, goal: Goal, caps: Caps, next: Choices) -> (Int, Int)? {
  added((try @easiest.get((goal, caps))).cost, (try next.starting(caps.after)).cost)
}

spec fn is_no_worse(choice: Choice?, cost: (Int, Int)?) -> Bool {
  if cost is some(limit) { choice is some(chosen) and chosen.cost <= limit }
}

spec fn Routes.is_right_choice(
  self,
  choice: Choice?,
  goal: Goal,
  before: Bool,
  next: Choices,
) -> Bool {
  (if choice is some(chosen) {
    @total(goal, Caps { before, after: chosen.leaves_caps_on }, next) is some(cost)
      and cost == chosen.cost
  })
    and is_no_worse(choice, @total(goal, Caps { before, after: false }, next))
    and is_no_worse(choice, @total(goal, Caps { before, after: true }, next))
}

// `plan` has the right choices before each goal from `first` on.
spec fn Routes.is_plan(self, plan: [Choices], goals: [Goal], ends_on: Bool, first: Size) -> Bool {
  plan.size == goals.size + 1
    and (plan[goals.size].starting(ends_on) is some(done) and done.cost == (0, 0))
    and plan[goals.size].starting(not ends_on) is none
    and every at in first..goals.size {
      @is_right_choice(plan[at].caps_off, goals[at], false, plan[at + 1])
        and @is_right_choice(plan[at].caps_on, goals[at], true, plan[at + 1])
    }
}

// However a run reaches the first `count` goals, what it has cost and what the plan has left add up
// to no less than the plan did at the start.
proof fn no_run_beats_the_plan(
  routes: Routes,
  plan: [Choices],
  goals: [Goal],
  caps: Caps,
  run: [Keystroke],
  count: Size,
) {
  spec trace = trace_of(routes.layout, caps.before, run)
  spec sequences = routes.layout.tables.sequences

  require routes.is_plan(plan, goals, caps.after, 0), count <= goals.size
  require every goal in goals { routes.is_settled(goal) }
  require uses_only(routes.learned, run), meet_each(trace.given, goals[..count], sequences)
  require count > 0 or run.is_empty()
  decreases count

  claim if plan[count].starting(trace.is_caps_on) is some(rest) {
    is_no_worse(plan[0].starting(caps.before), added(trace.cost(), rest.cost))
  }

  if count > 0 {
    prove every cut in 0..=trace.given.size {
      if meet_each(trace.given[..cut], goals[..count - 1], sequences)
          and meets(trace.given[cut..], goals[count - 1], sequences)
          and plan[count].starting(trace.is_caps_on) is some(rest) {
        is_no_worse(plan[0].starting(caps.before), added(trace.cost(), rest.cost))
      }
    } by {
      needed = needed_for(routes.layout, caps.before, run, cut)
      runs_split(routes.layout, caps.before, run, cut)
      prove run == run[..needed] + run[needed..]
      traces_join(routes.layout, caps.before, run[..needed], run[needed..])
      first = trace_of(routes.layout, caps.before, run[..needed])
      second = trace_of(routes.layout, first.is_caps_on, run[needed..])
      no_run_beats_the_plan(routes, plan, goals, caps, run[..needed], count - 1)
      step = Caps { before: first.is_caps_on, after: trace.is_caps_on }
      prove reaches(routes.layout, routes.learned, run[needed..], step, goals[count - 1])
      prove routes.is_within(goals[count - 1], step, second.cost())
      prove routes.is_right_choice(
        plan[count - 1].starting(step.before),
        goals[count - 1],
        step.before,
        plan[count],
      )
    }
  }
}

proof fn symbols_are_settled(routes: Routes, symbol: Symbol) {
  require routes.has_tried_keys(keys.position_count)
  claim routes.is_settled(:symbol(symbol))

  prove every caps: Caps { routes.has_tried(:symbol(symbol), [symbol], caps) } by {
    keys_are_enough(routes, symbol, caps)
  }
}

spec fn Strike.run(self, caps: Caps) -> [Keystroke] {
  caps_lock_if(caps.before != @is_caps_on)
    + [Keystroke.key(@position, @level)]
    + caps_lock_if(caps.after != @is_caps_on)
}

spec fn caps_lock_if(is_needed: Bool) -> [Keystroke] {
  if is_needed { [:caps_lock] } else { [] }
}

proof fn what_a_strike_does(layout: Layout, learned: Learned, strike: Strike, caps: Caps) {
  spec trace = trace_of(layout, caps.before, strike.run(caps))
  claim trace.is_caps_on == caps.after and trace.cost() == strike.cost(caps)
  claim if layout.symbol_at(strike.position, strike.level, strike.is_caps_on) is some(symbol) {
    trace.given == [symbol]
  }

  claim uses_only(learned, strike.run(caps)) == strike.is_possible(learned, caps)

  start = caps_lock_if(caps.before != strike.is_caps_on)
  key = [Keystroke.key(strike.position, strike.level)]
  traces_join(layout, caps.before, start, key)
  traces_join(layout, caps.before, start + key, caps_lock_if(caps.after != strike.is_caps_on))
}

proof fn what_is_allowed(layout: Layout, learned: Learned, run: [Keystroke], line: [Char]) {
  claim is_allowed(layout, learned, run, line)
    == reaches_each(layout, learned, run, off_at_both_ends, character_goals(line))
  claim trace_of(layout, false, run).cost() == (presses(run), struck_under_caps(run))

  from_caps_off(layout, run)
  what_meets_characters(symbols_given(layout, run), line, layout.tables.sequences)
}

proof fn what_can_be_taught(routes: Routes, char: Char) {
  require routes.is_settled(:character(char))
  claim can_teach(routes.layout, routes.learned, char)
    == routes.easiest.has((:character(char), off_at_both_ends))

  prove every run: List<Keystroke> {
    is_allowed(routes.layout, routes.learned, run, [char])
      == reaches(routes.layout, routes.learned, run, off_at_both_ends, :character(char))
  } by {
    from_caps_off(routes.layout, run)
    a_line_of_one(symbols_given(routes.layout, run), char, routes.layout.tables.sequences)
  }
}

proof fn a_line_of_one(symbols: [Symbol], char: Char, sequences: [Sequence]) {
  claim type_each_directly(symbols, [char], sequences) == type_directly(symbols, char, sequences)
}
