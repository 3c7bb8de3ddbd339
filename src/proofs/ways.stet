// Why no way is easier than the one that's found.
part of ways

// Each keystroke gives the symbol that it's listed under.
spec fn are_right(index: KeyIndex, layout: Layout) -> Bool {
  every wanted, keystroke in index {
    keystroke is :key(position, level) and layout.symbol_at(position, level, wanted.1) == wanted.0
  }
}

// Whatever the first `count` keys give at this level is listed, with no more modifiers than that.
spec fn cover_level(index: KeyIndex, layout: Layout, level: Level, count: Int) -> Bool {
  every position: Position {
    if position < count {
      covers(index, layout, position, level, false) and covers(index, layout, position, level, true)
    }
  }
}

spec fn covers(
  index: KeyIndex,
  layout: Layout,
  position: Position,
  level: Level,
  is_caps_on: Bool,
) -> Bool {
  symbol = layout.symbol_at(position, level, is_caps_on) else return true
  index.get((symbol, is_caps_on)) is some(known)
    and modifiers_held(known) <= modifiers_held(:key(position, level))
}

spec fn KeyFinder.has_keys_for(self, symbols: [Symbol]) -> Bool {
  every symbol in symbols {
    @keystrokes.has((symbol, false)) or @keystrokes.has((symbol, true))
  }
}

proof fn what_is_given_has_keys(finder: KeyFinder, run: [Keystroke]) {
  claim finder.has_keys_for(symbols_given(finder.layout, run))

  if run.last() is some(last) {
    what_is_given_has_keys(finder, run[..run.size - 1])
    if last is :key(position, level) {
      prove covers(
        finder.keystrokes,
        finder.layout,
        position,
        level,
        leaves_caps_on(run[..run.size - 1]),
      )
    }
  }
}

// `plan` has the least effort that remains before each symbol from `first` on.
spec fn KeyFinder.is_plan(self, symbols: [Symbol], plan: [Remaining], first: Size) -> Bool {
  plan.size == symbols.size + 1
    and plan[symbols.size] == Remaining { caps_off: (0, 0), caps_on: (1, 0) }
    and every at in first..symbols.size {
      @is_least(symbols[at], false, plan[at], plan[at + 1])
        and @is_least(symbols[at], true, plan[at], plan[at + 1])
    }
}

// A symbol takes two keystrokes and two modifiers at most, so no effort overflows.
spec fn is_bounded(plan: [Remaining], first: Size) -> Bool {
  every at in first..plan.size {
    is_within(plan[at].caps_off, 2 * (plan.size - at))
      and is_within(plan[at].caps_on, 2 * (plan.size - at))
  }
}

spec fn is_within(counts: (Int, Int), limit: Int) -> Bool {
  counts.0 <= limit and counts.1 <= limit
}

// What remains `here` is the lesser of two: the symbol's key next, or caps lock and then its key.
spec fn KeyFinder.is_least(
  self,
  symbol: Symbol,
  is_caps_on: Bool,
  here: Remaining,
  next: Remaining,
) -> Bool {
  least = here.starting(is_caps_on)
  by_caps_lock = added((1, 0), here.starting(not is_caps_on))
  as_it_is = @by_key(symbol, is_caps_on, next)
  least <= by_caps_lock
    and (if as_it_is is some(needed) { least <= needed })
    and (as_it_is == least
      or (least == by_caps_lock
        and @by_key(symbol, not is_caps_on, next) == here.starting(not is_caps_on)))
}

spec fn KeyFinder.by_key(self, symbol: Symbol, is_caps_on: Bool, next: Remaining) -> (Int, Int)? {
  keystroke = try @keystrokes.get((symbol, is_caps_on))
  added((1, modifiers_held(keystroke)), next.starting(is_caps_on))
}

proof fn one_keystroke_more(layout: Layout, run: [Keystroke], keystroke: Keystroke) {
  claim effort_of(run + [keystroke]) == added(effort_of(run), (1, modifiers_held(keystroke)))
  claim (leaves_caps_on(run + [keystroke]) != leaves_caps_on(run)) == (keystroke is :caps_lock)
  claim symbols_given(layout, run + [keystroke])
    == if keystroke is :key(position, level)
        and layout.symbol_at(position, level, leaves_caps_on(run)) is some(symbol) {
          symbols_given(layout, run) + [symbol]
        } else {
          symbols_given(layout, run)
        }
}

// No keystroke lowers what remains by more than it costs. So however a run sets about giving the
// symbols, what it has cost and what remains add up to no less than the plan did at the start.
proof fn no_run_beats_the_plan(
  finder: KeyFinder,
  symbols: [Symbol],
  plan: [Remaining],
  run: [Keystroke],
) {
  require finder.is_plan(symbols, plan, 0)

  spec given = symbols_given(finder.layout, run)
  claim if given.is_prefix_of(symbols) {
    plan[0].caps_off <= added(effort_of(run), plan[given.size].starting(leaves_caps_on(run)))
  }

  if run.last() is some(last) {
    earlier = run[..run.size - 1]
    no_run_beats_the_plan(finder, symbols, plan, earlier)
    one_keystroke_more(finder.layout, earlier, last)
    prove run == earlier + [last]
    if last is :key(position, level) {
      prove covers(finder.keystrokes, finder.layout, position, level, leaves_caps_on(earlier))
    }
  }
}

spec fn all_work(ways: Map<Char, List<Keystroke>>, layout: Layout) -> Bool {
  every char, way in ways { types_just(layout, way, char) }
}

// The way that's known for `char` is as easy as any run that gives these symbols.
spec fn is_no_worse(
  ways: Map<Char, List<Keystroke>>,
  layout: Layout,
  char: Char,
  symbols: [Symbol],
) -> Bool {
  every run: List<Keystroke> {
    if gives(layout, run, symbols) {
      ways.get(char) is some(way) and effort_of(way) <= effort_of(run)
    }
  }
}
