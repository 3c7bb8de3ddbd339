// Finds a shortest way to type each character that a layout requires.
//
// A way types its character and nothing else, and leaves the keyboard as it found it. An accent
// that fits nothing types two characters or more, so a way is one ordinary symbol or one whole
// sequence, along with the presses of caps lock that those symbols need.
part proofs/ways

import ./keys { Keystroke, Level, Position }
import ./layout { Layout }
import ./proofs/costs { added }
import ./symbols { Symbol }
import ./typing { Typing }
import ./typing_rules {
  Page, leaves_caps_on, page_of, pages_join, symbols_given, symbols_join, what_types_one_character,
}

pub data Way { char: Char, keystrokes: List<Keystroke> }

// The required characters that no keystrokes type.
pub data Untypeable { chars: List<Char> }

// Returns true if the ways are for the required characters, in order, and each one works.
pub fn cover_alphabet(layout: Layout, ways: [Way]) -> Bool {
  claim never panics
  claim result
    == (ways.map(way => way.char) == layout.tables.required
      and every way in ways { types_just(layout, way.keystrokes, way.char) })

  ways.map(way => way.char) == layout.tables.required
    and ways.all(way => typing.replay(layout, way.keystrokes) == Typing { typed: [way.char] })
}

// The run types this character and nothing else, and leaves the keyboard as it found it.
pub spec fn types_just(layout: Layout, run: [Keystroke], char: Char) -> Bool {
  page_of(symbols_given(layout, run), layout.tables.sequences) == Page { typed: [char] }
    and not leaves_caps_on(run)
}

pub spec fn can_type(layout: Layout, char: Char) -> Bool {
  any run: List<Keystroke> { types_just(layout, run, char) }
}

// No other way has fewer keystrokes, or as many with fewer modifiers.
spec fn is_best_way(layout: Layout, way: [Keystroke], char: Char) -> Bool {
  types_just(layout, way, char) and every run: List<Keystroke> {
    if types_just(layout, run, char) { effort_of(way) <= effort_of(run) }
  }
}

pub fn find(layout: Layout) -> List<Way> {
  claim never panics  // So the check below, which replays each way, always passes.
  claim if succeeds { cover_alphabet(layout, result) }
  claim if succeeds {
    every way in result { is_best_way(layout, way.keystrokes, way.char) }
  }

  // A layout is refused only for letters that no keystrokes type, and all of those are named.
  claim succeeds == every char in layout.tables.required { can_type(layout, char) }
  claim if fails missing {
    every char: Char {
      missing.chars.has(char) == (layout.tables.required.has(char) and not can_type(layout, char))
    }
  }

  shortest = shortest_ways(layout)
  missing = layout.tables.required.filter(char => not shortest.has(char))
  if not missing.is_empty() { fail Untypeable { chars: missing } }

  ways = layout.tables.required.map(char => Way { char, keystrokes: shortest[char] })
  if not cover_alphabet(layout, ways) { panic("a way that was found doesn't type its character") }
  ways
}

// Ways can be joined into words: each adds its character, and leaves the keyboard ready for the
// next.
pub proof fn ways_join(layout: Layout, run: [Keystroke], way: [Keystroke], char: Char) {
  spec sequences = layout.tables.sequences
  spec page = page_of(symbols_given(layout, run), sequences)

  require page.waiting.is_empty(), not leaves_caps_on(run), types_just(layout, way, char)

  claim page_of(symbols_given(layout, run + way), sequences) == Page { typed: page.typed + [char] }
  claim not leaves_caps_on(run + way)

  symbols_join(layout, run, way)
  pages_join(symbols_given(layout, run), symbols_given(layout, way), sequences)
}

// Returns a shortest way for every character that the layout can type.
pub fn shortest_ways(layout: Layout) -> Map<Char, List<Keystroke>> {
  claim never panics
  claim every char, way in result { is_best_way(layout, way, char) }
  claim every char: Char {
    if can_type(layout, char) { result.has(char) }
  }

  finder = KeyFinder(layout)
  var shortest = Map<Char, List<Keystroke>>()
  for (symbol, _), _ in finder.keystrokes {
    invariant all_work(shortest, layout)
    invariant every tried, _ in finder.keystrokes {
      if not _rest.has(tried) and not tried.0.is_dead {
        is_no_worse(shortest, layout, tried.0.char, [tried.0])
      }
    }

    if not symbol.is_dead {
      proof what_types_one_character([symbol], symbol.char, layout.tables.sequences)
      keep_shorter(edit shortest, symbol.char, finder.route([symbol]))
    }
  }

  for at, sequence in layout.tables.sequences {
    invariant all_work(shortest, layout)
    invariant every tried, _ in finder.keystrokes {
      if not tried.0.is_dead { is_no_worse(shortest, layout, tried.0.char, [tried.0]) }
    }

    invariant every tried in layout.tables.sequences[..at] {
      is_no_worse(shortest, layout, tried.char, tried.symbols)
    }

    proof what_types_one_character(sequence.symbols, sequence.char, layout.tables.sequences)
    keep_shorter(edit shortest, sequence.char, finder.route(sequence.symbols))
  }

  prove every char: Char {
    every run: List<Keystroke> {
      if types_just(layout, run, char) {
        shortest.get(char) is some(way) and effort_of(way) <= effort_of(run)
      }
    }
  } by {
    what_types_one_character(symbols_given(layout, run), char, layout.tables.sequences)
    what_is_given_has_keys(finder, run)
  }

  shortest
}

fn keep_shorter(
  edit shortest: Map<Char, List<Keystroke>>,
  char: Char,
  take route: List<Keystroke>?,
) {
  found = take route else return
  if shortest.get(char) is some(known) and effort(known) <= effort(found) { return }
  shortest[char] = found
}

// The number of keystrokes and then, to settle ties, of modifiers.
type Effort = (Int, Int)

spec fn effort_of(run: [Keystroke]) -> (Int, Int) {
  (run.size, run.sum(keystroke => modifiers_held(keystroke)))
}

spec fn modifiers_held(keystroke: Keystroke) -> Int {
  match keystroke {
    :caps_lock | :key(_, :plain) => 0
    :key(_, :shift) | :key(_, :altgr) => 1
    :key(_, :shift_altgr) => 2
  }
}

fn effort(keystrokes: [Keystroke]) -> Effort {
  claim result == effort_of(keystrokes)

  (keystrokes.size, keystrokes.sum(keystroke => keystroke.modifier_count()))
}

fn one_more(keystroke: Keystroke, rest: Effort) -> Effort {
  (rest.0 + 1, rest.1 + keystroke.modifier_count())
}

// The keystroke with the fewest modifiers that gives each symbol, with caps lock off and with it
// on.
type KeyFinder { keystrokes: KeyIndex, layout: ProofOnly<Layout> }
  claim are_right(@keystrokes, @layout)
  claim every level: Level {
    cover_level(@keystrokes, @layout, level, keys.position_count)
  }

type KeyIndex = Map<(Symbol, Bool), Keystroke>

fn KeyFinder.new(layout: Layout) -> KeyFinder {
  claim identical(result.layout, layout)

  var keystrokes = KeyIndex()
  for done, level in Level.all {
    invariant are_right(keystrokes, layout)

    // The levels have 0, 1, 1 and 2 modifiers, so the first keystroke that's found is an easiest.
    invariant every _, known in keystrokes { modifiers_held(known) <= (done + 1) / 2 }
    invariant every earlier: Level {
      if Int(earlier) < done {
        cover_level(keystrokes, layout, earlier, keys.position_count)
      }
    }

    for position in 0..keys.position_count {
      invariant are_right(keystrokes, layout)
      invariant every _, known in keystrokes {
        modifiers_held(known) <= modifiers_held(:key(0, level))
      }

      invariant cover_level(keystrokes, layout, level, position)
      invariant every earlier: Level {
        if Int(earlier) < done {
          cover_level(keystrokes, layout, earlier, keys.position_count)
        }
      }

      for is_caps_on in [false, true] {
        symbol = layout.symbol_at(position, level, is_caps_on) else continue
        if not keystrokes.has((symbol, is_caps_on)) {
          keystrokes[(symbol, is_caps_on)] = :key(position, level)
        }
      }
    }
  }

  KeyFinder { keystrokes, layout: proof_only(layout) }
}

// The least effort that finishes a route from some point, if caps lock is off there and if it's on.
data Remaining { caps_off: Effort, caps_on: Effort }

fn Remaining.starting(self, is_caps_on: Bool) -> Effort {
  if is_caps_on { @caps_on } else { @caps_off }
}

// The run's keys give just these symbols, and it leaves caps lock off.
spec fn gives(layout: Layout, run: [Keystroke], symbols: [Symbol]) -> Bool {
  symbols_given(layout, run) == symbols and not leaves_caps_on(run)
}

// Returns the easiest keystrokes that give these symbols, or none if one of them is on no key.
// Pressing caps lock before it's needed may save a shift, so this has to look ahead.
fn KeyFinder.route(self, symbols: [Symbol]) -> List<Keystroke>? {
  claim never panics
  claim if result is some(found) { gives(@layout, found, symbols) }
  claim every run: List<Keystroke> {
    if gives(@layout, run, symbols) { result is some(found) and effort_of(found) <= effort_of(run) }
  }

  prove every run: List<Keystroke> {
    if gives(@layout, run, symbols) { @has_keys_for(symbols) }
  } by {
    what_is_given_has_keys(self, run)
  }

  remaining = try @look_ahead(symbols)
  var route = List<Keystroke>(), is_caps_on = false
  for at, symbol in symbols {
    invariant symbols_given(@layout, route) == symbols[..at] and leaves_caps_on(route) == is_caps_on
    invariant added(effort_of(route), remaining[at].starting(is_caps_on)) == remaining[0].caps_off

    if @effort_by_key(symbol, is_caps_on, remaining[at + 1]) != remaining[at].starting(is_caps_on) {
      proof one_keystroke_more(@layout, route, :caps_lock)
      route.push(:caps_lock)
      is_caps_on = not is_caps_on
    }

    proof one_keystroke_more(@layout, route, @keystrokes[(symbol, is_caps_on)])
    route.push(@keystrokes[(symbol, is_caps_on)])
  }

  proof one_keystroke_more(@layout, route, :caps_lock)
  if is_caps_on { route.push(:caps_lock) }

  prove every run: List<Keystroke> {
    if gives(@layout, run, symbols) { effort_of(route) <= effort_of(run) }
  } by {
    no_run_beats_the_plan(self, symbols, remaining, run)
  }

  route
}

// Returns what remains before each symbol, and after the last.
//
// planner.stet has a `look_ahead` too, but the two choose differently. A way has the fewest
// keystrokes and then modifiers, so it holds shift through a sequence of three capitals. A lesson
// counts each modifier as a press, so it uses caps lock there.
fn KeyFinder.look_ahead(self, symbols: [Symbol]) -> List<Remaining>? {
  claim if result is some(plan) { @is_plan(symbols, plan, 0) } else { not @has_keys_for(symbols) }
  claim if result is some(plan) { is_bounded(plan, 0) }

  var remaining = List.filled(symbols.size + 1, Remaining { caps_off: (0, 0), caps_on: (1, 0) })
  for at in reverse 0..symbols.size {
    invariant @is_plan(symbols, remaining, at)
    invariant is_bounded(remaining, at)

    off = @effort_by_key(symbols[at], false, remaining[at + 1])
    on = @effort_by_key(symbols[at], true, remaining[at + 1])
    remaining[at] = Remaining { caps_off: try easier(off, on), caps_on: try easier(on, off) }
  }

  remaining
}

// Returns the effort of giving a symbol with caps lock as it is, and then finishing the route.
fn KeyFinder.effort_by_key(self, symbol: Symbol, is_caps_on: Bool, after: Remaining) -> Effort? {
  one_more(try @keystrokes.get((symbol, is_caps_on)), after.starting(is_caps_on))
}

// Chooses between leaving caps lock as it is, and pressing it first.
fn easier(as_it_is: Effort?, once_pressed: Effort?) -> Effort? {
  pressing = one_more(:caps_lock, once_pressed else return as_it_is)
  if as_it_is is some(leaving) and leaving <= pressing { leaving } else { pressing }
}
