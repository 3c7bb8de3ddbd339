// Which keystrokes a lesson may use for a line, for claims to refer to. None of this is in the
// built program.
import ./accents { Sequence }
import ./keys { Keystroke }
import ./layout { Layout }
import ./learned { Learned }
import ./symbols { Symbol }
import ./typing_rules { Page, leaves_caps_on, page_of, symbols_given }

// The run presses only what has been learned, types the line by the rules, and leaves caps lock
// off.
pub spec fn is_allowed(layout: Layout, learned: Learned, run: [Keystroke], line: [Char]) -> Bool {
  uses_only(learned, run)
    and type_each_directly(symbols_given(layout, run), line, layout.tables.sequences)
    and not leaves_caps_on(run)
}

pub spec fn can_teach(layout: Layout, learned: Learned, char: Char) -> Bool {
  any run: List<Keystroke> { is_allowed(layout, learned, run, [char]) }
}

// No run that's allowed has fewer presses, or as many with fewer keys struck under caps lock.
pub spec fn is_easiest(layout: Layout, learned: Learned, run: [Keystroke], line: [Char]) -> Bool {
  is_allowed(layout, learned, run, line) and every other: List<Keystroke> {
    if is_allowed(layout, learned, other, line) {
      (presses(run), struck_under_caps(run)) <= (presses(other), struck_under_caps(other))
    }
  }
}

pub spec fn uses_only(learned: Learned, run: [Keystroke]) -> Bool {
  every keystroke in run { is_learned(learned, keystroke) }
}

pub spec fn is_learned(learned: Learned, keystroke: Keystroke) -> Bool {
  :key(position, level) = keystroke else return learned.has_caps_lock
  learned.positions[position]
    and (if level is :shift | :shift_altgr { learned.has_shift })
    and (if level is :altgr | :shift_altgr { learned.has_altgr })
}

// The symbols can be cut into pieces that type each character directly, with none left over.
pub spec fn type_each_directly(symbols: [Symbol], line: [Char], sequences: [Sequence]) -> Bool {
  decreases line.size

  char = line.last() else return symbols.is_empty()
  any cut in 0..=symbols.size {
    type_each_directly(symbols[..cut], line[..line.size - 1], sequences)
      and type_directly(symbols[cut..], char, sequences)
  }
}

// One ordinary symbol or one whole sequence, and never an accent that fits nothing.
pub spec fn type_directly(symbols: [Symbol], char: Char, sequences: [Sequence]) -> Bool {
  symbols == [Symbol { char }]
    or any sequence in sequences { sequence.symbols == symbols and sequence.char == char }
}

pub spec fn presses(run: [Keystroke]) -> Int { run.sum(keystroke => presses_in(keystroke)) }

pub spec fn presses_in(keystroke: Keystroke) -> Int {
  match keystroke {
    :caps_lock | :key(_, :plain) => 1
    :key(_, :shift) | :key(_, :altgr) => 2
    :key(_, :shift_altgr) => 3
  }
}

pub spec fn struck_under_caps(run: [Keystroke]) -> Int {
  last = run.last() else return 0
  earlier = run[..run.size - 1]
  struck_under_caps(earlier) + if last is :key(_, _) and leaves_caps_on(earlier) { 1 } else { 0 }
}

// A run that's allowed types just its line, and leaves no accent waiting.
pub proof fn runs_type_their_line(
  layout: Layout,
  learned: Learned,
  run: [Keystroke],
  line: [Char],
) {
  spec given = symbols_given(layout, run)
  claim if is_allowed(layout, learned, run, line) {
    page_of(given, layout.tables.sequences) == Page { typed: line }
  }

  if is_allowed(layout, learned, run, line) {
    prove given.size <= run.size
    symbols_type_their_line(given, line, layout.tables.sequences)
  }
}

proof fn symbols_type_their_line(symbols: [Symbol], line: [Char], sequences: [Sequence]) {
  require accents.is_unambiguous(sequences), type_each_directly(symbols, line, sequences)
  decreases line.size
  claim page_of(symbols, sequences) == Page { typed: line }

  if line.last() is some(char) {
    earlier = line[..line.size - 1]
    prove every cut in 0..=symbols.size {
      if type_each_directly(symbols[..cut], earlier, sequences)
          and type_directly(symbols[cut..], char, sequences) {
        page_of(symbols, sequences) == Page { typed: line }
      }
    } by {
      symbols_type_their_line(symbols[..cut], earlier, sequences)
      typing_rules.what_types_one_character(symbols[cut..], char, sequences)
      typing_rules.pages_join(symbols[..cut], symbols[cut..], sequences)
    }
  }
}
