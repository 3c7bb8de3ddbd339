// What keystrokes ought to type, for claims to refer to. None of this is in the built program.
//
// Here and in the other modules, a list of keystrokes is a run, and a line is always text.
import ./accents { Sequence }
import ./keys { Keystroke }
import ./layout { Layout }
import ./symbols { Symbol }

// What has been typed, and what's waiting.
pub spec data Page { typed: List<Char> = [], waiting: List<Symbol> = [] }

// The rule for one symbol. An accent waits for just as long as a sequence may follow. If none can,
// it's typed as it looks, and then the symbol acts as usual.
pub spec fn Page.after(self, symbol: Symbol, sequences: [Sequence]) -> Page {
  pressed = @waiting + [symbol]
  if sequences.first_where(sequence => sequence.symbols == pressed) is some(complete) {
    Page { typed: @typed + [complete.char] }
  } else if is_begun(pressed, sequences) {
    Page { typed: @typed, waiting: pressed }
  } else if symbol.is_dead {
    Page { typed: @typed + chars_of(@waiting), waiting: [symbol] }
  } else {
    Page { typed: @typed + chars_of(pressed) }
  }
}

// More symbols could make these into a sequence.
pub spec fn is_begun(pressed: [Symbol], sequences: [Sequence]) -> Bool {
  any sequence in sequences {
    pressed.is_prefix_of(sequence.symbols) and sequence.symbols != pressed
  }
}

pub spec fn chars_of(symbols: [Symbol]) -> [Char] { symbols.map(symbol => symbol.char) }

// Caps lock is off when a run begins.
pub spec fn leaves_caps_on(run: [Keystroke]) -> Bool {
  run.count(keystroke => keystroke is :caps_lock) % 2 == 1
}

// What a run's keys give, in order, before any accent is added.
pub spec fn symbols_given(layout: Layout, run: [Keystroke]) -> [Symbol] {
  last = run.last() else return []
  earlier = run[..run.size - 1]
  if last is :key(position, level)
      and layout.symbol_at(position, level, leaves_caps_on(earlier)) is some(symbol) {
    symbols_given(layout, earlier) + [symbol]
  } else {
    symbols_given(layout, earlier)
  }
}

// The page that symbols make, starting from an empty one.
pub spec fn page_of(symbols: [Symbol], sequences: [Sequence]) -> Page {
  last = symbols.last() else return Page {}
  page_of(symbols[..symbols.size - 1], sequences).after(last, sequences)
}

// The symbols can be cut into pieces, one for each character in turn, with none left over. A piece
// is a whole sequence that gives its character, or a symbol that looks like it, even a dead key.
pub spec fn come_out_as(symbols: [Symbol], chars: [Char], sequences: [Sequence]) -> Bool {
  decreases chars.size

  char = chars.last() else return symbols.is_empty()
  last = symbols.last() else return false
  earlier = chars[..chars.size - 1]
  (last.char == char and come_out_as(symbols[..symbols.size - 1], earlier, sequences))
    or any sequence in sequences {
      sequence.char == char
        and ends_in(symbols, sequence.symbols)
        and come_out_as(symbols[..symbols.size - sequence.symbols.size], earlier, sequences)
    }
}

spec fn ends_in(symbols: [Symbol], ending: [Symbol]) -> Bool {
  ending.size <= symbols.size and symbols[symbols.size - ending.size..] == ending
}

// The symbols end with what's waiting, and all those before it come out as what has been typed.
pub spec fn Page.accounts_for(self, symbols: [Symbol], sequences: [Sequence]) -> Bool {
  ends_in(symbols, @waiting)
    and come_out_as(symbols[..symbols.size - @waiting.size], @typed, sequences)
}

pub proof fn nothing_is_lost(symbols: [Symbol], sequences: [Sequence]) {
  claim page_of(symbols, sequences).accounts_for(symbols, sequences)

  if symbols.last() is some(last) {
    earlier = symbols[..symbols.size - 1]
    nothing_is_lost(earlier, sequences)
    page = page_of(earlier, sequences)
    done = earlier[..earlier.size - page.waiting.size]
    pressed = page.waiting + [last]
    prove earlier == done + page.waiting
    typed_as_they_look(done, page.typed, page.waiting, sequences)
    typed_as_they_look(done, page.typed, pressed, sequences)
  }
}

proof fn typed_as_they_look(done: [Symbol], typed: [Char], more: [Symbol], sequences: [Sequence]) {
  require come_out_as(done, typed, sequences)
  claim come_out_as(done + more, typed + chars_of(more), sequences)

  if not more.is_empty() {
    typed_as_they_look(done, typed, more[..more.size - 1], sequences)
  }
}

// Whatever waits is a dead key, alone or with the part of a sequence that has followed it.
pub spec fn may_wait(waiting: [Symbol], sequences: [Sequence]) -> Bool {
  first = waiting.first() else return true
  first.is_dead and (waiting.size == 1 or is_begun(waiting, sequences))
}

pub proof fn only_accents_wait(symbols: [Symbol], sequences: [Sequence]) {
  claim may_wait(page_of(symbols, sequences).waiting, sequences)
}

pub proof fn letters_type_themselves(symbols: [Symbol], sequences: [Sequence]) {
  claim if (every symbol in symbols { not symbol.is_dead }) {
    page_of(symbols, sequences) == Page { typed: chars_of(symbols) }
  }
}

// One character is typed by its own ordinary symbol or by a whole sequence, and by nothing else.
pub proof fn what_types_one_character(symbols: [Symbol], char: Char, sequences: [Sequence]) {
  require accents.is_unambiguous(sequences)
  claim (page_of(symbols, sequences) == Page { typed: [char] })
    == (symbols == [Symbol { char }]
      or any sequence in sequences { sequence.symbols == symbols and sequence.char == char })

  if not symbols.is_empty() {
    earlier = symbols[..symbols.size - 1]
    all_waits_until_something_is_typed(earlier, sequences)
    if sequences.find_where(sequence => sequence.symbols == symbols) is some(at) {
      a_beginning_waits(sequences, at, earlier.size)
    }
  }
}

proof fn all_waits_until_something_is_typed(symbols: [Symbol], sequences: [Sequence]) {
  spec page = page_of(symbols, sequences)
  claim if page.typed.is_empty() { page.waiting == symbols }
}

proof fn a_beginning_waits(sequences: [Sequence], at: Size, count: Size) {
  require accents.is_unambiguous(sequences), at < sequences.size, count < sequences[at].symbols.size

  spec beginning = sequences[at].symbols[..count]
  claim page_of(beginning, sequences) == Page { waiting: beginning }

  if count > 0 { a_beginning_waits(sequences, at, count - 1) }
}

pub proof fn symbols_join(layout: Layout, run: [Keystroke], more: [Keystroke]) {
  require not leaves_caps_on(run)
  claim symbols_given(layout, run + more)
    == symbols_given(layout, run) + symbols_given(layout, more)

  if not more.is_empty() { symbols_join(layout, run, more[..more.size - 1]) }
}

pub proof fn pages_join(symbols: [Symbol], more: [Symbol], sequences: [Sequence]) {
  spec first = page_of(symbols, sequences)
  spec second = page_of(more, sequences)

  require first.waiting.is_empty()

  claim page_of(symbols + more, sequences) == Page { ..second, typed: first.typed + second.typed }

  if not more.is_empty() { pages_join(symbols, more[..more.size - 1], sequences) }
}
