// A slow keyboard that's written from README.md, and random layouts to try it on. It reads the
// tables by itself, and calls none of the program's functions.
import random
import ./accents { Sequence }
import ./helpers { sequence, tables_of }
import ./keys { Keystroke, Level }
import ./layout { Tables }
import ./symbols { Symbol }

pub data PlainKeyboard {
  typed: List<Char> = [],
  waiting: List<Symbol> = [],
  is_caps_on: Bool = false,
}

pub fn PlainKeyboard.press(edit self, tables: Tables, keystroke: Keystroke) {
  if keystroke is :caps_lock { @is_caps_on = not @is_caps_on }
  symbol = @symbol_for(tables, keystroke) else return
  pressed = @waiting + [symbol]
  if tables.sequences.first_where(known => known.symbols == pressed) is some(complete) {
    @typed.push(complete.char)
    @waiting = []
  } else if tables.sequences.any(known => known.symbols.starts_with(pressed)) {
    @waiting = pressed
  } else {
    for earlier in @waiting { @typed.push(earlier.char) }
    @waiting = if symbol.is_dead { [symbol] } else { [] }
    if not symbol.is_dead { @typed.push(symbol.char) }
  }
}

// Returns true if the keystroke would leave a waiting accent with no sequence that fits.
pub fn PlainKeyboard.would_misfit(self, tables: Tables, keystroke: Keystroke) -> Bool {
  symbol = @symbol_for(tables, keystroke) else return false
  not @waiting.is_empty()
    and not tables.sequences.any(known => known.symbols.starts_with(@waiting + [symbol]))
}

fn PlainKeyboard.symbol_for(self, tables: Tables, keystroke: Keystroke) -> Symbol? {
  :key(position, level) = keystroke else return none
  carried = try tables.keys[position][Int(level)]
  if @is_caps_on and not carried.is_dead {
    Symbol { char: partner(tables, carried.char) }
  } else {
    carried
  }
}

fn partner(tables: Tables, letter: Char) -> Char {
  for pair in tables.pairs {
    if pair.small == letter { return pair.capital }
    if pair.capital == letter { return pair.small }
  }

  letter
}

// All that a random layout might type, and a letter that none does.
pub const letters = "iİıIa^´uvwxyzq"

// Makes a layout of a few keys, anywhere on the keyboard, from so few symbols that they often meet.
pub fn random_tables(edit rng: random.Rng) -> Tables {
  words = ["dead:^", "dead:´", "i", "İ", "ı", "I", "a", "^"]
  var sequences = List<Sequence>()
  for _ in 0..rng.below(16) {
    rest = List.filled_by(1 + rng.below(4), _ => words[rng.below(words.size)]).join(" ")
    added = sequence("{words[rng.below(2)]} {rest}", letters.char_list()[rng.below(13)])
    add_unless_it_clashes(edit sequences, added)
  }

  pairs = ["", "iI", "iİ", "iİ ıI", "iİ ıI a^"][rng.below(5)]
  var tables = tables_of([], pairs, sequences)
  for _ in 0..1 + rng.below(6) {
    position = rng.below(keys.position_count)
    for level in 0..keys.level_count {
      if rng.below(2) == 0 { continue }
      tables.keys[position][level] = helpers.symbols_of(words[rng.below(words.size)])[0]
    }
  }

  tables
}

pub fn add_unless_it_clashes(edit sequences: List<Sequence>, added: Sequence) {
  clashes = sequences.any(known => {
    known.symbols.starts_with(added.symbols) or added.symbols.starts_with(known.symbols)
  })

  if not clashes { sequences.push(added) }
}

// Returns caps lock, and every level of each key that carries anything.
pub fn keystrokes_on(tables: Tables) -> List<Keystroke> {
  var keystrokes: List<Keystroke> = [:caps_lock]
  for position, levels in tables.keys {
    if levels.all(level => level is none) { continue }
    for level in Level.all { keystrokes.push(:key(position, level)) }
  }

  keystrokes
}

// Returns true if ı or İ is required, and a pair joins a dotted i with a dotless one.
pub fn confuses_dots(tables: Tables) -> Bool {
  (tables.required.has('ı') or tables.required.has('İ')) and tables.pairs.any(pair => {
    both = [pair.small, pair.capital]
    (both.has('i') or both.has('İ')) and (both.has('ı') or both.has('I'))
  })
}
