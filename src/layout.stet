// A whole layout, with all that it inherited.
import bytes { Bytes }
import ./accents { Accents, Sequence }
import ./keys { Level, Position }
import ./layout_name { Name }
import ./pairs { Pair, Pairs }
import ./symbols { Symbol }
import ./turkish
import ./turkish_rules { keeps_dots_apart, mixes_dots }

// What one key carries at each level.
pub type Levels = [Symbol?; keys.level_count]

pub const blank_key: Levels = [none; keys.level_count]

// What a layout says, which may still contradict itself.
pub data Tables {
  name: Name,
  keys: [Levels; keys.position_count] = [blank_key; keys.position_count],
  pairs: List<Pair> = [],
  sequences: List<Sequence> = [],
  required: List<Char> = [],
}

pub Tables is Bytes { is_saved = true }

pub data RequiredTwice { letter: Char }

pub spec fn are_distinct(letters: [Char]) -> Bool { letters.all_distinct(letter => letter) }

// Tables in which each letter has one partner at most and is required once at most, no sequence
// begins another, and no pair confuses the two kinds of i if ı or İ is required.
pub type Layout {
  pub readonly tables: Tables,
  pub readonly pairs: Pairs,
  pub readonly accents: Accents,
}
  claim @pairs.listed == @tables.pairs
  claim is_permutation(@accents.sequences, @tables.sequences)
  claim accents.is_unambiguous(@tables.sequences)
  claim are_distinct(@tables.required)
  claim keeps_dots_apart(@tables)

pub fn Layout.new(tables: Tables) -> Layout {
  claim if succeeds { result.tables == tables }

  // Tables are refused only if they contradict or repeat themselves, and for the reason given.
  claim succeeds
    == (pairs.are_separate(tables.pairs)
      and accents.is_unambiguous(tables.sequences)
      and are_distinct(tables.required)
      and keeps_dots_apart(tables))
  claim if fails pairs.PairedTwice(_) { not pairs.are_separate(tables.pairs) }
  claim if fails accents.Ambiguous(clash) { accents.is_among(clash, tables.sequences) }
  claim if fails RequiredTwice(_) { not are_distinct(tables.required) }
  claim if fails turkish.DotsMixed(mixed) {
    not keeps_dots_apart(tables) and tables.pairs.has(mixed.pair) and mixes_dots(mixed.pair)
  }

  refuse_repeats(tables.required)
  checked_pairs = Pairs(tables.pairs)
  checked_accents = Accents(tables.sequences)
  if turkish.applies_to(tables.required) { turkish.refuse_mixed_dots(tables.pairs) }
  Layout { tables, pairs: checked_pairs, accents: checked_accents }
}

fn refuse_repeats(required: [Char]) {
  claim succeeds == are_distinct(required)

  var seen = Set<Char>()
  for at, letter in required {
    invariant seen.keys() == required[..at]

    if seen.has(letter) { fail RequiredTwice { letter } }
    seen.add(letter)
  }
}

// Returns what a key gives when it's pressed.
pub fn Layout.symbol_at(self, position: Position, level: Level, is_caps_on: Bool) -> Symbol? {
  claim match @tables.keys[position][Int(level)] {
    none => result is none
    some(carried) if is_caps_on and not carried.is_dead => result
      == Symbol { char: @pairs.swapped(carried.char) }
    some(carried) => result == carried
  }

  // Caps lock never turns a key into a letter that the layout doesn't pair with the key's own.
  claim if result is some(given) {
    @tables.keys[position][Int(level)] is some(carried)
      and (given == carried or pairs.are_paired(@tables.pairs, carried.char, given.char))
  }

  // If ı or İ is required, caps lock never adds a dot to an i or takes one away.
  claim if (@tables.required.has('ı') or @tables.required.has('İ'))
      and @tables.keys[position][Int(level)] is some(carried)
      and result is some(given) {
    not (carried.char is 'i' | 'İ' and given.char is 'ı' | 'I')
      and not (carried.char is 'ı' | 'I' and given.char is 'i' | 'İ')
  }

  symbol = try @tables.keys[position][Int(level)]
  if is_caps_on and not symbol.is_dead {
    Symbol { char: @pairs.swapped(symbol.char) }
  } else {
    symbol
  }
}
