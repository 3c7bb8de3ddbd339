// What ought to hold of the two kinds of i, for claims to refer to. None of this is in the built
// program. It names the letters itself, so that a slip in turkish.stet can't change it too.
import ./layout { Tables }
import ./pairs { Pair, Pairs, are_paired, share_a_letter }
import ./symbols { Symbol }

// The pair joins a dotted i with a dotless one, in either order.
pub spec fn mixes_dots(pair: Pair) -> Bool {
  share_a_letter(pair, Pair { small: 'i', capital: 'İ' })
    and share_a_letter(pair, Pair { small: 'ı', capital: 'I' })
}

pub spec fn keeps_dots_apart(tables: Tables) -> Bool {
  if tables.required.has('ı') or tables.required.has('İ') {
    every pair in tables.pairs { not mixes_dots(pair) }
  }
}

// The symbols with i and İ exchanged, and ı and I. A dead key stays, as it does under caps lock.
pub spec fn exchanged(pressed: [Symbol]) -> [Symbol] {
  pressed.map(symbol => match (symbol.char, symbol.is_dead) {
    ('i', false) => Symbol { char: 'İ' }
    ('İ', false) => Symbol { char: 'i' }
    ('ı', false) => Symbol { char: 'I' }
    ('I', false) => Symbol { char: 'ı' }
    else => symbol
  })
}

// ı or İ is required, and there's a sequence for these symbols but none for their twin.
pub spec fn lacks_twin(tables: Tables, pressed: [Symbol]) -> Bool {
  (tables.required.has('ı') or tables.required.has('İ'))
    and (any sequence in tables.sequences { sequence.symbols == pressed })
    and (every sequence in tables.sequences { sequence.symbols != exchanged(pressed) })
}

// Whatever else a Turkish layout pairs, caps lock never adds a dot to an i or takes one away.
pub proof fn dots_are_kept(pairs: Pairs, char: Char) {
  require are_paired(pairs.listed, 'i', 'İ'), are_paired(pairs.listed, 'ı', 'I')

  claim (char is 'i' | 'İ') == (pairs.swapped(char) is 'i' | 'İ')
  claim (char is 'ı' | 'I') == (pairs.swapped(char) is 'ı' | 'I')
}
