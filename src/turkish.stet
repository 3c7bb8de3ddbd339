// The rules for an alphabet that has both a dotted i and a dotless one.
import ./pairs { Pair, quote_pairs }
import ./symbols { Symbol }
import ./turkish_rules { exchanged, mixes_dots }

// Each kind of i with its own capital.
pub const pairs_of_i = [Pair { small: 'i', capital: 'İ' }, Pair { small: 'ı', capital: 'I' }]

// Returns the one of those that has this character, or none if it isn't an i.
pub fn kind_of_i(char: Char) -> Pair? {
  pairs_of_i.first_where(pair => char == pair.small or char == pair.capital)
}

// Every Latin alphabet has i and I, so it's the other two that call for these rules.
pub fn applies_to(required: [Char]) -> Bool { required.any(char => char is 'ı' | 'İ') }

// A pair joins a dotted i with a dotless one, though the alphabet tells those apart.
pub data DotsMixed { pair: Pair }

// This follows the layout's name in a message.
pub fn DotsMixed.complaint(self) -> Text {
  "has `{@pair.spelled()}`, but Turkish needs {quote_pairs(pairs_of_i)}"
}

// Such a pair comes of extending a Latin layout and forgetting the Turkish pairs.
pub fn refuse_mixed_dots(listed: [Pair]) {
  claim succeeds == every pair in listed { not mixes_dots(pair) }
  claim if fails mixed { listed.has(mixed.pair) and mixes_dots(mixed.pair) }

  for pair in listed {
    one = kind_of_i(pair.small) else continue
    other = kind_of_i(pair.capital) else continue
    if one != other { fail DotsMixed { pair } }
  }
}

// Returns what Turkish caps lock makes of the four i's in a sequence.
pub fn twin_of(pressed: [Symbol]) -> List<Symbol> {
  claim result == exchanged(pressed)

  pressed.map(symbol => {
    if symbol.is_dead { return symbol }
    pair = kind_of_i(symbol.char) else return symbol
    Symbol { char: if symbol.char == pair.small { pair.capital } else { pair.small } }
  })
}
