// What keystrokes ought to type, for claims to refer to. None of this is in the built program.
import ./accents { Sequence }
import ./symbols { Symbol }

// What has been typed, and what's waiting.
pub spec data Page { typed: List<Char> = [], waiting: List<Symbol> = [] }

// The rule for one symbol. An accent waits for just as long as a sequence may follow. If none can,
// it's typed as it looks, and then the symbol acts as usual.
pub spec fn Page.after(self, symbol: Symbol, sequences: [Sequence]) -> Page {
  pressed = @waiting + [symbol]
  if sequences.first_where(sequence => sequence.symbols == pressed) is some(complete) {
    Page { typed: @typed + [complete.char] }
  } else if is_begun(pressed, sequences) {
    Page { typed: @typed, waiting: pressed }
  } else if symbol.is_dead {
    Page { typed: @typed + chars_of(@waiting), waiting: [symbol] }
  } else {
    Page { typed: @typed + chars_of(pressed) }
  }
}

// More symbols could make these into a sequence.
pub spec fn is_begun(pressed: [Symbol], sequences: [Sequence]) -> Bool {
  any sequence in sequences {
    sequence.symbols.starts_with(pressed) and sequence.symbols != pressed
  }
}

pub spec fn chars_of(symbols: [Symbol]) -> [Char] { symbols.map(symbol => symbol.char) }
