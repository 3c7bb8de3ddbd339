// Finds where caps lock may surprise the user of a layout that's otherwise sound, and says so.
import unicode
import ./accents { Sequence }
import ./layout { Layout, Tables }
import ./pairs { Pair, quote_pairs }
import ./symbols
import ./turkish
import ./turkish_rules { exchanged, lacks_twin }

// Returns the warnings in the order that they're printed.
pub fn find(layout: Layout) -> List<Text> {
  claim every sequence in layout.tables.sequences {
    if lacks_twin(layout.tables, sequence.symbols) { not result.is_empty() }
  }

  name = layout.tables.name
  var warnings = List<Text>()
  pairs_of_i = missing_pairs_of_i(layout)
  if not pairs_of_i.is_empty() { warnings.push(pair_warning(name, pairs_of_i)) }
  for pair in other_missing_pairs(layout) { warnings.push(pair_warning(name, [pair])) }
  warnings + sequences_without_twins(layout.tables).map(sequence => twin_warning(name, sequence))
}

fn pair_warning(name: Str, missing: [Pair]) -> Text {
  "layout {name} lacks {quote_pairs(missing)}, which caps lock needs"
}

// Returns those that the alphabet calls for, and that the layout has in neither order.
fn missing_pairs_of_i(layout: Layout) -> List<Pair> {
  if not turkish.applies_to(layout.tables.required) { return [] }
  turkish.pairs_of_i.filter(pair => layout.pairs.swapped(pair.small) != pair.capital)
}

// Returns each small letter with its Unicode capital, if both are on keys and neither is in a pair.
// It leaves out the two kinds of i, since Unicode gives both the capital I.
fn other_missing_pairs(layout: Layout) -> List<Pair> {
  var unpaired = Set<Char>()
  for levels in layout.tables.keys {
    for level in levels {
      symbol = level else continue
      if not symbol.is_dead and layout.pairs.swapped(symbol.char) == symbol.char {
        unpaired.add(symbol.char)
      }
    }
  }

  unpaired.keys().sorted().filter_map(small => {
    if unicode.category(small) is not :lowercase_letter { return none }
    if turkish.kind_of_i(small) is not none { return none }
    capital = unicode.upper_char(small)
    if capital != small and unpaired.has(capital) { Pair { small, capital } } else { none }
  })
}

fn twin_warning(name: Str, sequence: Sequence) -> Text {
  present = symbols.spell_symbols(sequence.symbols)
  absent = symbols.spell_symbols(turkish.twin_of(sequence.symbols))
  "layout {name} has a sequence for `{present}` but none for `{absent}`"
}

// Returns the sequences whose twins the alphabet calls for, and the layout doesn't have.
fn sequences_without_twins(tables: Tables) -> List<Sequence> {
  claim result == tables.sequences.filter(sequence => lacks_twin(tables, sequence.symbols))

  if not turkish.applies_to(tables.required) { return [] }
  known = Set.of(tables.sequences.map(sequence => sequence.symbols[..]))
  prove every sequence in tables.sequences {
    lacks_twin(tables, sequence.symbols) == not known.has(exchanged(sequence.symbols))
  }

  tables.sequences.filter(sequence => not known.has(turkish.twin_of(sequence.symbols)))
}
