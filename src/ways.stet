// Finds a shortest way to type each character that a layout requires.
//
// A way types its character and nothing else, and leaves the keyboard as it found it. An accent
// that fits nothing types two characters or more, so a way is one ordinary symbol or one whole
// sequence, along with the presses of caps lock that those symbols need.
import ./keys { Keystroke, Level }
import ./layout { Layout }
import ./symbols { Symbol }
import ./typing { Typing }

pub data Way { char: Char, keystrokes: List<Keystroke> }

// The required characters that no keystrokes type.
pub data Untypeable { chars: List<Char> }

// Returns true if the ways are for the required characters, in order, and each one works.
pub fn cover_alphabet(layout: Layout, ways: [Way]) -> Bool {
  ways.map(way => way.char) == layout.tables.required
    and ways.all(way => typing.replay(layout, way.keystrokes) == Typing { typed: [way.char] })
}

pub fn find(layout: Layout) -> List<Way> {
  claim if succeeds { cover_alphabet(layout, result) }

  shortest = shortest_ways(layout)
  missing = layout.tables.required.filter(char => not shortest.has(char))
  if not missing.is_empty() { fail Untypeable { chars: missing } }

  ways = layout.tables.required.map(char => Way { char, keystrokes: shortest[char] })
  if not cover_alphabet(layout, ways) { panic("a way that was found doesn't type its character") }
  ways
}

// Returns a shortest way for every character that the layout can type.
fn shortest_ways(layout: Layout) -> Map<Char, List<Keystroke>> {
  finder = KeyFinder(layout)
  var shortest = Map<Char, List<Keystroke>>()
  for (symbol, _), _ in finder.keystrokes {
    if not symbol.is_dead {
      keep_shorter(edit shortest, symbol.char, finder.route([symbol]))
    }
  }

  for sequence in layout.tables.sequences {
    keep_shorter(edit shortest, sequence.char, finder.route(sequence.symbols))
  }

  shortest
}

fn keep_shorter(
  edit shortest: Map<Char, List<Keystroke>>,
  char: Char,
  take route: List<Keystroke>?,
) {
  found = take route else return
  if shortest.get(char) is some(known) and effort(known) <= effort(found) { return }
  shortest[char] = found
}

// Counts the keystrokes and then, to settle ties, the modifiers.
fn effort(keystrokes: [Keystroke]) -> (Int, Int) {
  modifiers = keystrokes.sum(keystroke => match keystroke {
    :key(_, level) => level.modifier_count
    :caps_lock => 0
  })

  (keystrokes.size, modifiers)
}

// The keystroke with the fewest modifiers that gives each symbol, with caps lock off and with it
// on.
type KeyFinder { keystrokes: Map<(Symbol, Bool), Keystroke> }

fn KeyFinder.new(layout: Layout) -> KeyFinder {
  var keystrokes = Map<(Symbol, Bool), Keystroke>()
  for level in Level.all {
    for position in 0..keys.position_count {
      for is_caps_on in [false, true] {
        symbol = layout.symbol_at(position, level, is_caps_on) else continue
        if not keystrokes.has((symbol, is_caps_on)) {
          keystrokes[(symbol, is_caps_on)] = :key(position, level)
        }
      }
    }
  }

  KeyFinder { keystrokes }
}

// Returns the fewest keystrokes that give these symbols, or none if one of them is on no key.
// Pressing caps lock early never saves a press, so it's left until a symbol needs it.
fn KeyFinder.route(self, symbols: [Symbol]) -> List<Keystroke>? {
  var route = List<Keystroke>(), is_caps_on = false
  for symbol in symbols {
    if not @keystrokes.has((symbol, is_caps_on)) {
      route.push(:caps_lock)
      is_caps_on = not is_caps_on
    }

    route.push(try @keystrokes.get((symbol, is_caps_on)))
  }

  if is_caps_on { route.push(:caps_lock) }
  route
}
