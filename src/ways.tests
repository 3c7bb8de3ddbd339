import random
import ./accents { Sequence }
import ./helpers { sequence, tables_of }
import ./layout { Tables }

fn spelled_ways(tables: Tables) -> List<Text> {
  find(Layout(tables)).map(way => keys.spell_keystrokes(way.keystrokes))
}

test "a key is shorter than a sequence, and shift is shorter than caps lock" {
  tables = tables_of(
    ["a A none â", "dead:^"],
    pairs: "aA",
    sequences: [sequence("dead:^ a", 'â'), sequence("dead:^ A", 'Â')],
    required: "aAâÂ",
  )
  expect spelled_ways(tables) == ["D01", "shift+D01", "shift+altgr+D01", "D02 shift+D01"]
}

test "of two keys, the one with fewer modifiers is chosen" {
  expect spelled_ways(tables_of(["x y z a", "x a", "a"], required: "a")) == ["D03"]
}

test "a capital that's on no key is reached by caps lock, which is turned off again" {
  tables = tables_of(
    ["i", "dead:^"],
    pairs: "iİ",
    sequences: [sequence("dead:^ İ", 'Î'), sequence("dead:^ i İ i", 'x')],
    required: "İÎx",
  )
  expect spelled_ways(tables) == ["caps D01 caps", "D02 caps D01 caps", "D02 D01 caps D01 caps D01"]
}

test "every missing letter is named, and an I doesn't do for an İ" {
  expect spelled_ways(tables_of(["i I"], pairs: "iI", required: "ıiIİ")) fails Untypeable {
    chars: ['ı', 'İ'],
  }
}

test "a sequence doesn't count if one of its symbols is on no key" {
  tables = tables_of([each("a ^", "dead:^")], sequences: [sequence("dead:^ a", 'â')], required: "â")
  expect spelled_ways(tables) fails Untypeable { chars: ['â'] }
}

test "a dead key doesn't type its own accent" {
  expect spelled_ways(tables_of(["dead:^ a"], required: "^")) fails Untypeable { chars: ['^'] }
}

test "the check rejects a way that's wrong, missing or leaves something behind" {
  layout = Layout(tables_of(["a b dead:^"], required: "a"))
  expect cover_alphabet(layout, [Way { char: 'a', keystrokes: helpers.keystrokes_of("D01") }])
  expect not cover_alphabet(layout, [])
  expect not cover_alphabet(layout, [Way { char: 'b', keystrokes: [:key(13, :shift)] }])

  wrong = each("", "shift+D01", "D01 D01", "caps D01", "D01 altgr+D01")
  expect not cover_alphabet(layout, [Way { char: 'a', keystrokes: helpers.keystrokes_of(wrong) }])
}

const letters = "iİıI^xyz"

// Makes a layout of two keys from so few symbols that they often meet.
fn random_tables(seed: u64) -> Tables {
  var rng = random.new(seed), row = List<Text>(), sequences = List<Sequence>()
  words = ["dead:^", "dead:´", "i", "İ", "ı", "I", "^"]
  for _ in 0..2 {
    row.push(List.filled_by(1 + rng.below(4), _ => words[rng.below(7)]).join(" "))
  }

  for _ in 0..rng.below(12) {
    rest = List.filled_by(1 + rng.below(3), _ => words[rng.below(7)]).join(" ")
    added = sequence("{words[rng.below(2)]} {rest}", letters.char_list()[rng.below(8)])
    clashes = sequences.any(known => {
      known.symbols.starts_with(added.symbols) or added.symbols.starts_with(known.symbols)
    })

    if not clashes { sequences.push(added) }
  }

  tables_of(row.map(levels => levels[..]), ["", "iI", "iİ ıI", "iİ"][rng.below(4)], sequences)
}

// Tries every run of keystrokes, shortest first, knowing nothing of how ways are found.
fn fewest_keystrokes(layout: Layout) -> Map<Char, Int> {
  var choices: List<Keystroke> = [:caps_lock]
  for level in Level.all { choices.extend([:key(13, level), :key(14, level)]) }

  var fewest = Map<Char, Int>(), seen = Set.of([Typing {}]), pending = Deque<(Typing, Int)>()
  pending.push_back((Typing {}, 0))
  while pending.pop_front() is some((before, count)) {
    if before.typed is [char] and before == Typing { typed: [char] } { fewest[char] = count }
    for keystroke in choices {
      var after = copy before
      after.press(layout, keystroke)
      if after.typed.size <= 1 and not seen.has(after) {
        seen.add(after)
        pending.push_back((after, count + 1))
      }
    }
  }

  fewest
}

test "a letter is refused only if nothing types it, and no way is shorter" (seed: u64) {
  tables = random_tables(seed)
  fewest = fewest_keystrokes(Layout(tables))
  for char in letters.chars {
    layout = Layout(Tables { ..tables, required: [char] })
    match fewest.get(char) {
      some(count) => expect find(layout)[0].keystrokes.size == count
      none => expect find(layout) fails Untypeable { chars: [char] }
    }
  }
}
