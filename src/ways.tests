import random
import ./helpers { sequence, tables_of }
import ./layout { Tables }
import ./model { PlainKeyboard }
import ./turkish { DotsMixed }

fn spelled_ways(tables: Tables) -> List<Text> {
  find(Layout(tables)).map(way => keys.spell_keystrokes(way.keystrokes))
}

test "a key is shorter than a sequence, and shift is shorter than caps lock" {
  tables = tables_of(
    ["a A none â", "dead:^"],
    pairs: "aA",
    sequences: [sequence("dead:^ a", 'â'), sequence("dead:^ A", 'Â')],
    required: "aAâÂ",
  )
  expect spelled_ways(tables) == ["D01", "shift+D01", "shift+altgr+D01", "D02 shift+D01"]
}

test "of two keys, the one with fewer modifiers is chosen" {
  expect spelled_ways(tables_of(["x y z a", "x a", "a"], required: "a")) == ["D03"]
}

test "a capital that's on no key is reached by caps lock, which is turned off again" {
  tables = tables_of(
    ["i", "dead:^"],
    pairs: "iİ",
    sequences: [sequence("dead:^ İ", 'Î'), sequence("dead:^ i İ i", 'x')],
    required: "İÎx",
  )
  expect spelled_ways(tables) == ["caps D01 caps", "D02 caps D01 caps", "D02 D01 caps D01 caps D01"]
}

test "caps lock is pressed early if that saves a shift, and otherwise as late as it can be" {
  sequences = [
    sequence("dead:^ A İ", 'x'),
    sequence("dead:^ İ a i", 'y'),
    sequence("dead:^ a İ", 'z'),
  ]
  expect spelled_ways(tables_of(["dead:^", "a A", "i"], "aA iİ", sequences, required: "xyz"))
    == ["D01 caps D02 D03 caps", "D01 caps D03 caps D02 D03", "D01 D02 caps D03 caps"]
}

test "of a key and a sequence, or two sequences, with as many keystrokes, the easier is chosen" {
  (easy, hard) = (sequence("dead:^ a", 'x'), sequence("dead:^ A", 'x'))
  expect spelled_ways(tables_of(["dead:^", "a A"], "", each([easy, hard], [hard, easy]), "x"))
    == ["D01 D02"]
  expect spelled_ways(tables_of(["dead:^", "a i"], "iİ", [sequence("dead:^ a a", 'İ')], "İ"))
    == ["D01 D02 D02"]
}

test "every missing letter is named, and an I doesn't do for an İ" {
  expect spelled_ways(tables_of(["i I"], required: "ıiIİ")) fails Untypeable { chars: ['ı', 'İ'] }
}

test "a sequence doesn't count if one of its symbols is on no key" {
  tables = tables_of([each("a ^", "dead:^")], sequences: [sequence("dead:^ a", 'â')], required: "â")
  expect spelled_ways(tables) fails Untypeable { chars: ['â'] }
}

test "a dead key doesn't type its own accent" {
  expect spelled_ways(tables_of(["dead:^ a"], required: "^")) fails Untypeable { chars: ['^'] }
}

test "the check rejects a way that's wrong, missing or leaves something behind" {
  layout = Layout(tables_of(["a b dead:^"], required: "a"))
  expect cover_alphabet(layout, [Way { char: 'a', keystrokes: helpers.keystrokes_of("D01") }])
  expect not cover_alphabet(layout, [])
  expect not cover_alphabet(layout, [Way { char: 'b', keystrokes: [:key(13, :shift)] }])

  wrong = each("", "shift+D01", "D01 D01", "caps D01", "D01 altgr+D01")
  expect not cover_alphabet(layout, [Way { char: 'a', keystrokes: helpers.keystrokes_of(wrong) }])
}

fn modifiers_in(keystrokes: [Keystroke]) -> Int {
  spelled = keys.spell_keystrokes(keystrokes)
  spelled.count("shift") + spelled.count("altgr")
}

// Tries every run of keystrokes on the plain keyboard, shortest first, knowing nothing of how ways
// are found. Returns the fewest keystrokes for each character, and the fewest modifiers among
// those.
fn least_efforts(tables: Tables) -> Map<Char, (Int, Int)> {
  choices = model.keystrokes_on(tables).map(keystroke => (keystroke, modifiers_in([keystroke])))
  var least = Map<Char, (Int, Int)>(), seen = Set<PlainKeyboard>(), count = 0
  var reached = Map.of_pairs([(PlainKeyboard {}, 0)])
  while not reached.is_empty() {
    seen.extend(reached.keys())
    var next = Map<PlainKeyboard, Int>()
    for before, held in reached {
      if before.typed is [char] and before == PlainKeyboard { typed: [char] } {
        least[char] = (count, held)
      }

      for (keystroke, modifiers) in choices {
        var after = copy before
        after.press(tables, keystroke)
        if after.typed.size > 1 or seen.has(after) { continue }
        edit fewest = next.get_or_insert(after, held + modifiers)
        fewest = min(fewest, held + modifiers)
      }
    }

    reached = next
    count += 1
  }

  least
}

fn expect_best_ways(tables: Tables) {
  least = least_efforts(tables)
  for char in model.letters.chars {
    requiring = Tables { ..tables, required: [char] }
    if model.confuses_dots(requiring) {
      expect Layout(requiring) fails DotsMixed { .. }
      continue
    }

    layout = Layout(requiring)
    best = least.get(char) else {
      expect find(layout) fails Untypeable { chars: [char] }
      continue
    }

    keystrokes = find(layout)[0].keystrokes
    expect (keystrokes.size, modifiers_in(keystrokes)) == best

    var keyboard = PlainKeyboard {}
    for keystroke in keystrokes { keyboard.press(tables, keystroke) }
    expect keyboard == PlainKeyboard { typed: [char] }
  }
}

test "a letter is refused only if nothing types it, and no way is shorter or easier" (seed: u64) {
  var rng = random.new(seed)
  expect_best_ways(model.random_tables(edit rng))
}

test "caps lock is pressed wherever in a sequence it saves the most modifiers" {
  // Only caps lock gives İ, only its absence gives i, and a and A are a shift apart either way.
  symbols = ["a", "A", "i", "İ"]
  rest = "{symbols[each(0..4)]} {symbols[each(0..4)]} {symbols[each(0..4)]}"
  expect_best_ways(tables_of(["dead:^", "a A", "i"], "aA iİ", [sequence("dead:^ {rest}", 'x')]))
}
