import random
import ./accents { Sequence }
import ./helpers { sequence, symbols_of, tables_of }
import ./layout { Tables }
import ./learned { whole_keyboard }
import ./model { PlainKeyboard }
import ./pairs { Pair }
import ./planner { Planner }
import ./symbols

// D01 and D02 are the accents ^ and ´, D03 is a, and D04 is x.
fn accents_and(more: [Sequence] = [], space_bar: Str = "U+0020") -> Tables {
  lone = [sequence("dead:^ U+0020", '^'), sequence("dead:´ U+0020", '´')]
  var tables = tables_of(["dead:^", "dead:´", "a A", "x X"], "aA xX", lone + more)
  for level, word in space_bar.words().list() {
    tables.keys[keys.space_bar][level] = symbols.parse_symbol(word)
  }

  tables
}

fn quickly(tables: Tables, line: Str) -> Text {
  layout = Layout(tables)
  run = lesson.plan(layout, whole_keyboard, [line.char_list()])[0]
  keys.spell_keystrokes(shorten(layout, run))
}

expect keys.position_name(keys.space_bar) == "space"

test "the space bar is left out before a key that doesn't take the accent" {
  tables = accents_and([sequence("dead:^ a", 'â')])
  expect quickly(tables, "") == ""
  expect quickly(tables, "^x ´a") == "D01 D04 space D02 D03"
  expect quickly(tables, "^^´â") == "D01 D01 D02 D01 D03"
}

test "it stays before a key that takes the accent, before a space, and at the end of a line" {
  tables = accents_and([sequence("dead:^ a", 'â')])
  expect quickly(tables, "^a") == "D01 space D03"
  expect quickly(tables, "^ x") == "D01 space space D04"
  expect quickly(tables, "x^^") == "D04 D01 D01 space"
}

test "it's the letter under caps lock that may take the accent" {
  tables = accents_and([sequence("dead:^ A", 'Â'), sequence("dead:´ a", 'á')])
  expect quickly(tables, "^AAA") == "D01 space caps D03 D03 D03 caps"
  expect quickly(tables, "AA´AA") == "caps D03 D03 D02 D03 D03 caps"
  expect quickly(tables, "AAA^a") == "caps D03 D03 D03 caps D01 D03"
}

test "an accent may wait over several keys, if they're then typed as they look" {
  tables = accents_and([sequence("dead:^ a a", 'y')])
  expect quickly(tables, "^ax") == "D01 D03 D04"
  expect quickly(tables, "^ay") == "D01 D03 D01 D03 D03"
  expect quickly(tables, "^aa") == "D01 space D03 D03"
  expect quickly(tables, "^a") == "D01 space D03"
}

test "where two accents begin a sequence, what follows them decides" {
  tables = accents_and([sequence("dead:^ dead:´ x", 'y'), sequence("dead:´ a", 'á')])
  expect quickly(tables, "^´x") == "D01 space D02 D04"
  expect quickly(tables, "^á") == "D01 space D02 D03"
  expect quickly(tables, "^´") == "D01 space D02 space"

  // Neither press could be left out alone.
  expect quickly(tables, "^´a") == "D01 D02 D03"
}

test "a space bar stays if it doesn't just type the accent as it looks" {
  var tables = accents_and()
  tables.sequences = [sequence("dead:´ U+0020", '\''), sequence("dead:^ a U+0020", '^')]
  expect quickly(tables, "'x^x") == "D02 space D04 D01 D03 space D04"
}

test "the space bar is left out at any level, and no other key is" {
  expect quickly(accents_and(space_bar: "none U+0020"), "^x") == "D01 D04"

  var tables = accents_and()
  tables.keys[0][0] = symbols_of("U+0020")[0]
  expect quickly(tables, "^x") == "D01 E00 D04"
}

// Returns the places where, on the plain keyboard, the space bar follows a dead key and the two
// type that accent.
fn spaces_after_accents(tables: Tables, run: [Keystroke]) -> List<Int> {
  var keyboard = PlainKeyboard {}, places = List<Int>()
  for at, keystroke in run {
    before = copy keyboard
    keyboard.press(tables, keystroke)
    if keystroke.spelled().ends_with("space")
        and before.waiting is [accent]
        and keyboard
          == PlainKeyboard { ..before, typed: before.typed + [accent.char], waiting: [] } {
      places.push(at)
    }
  }

  places
}

// Tries every choice of those to leave out, starting with all and giving up the later ones first.
fn quickest_run(tables: Tables, run: [Keystroke], line: [Char]) -> List<Keystroke> {
  places = spaces_after_accents(tables, run).reversed()
  for choice in reverse 0..1 << places.size {
    var keyboard = PlainKeyboard {}, kept = List<Keystroke>()
    for at, keystroke in run {
      if places.find(at) is some(bit) and ((choice >> bit) & 1) == 1 { continue }
      keyboard.press(tables, keystroke)
      kept.push(keystroke)
    }

    if keyboard == PlainKeyboard { typed: line } { return kept }
  }

  panic("the whole run types the line")
}

test "on random layouts, a space bar stays only if the line needs it" (seed: u64) {
  var rng = random.new(seed)
  space_bar = ["U+0020", "U+0020 x", "none U+0020", "U+0020 dead:^"][rng.below(4)]
  var tables = accents_and(space_bar: space_bar)
  if rng.below(4) == 0 { tables.sequences[1].char = '\'' }
  if rng.below(4) == 0 { tables.pairs[1] = Pair { small: 'x', capital: ' ' } }

  words = ["dead:^", "dead:´", "a", "A", "x", "U+0020"]
  for _ in 0..rng.below(10) {
    rest = List.filled_by(1 + rng.below(3), _ => words[rng.below(words.size)]).join(" ")
    added = sequence("{words[rng.below(2)]} {rest}", "âáyz".char_list()[rng.below(4)])
    model.add_unless_it_clashes(edit tables.sequences, added)
  }

  layout = Layout(tables)
  planner = Planner(layout, whole_keyboard)
  typeable = "^^^´´'aaAAx âáyz".char_list().filter(char => planner.can_type(char))
  for _ in 0..20 {
    line = List.filled_by(rng.below(9), _ => typeable[rng.below(typeable.size)])
    run = planner.keystrokes_for(line) else panic("each character can be typed")
    expect shorten(layout, run) == quickest_run(tables, run, line)
  }
}
