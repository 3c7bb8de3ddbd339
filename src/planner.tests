import random
import ./helpers { sequence, tables_of }
import ./layout { Tables }
import ./learned { whole_keyboard }
import ./model { PlainKeyboard }

fn planned(tables: Tables, line: Str, only: Str? = none) -> Text? {
  known = if only is some(list) { learned.parse(list) } else { whole_keyboard }
  keys.spell_keystrokes(try Planner(Layout(tables), known).keystrokes_for(line.char_list()))
}

fn letters() -> Tables {
  tables_of(["a A", "b B", "dead:^ 1", "U+0020"], pairs: "aA bB", sequences: [
    sequence("dead:^ A", 'Â'),
    sequence("dead:^ U+0020", '^'),
  ])
}

test "an empty line needs no keystrokes" { expect planned(letters(), "", "D01") == "" }

test "three capitals take caps lock, and two take shift" {
  expect planned(letters(), "ABA") == "caps D01 D02 D01 caps"
  expect planned(letters(), "AB") == "shift+D01 shift+D02"
}

test "caps lock is on for as few keystrokes as it can be" {
  expect planned(letters(), " ABA ") == "D04 caps D01 D02 D01 caps D04"
  expect planned(letters(), "ÂBÂ") == "D03 caps D01 D02 D03 D01 caps"
}

test "caps lock stays on over a small letter if that saves a press" {
  expect planned(letters(), "ABAbABA") == "caps D01 D02 D01 shift+D02 D01 D02 D01 caps"
}

test "an accent by itself is a whole sequence, and never one that fits nothing" {
  expect planned(letters(), "^b") == "D03 D04 D02"
  expect planned(letters(), "^b", "D01-D03") is none
}

test "a sequence is chosen over a key if it has fewer presses, or begins with an easier keystroke" {
  sequences = [sequence("dead:^ a", 'â')]
  expect planned(tables_of([each("a â", "a b c â"), "dead:^"], "", sequences), "â") == "D02 D01"
  expect planned(tables_of(["a", "dead:^", "â"], "", sequences), "â") == "D03"
}

test "a tie goes to the easier level, and then to the earlier key" {
  expect planned(tables_of(["x y a", "x a", "x a"]), "a") == "shift+D02"
  expect planned(tables_of(["a x y A"], "aA"), "A") == "shift+altgr+D01"
}

test "only what's listed is pressed" {
  expect planned(letters(), "ABA", "D01,D02,shift") == "shift+D01 shift+D02 shift+D01"
  expect planned(letters(), "Ab", "D01,D02,caps") == "caps D01 caps D02"
  expect planned(letters(), "A", each("D01", "D01,altgr", "D02,shift,caps")) is none
}

// A run so far, with what decides between runs in the order that it counts.
data Run { presses: Int = 0, under_caps: Int = 0, order: List<Int> = [], words: List<Text> = [] }

Run is Ordered

fn Run.then(self, word: Str, is_caps_on: Bool) -> Run {
  (prefix, name) = if word.cut_last('+') is (held, some(key)) { (held, key) } else { ("", word) }
  level = ["", "shift", "altgr", "shift+altgr"].find(prefix) else panic("it's a level")
  row = "EDCBsc".find(name[0]) else panic("it's a row")
  place = if word == "caps" { 9999 } else { level * 1000 + row * 100 + (name[1..].to_int() else 0) }
  Run {
    presses: @presses + 1 + word.count("+"),
    under_caps: @under_caps + if is_caps_on and word != "caps" { 1 } else { 0 },
    order: @order + [place],
    words: @words + [word],
  }
}

// Tries every run on the plain keyboard, easiest first, knowing nothing of how lines are planned.
// `listed` has each key and modifier that may be pressed.
fn easiest_run(tables: Tables, listed: [Text], line: [Char]) -> Text? {
  choices = model.keystrokes_on(tables)
    .filter(keystroke => { keystroke.spelled().split('+').all(part => listed.has(part)) })

  var reached = Map.of_pairs([(PlainKeyboard {}, Run {})]), done = Set<PlainKeyboard>()
  while reached.entry_list().min_by(entry => entry.value) is some(entry) {
    (before, run) = (entry.key, entry.value)
    if before == PlainKeyboard { typed: line } { return run.words.join(" ") }

    _ = reached.swap_remove(before)
    done.add(before)
    for keystroke in choices {
      if before.would_misfit(tables, keystroke) { continue }
      var after = copy before
      after.press(tables, keystroke)
      if not line.starts_with(after.typed) or done.has(after) { continue }
      longer = run.then(keystroke.spelled(), before.is_caps_on)
      if reached.get(after) is some(known) and known < longer { continue }
      reached[after] = longer
    }
  }

  none
}

fn expect_easiest(tables: Tables, listed: [Text], planner: Planner, line: [Char]) {
  expect planner.keystrokes_for(line).map(found => keys.spell_keystrokes(found))
    == easiest_run(tables, listed, line)
}

test "on random layouts and lists, a line gets the very run that the rules choose" (seed: u64) {
  var rng = random.new(seed)
  tables = model.random_tables(edit rng)
  names = List.filled_by(keys.position_count, at => "{keys.position_name(at)}")
  listed = (names + ["shift", "altgr", "caps"]).filter(_ => rng.below(8) > 0)
  planner = Planner(Layout(tables), learned.parse(listed.join(",")))
  for char in model.letters.chars {
    expect planner.can_type(char) == (easiest_run(tables, listed, [char]) is not none)
    expect_easiest(tables, listed, planner, [char])
  }

  typeable = model.letters.char_list().filter(char => planner.can_type(char))
  line = List.filled_by(rng.below(12), _ => rng.choice(typeable) else 'q')
  expect_easiest(tables, listed, planner, line)
}

test "every short line gets the very run that the rules choose, where many runs tie" {
  // Only caps lock gives İ, only its absence gives i, and Â and x are each typed two ways.
  tables = tables_of(["a A", "i none none A", "dead:^ Â"], pairs: "aA iİ", sequences: [
    sequence("dead:^ A", 'Â'),
    sequence("dead:^ İ a", 'x'),
    sequence("dead:^ a İ", 'x'),
  ])
  listed = each("shift,altgr,caps", "caps", "shift").split(',').map(word => "{word}")
    + ["D01", "D02", "D03"]
  planner = Planner(Layout(tables), learned.parse(listed.join(",")))
  chars = "aAiİÂx".char_list()
  (first, second) = (chars[each(0..6)], chars[each(0..6)])
  for third in chars {
    for fourth in chars {
      expect_easiest(tables, listed, planner, [first, second, third, fourth])
    }
  }
}
