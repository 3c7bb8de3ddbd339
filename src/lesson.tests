import random
import ./helpers { keystrokes_of, sequence, tables_of }
import ./learned { whole_keyboard }
import ./model { PlainKeyboard }

fn steps_of(words: Str) -> List<Text> {
  layout =
    Layout(tables_of(["a", "dead:^"], "aA", [sequence("dead:^ a", 'â'), sequence("dead:^ A", 'Â')]))
  keystrokes = keystrokes_of(words)
  split_into_steps(layout, keystrokes).cut(keystrokes).map(step => keys.spell_keystrokes(step))
}

test "caps lock goes with the next character as it's turned on, and with the last as it's turned off" {
  expect steps_of("D01 caps D01 D01 caps D01") == ["D01", "caps D01", "D01 caps", "D01"]
  expect steps_of("caps D01 caps D02 D01 caps D02 D01 caps")
    == ["caps D01 caps", "D02 D01", "caps D02 D01 caps"]
}

test "caps lock within a sequence stays there" {
  expect steps_of("D02 caps D01 D02 caps D01") == ["D02 caps D01", "D02 caps D01"]
}

test "the steps are the line's keystrokes, and each types its own character" (seed: u64) {
  var rng = random.new(seed)
  tables = model.random_tables(edit rng)
  layout = Layout(tables)
  typeable = ways.shortest_ways(layout).keys()
  if typeable.is_empty() { return }

  line = List.filled_by(rng.below(30), _ => typeable[rng.below(typeable.size)])
  keystrokes = plan(layout, whole_keyboard, [line])[0]
  var keyboard = PlainKeyboard {}, joined = List<Keystroke>()
  for at, step in split_into_steps(layout, keystrokes).cut(keystrokes) {
    expect not (step[0] is :caps_lock and keyboard.is_caps_on)
    for keystroke in step { keyboard.press(tables, keystroke) }
    expect keyboard.typed == line[..at + 1] and keyboard.waiting.is_empty()
    expect not (step.last() == :caps_lock and keyboard.is_caps_on)
    joined.extend(step)
  }

  expect joined == keystrokes and keyboard == PlainKeyboard { typed: line }
}
