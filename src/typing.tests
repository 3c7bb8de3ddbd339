import random
import ./helpers { keystrokes_of, sequence, symbols_of, tables_of }
import ./model { PlainKeyboard }

fn sample() -> Layout {
  Layout(
    tables_of(["ı I", "i İ", "a A æ Æ", "dead:^ dead:´", "3 ^"], pairs: "iİ ıI aA æÆ", sequences: [
      sequence("dead:^ a", 'â'),
      sequence("dead:^ i", 'î'),
      sequence("dead:^ İ", 'Î'),
      sequence("dead:^ dead:´ a", 'ấ'),
      sequence("dead:´ a", 'á'),
    ])
  )
}

fn typed(words: Str) -> Text { replay(sample(), keystrokes_of(words)).text() }

test "each level types its own symbol" {
  expect typed("D03 shift+D03 altgr+D03 shift+altgr+D03") == "aAæÆ"
}

test "caps lock keeps the two kinds of i apart, and shift undoes it" {
  expect typed("D01 D02 caps D01 D02 shift+D01 shift+D02 caps D01 D02") == "ıiIİıiıi"
}

test "caps lock acts on letters at any level, and not on digits or dead keys" {
  expect typed("caps altgr+D03 D05 shift+D05 D04 shift+D03") == "Æ3^â"
}

test "a dead key waits, and accents the next letter" {
  expect replay(sample(), keystrokes_of("D04")) == Typing { waiting: symbols_of("dead:^") }
  expect typed("D04 D03 D03") == "âa"
  expect typed("D04 shift+D04 D03") == "ấ"
}

test "a sequence sees the letter that caps lock gives" {
  expect typed("caps D04 D02") == "Î"
  expect typed("D04 caps D02") == "Î"
}

test "an accent that fits nothing is typed before the letter" {
  expect typed("D04 D01") == "^ı"
  expect typed("D04 shift+D04 D02") == "^´i"
  expect typed("shift+D04 D04 D03") == "´â"
}

test "an ordinary ^ isn't a dead one" { expect typed("shift+D05 D03") == "^a" }

test "a key that carries nothing does nothing" { expect typed("D04 B01 altgr+D01 D03") == "â" }

test "an accent waits for as long as a sequence may follow, and no longer" {
  expect replay(sample(), keystrokes_of("D04 shift+D04"))
    == Typing { waiting: symbols_of("dead:^ dead:´") }
  expect replay(sample(), keystrokes_of("D04 D01")) == Typing { typed: ['^', 'ı'] }
  expect replay(sample(), keystrokes_of("D04 D04"))
    == Typing { typed: ['^'], waiting: symbols_of("dead:^") }
}

test "a run does what it does on a plain keyboard, at every keystroke" (seed: u64) {
  var rng = random.new(seed), keyboard = PlainKeyboard {}, run = List<Keystroke>()
  tables = model.random_tables(edit rng)
  layout = Layout(tables)
  choices = model.keystrokes_on(tables)
  for _ in 0..60 {
    keystroke = choices[rng.below(choices.size)]
    run.push(keystroke)
    keyboard.press(tables, keystroke)
    PlainKeyboard { typed, waiting, is_caps_on } = keyboard
    expect replay(layout, run) == Typing { typed, waiting, is_caps_on }
  }
}
