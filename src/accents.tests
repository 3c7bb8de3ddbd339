import ./helpers { sequence, symbols_of }

fn Accents.after(self, words: Str) -> Progress {
  pressed = symbols_of(words)
  var candidates = @all_candidates()
  for count in 1..=pressed.size { candidates = @narrow(candidates, pressed[..count]) }
  @progress(candidates, pressed)
}

test "a sequence is begun, and then complete or unknown" {
  accents = Accents([sequence("dead:^ dead:´ a", 'ấ'), sequence("dead:^ a", 'â')])
  expect accents.after("dead:^") == :begun
  expect accents.after("dead:^ a") == :complete('â')
  expect accents.after("dead:^ dead:´") == :begun
  expect accents.after("dead:^ dead:´ a") == :complete('ấ')
  expect accents.after(each("dead:^ b", "dead:^ ´", "dead:^ a a", "^ a")) == :unknown
}

test "a sequence that begins another is refused, wherever they are in the list" {
  short = sequence("dead:^ a", 'â')
  long = sequence("dead:^ a b c", 'x')
  other = sequence("dead:^ u", 'û')
  expect Accents(
    each([short, other, long], [long, other, short], [other, long, short])
  ) fails Ambiguous { complete: short.symbols, longer: long.symbols }
}

test "the same sequence can't type two things" {
  expect Accents([sequence("dead:^ a", 'â'), sequence("dead:^ a", 'x')]) fails Ambiguous { .. }
}
