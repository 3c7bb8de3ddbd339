// A layout's letter pairs, which are all that caps lock knows about capitals. It doesn't follow
// Unicode's case rules, which would turn a Turkish i into I. Those only suggest a missing pair, in
// warnings.stet.
import ./symbols { spell_char }

pub data Pair { small: Char, capital: Char }

// Returns the line that gives this pair in a source.
pub fn Pair.spelled(self) -> Text { "pair {spell_char(@small)} {spell_char(@capital)}" }

// Names those lines in a message.
pub fn quote_pairs(pairs: [Pair]) -> Text { pairs.map(pair => "`{pair.spelled()}`").join(" and ") }

// A letter is in two pairs, or is paired with itself.
pub data PairedTwice { letter: Char }

pub spec fn are_paired(pairs: [Pair], one: Char, other: Char) -> Bool {
  pairs.has(Pair { small: one, capital: other }) or pairs.has(Pair { small: other, capital: one })
}

pub spec fn share_a_letter(one: Pair, other: Pair) -> Bool {
  one.small == other.small
    or one.small == other.capital
    or one.capital == other.small
    or one.capital == other.capital
}

// No letter is in two pairs, or is paired with itself.
pub spec fn are_separate(pairs: [Pair]) -> Bool {
  every i in 0..pairs.size {
    pairs[i].small != pairs[i].capital
      and every j in 0..i { not share_a_letter(pairs[i], pairs[j]) }
  }
}

pub type Pairs { pub readonly listed: List<Pair>, partners: Map<Char, Char> }
  claim every pair in @listed {
    @partners.get(pair.small) == pair.capital and @partners.get(pair.capital) == pair.small
  }
  claim every letter, partner in @partners { are_paired(@listed, letter, partner) }

pub fn Pairs.new(listed: [Pair]) -> Pairs {
  claim if succeeds { result.listed == listed }
  claim succeeds == are_separate(listed)

  var partners = Map<Char, Char>()
  for at, pair in listed {
    invariant every letter, partner in partners { are_paired(listed[..at], letter, partner) }

    if partners.has(pair.small) { fail PairedTwice { letter: pair.small } }
    partners[pair.small] = pair.capital
    if partners.has(pair.capital) { fail PairedTwice { letter: pair.capital } }
    partners[pair.capital] = pair.small
  }

  Pairs { listed, partners }
}

// Returns what caps lock makes of a character.
pub fn Pairs.swapped(self, char: Char) -> Char {
  // Each letter of a pair becomes the other.
  claim every pair in @listed {
    (if char == pair.small { result == pair.capital })
      and (if char == pair.capital { result == pair.small })
  }

  // Nothing becomes a letter that it isn't paired with.
  claim result == char or are_paired(@listed, char, result)

  @partners.get(char) else char
}

// Two different letters never look the same under caps lock.
pub proof fn letters_stay_apart(pairs: Pairs, one: Char, other: Char) {
  claim if one != other { pairs.swapped(one) != pairs.swapped(other) }
}
