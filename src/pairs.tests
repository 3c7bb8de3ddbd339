fn pair(small: Char, capital: Char) -> Pair { Pair { small, capital } }

test "Turkish pairs keep the dot, and English ones don't" {
  turkish = Pairs([pair('i', 'İ'), pair('ı', 'I')])
  expect "iİıI".char_list().map(char => turkish.swapped(char)) == "İiIı".char_list()

  english = Pairs([pair('i', 'I')])
  expect "iİıI".char_list().map(char => english.swapped(char)) == "Iİıi".char_list()
}

test "a letter with no pair is left alone, whatever Unicode says" {
  expect Pairs([]).swapped('a') == 'a'
}

test "a letter can't have two partners, or be its own" {
  expect Pairs([pair('i', 'İ'), pair('i', 'I')]) fails PairedTwice { letter: 'i' }
  expect Pairs([pair('i', 'I'), pair('ı', 'I')]) fails PairedTwice { letter: 'I' }
  expect Pairs([pair('i', 'I'), pair('I', 'ı')]) fails PairedTwice { letter: 'I' }
  expect Pairs([pair('i', 'i')]) fails PairedTwice { letter: 'i' }
}
