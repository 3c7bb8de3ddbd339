// Random families of layouts, as source text and as what README.md says that each one should have.
import random
import ./accents { Sequence }
import ./helpers { symbols_of }
import ./layout { Tables }
import ./model
import ./pairs { Pair }

pub data Member {
  source: Text = "",
  tables: Tables,
  removes_too_much: Bool = false,  // It or an ancestor removes a sequence that wasn't inherited.
}

pub fn Member.is_refused(self) -> Bool {
  @removes_too_much or model.confuses_dots(@tables) or @tables.sequences.any(one => {
    @tables.sequences.any(other => other != one and other.symbols.starts_with(one.symbols))
  })
}

const letters = "iİıIaA"

// Each member starts as a copy of an earlier one, or of nothing, and adds lines in a random order.
pub fn random_family(edit rng: random.Rng) -> List<Member> {
  var family = List<Member>()
  for number in 0..1 + rng.below(7) {
    name = "l{number}"
    var member = Member { source: "layout {name}\n", tables: Tables { name } }
    if number > 0 and rng.below(8) > 0 {
      parent = family[number - 1 - rng.below(min(number, 2))]
      member = Member {
        ..parent,
        source: "layout {name} extends {parent.tables.name}\n",
        tables: Tables { ..parent.tables, name },
      }
    }

    var given = Set<Text>()  // One layout can't give the same thing twice.
    for _ in 0..rng.below(9) {
      match rng.below(4) {
        0 => member.add_key(edit rng, edit given)
        1 => member.add_pair(edit rng, edit given)
        2 => member.add_sequence(edit rng, edit given)
        else => member.add_required(edit rng)
      }
    }

    family.push(member)
  }

  rng.shuffle(edit family)
  family
}

fn random_letter(edit rng: random.Rng) -> Char { letters.char_list()[rng.below(6)] }

fn is_new(subjects: [Text], edit given: Set<Text>) -> Bool {
  if subjects.any(subject => given.has(subject)) { return false }
  given.extend(subjects)
  true
}

fn Member.add_key(edit self, edit rng: random.Rng, edit given: Set<Text>) {
  (name, position) = [("E00", 0), ("D01", 13), ("space", 48)][rng.below(3)]
  if not is_new([name], edit given) { return }

  @source.add("key {name}")
  for level in 0..1 + rng.below(4) {
    word = ["same", "same", "none", "dead:^", "^", "i", "ı"][rng.below(7)]
    @source.add(" {word}")
    if word == "same" { continue }
    @tables.keys[position][level] = if word == "none" { none } else { symbols_of(word)[0] }
  }

  @source.add("\n")
}

fn Member.add_pair(edit self, edit rng: random.Rng, edit given: Set<Text>) {
  both = [random_letter(edit rng), random_letter(edit rng)]
  if both[0] == both[1] or not is_new(both.map(letter => "{letter}"), edit given) { return }

  @source.add("pair {both[0]} {both[1]}\n")
  @tables.pairs.retain(pair => not both.has(pair.small) and not both.has(pair.capital))
  @tables.pairs.push(Pair { small: both[0], capital: both[1] })
}

fn Member.add_sequence(edit self, edit rng: random.Rng, edit given: Set<Text>) {
  words = ["dead:^ a", "dead:^ i", "dead:´ a", "dead:^ dead:´ a", "dead:^ a i"][rng.below(5)]
  if not is_new([words], edit given) { return }

  symbols = symbols_of(words)
  was_inherited = @tables.sequences.any(known => known.symbols == symbols)
  @tables.sequences.retain(known => known.symbols != symbols)
  if rng.below(if was_inherited { 2 } else { 16 }) == 0 {
    @source.add("sequence {words} -> none\n")
    if not was_inherited { @removes_too_much = true }
  } else {
    char = random_letter(edit rng)
    @source.add("sequence {words} -> {char}\n")
    @tables.sequences.push(Sequence { symbols, char })
  }
}

fn Member.add_required(edit self, edit rng: random.Rng) {
  chars = List.filled_by(1 + rng.below(2), _ => random_letter(edit rng))
  @source.add("require {chars.map(char => "{char}").join(" ")}\n")
  for char in chars { @tables.required.push_unique(char) }
}
