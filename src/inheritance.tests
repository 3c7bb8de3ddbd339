import random
import ./families
import ./helpers { sequence, tables_of }

fn flattened(text: Str, name: Str? = none) -> Tables {
  flatten(source.parse("a", text), name).tables
}

fn complaint(text: Str, name: Str? = none) -> Text {
  _ = flattened(text, name) catch e {
    return match e {
      Mistake(mistake) => "{mistake.place}: {mistake.message}"
      NoChoice(choice) => choice.message
    }
  }

  "accepted"
}

const base = """
  layout base
  key D01 i I î Î
  key D02 a A
  pair i I
  pair a A
  sequence dead:^ a -> â
  require i a
  """

fn child(lines: Str) -> Tables { flattened("{base}\nlayout test extends base\n{lines}") }

test "a layout has all that its ancestors have, in whatever order they're written" {
  expect flattened("layout test extends middle\n{base}\nlayout middle extends base")
    == tables_of(["i I î Î", "a A"], "iI aA", [sequence("dead:^ a", 'â')], "ia")
}

test "a key changes only the levels that it names" {
  expect child("key D01 ı same none").keys == tables_of(["ı I none Î", "a A"]).keys
}

test "a new pair replaces each inherited pair that has one of its letters" {
  expect child("pair i İ").pairs.sorted_by(pair => pair.small) == tables_of([], "aA iİ").pairs
  expect child("pair i A").pairs == tables_of([], "iA").pairs
  expect child(each("pair i İ\npair ı I", "pair ı I\npair i İ")).pairs.sorted_by(pair => pair.small)
    == tables_of([], "aA iİ ıI").pairs
}

test "a sequence can be replaced or removed" {
  expect child("sequence dead:^ a -> x").sequences == [sequence("dead:^ a", 'x')]
  expect child("sequence dead:^ a a -> x\nsequence dead:^ a -> none").sequences
    == [sequence("dead:^ a a", 'x')]
  expect complaint("layout a\nsequence dead:^ a -> none")
    == "a:2: there is no inherited sequence dead:^ a to remove"
}

test "required letters add up, and each counts once" {
  expect child("pair ı I\nrequire ı a ı").required == ['i', 'a', 'ı']
}

test "only the pairs that are left can confuse the two kinds of i" {
  text = "{base}\nlayout middle extends base\nrequire ı\nlayout test extends middle\npair i İ"
  expect complaint(text, "middle")
    == "a:8: layout middle has `pair i I`, but Turkish needs `pair i İ` and `pair ı I`"
  expect complaint(text, each("base", "test")) == "accepted"
}

test "a sequence that clashes with an inherited one is refused, with both places" {
  expect complaint("{base}\nlayout test extends base\nsequence dead:^ a a -> x")
    == "a:6: sequence dead:^ a is complete, but is also the beginning of dead:^ a a at a:9"
}

test "a layout gets nothing from its children or its siblings" {
  text = "layout test\nkey D01 a\nlayout b extends test\nkey D02 b\nlayout c extends test"
  expect flattened(text, "test") == tables_of(["a"])
  expect flattened(text, "c").keys == tables_of(["a"]).keys
}

test "a parent that's missing, given twice or its own descendant is refused" {
  expect complaint("layout a extends b") == "a:1: layout b isn't in any of the sources"
  expect complaint("layout a\nlayout a", each<Str?>(none, "a"))
    == "a:2: layout a was already given at a:1"
  expect complaint("layout a extends a") == "a:1: layout a inherits from itself"
  expect complaint("layout a extends b\nlayout b extends a") == "a:2: layout a inherits from itself"
  expect complaint("layout a extends b\nlayout b extends a\nlayout c extends b")
    == "a:1: layout b inherits from itself"
}

test "it has to be clear which layout is meant" {
  expect flatten([], none) fails NoChoice { message: "the sources have no layout" }
  expect complaint("layout a\nlayout b") == "choose one of a, b with --layout"
  expect complaint("layout a\nlayout b", "c") == "there is no layout `c`, only a, b"
}

test "with no name given, every layout counts, whichever extends which" {
  names = ['a', 'b', 'c', 'd']
  parents = [each(0..=4), each(0..=4), each(0..=4), each(0..=4)]  // 4 stands for no parent.
  var text = ""
  for at, name in names {
    extends = if names.get(parents[at]) is some(parent) { "extends {parent}" } else { "" }
    text.add("layout {name} {extends}\nrequire {name}\n")
  }

  // The layouts are one line of descent if one of them has all three others as ancestors.
  heir = names.find_where(name => {
    (flattened(text, "{name}") catch _ { return false }).required.size == 4
  })

  if heir is some(at) {
    expect flattened(text) == flattened(text, "{names[at]}")
  } else {
    expect complaint(text) != "accepted"
  }

  // A layout that's said to inherit from itself does.
  for at, name in names {
    if not complaint(text).ends_with("layout {name} inherits from itself") { continue }
    var ancestors: List<Int> = [parents[at]]
    for _ in 0..3 {
      ancestors.push(parents.get(ancestors[ancestors.size - 1]) else 4)
    }

    expect ancestors.has(at)
  }
}

// The order of the pairs and of the sequences isn't promised.
fn in_order(tables: Tables) -> Tables {
  Tables {
    ..tables,
    pairs: tables.pairs.sorted_by(pair => pair.small),
    sequences: tables.sequences.sorted_by(sequence => sequence.symbols[..]),
  }
}

test "each layout in a family is its parent, with its own lines applied" (seed: u64) {
  var rng = random.new(seed)
  family = families.random_family(edit rng)
  text = family.map(member => member.source[..]).join("\n")
  for member in family {
    if member.is_refused() {
      expect flattened(text, member.tables.name) fails Mistake { .. }
    } else {
      expect in_order(flattened(text, member.tables.name)) == in_order(member.tables)
    }
  }
}
