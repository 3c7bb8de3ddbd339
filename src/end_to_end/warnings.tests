// What `compile` warns of: the pairs of i, other pairs, and sequences with no twin.
import random
import server/scenarios { read_file, read_file_bytes, run_command, write_file }
import ../compiled
import ../decompile
import ../helpers { tables_of }
import ../keys
import ../pairs
import ../symbols
import ./tool { no_pair, no_twin, printing, turkish, warning, with_tool }

test "a layout that requires ı or İ is warned of each Turkish pair that it lacks" with scenarios {
  keys = "key C11 i İ\nkey D08 ı I"
  (own, missing) = each(
    ("pair ı I", "`pair i İ`"),
    ("pair i İ", "`pair ı I`"),
    ("pair i a", "`pair i İ` and `pair ı I`"),
  )
  with_tool(() => {
    write_file(
      "a",
      "layout base\n{keys}\npair i I\nlayout school extends base\nrequire i İ ı I\n{own}",
    )
    expect run_command("compile a -o out") == warning([no_pair("school", missing)])
    expect run_command("replay out C11 D08") == printing(["iı"])
  })
}

test "a letter and its capital that are on keys, but in no pair, get a warning" with scenarios {
  with_tool(() => {
    write_file("a", "layout base\nkey C01 a A â\npair a A\nlayout school extends base\nkey C02 Â")
    expect run_command("compile a -o out") == warning([no_pair("school", "`pair â Â`")])
    expect run_command("replay out caps C01 altgr+C01") == printing(["Aâ"])
  })
}

test "just the letters that caps lock would miss are named, in order of code" (seed: u64)
    with scenarios {
  capitals = [('a', 'A'), ('â', 'Â'), ('ÿ', 'Ÿ'), ('ğ', 'Ğ'), ('ς', 'Σ'), ('σ', 'Σ'), ('𐐨', '𐐀')]
  chars = "aAâÂÿŸğĞςσΣ𐐨𐐀iİıIßẞǅǄⓐⒶ1".char_list()
  var rng = random.new(seed), tables = tables_of([]), carried = Set<Char>()
  for position in 0..keys.position_count {
    symbol = symbols.Symbol { char: chars[rng.below(chars.size)], is_dead: rng.below(4) == 0 }
    tables.keys[position][rng.below(keys.level_count)] = symbol
    if not symbol.is_dead { carried.add(symbol.char) }
  }

  var unpaired = copy chars
  rng.shuffle(edit unpaired)
  for _ in 0..rng.below(5) {
    tables.pairs.push(pairs.Pair { small: unpaired.remove(0), capital: unpaired.remove(0) })
  }

  var messages = List<Text>()
  for (small, capital) in capitals {
    if [small, capital].all(char => carried.has(char) and unpaired.has(char)) {
      messages.push(no_pair("test", "`pair {small} {capital}`"))
    }
  }

  with_tool(() => {
    write_file("a", decompile.to_source(tables))
    expect run_command("compile a -o out") == warning(messages)
    expect read_file_bytes("out") == compiled.encode(tables)
  })
}

test "a Turkish layout that keeps latin's sequences for i and I is warned of each" with scenarios {
  with_tool(() => {
    text = read_file("turkish.layout") else panic("it's shipped")
    kept = text.lines().filter(line => not line.starts_with("sequence"))
    write_file("turkish.layout", kept.join("\n"))

    var messages = List<Text>()
    for accent in "^¨´`".chars {
      messages.push(no_twin("turkish-q", "dead:{accent} i", "dead:{accent} İ"))
      messages.push(no_twin("turkish-q", "dead:{accent} I", "dead:{accent} ı"))
    }

    expect run_command("compile {turkish} -l turkish-q -o out") == warning(messages)
    expect run_command("replay out caps B07 C11 C09 C09 shift+E03 C11") == printing(["MİLL^İ"])
  })
}

test "a sequence's twin may come from another generation" with scenarios {
  text = """
    layout base
    key E03 3 dead:^
    key D08 ı I
    key C11 i İ
    pair i I
    sequence dead:^ i -> î
    sequence dead:^ I -> Î
    layout school extends base
    require i İ ı I î Î
    pair i İ
    pair ı I
    """
  dotted = no_twin("school", "dead:^ i", "dead:^ İ")
  dotless = no_twin("school", "dead:^ I", "dead:^ ı")
  with_tool(() => {
    write_file("a", text)
    expect run_command("compile a -o out") == warning([dotted, dotless])
    write_file("a", "{text}\nsequence dead:^ İ -> Î")
    expect run_command("compile a -o out") == warning([dotless])
  })
}

test "if ı or İ is required, just the sequences with no twin are named" (seed: u64) with scenarios {
  var rng = random.new(seed), twins = Map<Text, Text>()
  words = [("i", "İ"), ("İ", "i"), ("ı", "I"), ("I", "ı"), ("a", "a"), ("dead:i", "dead:i")]
  for _ in 0..rng.below(40) {
    (one, other) = (words[rng.below(6)], words[rng.below(6)])
    twins["dead:^ {one.0} {other.0}"] = "dead:^ {one.1} {other.1}"
  }

  required = ['ı', 'İ', 'i'][rng.below(3)]
  var text = "layout mine\nkey D01 i İ ı I\npair i İ\npair ı I\nrequire {required}\n"
  var messages = List<Text>()
  for pressed, twin in twins {
    text.add("sequence {pressed} -> {rng.below(10)}\n")
    if required != 'i' and not twins.has(twin) { messages.push(no_twin("mine", pressed, twin)) }
  }

  with_tool(() => {
    write_file("mine", text)
    expect run_command("compile mine -o out") == warning(messages)
  })
}

test "the warning about i comes first, then other pairs, then twins" with scenarios {
  with_tool(() => {
    write_file(
      "a",
      "layout mine\nsequence dead:^ i -> î\nkey D01 b B a A\nkey D02 i İ ı I\nrequire ı",
    )
    expect run_command("compile a -o out") == warning([
      no_pair("mine", "`pair i İ` and `pair ı I`"),
      no_pair("mine", "`pair a A`"),
      no_pair("mine", "`pair b B`"),
      no_twin("mine", "dead:^ i", "dead:^ İ"),
    ])
  })
}
