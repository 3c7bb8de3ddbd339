import random
import unicode
import ./accents { Sequence }
import ./compiled
import ./families
import ./helpers { sequence, tables_of }
import ./inheritance
import ./keys { Level, Position }
import ./model
import ./pairs { Pair }
import ./source
import ./symbols { Symbol }

fn recompiled(tables: Tables) -> Tables {
  inheritance.flatten(source.parse("a", to_source(tables)), none).tables
}

test "a layout is written in sections, without what's blank" {
  tables = tables_of(["i İ", "", "none dead:^ U+0020"], "iİ", [sequence("dead:^ i", 'î')], "iî")
  expect to_source(tables) == """
    layout test

    require i î

    key D01 i İ
    key D03 none dead:^ U+0020

    pair i İ

    sequence dead:^ i -> î

    """
  expect to_source(tables_of([])) == "layout test\n"
}

test "characters that look like the source's own marks come back as they were" {
  tables =
    tables_of(["/ / # dead:/", "U + U+000A U+FEFF"], "->", [sequence("dead:- - >", '>')], "// \r")
  expect recompiled(tables) == Tables { ..tables, required: ['/', ' ', '\r'] }
}

test "a name comes back as it was, whatever letters it has" {
  var name = "U"
  for code in 0..0x110000 {
    if Char.of(u32(code)) is some(char) and unicode.is_letter(char) { name.push_char(char) }
  }

  expect recompiled(Tables { name }).name == name
}

test "what's decompiled compiles to the same bytes" (
  placed: List<(Position, Level, Symbol)>,
  letters: Set<Char>,
  endings: Map<(Char, Symbol), Char>,
  required: Set<Char>,
) {
  var tables = Tables { name: "ölçü_2", required: required.keys() }
  for (position, level, symbol) in placed { tables.keys[position][Int(level)] = symbol }
  for two in letters.keys().chunks(2) {
    if two is [small, capital] { tables.pairs.push(Pair { small, capital }) }
  }

  for (accent, symbol), char in endings {
    tables.sequences.push(Sequence {
      symbols: [Symbol { char: accent, is_dead: true }, symbol],
      char,
    })
  }

  if model.confuses_dots(tables) { return }  // These are neither compiled nor loaded.
  expect compiled.encode(recompiled(tables)) == compiled.encode(tables)
}

test "any tables that can be loaded, even hand-made ones, compile to the same bytes" (seed: u64) {
  // There are so few letters that each list often has repeats.
  var rng = random.new(seed), tables = Tables { name: "test" }
  letters = ['i', 'İ', 'ı', 'I', 'a']
  for _ in 0..rng.below(7) {
    (one, other) = (letters[rng.below(5)], letters[rng.below(5)])
    match rng.below(3) {
      0 => tables.pairs.push(Pair { small: one, capital: other })
      1 => tables.sequences.push(sequence("dead:^ {one}", other))
      else => tables.required.push(one)
    }
  }

  _ = layout.Layout(tables) catch _ { return }
  expect compiled.encode(recompiled(tables)) == compiled.encode(tables)
}

test "a layout that changed what it inherited also compiles to the same bytes" (seed: u64) {
  var rng = random.new(seed)
  family = families.random_family(edit rng)
  declarations = source.parse("a", family.map(member => member.source[..]).join("\n"))
  for member in family {
    if member.is_refused() { continue }
    tables = inheritance.flatten(declarations, member.tables.name).tables
    expect compiled.encode(recompiled(tables)) == compiled.encode(tables)
  }
}
