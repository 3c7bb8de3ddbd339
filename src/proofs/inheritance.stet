// Why a flattened layout is the one that its lines describe.
part of inheritance

spec fn is_index(indexes: Map<Text, Int>, declarations: [Declaration]) -> Bool {
  (every name, at in indexes {
    0 <= at < declarations.size and declarations[at].name == name
  }) and every at, declaration in declarations { indexes.get(declaration.name) == at }
}

// `path` leads from `first` to `last`, and each step is to a parent.
spec fn is_ascent(path: [Int], first: Int, last: Int, declarations: [Declaration]) -> Bool {
  not path.is_empty()
    and (every at in path { 0 <= at < declarations.size })
    and path[0] == first
    and path[path.size - 1] == last
    and every i in 1..path.size {
      declarations[path[i - 1]].parent == declarations[path[i]].name
    }
}

proof fn there_is_one_lineage(one: [Int], other: [Int], name: Str, declarations: [Declaration]) {
  require names_differ(declarations)
  require is_lineage(one, name, declarations), is_lineage(other, name, declarations)
  claim one == other

  if one.size > 1 {
    there_is_one_lineage(one[1..], other[1..], declarations[one[1]].name, declarations)
  }
}

proof fn made_by_its_lineage(tables: Tables, lineage: [Int], declarations: [Declaration]) {
  require is_flattened(tables, declarations), is_lineage(lineage, tables.name, declarations)
  claim is_made_by(tables, lines_of(lineage, declarations))

  prove every other: List<Int> {
    if is_lineage(other, tables.name, declarations) { other == lineage }
  } by {
    there_is_one_lineage(other, lineage, tables.name, declarations)
  }
}

proof fn has_every_ancestors_lines(lineage: [Int], declarations: [Declaration]) {
  require every at in lineage { 0 <= at < declarations.size }
  claim every at in lineage {
    every line in declarations[at].statements { lines_of(lineage, declarations).has(line) }
  }

  if not lineage.is_empty() { has_every_ancestors_lines(lineage[1..], declarations) }
}

proof fn later_lines_keep_the_rest(
  heir: Tables,
  parent: Tables,
  inherited: [Statement],
  own: [Statement],
) {
  require is_made_by(parent, inherited), is_made_by(heir, inherited + own)
  claim inheritance_rules.keeps(heir, parent, own)

  only_a_line_changes_things(inherited, own)
}

proof fn only_a_line_changes_things(inherited: [Statement], own: [Statement]) {
  claim every position: Position {
    every level in 0..keys.level_count {
      symbol_after(inherited + own, position, level) == symbol_after(inherited, position, level)
        or any line in own {
          inheritance_rules.slot_in(line, position, level) is not :inherited
        }
    }
  }

  claim every pair: Pair {
    is_paired_after(inherited + own, pair) == is_paired_after(inherited, pair)
      or any line in own { inheritance_rules.takes_a_letter(line, pair) }
  }

  claim every pressed: Symbols {
    char_after(inherited + own, pressed) == char_after(inherited, pressed)
      or any line in own { inheritance_rules.names_sequence(line, pressed) }
  }

  if not own.is_empty() { only_a_line_changes_things(inherited, own[..own.size - 1]) }
}

spec fn has_no_repeats(lineage: [Int]) -> Bool {
  every i in 0..lineage.size {
    every j in 0..i { lineage[i] != lineage[j] }
  }
}

proof fn a_lineage_has_no_circle(lineage: [Int], name: Str, declarations: [Declaration]) {
  require names_differ(declarations), is_lineage(lineage, name, declarations)
  claim has_no_repeats(lineage)

  prove every i in 0..lineage.size {
    every j in 0..i { lineage[i] != lineage[j] }
  } by {
    // A layout that was in it twice would have two lineages, of different lengths.
    there_is_one_lineage(lineage[i..], lineage[j..], declarations[lineage[i]].name, declarations)
  }
}

proof fn the_heir_of_all_is_the_only_choice(
  lineage: [Int],
  name: Str,
  declarations: [Declaration],
) {
  require names_differ(declarations), is_lineage(lineage, name, declarations)
  require has_everyone(lineage, declarations)
  claim is_the_only_choice(name, none, declarations)

  a_lineage_has_no_circle(lineage, name, declarations)
}

proof fn elders_lines_come_first(lineage: [Int], generation: Size, declarations: [Declaration]) {
  require generation <= lineage.size, every at in lineage { 0 <= at < declarations.size }
  claim lines_of(lineage[generation..], declarations).is_prefix_of(lines_of(lineage, declarations))

  if generation > 0 {
    elders_lines_come_first(lineage[1..], generation - 1, declarations)
  }
}
