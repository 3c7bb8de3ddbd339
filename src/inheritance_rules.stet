// What a layout ought to have, for claims to refer to. None of this is in the built program.
//
// `lines` is always the lines of a layout's ancestors, from the eldest down, and then its own.
import ./accents { Sequence, Symbols }
import ./keys { Level, Position }
import ./layout { Tables }
import ./pairs { Pair }
import ./source { Declaration, Slot, Statement }
import ./symbols { Symbol }
import ./turkish_rules { mixes_dots }

// The tables are those of the one layout that has their name, with all that it inherits.
pub spec fn is_flattened(tables: Tables, declarations: [Declaration]) -> Bool {
  names_differ(declarations) and any lineage: List<Int> {
    is_lineage(lineage, tables.name, declarations)
      and are_consistent(lines_of(lineage, declarations))
      and is_made_by(tables, lines_of(lineage, declarations))
  }
}

pub spec fn names_differ(declarations: [Declaration]) -> Bool {
  every i in 0..declarations.size {
    every j in 0..i { declarations[i].name != declarations[j].name }
  }
}

// `lineage` has the index of the layout with this name, then of its parent, and so on up to one
// that has no parent.
pub spec fn is_lineage(lineage: [Int], name: Str, declarations: [Declaration]) -> Bool {
  not lineage.is_empty()
    and (every at in lineage { 0 <= at < declarations.size })
    and declarations[lineage[0]].name == name
    and (every i in 1..lineage.size {
      declarations[lineage[i - 1]].parent == declarations[lineage[i]].name
    })
    and declarations[lineage[lineage.size - 1]].parent is none
}

pub spec fn lines_of(lineage: [Int], declarations: [Declaration]) -> [Statement] {
  youngest = lineage.first() else return []
  own = declarations.get(youngest) else return []
  lines_of(lineage[1..], declarations) + own.statements
}

// The tables have all that the lines give, and nothing else.
pub spec fn is_made_by(tables: Tables, lines: [Statement]) -> Bool {
  (every position: Position {
    every level in 0..keys.level_count {
      tables.keys[position][level] == symbol_after(lines, position, level)
    }
  })
    and (every pair: Pair { tables.pairs.has(pair) == is_paired_after(lines, pair) })
    and (every sequence: Sequence {
      tables.sequences.has(sequence) == (char_after(lines, sequence.symbols) == sequence.char)
    })
    and every char: Char { tables.required.has(char) == is_required_by(lines, char) }
}

// A key's level carries what the last line to change it says.
pub spec fn symbol_after(lines: [Statement], position: Position, level: Int) -> Symbol? {
  last = lines.last() else return none
  match slot_in(last, position, level) {
    :inherited => symbol_after(lines[..lines.size - 1], position, level)
    :blank => none
    :carries(symbol) => symbol
  }
}

pub spec fn slot_in(line: Statement, position: Position, level: Int) -> Slot {
  if line.change is :key(named, slots) and named == position and 0 <= level < slots.size {
    slots[level]
  } else {
    :inherited
  }
}

// A pair lasts until a line pairs one of its letters in some other way.
pub spec fn is_paired_after(lines: [Statement], pair: Pair) -> Bool {
  last = lines.last() else return false
  if last.change is :pair(given) and pairs.share_a_letter(given, pair) {
    given == pair
  } else {
    is_paired_after(lines[..lines.size - 1], pair)
  }
}

// A sequence types what the last line with its symbols says, unless that line removes it.
pub spec fn char_after(lines: [Statement], symbols: [Symbol]) -> Char? {
  last = lines.last() else return none
  match last.change {
    :sequence(named, char) if named == symbols => char
    :no_sequence(named) if named == symbols => none
    else => char_after(lines[..lines.size - 1], symbols)
  }
}

// Required characters only add up.
pub spec fn is_required_by(lines: [Statement], char: Char) -> Bool {
  any line in lines { line.change is :required(chars) and chars.has(char) }
}

// Each sequence that's removed was there, none that remains is the beginning of another, and no
// pair that remains confuses the two kinds of i if ı or İ is required.
pub spec fn are_consistent(lines: [Statement]) -> Bool {
  remove_only_what_is_there(lines) and leave_no_clash(lines) and leave_dots_apart(lines)
}

pub spec fn remove_only_what_is_there(lines: [Statement]) -> Bool {
  every at, line in lines {
    if line.change is :no_sequence(symbols) { char_after(lines[..at], symbols) is not none }
  }
}

pub spec fn leave_no_clash(lines: [Statement]) -> Bool {
  every one: Symbols {
    every other: Symbols {
      if char_after(lines, one) is not none and char_after(lines, other) is not none {
        one == other or not one.is_prefix_of(other)
      }
    }
  }
}

pub spec fn leave_dots_apart(lines: [Statement]) -> Bool {
  if is_required_by(lines, 'ı') or is_required_by(lines, 'İ') {
    every pair: Pair {
      if is_paired_after(lines, pair) { not mixes_dots(pair) }
    }
  }
}

// The heir has all that the parent has, apart from what one of its `own` lines changes.
pub spec fn keeps(heir: Tables, parent: Tables, own: [Statement]) -> Bool {
  (every char in parent.required { heir.required.has(char) })
    and (every position: Position {
      every level in 0..keys.level_count {
        heir.keys[position][level] == parent.keys[position][level]
          or any line in own { slot_in(line, position, level) is not :inherited }
      }
    })
    and (every pair in parent.pairs {
      heir.pairs.has(pair) or any line in own { takes_a_letter(line, pair) }
    })
    and every sequence in parent.sequences {
      heir.sequences.has(sequence) or any line in own { names_sequence(line, sequence.symbols) }
    }
}

pub spec fn takes_a_letter(line: Statement, pair: Pair) -> Bool {
  line.change is :pair(given) and pairs.share_a_letter(given, pair)
}

pub spec fn names_sequence(line: Statement, symbols: [Symbol]) -> Bool {
  (line.change is :sequence(named, _) | :no_sequence(named)) and named == symbols
}
