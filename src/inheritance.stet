// Flattens a layout and its ancestors into one.
part proofs/inheritance

import ./accents { Sequence, Symbols }
import ./inheritance_rules {
  are_consistent, char_after, is_flattened, is_lineage, is_made_by, is_paired_after, is_required_by,
  leave_dots_apart, leave_no_clash, lines_of, names_differ, remove_only_what_is_there, symbol_after,
}
import ./layout { Layout, Levels, Tables }
import ./layout_name { Name }
import ./pairs { Pair }
import ./source { Declaration, Mistake, Place, Slots, Statement }
import ./keys { Position }
import ./symbols
import ./turkish
import ./turkish_rules

// The sources don't say which layout is meant.
pub data NoChoice { message: Text }

// Flattens the layout with this name or, if there's no name, the one that descends from all others.
pub fn flatten(declarations: [Declaration], name: Str?) -> Layout {
  claim never panics

  // The layout has just what its ancestors' lines, and then its own, give it.
  claim if succeeds { is_flattened(result.tables, declarations) }
  claim if succeeds { is_meant(result.tables.name, name, declarations) }

  // Unless a layout is asked for by name, none that was written is passed over.
  claim every lineage: List<Int> {
    if succeeds and name is none and is_lineage(lineage, result.tables.name, declarations) {
      has_everyone(lineage, declarations)
    }
  }

  // If it's clear which layout is meant, and all its ancestors are there, only its lines can be at
  // fault. An ancestor's sequences may clash, and its pairs may confuse the two kinds of i, as long
  // as those that are left don't.
  claim every wanted in declarations {
    every lineage: List<Int> {
      if names_differ(declarations)
          and is_lineage(lineage, wanted.name, declarations)
          and (name == wanted.name or (name is none and has_everyone(lineage, declarations)))
          and are_consistent(lines_of(lineage, declarations)) {
        succeeds
      }
    }
  }

  prove every wanted in declarations {
    every lineage: List<Int> {
      if names_differ(declarations)
          and is_lineage(lineage, wanted.name, declarations)
          and has_everyone(lineage, declarations) {
        is_the_only_choice(wanted.name, none, declarations)
      }
    }
  } by {
    the_heir_of_all_is_the_only_choice(lineage, wanted.name, declarations)
  }

  indexes = index_by_name(declarations)
  chosen = choose(declarations, name)
  lineage = find_lineage(declarations, indexes, chosen)
  if name is none { refuse_other_circles(declarations, lineage) }

  draft = apply_all(declarations, lineage)
  Layout(draft.tables(declarations[chosen].name)) catch e {
    match e {
      accents.Ambiguous(clash) => fail draft.explain(clash)
      turkish.DotsMixed(mixed) => fail Mistake {
        place: declarations[chosen].place,
        message: "layout {declarations[chosen].name} {mixed.complaint()}",
      }
      pairs.PairedTwice(_) => panic("a new pair replaces those that have its letters")
      layout.RequiredTwice(_) => panic("a draft keeps its required letters in a set")
    }
  }
}

// No letter that an ancestor requires is let off, even if that ancestor can't be compiled itself.
pub proof fn ancestors_letters_are_required(
  declarations: [Declaration],
  name: Str?,
  lineage: [Int],
) {
  claim if flatten(declarations, name) returns heir
      and is_lineage(lineage, heir.tables.name, declarations) {
    every at in lineage {
      every line in declarations[at].statements {
        if line.change is :required(chars) {
          every char in chars { heir.tables.required.has(char) }
        }
      }
    }
  }

  if flatten(declarations, name) returns heir
      and is_lineage(lineage, heir.tables.name, declarations) {
    made_by_its_lineage(heir.tables, lineage, declarations)
    has_every_ancestors_lines(lineage, declarations)
  }
}

// A layout has all that its parent has, apart from what it changes.
pub proof fn a_child_keeps_the_rest(declarations: [Declaration], child: Declaration, parent: Name) {
  require declarations.has(child), child.parent == parent
  claim if flatten(declarations, child.name) returns heir
      and flatten(declarations, parent) returns elder {
    inheritance_rules.keeps(heir.tables, elder.tables, child.statements)
  }

  if flatten(declarations, child.name) returns heir
      and flatten(declarations, parent) returns elder {
    prove every lineage: List<Int> {
      if is_lineage(lineage, child.name, declarations) {
        inheritance_rules.keeps(heir.tables, elder.tables, child.statements)
      }
    } by {
      prove declarations[lineage[0]] == child
      made_by_its_lineage(heir.tables, lineage, declarations)
      made_by_its_lineage(elder.tables, lineage[1..], declarations)
      later_lines_keep_the_rest(
        heir.tables,
        elder.tables,
        lines_of(lineage[1..], declarations),
        child.statements,
      )
    }
  }
}

// It's the one that was asked for or, if none was, every other layout is a parent.
spec fn is_meant(chosen: Str, name: Str?, declarations: [Declaration]) -> Bool {
  if name is some(wanted) { return chosen == wanted }
  every other in declarations {
    other.name == chosen or is_a_parent(other.name, declarations)
  }
}

spec fn is_the_only_choice(chosen: Str, name: Str?, declarations: [Declaration]) -> Bool {
  is_meant(chosen, name, declarations)
    and (name is not none or not is_a_parent(chosen, declarations))
}

spec fn is_a_parent(name: Str, declarations: [Declaration]) -> Bool {
  any child in declarations { child.parent == name }
}

spec fn has_everyone(lineage: [Int], declarations: [Declaration]) -> Bool {
  every at in 0..declarations.size { lineage.has(at) }
}

fn index_by_name(declarations: [Declaration]) -> Map<Text, Int> {
  claim succeeds == names_differ(declarations)
  claim if succeeds { is_index(result, declarations) }

  var indexes = Map<Text, Int>()
  for at, declaration in declarations {
    invariant names_differ(declarations[..at]) and is_index(indexes, declarations[..at])

    if indexes.put(declaration.name, at) is some(first) {
      message = "layout {declaration.name} was already given at {declarations[first].place}"
      fail Mistake { place: declaration.place, message }
    }
  }

  indexes
}

fn choose(declarations: [Declaration], name: Str?) -> Int {
  claim if succeeds {
    0 <= result < declarations.size and is_meant(declarations[result].name, name, declarations)
  }

  claim every at, wanted in declarations {
    if names_differ(declarations) and is_the_only_choice(wanted.name, name, declarations) {
      succeeds and result == at
    }
  }

  if declarations.is_empty() { fail NoChoice { message: "the sources have no layout" } }
  if name is some(wanted) {
    return declarations.find_where(declaration => declaration.name == wanted)
      else fail NoChoice { message: "there is no layout `{wanted}`, only {names(declarations)}" }
  }

  parents = Set.of(declarations.filter_map(declaration => declaration.parent))
  is_leaf = declarations.map(declaration => not parents.has(declaration.name))
  if is_leaf.count(leaf => leaf) > 1 {
    fail NoChoice { message: "choose one of {names(declarations)} with --layout" }
  }

  // With no leaf, every layout is in a circle, which flattening any of them reports.
  is_leaf.find(true) else 0
}

fn names(declarations: [Declaration]) -> Text {
  declarations.map(declaration => declaration.name[..]).join(", ")
}

// Returns the index of the chosen layout, then of its parent, and so on.
fn find_lineage(declarations: [Declaration], indexes: Map<Text, Int>, chosen: Int) -> List<Int> {
  proved require 0 <= chosen < declarations.size and is_index(indexes, declarations)
  claim terminates  // A circle of parents isn't followed forever.
  claim if succeeds { is_lineage(result, declarations[chosen].name, declarations) }
  claim every lineage: List<Int> {
    if is_lineage(lineage, declarations[chosen].name, declarations) {
      succeeds and result == lineage
    }
  }

  prove every lineage: List<Int> {
    if is_lineage(lineage, declarations[chosen].name, declarations) { has_no_repeats(lineage) }
  } by {
    a_lineage_has_no_circle(lineage, declarations[chosen].name, declarations)
  }

  var at = chosen, visited = Set.of([chosen])
  while declarations[at].parent is some(parent) {
    invariant is_ascent(visited.keys(), chosen, at, declarations)
    invariant every lineage: List<Int> {
      if is_lineage(lineage, declarations[chosen].name, declarations) {
        visited.keys().is_prefix_of(lineage)
      }
    }

    decreases declarations.size - visited.size

    place = declarations[at].place
    at = indexes.get(parent)
      else fail Mistake { place, message: "layout {parent} isn't in any of the sources" }
    if visited.has(at) { fail circle(parent, place) }
    visited.add(at)
    proof pigeonhole_in_range(visited.keys(), index => index, 0, declarations.size)
  }

  visited.keys()
}

// `lineage` is the lineage of the only layout that isn't a parent. So any layout outside it is in a
// circle, and may be the very one that was meant.
fn refuse_other_circles(declarations: [Declaration], lineage: [Int]) {
  claim succeeds == has_everyone(lineage, declarations)

  members = Set.of(lineage)
  for at, declaration in declarations {
    if not members.has(at) { fail circle(declaration.name, declaration.place) }
  }
}

fn circle(name: Str, place: Place) -> Mistake {
  Mistake { place, message: "layout {name} inherits from itself" }
}

// Applies the eldest ancestor's lines first.
fn apply_all(declarations: [Declaration], lineage: [Int]) -> Draft {
  proved require every at in lineage { 0 <= at < declarations.size }
  claim if succeeds { result.applied == lines_of(lineage, declarations) }
  claim succeeds == remove_only_what_is_there(lines_of(lineage, declarations))

  var draft = Draft {}
  for generation, at in reverse lineage {
    invariant draft.applied == lines_of(lineage[generation..], declarations)

    proof elders_lines_come_first(lineage, generation, declarations)
    spec inherited = draft.applied
    for done, statement in declarations[at].statements {
      invariant draft.applied == inherited + declarations[at].statements[..done]

      draft.apply(statement)
    }
  }

  draft
}

data PlacedChar { char: Char, place: Place }

// A layout as far as its ancestors' lines, and then its own, have been applied.
type Draft {
  keys: [Levels; keys.position_count] = [layout.blank_key; keys.position_count],
  pairs: Map<Char, Pair> = Map(),
  sequences: Map<Symbols, PlacedChar> = Map(),
  required: Set<Char> = Set(),
  applied: ProofOnly<List<Statement>> = proof_only([]),
}
  claim every position: Position {
    every level in 0..keys.level_count {
      @keys[position][level] == symbol_after(@applied, position, level)
    }
  }
  claim is_under_both_letters(@pairs)
  claim every pair: Pair {
    (@pairs.get(pair.small) == pair) == is_paired_after(@applied, pair)
  }
  claim every pressed: Symbols {
    @sequences.get(pressed)?.char == char_after(@applied, pressed)
  }
  claim every char: Char { @required.has(char) == is_required_by(@applied, char) }
  claim remove_only_what_is_there(@applied)

spec fn is_under_both_letters(by_letter: Map<Char, Pair>) -> Bool {
  every letter, pair in by_letter {
    (letter == pair.small or letter == pair.capital)
      and pair.small != pair.capital
      and by_letter.get(pair.small) == pair
      and by_letter.get(pair.capital) == pair
  }
}

fn Draft.apply(edit self, statement: Statement) {
  claim @applied == if succeeds { old @applied + [statement] } else { old @applied }
  claim fails
    == (statement.change is :no_sequence(pressed) and char_after(old @applied, pressed) is none)

  match statement.change {
    :key(position, slots) => overlay(edit @keys[position], slots)
    :pair(pair) => {
      unpair(edit @pairs, pair.small)
      unpair(edit @pairs, pair.capital)

      // The pairs that are left are whole, and have neither letter.
      prove is_under_both_letters(@pairs)
        and not @pairs.has(pair.small)
        and not @pairs.has(pair.capital)
      @pairs[pair.small] = pair
      @pairs[pair.capital] = pair
    }
    :sequence(pressed, char) => @sequences[pressed] = PlacedChar { char, place: statement.place }
    :no_sequence(pressed) => if @sequences.swap_remove(pressed) is none {
      message = "there is no inherited sequence {symbols.spell_symbols(pressed)} to remove"
      fail Mistake { place: statement.place, message }
    }
    :required(chars) => @required.extend(chars)
  }

  @applied = proof_only(@applied + [statement])
}

fn overlay(edit levels: Levels, slots: Slots) {
  claim every level in 0..keys.level_count {
    levels[level] == match slots.get(level) else :inherited {
      :inherited => (old levels)[level]
      :blank => none
      :carries(symbol) => symbol
    }
  }

  for level, slot in slots {
    match slot {
      :inherited => {}
      :blank => levels[level] = none
      :carries(symbol) => levels[level] = symbol
    }
  }
}

// Both letters lose their partner, or I would still turn into i after i was paired with İ.
fn unpair(edit by_letter: Map<Char, Pair>, letter: Char) {
  pair = by_letter.get(letter) else return
  _ = by_letter.swap_remove(pair.small)
  _ = by_letter.swap_remove(pair.capital)
}

fn Draft.tables(self, name: Name) -> Tables {
  claim result.name == name and is_made_by(result, @applied)
  claim pairs.are_separate(result.pairs) and layout.are_distinct(result.required)
  claim accents.is_unambiguous(result.sequences) == leave_no_clash(@applied)
  claim turkish_rules.keeps_dots_apart(result) == leave_dots_apart(@applied)

  Tables {
    name,
    keys: @keys,
    pairs: @pairs.filter_map((letter, pair) => if letter == pair.small { pair } else { none }),
    sequences: @sequences.map((pressed, placed) => Sequence {
      symbols: pressed,
      char: placed.char,
    }),
    required: @required.keys(),
  }
}

fn Draft.explain(self, clash: accents.Ambiguous) -> Mistake {
  complete = symbols.spell_symbols(clash.complete)
  longer = "{symbols.spell_symbols(clash.longer)} at {@sequences[clash.longer].place}"
  Mistake {
    place: @sequences[clash.complete].place,
    message: "sequence {complete} is complete, but is also the beginning of {longer}",
  }
}
