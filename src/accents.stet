// A layout's accent sequences, in which no sequence is the beginning of another.
import ./symbols { Symbol }

// A dead key, and one or more symbols after it.
pub type Symbols = List<Symbol> where it.size >= 2 and it[0].is_dead

pub data Sequence { symbols: Symbols, char: Char }

// `complete` is a whole sequence, and is also how `longer` begins. The two may be the same.
pub data Ambiguous { complete: List<Symbol>, longer: List<Symbol> }

pub spec fn is_unambiguous(sequences: [Sequence]) -> Bool {
  every i in 0..sequences.size {
    every j in 0..sequences.size {
      if i != j { not sequences[j].symbols.starts_with(sequences[i].symbols) }
    }
  }
}

// The two that are named are both among the sequences, and do clash.
pub spec fn is_among(clash: Ambiguous, sequences: [Sequence]) -> Bool {
  clash.longer.starts_with(clash.complete)
    and sequences.any(sequence => sequence.symbols == clash.complete)
    and sequences.any(sequence => sequence.symbols == clash.longer)
}

spec fn is_in_order(sequences: [Sequence]) -> Bool {
  every i in 0..sequences.size {
    every j in i..sequences.size { sequences[i].symbols <= sequences[j].symbols }
  }
}

// The sequences are sorted, so that those with the same beginning are next to each other.
pub type Accents { pub readonly sequences: List<Sequence> }
  claim is_unambiguous(@sequences)
  claim is_in_order(@sequences)

pub fn Accents.new(listed: [Sequence]) -> Accents {
  claim if succeeds { is_permutation(result.sequences, listed) }
  claim succeeds == is_unambiguous(listed)
  claim if fails clash { is_among(clash, listed) }

  var sequences = copy listed
  sequences.sort_with((one, other) => one.symbols < other.symbols)
  prove is_in_order(sequences)

  // Sorting neither makes a clash nor hides one.
  proof order_is_irrelevant(sequences, listed)
  for at in 1..sequences.size {
    // No sequence so far begins the one after it.
    invariant every i in 1..min(at, sequences.size) {
      not sequences[i].symbols.starts_with(sequences[i - 1].symbols)
    }

    (complete, longer) = (sequences[at - 1].symbols, sequences[at].symbols)
    if longer.starts_with(complete) { fail Ambiguous { complete, longer } }
  }

  proof neighbors_are_enough(sequences)
  Accents { sequences }
}

proof fn order_is_irrelevant(one: [Sequence], other: [Sequence]) {
  require is_permutation(one, other)
  claim is_unambiguous(one) == is_unambiguous(other)
}

// In sorted order, all that lies between a sequence and one that it begins also begins with it.
proof fn neighbors_are_enough(sequences: [Sequence]) {
  require is_in_order(sequences)
  require every i in 1..sequences.size {
    not sequences[i].symbols.starts_with(sequences[i - 1].symbols)
  }

  claim is_unambiguous(sequences)

  prove every i in 0..sequences.size {
    every j in i + 1..sequences.size {
      not sequences[j].symbols.starts_with(sequences[i].symbols)
        and not sequences[i].symbols.starts_with(sequences[j].symbols)
    }
  } by {
    between(sequences[i].symbols, sequences[i + 1].symbols, sequences[j].symbols)
  }
}

proof fn between(first: [Symbol], middle: [Symbol], last: [Symbol]) {
  claim if first <= middle <= last and last.starts_with(first) { middle.starts_with(first) }
  claim if last.starts_with(first) { first <= last }
  claim if first <= middle <= last and first.starts_with(last) { first == middle }
}

// The range of sequences that some symbols could still become. Narrowing it a symbol at a time
// means that a keystroke needn't look again at all those before it.
pub data Candidates { start: Size, end: Size }

// The candidates are just the sequences that begin with `pressed`.
pub spec fn Accents.begin_with(self, candidates: Candidates, pressed: [Symbol]) -> Bool {
  candidates.start <= candidates.end <= @sequences.size and every at in 0..@sequences.size {
    (candidates.start <= at < candidates.end) == @sequences[at].symbols.starts_with(pressed)
  }
}

pub fn Accents.all_candidates(self) -> Candidates {
  claim @begin_with(result, [])

  Candidates { start: 0, end: @sequences.size }
}

// Keeps the candidates that go on with the last symbol that was pressed.
pub fn Accents.narrow(self, candidates: Candidates, pressed: [Symbol]) -> Candidates {
  proved require not pressed.is_empty() and @begin_with(candidates, pressed[..pressed.size - 1])
  claim @begin_with(result, pressed)

  depth = pressed.size - 1
  symbol = pressed[depth]

  // The candidates agree up to `depth`, so they're in the order of their symbols there.
  alike = @sequences[candidates.start..candidates.end]
  before = alike.partition_point(one => one.symbols.size <= depth or one.symbols[depth] < symbol)
  through = alike.partition_point(one => one.symbols.size <= depth or one.symbols[depth] <= symbol)
  Candidates { start: candidates.start + before, end: candidates.start + through }
}

pub type Progress = complete(Char) | begun | unknown

// Says how far some symbols have got through any of the sequences.
pub fn Accents.progress(self, candidates: Candidates, pressed: [Symbol]) -> Progress {
  proved require @begin_with(candidates, pressed)
  claim every sequence in @sequences {
    if sequence.symbols == pressed { result == :complete(sequence.char) }
  }

  claim if result is :complete(char) {
    any sequence in @sequences { sequence.symbols == pressed and sequence.char == char }
  }

  claim (result is :unknown)
    == every sequence in @sequences { not sequence.symbols.starts_with(pressed) }

  nearest = @sequences[candidates.start..candidates.end].first() else return :unknown
  if nearest.symbols.size == pressed.size { :complete(nearest.char) } else { :begun }
}
