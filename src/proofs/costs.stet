// What the proofs of ways and of the planner share. Each measures a run by two counts, of which the
// second settles ties.
pub spec fn added(one: (Int, Int), other: (Int, Int)) -> (Int, Int) {
  (one.0 + other.0, one.1 + other.1)
}
