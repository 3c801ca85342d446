// The first number from `low` up to `high` that fails a test, or else `high`. Those that pass have
// to come before those that don't.
pub fn first_failing(low: Int, high: Int, passes: fn(Int) -> Bool) -> Int {
  require low <= high
  claim low <= result <= high
  claim if result > low { passes(result - 1) }
  claim if result < high { not passes(result) }

  var from = low, to = high
  while from < to {
    invariant low <= from <= to <= high

    middle = from + (to - from) / 2
    if passes(middle) { from = middle + 1 } else { to = middle }
  }

  from
}
