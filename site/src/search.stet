// The first number from `low` up to `high` that fails a test, or else `high`. Those that pass have
// to come before those that don't.
pub fn first_failing(low: Int, high: Int, passes: fn(Int) -> Bool) -> Int {
  var from = low, to = high
  while from < to {
    middle = from + (to - from) / 2
    if passes(middle) { from = middle + 1 } else { to = middle }
  }

  from
}
