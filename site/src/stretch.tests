import ./simulation { Small }

test "the stretches cover the whole download, without a gap" (small: Small) {
  transfer = Transfer(small.setup())
  var covered: Picos = 0
  for number in 0..=last_stretch(transfer) {
    stretch = Stretch(transfer, number)
    expect 0 <= stretch.from <= covered < stretch.to
    covered = stretch.to
  }

  expect covered == transfer.total()
}

test "ticks are round, and can be told apart late in a long download" {
  stretch = Stretch { from: 4_000_030 * millisecond, to: 4_000_330 * millisecond }
  expect stretch.ticks().map(tick => stretch.clock_text(tick))
    == ["4,000.05 s", "4,000.1 s", "4,000.15 s", "4,000.2 s", "4,000.25 s", "4,000.3 s"]
}
