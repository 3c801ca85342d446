import ./generated { Small, SmallLossy }
import ./samples { losing }
import ./setup { Chosen, Setup }
import ./simulations/go_back_n { simulate_losses }

test "the stretches cover the whole download, without a gap" (small: Small) {
  transfer = Transfer(small.setup())
  var covered: Picos = 0
  for number in 0..=last_stretch(transfer) {
    stretch = Stretch(transfer, number)
    expect 0 <= stretch.from <= covered < stretch.to
    covered = stretch.to
  }

  expect covered == transfer.total()
}

test "just the stretches in which no message is on its way are passed over" (lossy: SmallLossy) {
  check_steps(lossy.setup())
}

// A stretch is 178.36 ms long, so these put each end of a wait at many places in one.
test "just the empty stretches are passed over, wherever a wait begins and ends" {
  chosen = each(Chosen.only(1), :only(30), :only(32), :only(33), :only(40), :one_in(7))
  for timeout_microseconds in 150_000..=750_000 by 7000 {
    check_steps(Setup {
      ..losing(chosen, timeout_microseconds: timeout_microseconds),
      file_bytes: 38_400,
    })
  }
}

test "a stretch that ends just as the server goes back is passed over" {
  // The lost packet leaves at 12.04 ms, and the second stretch ends at 356.72.
  after_first = [344_679, 344_680].map(
    timeout => stretch_after(Timeline(Transfer(losing(:only(3), timeout_microseconds: timeout))), 0)
  )

  expect after_first == [1, 2]
}

fn check_steps(setup: Setup) {
  (transfer, copies) = (Transfer(setup), simulate_losses(setup).copies)
  (timeline, last) = (Timeline(transfer), last_stretch(transfer))
  length = Stretch(transfer, 0).length()
  var busy = Set.of([0, last])
  for sent in copies {
    ended_at = min(sent.replied_at else sent.arrived_at, transfer.total())
    for number in Int(sent.sent_at / length)..=Int((ended_at - 1) / length) { _ = busy.add(number) }
  }

  var earlier = -1
  for number in 0..=last + 1 {
    if number <= last and not busy.has(number) { continue }
    if earlier >= 0 { expect stretch_after(timeline, earlier) == number }
    if number <= last { expect stretch_before(timeline, number) == earlier }
    earlier = number
  }
}

test "ticks are round, and can be told apart late in a long download" {
  stretch = Stretch { from: 4_000_030 * millisecond, to: 4_000_330 * millisecond }
  expect stretch.ticks().map(tick => stretch.clock_text(tick))
    == ["4,000.05 s", "4,000.1 s", "4,000.15 s", "4,000.2 s", "4,000.25 s", "4,000.3 s"]
}
