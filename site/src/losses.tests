import ./examples { Example }
import ./generated { LifelikeLossy, SmallLossy }
import ./samples { link, losing }
import ./setup { Chosen, Link, Loss }
import ./simulations/go_back_n { simulate_losses }
import ./transfer { Transfer }

// The total in microseconds, how many packets are lost, and how many extra copies are sent.
fn outcome(setup: Setup) -> List<Int> {
  transfer = Transfer(setup)
  [
    Int((transfer.total() + microsecond / 2) / microsecond),
    transfer.losses.count,
    transfer.extra_copies(),
  ]
}

test "the server goes back to a lost packet a timeout after it began to leave" {
  expect outcome(losing(:only(3))) == [247_080, 1, 4]
  expect Transfer(losing(:only(3))).losses.attempt(0).length == 202_000 * microsecond
  expect outcome(losing(:only(3), timeout_microseconds: 400_000)) == [447_080, 1, 4]
}

test "slow start begins again from one packet" {
  expect outcome(Setup { ..losing(:only(3)), starting_packets: 4 }) == [286_160, 1, 4]
}

test "a timeout that's shorter than the round trip counts as the round trip" {
  expect outcome(losing(:only(3), timeout_microseconds: each(0, 21_039, 21_040))) == [68_120, 1, 4]
  expect outcome(losing(:only(3), timeout_microseconds: 21_041)) == [68_121, 1, 4]

  // A lone packet of 100 bytes has a round trip of 20.14 ms.
  expect outcome(Setup { ..losing(:only(1), timeout_microseconds: 0), file_bytes: 60 })
    == [40_280, 1, 1]
}

fn busy(timeout_microseconds: Int) -> Setup {
  Setup {
    ..losing(:only(3), timeout_microseconds: timeout_microseconds),
    file_bytes: 96_000,
    window_bytes: 1_000_000,
  }
}

test "a turn under way at the timeout is finished, and one that would begin just then doesn't" {
  expect outcome(busy(each(30_001, 30_500, 31_000))) == [151_040, 1, 31]
  expect outcome(busy(30_000)) == [150_040, 1, 30]
}

test "the short last packet can be lost, and a number past it loses nothing" {
  expect outcome(Setup { ..losing(:only(10)), file_bytes: 9000 }) == [263_520, 1, 1]
  expect outcome(Setup { ..losing(each(Chosen.only(11), :one_in(11))), file_bytes: 9000 })
    == [63_520, 0, 0]
}

test "each of one in every N costs a timeout" {
  expect outcome(losing(:one_in(3))) == [630_040, 3, 10]
  expect outcome(losing(:one_in(6)))[0] == 264_120
}

test "a video loses one packet in every hundred, or thousand" {
  video = Example.video.setup()
  loss = Loss { chosen: :one_in(100), timeout_microseconds: 200_000 }
  expect outcome(video) == [51_797_756, 0, 0]
  expect outcome(Setup { ..video, loss }) == [271_601_091, 342, 34_497]
  expect outcome(Setup { ..video, loss: Loss { ..loss, chosen: :one_in(1000) } })[0] == 73_687_680
}

fn check_losses(setup: Setup) {
  (transfer, played) = (Transfer(setup), simulate_losses(setup))
  expect transfer.total() == played.total() and transfer.idle() == played.idle()
  expect transfer.losses.count == played.lost()
  expect transfer.extra_copies() == played.extra_copies()
  for at, time in played.restarts {
    expect transfer.started_at() + transfer.losses.tally_before(at + 1).length == time
  }
}

test "the times and the counts are the simulation's" (lossy: SmallLossy) {
  check_losses(lossy.setup())
}

test "the times and the counts are the simulation's, at real sizes" (lossy: LifelikeLossy) {
  check_losses(lossy.setup())
}

// Near the end of a file, a short last packet may squeeze into the window or before the timeout.
test "the times and the counts are the simulation's for every small file, window and loss" {
  set_time_limit(120s)
  chains: List<List<Link>> = [[link(8, 2)], [link(80, 1), link(8, 0), link(16, 1)]]
  links = chains[each(0, 1)]
  chosen = each(Chosen.only(1), :only(2), :only(7), :one_in(2), :one_in(3), :one_in(5))
  lossy = losing(chosen, timeout_microseconds: each(0, 6300, 9000))
  starting_packets = each(none, some(1), some(3)).map(count => Positive(count))
  for file_bytes in 480..=19_200 by 480 {
    for window_bytes in [960, 1440, 2400, 2880, 4320, 6240, 20_000] {
      check_losses(Setup { ..lossy, links, file_bytes, window_bytes, starting_packets })
    }
  }
}

test "the times and the counts are the simulation's with 100,000 lost" {
  set_time_limit(120s)
  setup = Setup { ..losing(:one_in(2)), file_bytes: 200_000 * 960 + 5 }
  (transfer, played) = (Transfer(setup), simulate_losses(setup))
  expect transfer.losses.count == 100_000 and transfer.total() == played.total()
  expect transfer.idle() == played.idle()
  expect transfer.extra_copies() == played.extra_copies()
}

// Six packets of 80 bytes, of which the second is lost, with a timeout that counts as the round
// trip.
fn brief(speeds: [Int]) -> Setup {
  Setup {
    ..losing(:only(2), timeout_microseconds: 0),
    file_bytes: 240,
    links: speeds.map(speed => Link { ..link(1, 0), bits_per_second: speed }),
    packet_bytes: 80,
    window_bytes: 64_000,
  }
}

fn check_halving(setup: Setup) {
  check_losses(setup)
  check_losses(setup.sped_up(2))
  expect 0 <= 2 * Transfer(setup).saved_at_twice_the_speed() <= Transfer(setup).total()
}

// The round trip is three turns. Rounded up, it's a picosecond more at 11 Mbps, but not at 22.
test "a timeout that's within rounding of a turn's start falls on it" {
  setup = brief([11_000_000, 11_000_000])
  expect outcome(setup) == [640, 1, 3] and outcome(setup.sped_up(2)) == [320, 1, 3]
  check_halving(setup)
}

test "it falls on a turn's start over links with a delay too" {
  // A turn is 80 µs. The round trip is 120 µs, 40 µs on each of three links, and 80 µs of delay.
  var setup = brief([8_000_000, 24_000_000, 24_000_000, 24_000_000])
  setup.links[0].delay_microseconds = 40
  expect Transfer(setup).route.round_trip() == 320 * microsecond + 3
  expect Transfer(setup).first_round_trip() == 320 * microsecond
  expect outcome(setup)[2] == 4
  check_halving(setup)
}

test "with no delay, a turn that by hand begins just before the timeout is finished at any speed" {
  // The round trip is two turns, and then a hundredth of a picosecond more, or less at each
  // doubling.
  factor = each(1, 2, 4, 8, 16)
  (even, uneven) = (brief([110_000_000, 330_000_000]), brief([110_000_000, 329_999_999]))
  expect outcome(even.sped_up(factor))[2] == 2 and outcome(uneven.sped_up(factor))[2] == 3
  check_halving(uneven.sped_up(factor))
}

// These chains put the round trip on or beside a whole number of turns.
test "links twice as fast at best halve a download whose timeout is near a turn's start" {
  set_time_limit(120s)
  chosen = each(Chosen.only(1), :only(2), :one_in(3), :one_in(7))
  (count, times) = (each(2, 4, 8), each(1, 3))
  for speed in [7000, 11_000_000, 13_000_000, 110_000_000, 7_000_000_001, 333_000_000_000] {
    for nudge in [0, -1, 1] {
      var setup =
        brief(List.filled_by(count, at => if at == 0 { speed } else { times * speed + nudge }))
      setup.file_bytes = 1190
      setup.loss = Loss { chosen, timeout_microseconds: 0 }
      for window_bytes in [80, 120, 150, 240, 280, 64_000] {
        check_halving(Setup { ..setup, window_bytes })
        check_halving(Setup { ..setup, window_bytes, starting_packets: 1 })
      }
    }
  }
}

test "links twice as fast at best halve a download with losses and no delay" (lossy: SmallLossy) {
  var setup = lossy.setup()
  for edit each_link in setup.links { each_link.delay_microseconds = 0 }
  check_halving(setup)
}
