import ./generated { Lifelike, Small, SmallLossy }
import ./picos { microsecond }
import ./samples { link, losing, simple }
import ./setup { Setup }
import ./simulations/go_back_n { simulate_losses }
import ./simulations/lossless { simulate_lossless }

fn microseconds(setup: Setup) -> List<Int> {
  shares = Shares(Transfer(setup))
  Share.all.map(share => Int(shares.of(share) / microsecond))
}

test "each share is what a hand count gives" {
  // There are eleven headers with the request's, and two pauses of 21.04 ms less 4 ms of sending.
  expect microseconds(simple()) == [9600, 440, 0, 20_000, 20_080, 34_080, 0]
}

test "a faster link after the slowest adds only the time to relay the request and one packet" {
  setup = Setup { ..simple(), links: [link(8, 10), link(16, 0)], window_bytes: 9600 }
  expect microseconds(setup) == [9600, 440, 520, 20_000, 20_120, 0, 0]
}

test "waiting is what the simulation saves when no reply is needed" (small: Small) {
  check_waiting(small.setup())
}

test "waiting is what the simulation saves, at real sizes" (lifelike: Lifelike) {
  check_waiting(lifelike.setup())
}

fn check_waiting(setup: Setup) {
  simulated = simulate_lossless(setup)
  waiting = Shares(Transfer(setup)).waiting
  expect waiting <= simulated.link_idle

  unlimited = Setup {
    ..setup,
    packet_bytes: min(setup.packet_bytes, setup.window_bytes + 40),
    window_bytes: 1_000_000_000,
    starting_packets: none,
  }

  // Only rounding may be left of a wait that a short last packet makes up.
  saved = simulated.total() - simulate_lossless(unlimited).total()
  is_made_up = saved <= 4 * setup.links.size and saved < Transfer(setup).idle()
  expect waiting == if is_made_up { 0 } else { saved }
}

test "one link has no relaying" (small: Small) {
  expect Shares(Transfer(Small { ..small, other_links: [] }.setup())).relaying == 0
}

test "a loss has a share of its own, and leaves the others as they were" {
  expect microseconds(losing(:only(3))) == [9600, 440, 0, 20_000, 0, 34_080, 182_960]
  expect microseconds(losing(:only(3), timeout_microseconds: 0))[5..] == [34_080, 4000]
  expect microseconds(Setup {
    ..losing(:one_in(3), timeout_microseconds: 0),
    file_bytes: 96_000,
  })[5..] == [408_960, 285_360]
}

test "lost packets are what the simulation saves when nothing is lost" (lossy: SmallLossy) {
  (setup, lossless) = (lossy.setup(), Setup { ..lossy.setup(), loss: none })
  (shares, before) = (Shares(Transfer(setup)), Shares(Transfer(lossless)))
  expect shares.lost == simulate_losses(setup).total() - simulate_lossless(lossless).total()
  expect Share.all.all(share => share == :lost or shares.of(share) == before.of(share))
}
