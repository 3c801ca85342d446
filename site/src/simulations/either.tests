// For tests whose downloads may or may not have a loss. Each function here asks `go_back_n` if the
// download has one, and `lossless` if it doesn't.
import ../generated { Small }
import ../setup { Setup }
import ./go_back_n { Played, simulate_losses }
import ./lossless { simulate_lossless }

// The packets that the student keeps: when each arrives, and how much of the file it holds.
pub data Received { total: i128, arrivals: List<i128>, contents: List<Int> }

pub fn simulate_either(setup: Setup) -> Received {
  if setup.loss is not none { return kept_in(simulate_losses(setup)) }
  lossless = simulate_lossless(setup)
  Received { total: lossless.total(), arrivals: lossless.arrivals, contents: lossless.contents }
}

fn kept_in(played: Played) -> Received {
  kept = played.copies.filter(sent => sent.end == :kept)
  Received {
    total: played.total(),
    arrivals: kept.map(sent => sent.arrived_at),
    contents: kept.map(sent => sent.bytes),
  }
}

// Whether the server ever waits for a reply that comes. The two servers send at different rates, so
// how long they wait can't be compared.
pub fn does_either_wait(setup: Setup) -> Bool {
  if setup.loss is not none { return simulate_losses(setup).idle() > 0 }
  simulate_lossless(setup).link_idle > 0
}

// The total with another window, which is the same if they differ only by rounding.
pub fn simulate_window(setup: Setup, changed: Setup) -> i128 {
  (before, after) = (simulate_either(setup).total, simulate_either(changed).total)
  attempts = 1 + if setup.loss is none { 0 } else { simulate_losses(setup).lost() }
  if (after - before).abs() <= 4 * setup.links.size * attempts { before } else { after }
}

test "the two simulations agree when nothing is lost" (small: Small) {
  expect kept_in(simulate_losses(small.setup())).arrivals
    == simulate_lossless(small.setup()).arrivals
}
