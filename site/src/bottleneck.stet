// Names what holds a download back, by weighing the waiting, the handshakes, the distance and the
// sending against each other.
import ./picos { Picos }
import ./setup { Link, Setup }
import ./shares { Shares }
import ./transfer { Transfer }

pub type Bottleneck = link | headers | distance | handshakes | window | slow_start

pub fn find_bottleneck(transfer: Transfer) -> Bottleneck {
  // The window, whether it's full or still growing, is blamed only if the sender sits idle.
  claim if result is :window | :slow_start { transfer.sender.idle() > 0 }

  // Nobody is told to buy a faster link for a download that's mostly spent waiting.
  claim if 2 * Shares(transfer).waiting > transfer.total() { result is :window | :slow_start }

  // A download that's mostly sending is never blamed on the handshake, distance or slow start.
  spec time = Shares(transfer)
  claim if 2 * (time.file + time.headers + time.relaying) > transfer.total() {
    result is :link | :headers | :window
  }

  // Sending is put down to headers if they outweigh the file, and otherwise to the slowest link.
  claim if result is :link | :headers { (result is :headers) == (time.headers > time.file) }

  shares = Shares(transfer)
  largest = largest_cost(transfer.setup, shares)

  // A window that only just fills the route leaves faster links almost nothing to save, so a small
  // cost can outweigh sending even though the links are busy nearly all the time.
  if largest != :window and 2 * shares.sending() > shares.total { return cause_of_sending(shares) }
  largest
}

fn largest_cost(setup: Setup, shares: Shares) -> Bottleneck {
  sending = sending_that_counts(setup, shares)
  if shares.waiting > max(sending, max(shares.handshakes, shares.distance)) {
    return if 2 * slow_start_waiting(setup) > shares.waiting { :slow_start } else { :window }
  }

  if sending >= max(shares.handshakes, shares.distance) { return cause_of_sending(shares) }
  if shares.handshakes > shares.distance { :handshakes } else { :distance }
}

fn cause_of_sending(shares: Shares) -> Bottleneck {
  if shares.headers > shares.file { :headers } else { :link }
}

// Sending counts only for what instant links would save. While the window is the limit, a round
// lasts a round trip however fast it's sent, so more speed would just turn sending into waiting.
fn sending_that_counts(setup: Setup, shares: Shares) -> Picos {
  links = setup.links.map(link => Link { ..link, bits_per_second: Int.max_value() })
  saved = shares.total - Transfer(Setup { ..setup, links }).total()
  min(saved, shares.sending())
}

// The waiting that would be left if the window could grow without limit.
fn slow_start_waiting(setup: Setup) -> Picos {
  Shares(Transfer(Setup { ..setup, window_bytes: Int.max_value() })).waiting
}
