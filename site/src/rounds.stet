// Groups a sender's packets into rounds. Each is one window of packets, and the reply to its first
// packet opens the next.
import ./sender { Sender }

// Rounds are numbered from 1. One holds the packets from `first` up to, but not including, `end`.
pub data Round { number: Int, first: Int, end: Int }

pub fn Round.count(self) -> Int { @end - @first }

pub fn round_of(sender: Sender, packet: Int) -> Round {
  require 0 <= packet < sender.packets.count

  var number = 1, first = 0, window: Int = sender.first_window()
  while window < sender.full_window() and packet >= first + window {
    (number, first, window) = (number + 1, first + window, min(2 * window, sender.full_window()))
  }

  skipped = (packet - first) / window
  round = round_from(sender, number + skipped, first + skipped * window, window)
  if packet == round.first and packet == sender.packets.last() and packet > 0 {
    before = round_of(sender, packet - 1)
    if before.end > packet { return before }
  }

  round
}

fn round_from(sender: Sender, number: Int, first: Int, window: Int) -> Round {
  end = min(first + window, sender.packets.count)

  // A short last packet goes with this round if it needs none of this round's replies.
  has_tail = end == sender.packets.last() and sender.replies_needed(end) <= first
  Round { number, first, end: if has_tail { end + 1 } else { end } }
}

// The rounds that hold any of the packets from `first` up to `end`.
pub fn rounds_between(sender: Sender, first: Int, end: Int) -> List<Round> {
  var rounds = List<Round>(), next = first
  while next < end {
    round = round_of(sender, next)
    rounds.push(round)
    next = round.end
  }

  rounds
}
