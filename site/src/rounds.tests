import ./generated { Lifelike, Small }
import ./samples { simple }
import ./setup { Setup }
import ./transfer { Transfer }

fn counts(setup: Setup) -> List<Int> {
  sender = Transfer(setup).sender
  rounds_between(sender, 0, sender.packets.count).map(round => round.count())
}

test "rounds double until the window is full" {
  expect counts(Setup { ..simple(), file_bytes: 960 * 13, starting_packets: 1 }) == [1, 2, 4, 4, 2]
}

test "a short last packet joins the round that has room for it" {
  expect counts(Setup { ..simple(), file_bytes: 4000, window_bytes: 2000 }) == [2, 2, 1]
  expect counts(Setup { ..simple(), file_bytes: 3920, window_bytes: 2000 }) == [2, 3]
}

test "each packet is in one round, and the sender idles only between rounds" (small: Small) {
  check_rounds(small.setup())
}

test "each packet is in one round, at real sizes" (lifelike: Lifelike) {
  check_rounds(lifelike.setup())
}

fn check_rounds(setup: Setup) {
  sender = Transfer(setup).sender
  rounds = rounds_between(sender, 0, sender.packets.count)
  expect rounds.sum(round => round.count()) == sender.packets.count
  for at, round in rounds {
    expect round.number == at + 1
    for packet in round.first..round.end {
      expect round_of(sender, packet) == round
      expect packet == round.first or sender.idle_gap(packet) == 0
    }
  }
}
