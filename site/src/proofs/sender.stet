// Steps toward showing that counting whole rounds gives the same times as following each packet,
// and that the idle gaps add up to the idle time. The second half says which packets can leave
// within a round trip of a lost one, and how soon, for the proofs about timeouts.
part of sender

// What `pauses_before` works out, without its shortcut for the rounds that have a full window.
spec fn pauses(sender: Sender, packet: Int, window: Int) -> Int {
  claim result >= 0

  if window < 1 or packet < window { return 0 }
  max(sender.round_trip - window * sender.turn, 0)
    + pauses(sender, packet - window, min(2 * window, sender.full_window()))
}

proof fn full_rounds_are_alike(sender: Sender, packet: Int) {
  require packet >= 0

  spec window = sender.full_window()
  claim pauses(sender, packet, window)
    == packet / window * max(sender.round_trip - window * sender.turn, 0)

  if packet >= window { full_rounds_are_alike(sender, packet - window) }
}

// The packet whose reply makes room for this one.
spec fn awaited(sender: Sender, packet: Int, window: Int) -> Int {
  max(packet - sender.full_window(), (packet - window) / 2)
}

// The sender pauses before a packet just if the reply that it awaits is late.
proof fn pauses_follow_replies(sender: Sender, packet: Int, window: Int) {
  require 1 <= window <= sender.full_window() and packet >= window

  spec other = awaited(sender, packet, window)
  claim pauses(sender, packet, window) == max(
    pauses(sender, packet - 1, window),
    pauses(sender, other, window) + sender.round_trip - (packet - other) * sender.turn,
  )

  spec next = min(2 * window, sender.full_window())

  // Past the second round, it's the same question with the first round left out.
  if packet >= window + next { pauses_follow_replies(sender, packet - window, next) }
}

proof fn rounds_match_packets(sender: Sender, packet: Int) {
  require 0 <= packet < sender.packets.count - 1 or packet == 0
  decreases packet
  claim plain_sent_at(sender, packet)
    == packet * sender.turn + pauses(sender, packet, sender.first_window())

  if packet > 0 {
    rounds_match_packets(sender, packet - 1)
    prove (sender.window_bytes - sender.packets.full_bytes) / sender.packets.full_bytes
      == sender.full_window() - 1
    if packet >= sender.first_window() {
      rounds_match_packets(sender, sender.replies_needed(packet) - 1)
      pauses_follow_replies(sender, packet, sender.first_window())
    }
  }
}

proof fn idle_times_add_up(sender: Sender, count: Int) {
  require 1 <= count <= sender.packets.count
  claim range_list(1, count).sum(packet => plain_idle_gap(sender, packet))
    == plain_sent_at(sender, count - 1) - (count - 1) * sender.turn

  if count > 1 { idle_times_add_up(sender, count - 1) }
}

// Where the round that holds a packet ends, and how large it is. Neither depends on any time.
spec fn round_end(full_window: Int, packet: Int, window: Int) -> Int {
  if window < 1 or packet < window { return window }
  window + round_end(full_window, packet - window, min(2 * window, full_window))
}

spec fn round_size(full_window: Int, packet: Int, window: Int) -> Int {
  if window < 1 or packet < window { return window }
  round_size(full_window, packet - window, min(2 * window, full_window))
}

proof fn one_pause_follows(sender: Sender, earlier: Int, packet: Int, window: Int) {
  require 1 <= window <= sender.full_window() and 0 <= earlier <= packet
  decreases earlier

  spec end = round_end(sender.full_window(), earlier, window)
  spec size = round_size(sender.full_window(), earlier, window)
  spec added = pauses(sender, packet, window) - pauses(sender, earlier, window)
  spec pause = max(sender.round_trip - size * sender.turn, 0)
  claim end > earlier and size >= 1
  claim if packet < end { added == 0 } else { added >= pause }
  claim if packet < end + size { added <= pause }

  if earlier >= window {
    one_pause_follows(
      sender,
      earlier - window,
      packet - window,
      min(2 * window, sender.full_window()),
    )
  }
}

// Whether the window lets a packet leave within a round trip of a lost one, on fast enough links.
pub spec fn is_in_reach(sender: Sender, lost: Int, packet: Int) -> Bool {
  (full, first) = (sender.full_window(), sender.first_window())
  0 <= lost < packet < sender.packets.count
    and sender.replies_needed(packet) <= lost
    and (packet < lost + round_size(full, lost, first) or packet <= round_end(full, lost, first))
}

// A packet in reach leaves a whole number of turns after the lost one, or else a turn or more
// before the round trip is over. So only that number of turns is ever close to a round trip.
pub proof fn gap_after_loss(sender: Sender, lost: Int, packet: Int) {
  require 0 <= lost < packet < sender.packets.count

  spec gap = plain_sent_at(sender, packet) - plain_sent_at(sender, lost)
  claim gap >= (packet - lost) * sender.turn
  claim if is_in_reach(sender, lost, packet) {
    gap <= max((packet - lost) * sender.turn, sender.round_trip - sender.turn)
  } else {
    gap >= sender.round_trip
  }

  spec needed = sender.replies_needed(packet)
  rounds_match_packets(sender, lost)
  one_pause_follows(sender, lost, packet - 1, sender.first_window())
  if 0 < needed <= lost { packets_are_spaced(sender, needed - 1, lost) }
}
