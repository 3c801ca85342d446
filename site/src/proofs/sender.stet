// Shows that counting whole rounds gives the same times as following each packet.
part of sender

// What `pauses_before` works out, without its shortcut for the rounds that have a full window.
spec fn pauses(sender: Sender, packet: Int, window: Int) -> Int {
  if window < 1 or packet < window { return 0 }
  max(sender.round_trip - window * sender.pace, 0)
    + pauses(sender, packet - window, min(2 * window, sender.full_window()))
}

proof fn full_rounds_are_alike(sender: Sender, packet: Int) {
  require packet >= 0

  spec window = sender.full_window()
  claim pauses(sender, packet, window)
    == packet / window * max(sender.round_trip - window * sender.pace, 0)

  if packet >= window { full_rounds_are_alike(sender, packet - window) }
}

// The packet whose reply makes room for this one.
spec fn awaited(sender: Sender, packet: Int, window: Int) -> Int {
  max(packet - sender.full_window(), (packet - window) / 2)
}

// The sender pauses before a packet just if the reply that it awaits is late.
proof fn pauses_follow_replies(sender: Sender, packet: Int, window: Int) {
  require 1 <= window <= sender.full_window() and packet >= window

  spec other = awaited(sender, packet, window)
  claim pauses(sender, packet, window) == max(
    pauses(sender, packet - 1, window),
    pauses(sender, other, window) + sender.round_trip - (packet - other) * sender.pace,
  )

  spec next = min(2 * window, sender.full_window())

  // Past the second round, it's the same question with the first round left out.
  if packet >= window + next { pauses_follow_replies(sender, packet - window, next) }
}

proof fn rounds_match_packets(sender: Sender, packet: Int) {
  require 0 <= packet < sender.packets.count - 1 or packet == 0
  decreases packet
  claim plain_sent_at(sender, packet)
    == packet * sender.pace + pauses(sender, packet, sender.first_window())

  if packet > 0 {
    rounds_match_packets(sender, packet - 1)
    prove (sender.window_bytes - sender.packets.full_bytes) / sender.packets.full_bytes
      == sender.full_window() - 1
    if packet >= sender.first_window() {
      rounds_match_packets(sender, sender.replies_needed(packet) - 1)
      pauses_follow_replies(sender, packet, sender.first_window())
    }
  }
}

proof fn idle_times_add_up(sender: Sender, count: Int) {
  require 1 <= count <= sender.packets.count
  claim range_list(1, count).sum(packet => plain_idle_before(sender, packet))
    == plain_sent_at(sender, count - 1) - (count - 1) * sender.pace

  if count > 1 { idle_times_add_up(sender, count - 1) }
}
