// When each packet leaves the server. `plain_sent_at` gives the rule one packet at a time, and
// `sent_at` is proved to give the same answer without going through the packets.
part proofs/sender

import ./packets { Packets }
import ./picos { Picos }
import ./setup { Positive }

pub data Sender {
  packets: Packets,
  window_bytes: Int,
  // The window starts at this many packets, and grows by one for each reply until it's full.
  starting_packets: Positive,
  // A full packet's turn, which is the time from one packet to the next while the window has room.
  turn: Picos,
  // The time from starting to send a full packet until its reply is back.
  round_trip: Picos,
} where window_bytes >= packets.full_bytes and 0 <= turn <= round_trip

// Whether the window has room for a packet, once this many replies have come.
pub spec fn has_room(sender: Sender, packet: Int, replies: Int) -> Bool {
  full_bytes = sender.packets.full_bytes
  in_flight = (packet - replies) * full_bytes + sender.packets.bytes_in(packet)
  in_flight <= min(sender.window_bytes, (sender.starting_packets + replies) * full_bytes)
}

// How many replies have to come before a packet may be sent.
pub fn Sender.replies_needed(self, packet: Int) -> Int {
  require packet >= 0
  claim 0 <= result <= packet
  claim every replies in 0..=packet { has_room(self, packet, replies) == (replies >= result) }

  // A short last packet may fit in a corner of the window that a full one wouldn't.
  others_that_fit = (@window_bytes - @packets.bytes_in(packet)) / @packets.full_bytes
  for_growth = if packet < @starting_packets { 0 } else { (packet - @starting_packets) / 2 + 1 }
  max(packet - others_that_fit, for_growth)
}

// A packet leaves as soon as the one before is out of the way and the window has room for it.
pub spec fn plain_sent_at(sender: Sender, packet: Int) -> Int {
  decreases max(packet, 0)

  if packet <= 0 or packet >= sender.packets.count { return 0 }
  ready = plain_sent_at(sender, packet - 1) + sender.turn
  needed = sender.replies_needed(packet)
  if needed == 0 {
    ready
  } else {
    max(ready, plain_sent_at(sender, needed - 1) + sender.round_trip)
  }
}

// When a packet starts to leave, counting from when the first one did.
pub fn Sender.sent_at(self, packet: Int) -> Picos {
  require 0 <= packet < @packets.count
  claim result == plain_sent_at(self, packet)

  if packet == 0 or packet < @packets.last() { return @full_sent_at(packet) }
  ready = @full_sent_at(packet - 1) + @turn
  needed = @replies_needed(packet)
  if needed == 0 { ready } else { max(ready, @full_sent_at(needed - 1) + @round_trip) }
}

pub spec fn plain_idle_gap(sender: Sender, packet: Int) -> Int {
  plain_sent_at(sender, packet) - plain_sent_at(sender, packet - 1) - sender.turn
}

// How long the sender sits idle just before it sends a packet.
pub fn Sender.idle_gap(self, packet: Int) -> Picos {
  require 0 <= packet < @packets.count
  claim if packet > 0 { result == plain_idle_gap(self, packet) }

  if packet == 0 { 0 } else { @sent_at(packet) - @sent_at(packet - 1) - @turn }
}

// How long the sender sits idle in all.
pub fn Sender.idle(self) -> Picos {
  claim result == range_list(1, @packets.count).sum(packet => plain_idle_gap(self, packet))

  proof idle_times_add_up(self, @packets.count)
  @idle_until(@packets.last())
}

pub spec fn plain_idle_until(sender: Sender, packet: Int) -> Int {
  plain_sent_at(sender, packet) - packet * sender.turn
}

// How long it has sat idle by the time that it sends a packet.
pub fn Sender.idle_until(self, packet: Int) -> Picos {
  require 0 <= packet < @packets.count
  claim result == plain_idle_until(self, packet)

  @sent_at(packet) - packet * @turn
}

// How many full packets the window holds, once it has finished growing.
pub fn Sender.full_window(self) -> Positive { @window_bytes / @packets.full_bytes }

pub fn Sender.first_window(self) -> Positive { min(@starting_packets, @full_window()) }

fn Sender.full_sent_at(self, packet: Int) -> Picos {
  require 0 <= packet < @packets.last() or packet == 0
  claim result == plain_sent_at(self, packet)

  proof rounds_match_packets(self, packet)
  packet * @turn + @pauses_before(packet, @first_window())
}

// Packets go in rounds of one window each. If a round is sent in less than a round trip, the sender
// pauses for the rest of it. The window doubles with each round until it's full.
fn Sender.pauses_before(self, packet: Int, window: Positive) -> Picos {
  require packet >= 0 and window <= @full_window()
  claim result == pauses(self, packet, window)

  proof full_rounds_are_alike(self, packet)
  if packet < window { return 0 }
  pause = max(@round_trip - window * @turn, 0)
  if window == @full_window() { return packet / window * pause }
  pause + @pauses_before(packet - window, min(2 * window, @full_window()))
}

// The sender never has more in flight than the window allows, and is only ever idle because the
// window is full. The reply that makes room is the very thing that ends its wait.
pub proof fn waits_only_for_replies(sender: Sender, packet: Int) {
  require 0 < packet < sender.packets.count

  spec needed = sender.replies_needed(packet)
  claim has_room(sender, packet, needed)
  claim if needed > 0 {
    sender.sent_at(packet) >= sender.sent_at(needed - 1) + sender.round_trip
  }

  claim sender.idle_gap(packet) >= 0
  claim if sender.idle_gap(packet) > 0 {
    needed > 0
      and not has_room(sender, packet, needed - 1)
      and sender.sent_at(packet) == sender.sent_at(needed - 1) + sender.round_trip
  }
}

pub proof fn each_packet_takes_a_turn(sender: Sender, packet: Int) {
  require 0 <= packet < sender.packets.count
  claim plain_sent_at(sender, packet) >= packet * sender.turn

  if packet > 0 { each_packet_takes_a_turn(sender, packet - 1) }
}

// A window that starts with room for the whole file, or for a round trip's worth of packets, never
// holds a packet back.
pub proof fn ample_window_never_waits(sender: Sender, packet: Int) {
  require 0 <= packet < sender.packets.count
  require has_room(sender, sender.packets.count - 1, 0)
    or sender.first_window() * sender.turn >= sender.round_trip
  decreases packet
  claim plain_sent_at(sender, packet) == packet * sender.turn

  if packet > 0 {
    ample_window_never_waits(sender, packet - 1)
    spec needed = sender.replies_needed(packet)
    if needed > 0 {
      ample_window_never_waits(sender, needed - 1)

      // The awaited packet left a whole window ago, so its reply is already back.
      prove packet - (needed - 1) >= sender.first_window()
    }
  }
}

// Once a window holds the whole file, or a round trip's worth of packets, widening it sends no
// packet sooner.
pub proof fn wider_window_changes_nothing(sender: Sender, wider: Sender, packet: Int) {
  require wider.window_bytes >= sender.window_bytes
  require wider == Sender { ..sender, window_bytes: wider.window_bytes }
  require sender.window_bytes >= sender.packets.file_bytes
    or sender.full_window() * sender.turn >= sender.round_trip
  require 0 <= packet < sender.packets.count
  decreases packet
  claim plain_sent_at(sender, packet) == plain_sent_at(wider, packet)

  if packet > 0 {
    wider_window_changes_nothing(sender, wider, packet - 1)
    spec needed = sender.replies_needed(packet)
    spec fewer = wider.replies_needed(packet)
    prove fewer <= needed
    if fewer > 0 { wider_window_changes_nothing(sender, wider, fewer - 1) }
    if fewer < needed {
      prove packet - (needed - 1) >= sender.full_window()
      prove (packet - (needed - 1)) * sender.turn >= sender.round_trip
      packets_are_spaced(sender, needed - 1, packet - 1)
      if fewer > 0 { packets_are_spaced(sender, fewer - 1, needed - 1) }
    }
  }
}

// Starting with room for every packet sends none of them later.
pub proof fn full_start_is_never_later(sender: Sender, eager: Sender, packet: Int) {
  require eager == Sender { ..sender, starting_packets: sender.packets.count }
  require 0 <= packet < sender.packets.count
  decreases packet
  claim plain_sent_at(eager, packet) <= plain_sent_at(sender, packet)

  if packet > 0 {
    full_start_is_never_later(sender, eager, packet - 1)
    spec fewer = eager.replies_needed(packet)
    if fewer > 0 {
      full_start_is_never_later(sender, eager, fewer - 1)
      packets_are_spaced(sender, fewer - 1, sender.replies_needed(packet) - 1)
    }
  }
}

pub proof fn packets_are_spaced(sender: Sender, earlier: Int, later: Int) {
  require 0 <= earlier <= later < sender.packets.count
  claim plain_sent_at(sender, later)
    >= plain_sent_at(sender, earlier) + (later - earlier) * sender.turn

  if later > earlier { packets_are_spaced(sender, earlier, later - 1) }
}
