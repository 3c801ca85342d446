// A whole download, from the first handshake until the last byte arrives.
part proofs/faster_links, proofs/transfer

import ./losses {
  Losses, Tally, all_idle, are_losses_of, attempt_holds_its_loss, goes_out, is_chosen,
  is_tally_before, length_before, losses_leave_some_idle, losses_only_delay, plain_kept,
  plain_length, plain_sent, sent_is_counted, wasted_before,
}
import ./packets { Packets }
import ./picos { Picos, microsecond, second }
import ./rounding { can_tell_wait_from_rounding, is_rounding_under_a_turn, saving_rounding }
import ./route {
  Route, allows_for, busy_time, exact_time, is_route_of, second_trip, lone_trip,
  packets_take_as_long_as_the_file,
}
import ./sender {
  Sender, ample_window_never_waits, gap_after_loss, is_in_reach, each_packet_takes_a_turn,
  packets_are_spaced, plain_sent_at,
}
import ./setup { Link, Setup, header_bytes }
import ./turns {
  are_extra_turns_timely, exact_round_trip, faster_keeps_its_turns, faster_round_trip,
  hand_count_is_near_exact, is_timed_by, plain_round_trip, plain_turns, settled_round_trip,
  turns_are_near_the_round_trip,
}

pub type Transfer {
  pub readonly setup: Setup,
  pub readonly route: Route,
  // The server as it would be if nothing were lost.
  pub readonly sender: Sender,
  pub readonly losses: Losses,
  // All of the attempts that lose a packet.
  pub readonly cut_short: Tally,
  // From when the first packet starts to leave until the last has arrived.
  pub readonly delivery: Picos,
}
  claim @sender.packets.file_bytes == @setup.file_bytes
  claim @sender.packets.full_bytes == min(@setup.packet_bytes - header_bytes, @setup.window_bytes)
  claim @sender.window_bytes == @setup.window_bytes
  // The window starts as it was entered. Without slow start, it has nothing to grow into.
  claim @sender.starting_packets == (@setup.starting_packets else @sender.packets.count)
  claim is_route_of(@route, @setup.links, @sender.packets)
  claim @sender.turn == @route.turn
  // The server's round trip is what the links take, less at most their rounding.
  claim @sender.round_trip == plain_round_trip(@setup, @sender.packets.full_bytes + header_bytes)
  claim 0 <= @route.full_trip + @route.bare_trip - @sender.round_trip <= 2 * @setup.links.size
  claim every link in @setup.links { allows_for(@route, link, @sender.packets) }
  claim @losses.sender == @sender
    and are_losses_of(@losses, @setup, round_trip_of_first(@sender, @route))
  claim is_tally_before(@cut_short, @losses, @losses.count)
  claim @delivery == @cut_short.length + plain_arrival(@losses.sender_of(@losses.count), @route)
  // A loss never makes a download shorter, and with nothing lost the losses play no part.
  claim @delivery >= plain_arrival(@sender, @route)
  claim if @losses.count == 0 { @delivery == plain_arrival(@sender, @route) }

fn round_trip_of_first(sender: Sender, route: Route) -> Picos {
  if sender.packets.count == 1 { route.last_trip + route.bare_trip } else { sender.round_trip }
}

pub fn Transfer.new(setup: Setup) -> Transfer {
  claim result.setup == setup

  packets = Packets(setup)
  route = Route(setup.links, packets)
  sender = Sender {
    packets,
    window_bytes: setup.window_bytes,
    starting_packets: setup.starting_packets else packets.count,
    turn: route.turn,
    round_trip: settled_round_trip(setup, packets.full_bytes + header_bytes, route.round_trip()),
  }

  losses = Losses(setup, sender, round_trip_of_first(sender, route))
  cut_short = losses.tally_before(losses.count)
  final = losses.sender_of(losses.count)
  delivery = cut_short.length + arrival(final, route, final.packets.last())
  proof losses_delay_the_end(losses, route)
  Transfer { setup, route, sender, losses, cut_short, delivery }
}

// How many copies are sent, beyond one of each packet.
pub fn Transfer.extra_copies(self) -> Int {
  claim result == wasted_before(@losses, @losses.count)

  Int(@cut_short.wasted_copies)
}

// How long the server sits idle, waiting for replies that come.
pub fn Transfer.idle(self) -> Picos {
  claim result == all_idle(@losses) and result >= 0
  claim if @losses.count == 0 { result == @sender.idle() }

  proof losses_leave_some_idle(@losses)
  @cut_short.idle + @losses.sender_of(@losses.count).idle()
}

pub fn Transfer.handshake_time(self) -> Picos {
  @setup.handshake.round_trips * 2 * @route.bare_trip
}

// When the request reaches the server, which then starts on the file.
pub fn Transfer.started_at(self) -> Picos { @handshake_time() + @route.bare_trip }

pub fn Transfer.total(self) -> Picos {
  // Each handshake is a bare message both ways, and the request is one more.
  spec bare_messages = 2 * @setup.handshake.round_trips + 1
  claim result == bare_messages * lone_trip(@setup.links, header_bytes) + @delivery

  @started_at() + @delivery
}

// From the student's first message until the first packet has arrived, and is kept.
pub fn Transfer.until_first_packet(self) -> Picos {
  // It follows the handshakes and the request, and a whole attempt too if its first copy is lost.
  spec contents = min(@setup.file_bytes, @sender.packets.full_bytes)
  claim result
    == (2 * @setup.handshake.round_trips + 1) * lone_trip(@setup.links, header_bytes)
      + (if is_chosen(@setup, 1) { plain_length(@losses, 0) } else { 0 })
      + lone_trip(@setup.links, contents + header_bytes)

  proof first_loss_is_the_only_one(self)
  wasted = if @losses.count > 0 and @losses.period == 1 { @cut_short.length } else { 0 }
  @started_at() + wasted + arrival(@sender, @route, 0)
}

// From then until the last byte arrives.
pub fn Transfer.after_first_packet(self) -> Picos {
  claim @until_first_packet() + result == @total()
  claim if @sender.packets.count == 1 { result == 0 } else { result > 0 }

  proof first_loss_is_the_only_one(self)
  proof later_packets_arrive_later(self, if is_chosen(@setup, 1) { 1 } else { 0 })
  @total() - @until_first_packet()
}

// From when the first packet starts to leave until its reply is back.
pub fn Transfer.first_round_trip(self) -> Picos {
  spec contents = min(@setup.file_bytes, @sender.packets.full_bytes)
  claim result
    == if @sender.packets.count == 1 {
      lone_trip(@setup.links, contents + header_bytes) + lone_trip(@setup.links, header_bytes)
    } else {
      plain_round_trip(@setup, contents + header_bytes)
    }

  // A shorter timeout counts as this.
  claim @losses.timeout
    == max((@setup.loss?.timeout_microseconds else 0) * Int(microsecond), result)

  // No packet takes longer to arrive than the whole file does.
  claim result <= @delivery + @route.bare_trip

  round_trip_of_first(@sender, @route)
}

// A reply's trip as the server counts it, which may leave out some rounding.
pub fn Transfer.reply_trip(self) -> Picos { @sender.round_trip - @route.full_trip }

// The total with another window or starting window. Ending a real wait can save exactly nothing by
// hand, if a packet would then queue or be thrown away. The totals may still differ by rounding,
// which is left out.
pub fn Transfer.total_with_window(self, changed: Transfer) -> Picos {
  // It's that download's total, unless that's within 4 picoseconds for each link and attempt.
  spec other = changed.total()
  spec slack = 4 * @setup.links.size * (@losses.count + 1)
  claim result == if -slack <= other - @total() <= slack { @total() } else { other }

  total = changed.total()
  is_tie = (total - @total()).abs() <= saving_rounding(@setup.links, @losses.count)
  if is_tie { @total() } else { total }
}

// The time that making every link twice as fast would save.
pub fn Transfer.saved_at_twice_the_speed(self) -> Picos {
  // Faster links never make a download longer, and at best they halve it, losses and all.
  claim result >= 0
  claim if is_rounding_under_a_turn(@setup) { 2 * result <= @total() }

  // Far beyond the form's limits, they may save up to a turn more for each loss.
  claim 2 * result <= @total() + @losses.count * @route.turn

  spec faster = Transfer(@setup.sped_up(2))
  proof doubling_speeds_up(self, faster)
  proof doubling_keeps_the_turns(self, faster)
  proof faster_is_never_longer(self, faster)
  proof faster_at_best_halves(self, faster)
  @total() - Transfer(@setup.sped_up(2)).total()
}

// When the last packet reaches the end of a route, from when the first one started to leave.
pub spec fn plain_arrival(sender: Sender, route: Route) -> Int {
  last = sender.packets.count - 1
  if last == 0 { return route.last_trip }
  max(
    plain_sent_at(sender, last) + route.last_trip,
    plain_sent_at(sender, last - 1) + route.queued_trip,
  )
}

// When a packet reaches the end of a route, from when the first one started to leave.
pub fn arrival(sender: Sender, route: Route, packet: Int) -> Picos {
  require 0 <= packet < sender.packets.count
  claim if packet == sender.packets.last() { result == plain_arrival(sender, route) }

  if packet < sender.packets.last() { return sender.sent_at(packet) + route.full_trip }
  alone = sender.sent_at(packet) + route.last_trip
  if packet == 0 { alone } else { max(alone, sender.sent_at(packet - 1) + route.queued_trip) }
}

// The bits of the file that arrive in a second, over the whole download.
pub fn Transfer.throughput(self) -> Int {
  claim result == @setup.file_bytes * 8 * second / @total()
  claim every link in @setup.links { result <= link.bits_per_second }

  total = @total()
  scaled_bits = i128(@setup.file_bytes) * 8 * second
  prove every link in @setup.links {
    total > 0 and scaled_bits / total <= link.bits_per_second
  } by {
    never_beats_a_link(self, link)
  }

  Int(scaled_bits / total)
}

// The bits of the file that arrive in a second, after the first packet. This can beat the slowest
// link, since a short last packet crosses the others sooner than the first did.
pub fn Transfer.arrival_rate(self) -> i128 {
  require @sender.packets.count > 1
  claim result
    == (@setup.file_bytes - @sender.packets.full_bytes) * 8 * second / @after_first_packet()

  i128(@setup.file_bytes - @sender.packets.full_bytes) * 8 * second / @after_first_packet()
}

// No throughput may exceed the slowest link, so it's that rate or that link's speed.
pub fn Transfer.throughput_once_started(self) -> Int {
  require @sender.packets.count > 1
  claim result >= 0 and every link in @setup.links { result <= link.bits_per_second }
  claim result == @arrival_rate() or result == @setup.slowest().bits_per_second < @arrival_rate()

  Int(min(@arrival_rate(), @setup.slowest().bits_per_second))
}

// Even leaving out the handshakes and the request, the file never comes faster than any one link.
pub proof fn never_beats_a_link(transfer: Transfer, link: Link) {
  require transfer.setup.links.has(link)
  claim transfer.setup.file_bytes * 8 * second <= transfer.delivery * link.bits_per_second

  delivery_outlasts(transfer, link)
  packets_take_as_long_as_the_file(link, transfer.sender.packets)
}

// A loss never makes a download shorter. One that loses nothing changes no time at all.
pub proof fn losses_never_shorten(transfer: Transfer, lossless: Transfer) {
  require lossless.setup == Setup { ..transfer.setup, loss: none }
  claim lossless.sender == transfer.sender and lossless.route == transfer.route
  claim transfer.total() >= lossless.total()
  claim if transfer.losses.count == 0 { transfer.total() == lossless.total() }

  prove lossless.sender.packets == transfer.sender.packets
}

// If some turns last a round trip by hand, a window of that many packets never waits for a reply.
// If they fall short by more than rounding, the reply does come after them.
pub proof fn rounding_is_no_wait(transfer: Transfer, turns: Int, ticks: Int) {
  require turns >= 1 and ticks >= 1
  require every link in transfer.setup.links { ticks % link.bits_per_second == 0 }

  spec setup = transfer.setup
  spec sender = transfer.sender
  spec bytes = sender.packets.full_bytes + header_bytes
  spec turn_ticks = bytes * 8 * Int(second) * (ticks / setup.slowest().bits_per_second)
  spec wait = exact_round_trip(setup.links, bytes, ticks) - turns * turn_ticks
  claim if wait <= 0 and can_tell_wait_from_rounding(setup) {
    sender.round_trip <= turns * sender.turn
      and if sender.first_window() >= turns { sender.idle() == 0 }
  }

  // Rounding lengthens each turn by under a picosecond, and the server may leave out a round
  // trip's.
  claim if wait >= (turns + 2 * setup.links.size) * ticks {
    sender.round_trip > turns * sender.turn
  }

  links_time_the_server(transfer)
  hand_count_is_near_exact(setup, bytes, turns, ticks)
  if sender.round_trip <= turns * sender.turn and sender.first_window() >= turns {
    ample_window_never_waits(sender, sender.packets.count - 1)
  }
}

// Counting in turns changes nothing about a packet unless its turn starts within rounding of the
// timeout. Any other goes out just if it starts before the timeout, and the window has room.
pub proof fn only_near_ties_are_counted(transfer: Transfer, number: Int, packet: Int) {
  require 0 <= number < transfer.losses.count and packet > plain_kept(transfer.losses, number)

  spec sender = transfer.losses.sender_of(number)
  spec lost = plain_kept(transfer.losses, number)
  spec timeout = transfer.losses.timeout
  spec margin = plain_sent_at(sender, packet) - plain_sent_at(sender, lost) - timeout

  // The turns may end a round trip's rounding to either side of the round trip, and the timeout may
  // be as much again after it.
  claim (packet < plain_sent(transfer.losses, number)) == goes_out(sender, lost, timeout, packet)
    or -4 * transfer.setup.links.size < margin < 2 * transfer.setup.links.size

  links_time_the_server(transfer)
  turns_are_near_the_round_trip(transfer.setup, transfer.sender)
  sent_is_counted(transfer.losses, number, packet)
  if packet < sender.packets.count { gap_after_loss(sender, lost, packet) }
  if transfer.losses.turns is some(turns) {
    if packet - lost < turns {
      prove (packet - lost) * sender.turn <= (turns - 1) * sender.turn
    } else {
      prove (packet - lost) * sender.turn >= turns * sender.turn
    }
  }
}
