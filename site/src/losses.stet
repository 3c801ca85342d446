// Go-Back-N. Losses cut a download into attempts, each of which sends what's left of the file as if
// it were a new one. Every attempt but the last loses a packet, and the next begins with that one.
part proofs/losses

import ./packets { Packets }
import ./picos { Picos, microsecond }
import ./rounding { round_trip_rounding }
import ./route { exact_time, sending_time }
import ./search { first_failing }
import ./sender {
  Sender, ample_window_never_waits, gap_after_loss, has_room, is_in_reach, each_packet_takes_a_turn,
  packets_are_spaced, plain_idle_until, plain_sent_at,
}
import ./setup { Positive, Setup, header_bytes }
import ./turns { plain_turns, turns_in_round_trip }

pub type Losses {
  // The server of the first attempt, which has the whole file.
  pub readonly sender: Sender,
  // Counting from 1, the lost packets are the first `count` multiples of `period`.
  pub readonly count: Int,
  pub readonly period: Positive,
  pub readonly timeout: Picos,
  // If the timeout is the round trip, to within rounding, this many turns begin in that time. A
  // longer one is exact, and rounding only ever makes a turn begin later.
  pub readonly turns: i128?,
  // How long the slowest link needs for the last packet. Every other has a full turn.
  pub readonly last_turn: Picos,
  // What the window starts at after a timeout.
  pub readonly restarting_packets: Positive,
}
  claim 0 <= @count and @count * @period <= @sender.packets.count and (@count <= 1 or @period >= 2)
  claim @timeout > 0 and (@sender.packets.count == 1 or @timeout >= @sender.round_trip)
  claim if @turns is some(turns) {
    turns >= 1 and (turns + 1) * @sender.turn >= @sender.round_trip
  }
  claim 0 < @last_turn <= @sender.turn
  claim @restarting_packets == 1
    or @restarting_packets == @sender.starting_packets >= @sender.packets.count

// Whether a packet is one that's to be lost, counting from 1.
pub spec fn is_chosen(setup: Setup, packet: Int) -> Bool {
  loss = setup.loss else return false
  match loss.chosen {
    :only(number) => packet == number
    :one_in(period) => packet % period == 0
  }
}

// Whether the losses are the ones that were entered, for a first packet with this round trip.
pub spec fn are_losses_of(losses: Losses, setup: Setup, round_trip: Int) -> Bool {
  packets = losses.sender.packets
  entered = (setup.loss?.timeout_microseconds else 0) * Int(microsecond)
  losses.count == plain_lost_count(setup, packets.count)
    and losses.period == (if setup.loss is some(loss) { loss.chosen.first() } else { 1 })
    and losses.timeout == max(entered, round_trip)
    and (losses.turns is none)
      == (losses.timeout >= losses.sender.round_trip + 2 * setup.links.size)
    and (if losses.turns is some(turns) { turns == plain_turns(setup, losses.sender) })
    and losses.last_turn == exact_time(setup.slowest(), packets.last_bytes + header_bytes)
    and losses.restarting_packets == if setup.starting_packets is none { packets.count } else { 1 }
}

pub spec fn plain_lost_count(setup: Setup, packets: Int) -> Int {
  loss = setup.loss else return 0
  match loss.chosen {
    :only(number) => if number <= packets { 1 } else { 0 }
    :one_in(period) => packets / period
  }
}

pub fn lost_count(setup: Setup) -> Int {
  claim result == plain_lost_count(setup, Packets(setup).count)

  loss = setup.loss else return 0
  match loss.chosen {
    :only(number) => Int(number <= Packets(setup).count)
    :one_in(period) => Packets(setup).count / period
  }
}

pub fn Losses.new(setup: Setup, sender: Sender, round_trip: Picos) -> Losses {
  proved require sender.packets == Packets(setup)
  proved require sender.starting_packets == (setup.starting_packets else sender.packets.count)
  proved require sender.turn
    >= exact_time(setup.slowest(), sender.packets.full_bytes + header_bytes)
  proved require round_trip > 0 and (sender.packets.count == 1 or round_trip == sender.round_trip)
  claim result.sender == sender and are_losses_of(result, setup, round_trip)

  // The packets that are lost are just the chosen ones.
  claim every packet in 1..=sender.packets.count {
    is_chosen(setup, packet)
      == (packet % result.period == 0 and packet / result.period <= result.count)
  }

  timeout = max((setup.loss?.timeout_microseconds else 0) * microsecond, round_trip)
  is_round_trip = timeout < sender.round_trip + round_trip_rounding(setup.links)
  Losses {
    sender,
    count: lost_count(setup),
    period: if setup.loss is some(loss) { loss.chosen.first() } else { 1 },
    timeout,
    turns: if is_round_trip { turns_in_round_trip(setup, sender) } else { none },
    last_turn: sending_time(setup.slowest(), sender.packets.last_bytes + header_bytes),
    restarting_packets: if setup.starting_packets is none { sender.starting_packets } else { 1 },
  }
}

// The packet that an attempt begins with. Attempts are numbered from 0, as packets are.
pub fn Losses.first_of(self, number: Int) -> Int {
  require 0 <= number <= @count
  claim 0 <= result < @sender.packets.count and if number == 0 { result == 0 }

  max(number * @period - 1, 0)
}

pub fn Losses.sender_of(self, number: Int) -> Sender {
  require 0 <= number <= @count

  Sender {
    ..@sender,
    packets: @sender.packets.starting_at(@first_of(number)),
    starting_packets: if number == 0 { @sender.starting_packets } else { @restarting_packets },
  }
}

// Which packets beat a timeout is settled by an attempt's server and the timeout as these two give
// them. They count in turns if the timeout is the round trip, so that rounding plays no part.
pub fn Losses.counted_sender(self, number: Int) -> Sender {
  require 0 <= number <= @count

  turns = @turns else return @sender_of(number)
  Sender { ..@sender_of(number), turn: 1, round_trip: turns }
}

pub fn Losses.counted_timeout(self) -> Picos { @turns else @timeout }

// Whether a packet leaves before the server goes back to a lost one. Only the packets before that
// one get replies, and a turn that would begin just at the timeout doesn't.
pub spec fn goes_out(sender: Sender, lost: Int, timeout: Int, packet: Int) -> Bool {
  0 <= packet < sender.packets.count
    and sender.replies_needed(packet) <= lost
    and plain_sent_at(sender, packet) < plain_sent_at(sender, lost) + timeout
}

// The first packet, from this one on, that doesn't go out.
spec fn first_unsent(sender: Sender, lost: Int, timeout: Int, packet: Int) -> Int {
  decreases max(sender.packets.count - packet, 0)
  claim packet <= result <= max(packet, sender.packets.count)
  claim not goes_out(sender, lost, timeout, result)
  claim result == packet or goes_out(sender, lost, timeout, result - 1)

  if goes_out(sender, lost, timeout, packet) {
    first_unsent(sender, lost, timeout, packet + 1)
  } else {
    packet
  }
}

// When the server goes back: at the timeout, or once the turn that's under way then is finished.
spec fn goes_back_at(sender: Sender, lost: Int, timeout: Int, last_turn: Int, sent: Int) -> Int {
  turn = if sent == sender.packets.count { last_turn } else { Int(sender.turn) }
  max(plain_sent_at(sender, lost) + timeout, plain_sent_at(sender, sent - 1) + turn)
}

// These four give the rule for an attempt that loses a packet.
pub spec fn plain_kept(losses: Losses, number: Int) -> Int {
  if number == 0 { losses.period - 1 } else { losses.period }
}

pub spec fn plain_sent(losses: Losses, number: Int) -> Int {
  if number < 0 or number >= losses.count { return 0 }
  kept = plain_kept(losses, number)
  first_unsent(losses.counted_sender(number), kept, losses.counted_timeout(), kept + 1)
}

pub spec fn plain_length(losses: Losses, number: Int) -> Int {
  if number < 0 or number >= losses.count { return 0 }
  goes_back_at(
    losses.sender_of(number),
    plain_kept(losses, number),
    losses.timeout,
    losses.last_turn,
    plain_sent(losses, number),
  )
}

pub spec fn plain_idle(losses: Losses, number: Int) -> Int {
  if number < 0 or number >= losses.count { return 0 }
  plain_idle_until(losses.sender_of(number), plain_sent(losses, number) - 1)
}

// An attempt's packets and times count from its own start.
pub data Attempt {
  sender: Sender,
  // How many packets the student keeps. If more are sent, the next is lost and the rest are thrown
  // away.
  kept: Int,
  sent: Int,
  // When the last of them has had its turn.
  finished_at: Picos,
  // When the server goes back, if it has to.
  length: Picos,
}

pub fn Losses.attempt(self, number: Int) -> Attempt {
  require 0 <= number <= @count
  claim result.sender == @sender_of(number)
  claim 0 <= result.kept <= result.sent <= result.sender.packets.count
  claim if number < @count {
    result.kept == plain_kept(self, number)
      and result.kept < result.sent
      and result.sent == plain_sent(self, number)
      and result.length == plain_length(self, number)
  }

  // Every byte is kept once and in order, since the next attempt begins just where this one's kept
  // packets end, and the last keeps all that's left. A packet holds the same bytes in each.
  spec first = @first_of(number)
  claim first + result.kept
    == if number < @count { @first_of(number + 1) } else { @sender.packets.count }
  claim every packet in 0..result.sent {
    result.sender.packets.bytes_in(packet) == @sender.packets.bytes_in(first + packet)
  }

  sender = @sender_of(number)
  count = sender.packets.count
  if number == @count {
    finished_at = sender.sent_at(count - 1) + @last_turn
    return Attempt { sender, kept: count, sent: count, finished_at, length: finished_at }
  }

  kept = @first_of(number + 1) - @first_of(number)
  runs_out_at = sender.sent_at(kept) + @timeout
  counted = @counted_sender(number)
  cutoff = counted.sent_at(kept) + @counted_timeout()
  sent = first_failing(
    kept + 1,
    count,
    packet => counted.replies_needed(packet) <= kept and counted.sent_at(packet) < cutoff,
  )

  proof only_one_end(counted, kept, @counted_timeout(), sent)
  finished_at = sender.sent_at(sent - 1) + if sent == count { @last_turn } else { sender.turn }
  Attempt { sender, kept, sent, finished_at, length: max(runs_out_at, finished_at) }
}

// How long the server waits for replies that come. The wait for the timeout isn't part of it.
pub fn Attempt.idle(self) -> Picos { @sender.idle_until(@sent - 1) }

// How many of an attempt's packets have been sent before. They come first, and it may not get
// through them all.
pub fn Losses.sent_before(self, number: Int) -> Int {
  require 0 <= number <= @count

  if number == 0 { return 0 }

  // Each attempt gets as far as the one before, except that the first may start with more room.
  furthest = max(@attempt(0).sent, @first_of(number - 1) + @attempt(number - 1).sent)
  furthest - @first_of(number)
}

// What some attempts add up to. A copy is wasted if it's lost or thrown away.
pub data Tally { length: Picos = 0, idle: Picos = 0, wasted_copies: i128 = 0 }

// Whether a tally is what adding up the attempts before one gives, one at a time.
pub spec fn is_tally_before(tally: Tally, losses: Losses, number: Int) -> Bool {
  tally.length == length_before(losses, number)
    and tally.idle == idle_before(losses, number)
    and tally.wasted_copies == wasted_before(losses, number)
}

pub spec fn length_before(losses: Losses, number: Int) -> Int {
  if number <= 0 {
    0
  } else {
    length_before(losses, number - 1) + plain_length(losses, number - 1)
  }
}

pub spec fn idle_before(losses: Losses, number: Int) -> Int {
  if number <= 0 {
    0
  } else {
    idle_before(losses, number - 1) + plain_idle(losses, number - 1)
  }
}

pub spec fn wasted_before(losses: Losses, number: Int) -> Int {
  if number <= 0 { return 0 }
  wasted_before(losses, number - 1)
    + plain_sent(losses, number - 1)
    - plain_kept(losses, number - 1)
}

// Adds up the attempts before one. There may be very many, but they fall into a few runs of like
// ones.
pub fn Losses.tally_before(self, number: Int) -> Tally {
  require 0 <= number <= @count
  claim is_tally_before(result, self, number)

  var tally = Tally {}, next = 0
  while next < number {
    // The tally is what adding up the earlier attempts one by one would give.
    invariant 0 <= next <= number and is_tally_before(tally, self, next)

    attempt = @attempt(next)
    times = if next == 0 { 1 } else { min(@times_alike(next, attempt), number - next) }
    proof run_adds_up(self, next, times)
    tally.length += times * attempt.length
    tally.idle += times * attempt.idle()
    tally.wasted_copies += i128(times) * (attempt.sent - attempt.kept)

    // Once they reach the end of the file, each has a period less to send than the one before.
    if attempt.sent == attempt.sender.packets.count {
      tally.wasted_copies -= i128(times) * (times - 1) / 2 * @period
    }

    next += times
  }

  tally
}

// How many attempts in a row, from this one, are sure to last as long and idle as long. After the
// first attempt, they differ only in how many packets are left.
fn Losses.times_alike(self, number: Int, attempt: Attempt) -> Positive {
  proved require 1 <= number < @count and attempt.sender == @sender_of(number)
  proved require attempt.kept == @period and attempt.sent == plain_sent(self, number)
  proved require attempt.length == plain_length(self, number)
  claim every other in number..min(number + result, @count) { are_alike(self, number, other) }

  (sender, idle) = (attempt.sender, attempt.idle())
  last = sender.packets.last()

  // The last packet may be short, so it makes no difference only while it comes after this one.
  settled = if attempt.sent <= last {
    // It's never reached.
    attempt.sent
  } else if attempt.length == sender.sent_at(attempt.kept) + @timeout {
    // It follows the last pause, and is out of the way by the timeout.
    first_failing(
      attempt.kept,
      last,
      packet => sender.sent_at(packet) - packet * sender.turn < idle,
    )
  } else {
    last
  }

  times = max((last - settled).ceil_div(@period), 1)
  prove times == 1 or (times - 1) * @period < last - settled
  prove every other in number + 1..min(number + times, @count) {
    are_alike(self, number, other)
  } by {
    later_attempt_is_alike(self, number, other, settled)
  }

  times
}

// A loss never sends a packet sooner than it would have gone with nothing lost. A lost packet is
// sent again at least a timeout later than that.
pub proof fn losses_only_delay(losses: Losses, number: Int, packet: Int) {
  require 0 <= number <= losses.count and 0 <= packet < losses.sender_of(number).packets.count
  decreases number

  spec first = losses.first_of(number)
  claim length_before(losses, number) + plain_sent_at(losses.sender_of(number), packet)
    >= plain_sent_at(losses.sender, first + packet)
  claim if number > 0 {
    length_before(losses, number) >= plain_sent_at(losses.sender, first) + losses.timeout
  }

  if number > 0 {
    losses_only_delay(losses, number - 1, plain_kept(losses, number - 1))
    restart_is_never_sooner(losses.sender, losses.sender_of(number), first, losses.timeout, packet)
  }
}

// How long the server waits for replies that come, in all of the attempts.
pub spec fn all_idle(losses: Losses) -> Int {
  final = losses.sender_of(losses.count)
  idle_before(losses, losses.count) + plain_idle_until(final, final.packets.count - 1)
}

// A server that would wait for a reply with nothing lost still waits for one that comes.
pub proof fn losses_leave_some_idle(losses: Losses) {
  claim all_idle(losses) >= 0
  claim if plain_idle_until(losses.sender, losses.sender.packets.count - 1) > 0 {
    all_idle(losses) > 0
  }

  spec final = losses.sender_of(losses.count)
  each_packet_takes_a_turn(final, final.packets.count - 1)
  idle_only_grows(losses, losses.count)
  if losses.count > 0 and plain_idle_until(losses.sender, losses.sender.packets.count - 1) > 0 {
    first_reply_is_awaited(losses.sender)
    if losses.period == 1 {
      // The very first packet is lost, so the whole file is sent afresh.
      prove final.packets == losses.sender.packets
      first_reply_is_awaited(final)
    } else {
      spec sent = plain_sent(losses, 0)
      spec kept = plain_kept(losses, 0)
      if sent <= losses.sender.first_window() {
        spec counted = losses.counted_sender(0)
        first_window_never_waits(counted, kept)
        earlier_goes_out(counted, kept, losses.counted_timeout(), sent, counted.first_window())
      }

      packets_are_spaced(losses.sender, losses.sender.first_window(), sent - 1)
    }
  }
}

// Without slow start, a window that holds the whole file never waits for a reply that comes.
pub proof fn ample_window_never_idles(losses: Losses, number: Int) {
  require losses.sender.window_bytes >= losses.sender.packets.file_bytes
  require losses.restarting_packets == losses.sender.starting_packets == losses.sender.packets.count
  require 0 <= number <= losses.count
  decreases number

  spec sender = losses.sender_of(number)
  claim idle_before(losses, number) == 0 and plain_idle_until(sender, sender.packets.count - 1) == 0

  ample_window_never_waits(sender, sender.packets.count - 1)
  if number > 0 {
    ample_window_never_idles(losses, number - 1)
    ample_window_never_waits(losses.sender_of(number - 1), plain_sent(losses, number - 1) - 1)
  }
}
