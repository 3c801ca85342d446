// Go-Back-N. Losses cut a download into attempts, each of which sends what's left of the file as if
// it were a new one. Every attempt but the last loses a packet, and the next begins with that one.
import ./packets { Packets }
import ./picos { Picos, microsecond }
import ./route { sending_time }
import ./search { first_failing }
import ./sender { Sender }
import ./setup { Positive, Setup, header_bytes }

pub type Losses {
  // The server of the first attempt, which has the whole file.
  pub readonly sender: Sender,
  // Counting from 1, the lost packets are the first `count` multiples of `period`.
  pub readonly count: Int,
  pub readonly period: Positive,
  pub readonly timeout: Picos,
  // How long the slowest link needs for the last packet. Every other packet's turn is the pace.
  pub readonly last_turn: Picos,
  // What the window starts at after a timeout.
  pub readonly restarting_packets: Positive,
}

pub fn lost_count(setup: Setup) -> Int {
  loss = setup.loss else return 0
  match loss.chosen {
    :only(number) => Int(number <= Packets(setup).count)
    :one_in(period) => Packets(setup).count / period
  }
}

pub fn Losses.new(setup: Setup, sender: Sender, round_trip: Picos) -> Losses {
  Losses {
    sender,
    count: lost_count(setup),
    period: if setup.loss is some(loss) { loss.chosen.first() } else { 1 },
    timeout: max((setup.loss?.timeout_microseconds else 0) * microsecond, round_trip),
    last_turn: sending_time(setup.slowest(), sender.packets.last_bytes + header_bytes),
    restarting_packets: if setup.starting_packets is none { sender.starting_packets } else { 1 },
  }
}

// The packet that an attempt begins with. Attempts are numbered from 0, as packets are.
pub fn Losses.first_of(self, number: Int) -> Int {
  require 0 <= number <= @count

  max(number * @period - 1, 0)
}

pub fn Losses.sender_of(self, number: Int) -> Sender {
  require 0 <= number <= @count

  Sender {
    ..@sender,
    packets: @sender.packets.starting_at(@first_of(number)),
    starting_packets: if number == 0 { @sender.starting_packets } else { @restarting_packets },
  }
}

// An attempt's packets and times count from its own start.
pub data Attempt {
  sender: Sender,
  // How many packets the student keeps. If more are sent, the next is lost and the rest are thrown
  // away.
  kept: Int,
  sent: Int,
  // When the last of them has had its turn.
  finished_at: Picos,
  // When the server goes back, if it has to.
  length: Picos,
}

pub fn Losses.attempt(self, number: Int) -> Attempt {
  require 0 <= number <= @count

  sender = @sender_of(number)
  count = sender.packets.count
  if number == @count {
    finished_at = sender.sent_at(count - 1) + @last_turn
    return Attempt { sender, kept: count, sent: count, finished_at, length: finished_at }
  }

  kept = @first_of(number + 1) - @first_of(number)
  runs_out_at = sender.sent_at(kept) + @timeout
  sent = first_failing(
    kept + 1,
    count,
    packet => sender.replies_needed(packet) <= kept and sender.sent_at(packet) < runs_out_at,
  )

  finished_at = sender.sent_at(sent - 1) + if sent == count { @last_turn } else { sender.pace }
  Attempt { sender, kept, sent, finished_at, length: max(runs_out_at, finished_at) }
}

// How long the server waits for replies that come. The wait for the timeout isn't part of it.
pub fn Attempt.idle(self) -> Picos { @sender.idle_until(@sent - 1) }

// How many of an attempt's packets have been sent before. They come first, and it may not get
// through them all.
pub fn Losses.sent_before(self, number: Int) -> Int {
  require 0 <= number <= @count

  if number == 0 { return 0 }

  // Each attempt gets as far as the one before, except that the first may start with more room.
  furthest = max(@attempt(0).sent, @first_of(number - 1) + @attempt(number - 1).sent)
  furthest - @first_of(number)
}

// What some attempts add up to. A copy is wasted if it's lost or thrown away.
pub data Tally { length: Picos = 0, idle: Picos = 0, wasted_copies: i128 = 0 }

// Adds up the attempts before one. There may be very many, but they fall into a few runs of like
// ones.
pub fn Losses.tally_before(self, number: Int) -> Tally {
  require 0 <= number <= @count

  var tally = Tally {}, next = 0
  while next < number {
    attempt = @attempt(next)
    times = if next == 0 { 1 } else { min(attempt.times_alike(@period, @timeout), number - next) }
    tally.length += times * attempt.length
    tally.idle += times * attempt.idle()
    tally.wasted_copies += i128(times) * (attempt.sent - attempt.kept)

    // Once they reach the end of the file, each has a period less to send than the one before.
    if attempt.sent == attempt.sender.packets.count {
      tally.wasted_copies -= i128(times) * (times - 1) / 2 * @period
    }

    next += times
  }

  tally
}

// How many attempts in a row, from this one, are sure to last as long and idle as long. After the
// first attempt, they differ only in how many packets are left.
fn Attempt.times_alike(self, period: Positive, timeout: Picos) -> Int {
  (last, idle) = (@sender.packets.last(), @idle())

  // The last packet may be short, so it makes no difference only while it comes after this one.
  settled = if @sent <= last {
    // It's never reached.
    @sent
  } else if @length == @sender.sent_at(@kept) + timeout {
    // It follows the last pause, and is out of the way by the timeout.
    first_failing(@kept, last, packet => @sender.idle_until(packet) < idle)
  } else {
    last
  }

  max((last - settled).ceil_div(period), 1)
}
