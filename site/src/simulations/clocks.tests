// The two clocks that `go_back_n` runs side by side. One rounds as the page does, and gives the
// answers. The other runs by hand, to tell whether a timeout falls on a turn's start.
import big { Integer }
import ../setup { Setup }
import ./by_hand { Ticks, rounded_off }
import ./network { full_contents, lone_round_trip, slowest_speed, time_to_send }

// An instant or a length of time on both clocks, in picoseconds and in ticks.
pub data Time { rounded: i128, by_hand: Integer }

// The clock that runs by hand starts when the server does.
pub fn Time.new(started_at: i128) -> Time {
  Time { rounded: started_at, by_hand: Integer.from_int(0) }
}

pub fn Time.plus(self, length: Time) -> Time {
  Time { rounded: @rounded + length.rounded, by_hand: @by_hand.add(length.by_hand) }
}

pub fn Time.is_before_by_hand(self, other: Time) -> Bool { @by_hand.compare(other.by_hand) < 0 }

// The later of two instants, on each clock.
pub fn Time.or_later(self, other: Time) -> Time {
  Time {
    rounded: max(@rounded, other.rounded),
    by_hand: if @is_before_by_hand(other) { other.by_hand } else { @by_hand },
  }
}

pub type Clocks {
  pub readonly timeout: Time,
  ticks: Ticks,
  slowest_speed: Int,
  rounded_off: i128,
  // With no delay, only the clock that runs by hand says when a timeout of a round trip has come.
  is_hand_final: Bool,
}

pub fn Clocks.new(setup: Setup) -> Clocks {
  (ticks, early) = (Ticks(setup), rounded_off(setup))
  round_trip = if setup.file_bytes <= full_contents(setup) {
    lone_round_trip(setup, setup.file_bytes)
  } else {
    lone_round_trip(setup, full_contents(setup)) - early
  }

  // A timeout that's shorter than the round trip, or within rounding of it, is that by hand.
  entered = i128(setup.loss?.timeout_microseconds else 0) * 1_000_000
  is_round_trip = entered < round_trip + 2 * setup.links.size
  by_hand = if is_round_trip {
    ticks.round_trip
  } else {
    ticks.picosecond.mul(Integer.from_i128(entered))
  }

  Clocks {
    timeout: Time { rounded: max(entered, round_trip), by_hand },
    ticks,
    slowest_speed: slowest_speed(setup),
    rounded_off: early,
    is_hand_final: is_round_trip and setup.links.all(link => link.delay_microseconds == 0),
  }
}

// How long the slowest link needs for a packet that holds this much.
pub fn Clocks.turn(self, contents: Int) -> Time {
  bytes = contents + 40
  Time { rounded: time_to_send(bytes, @slowest_speed), by_hand: @ticks.byte.mul_int(bytes) }
}

// When the server counts a reply as back, given when its packet left and when the links bring it.
pub fn Clocks.reply_time(self, sent_at: Time, carried_at: i128) -> Time {
  Time { rounded: carried_at - @rounded_off, by_hand: sent_at.by_hand.add(@ticks.round_trip) }
}

pub fn Clocks.has_come(self, runs_out_at: Time, now: Time) -> Bool {
  not now.is_before_by_hand(runs_out_at)
    or (now.rounded >= runs_out_at.rounded and not @is_hand_final)
}
