// Counts the turns that begin within a round trip. Each link's time for a message is rounded up to
// a picosecond, so a round trip of exactly three turns can seem to reach into a fourth. That
// would let one more packet beat a timeout, and make a window of three wait for its reply.
part proofs/turns

import ./picos { Picos, microsecond, second }
import ./rounding { can_tell_wait_from_rounding, is_rounding_under_a_turn, round_trip_rounding }
import ./route { exact_time, lone_trip, sending_time, signal_time }
import ./sender { Sender }
import ./setup { Link, Setup, header_bytes }

// A round trip on a clock that has `speed` ticks to a picosecond. If that's the slowest link's
// speed, a turn is a whole number of ticks, which stays the same when every link is sped up. The
// other links' times are rounded down, so that a whole number of turns never seems to be more.
spec fn round_trip_ticks(links: [Link], bytes: Int, speed: Int) -> Int {
  links.sum(link => ticks_on(link, bytes, speed) + ticks_on(link, header_bytes, speed))
}

spec fn ticks_on(link: Link, bytes: Int, speed: Int) -> Int {
  bytes * 8 * Int(second) * speed / link.bits_per_second
    + link.delay_microseconds * Int(microsecond) * speed
}

spec fn plain_by_hand(setup: Setup, bytes: Int) -> Int {
  round_trip_ticks(setup.links, bytes, setup.slowest().bits_per_second)
    .ceil_div(bytes * 8 * Int(second))
}

fn turns_by_hand(setup: Setup, bytes: Int) -> i128 {
  require bytes >= 1
  claim result == plain_by_hand(setup, bytes)

  speed = i128(setup.slowest().bits_per_second)
  (turn_ticks, bare_ticks) = (i128(bytes) * 8 * second, i128(header_bytes) * 8 * second)
  var ticks: i128 = 0
  for link in setup.links {
    ticks += turn_ticks * speed / link.bits_per_second + bare_ticks * speed / link.bits_per_second
    ticks += 2 * link.delay_microseconds * microsecond * speed
  }

  (ticks + turn_ticks - 1) / turn_ticks
}

pub spec fn plain_round_trip(setup: Setup, bytes: Int) -> Int {
  opaque

  as_timed = lone_trip(setup.links, bytes) + lone_trip(setup.links, header_bytes)
  if not can_tell_wait_from_rounding(setup) { return as_timed }
  min(as_timed, plain_by_hand(setup, bytes) * exact_time(setup.slowest(), bytes))
}

// The round trip that the server goes by. It never outlasts the turns that cover it by hand, since
// the server would then wait for nothing but rounding.
pub fn settled_round_trip(setup: Setup, bytes: Int, as_timed: Picos) -> Picos {
  require bytes >= header_bytes
  proved require as_timed == lone_trip(setup.links, bytes) + lone_trip(setup.links, header_bytes)
  claim result == plain_round_trip(setup, bytes)
  claim as_timed - round_trip_rounding(setup.links) <= result <= as_timed

  proof hand_count_covers_the_round_trip(setup, bytes)
  if not can_tell_wait_from_rounding(setup) { return as_timed }
  min(as_timed, turns_by_hand(setup, bytes) * sending_time(setup.slowest(), bytes))
}

// A round trip with no rounding at all, on a clock that has `ticks` to a picosecond. Every link's
// speed has to divide that number.
pub spec fn exact_round_trip(links: [Link], bytes: Int, ticks: Int) -> Int {
  links.sum(
    link => (bytes + header_bytes) * 8 * Int(second) * (ticks / link.bits_per_second)
      + 2 * link.delay_microseconds * Int(microsecond) * ticks
  )
}

pub spec fn plain_turns(setup: Setup, sender: Sender) -> Int {
  if sender.turn == 0 { return 0 }
  as_timed = Int(sender.round_trip).ceil_div(Int(sender.turn))
  by_hand = plain_by_hand(setup, sender.packets.full_bytes + header_bytes)
  turns = if setup.links.any(link => link.delay_microseconds > 0) {
    min(by_hand, as_timed)
  } else {
    by_hand
  }

  max(turns, as_timed - 1)
}

pub fn turns_in_round_trip(setup: Setup, sender: Sender) -> i128 {
  require sender.turn > 0
  claim result == plain_turns(setup, sender)
  claim result >= 1 and (result + 1) * sender.turn >= sender.round_trip

  as_timed = (sender.round_trip + sender.turn - 1) / sender.turn
  by_hand = turns_by_hand(setup, sender.packets.full_bytes + header_bytes)

  // A turn doesn't begin if either count has it fall on the timeout. But with no delay, links twice
  // as fast halve every time exactly, so rounding mustn't spare them a turn that slower ones take.
  has_delay = setup.links.any(link => link.delay_microseconds > 0)
  turns = if has_delay { min(by_hand, as_timed) } else { by_hand }

  // Rounding adds up to more than a turn only on links that are far faster than the form's.
  max(turns, as_timed - 1)
}
