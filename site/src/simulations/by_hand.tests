// Times as they'd be by hand, with no rounding, for both simulations to tell a tie by.
import big { Integer }
import ../setup { Setup }
import ./network { full_contents, lone_round_trip, slowest_speed, time_to_send }

// How many ticks these take, on a clock whose picosecond is all of the speeds multiplied. A byte is
// on the slowest link, and the round trip is a full packet's.
pub data Ticks { picosecond: Integer, byte: Integer, round_trip: Integer }

pub fn Ticks.new(setup: Setup) -> Ticks {
  var picosecond = Integer.from_int(1), round_trip = Integer.from_int(0)
  for link in setup.links { picosecond = picosecond.mul_int(link.bits_per_second) }
  for link in setup.links {
    round_trip = round_trip
      .add(ticks_to_send(picosecond, full_contents(setup) + 80, link.bits_per_second))
      .add(picosecond.mul_int(2_000_000 * link.delay_microseconds))
  }

  Ticks { byte: ticks_to_send(picosecond, 1, slowest_speed(setup)), picosecond, round_trip }
}

fn ticks_to_send(picosecond: Integer, bytes: Int, speed: Int) -> Integer {
  share = picosecond.div_rem_floor(Integer.from_int(speed)) else panic("no speed is 0")
  share.quotient.mul_int(bytes * 8_000_000_000_000)
}

// How much sooner than the links say the server counts a reply as back. It's whatever a round trip
// would outlast some turns by, when by hand it doesn't.
pub fn rounded_off(setup: Setup) -> i128 {
  (ticks, most) = (Ticks(setup), full_contents(setup))
  turn = time_to_send(most + 40, slowest_speed(setup))
  round_trip = lone_round_trip(setup, most)
  turns = Int(round_trip / turn)
  is_covered = ticks.byte.mul_int(turns * (most + 40)).compare(ticks.round_trip) >= 0
  if is_covered { round_trip % turn } else { 0 }
}
