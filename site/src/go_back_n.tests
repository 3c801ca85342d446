// A slow, plain download in which packets get lost. It follows every copy and every reply through
// every link, and shares no code with the calculator.
import big { Integer }
import ./generated { Small }
import ./samples { losing }
import ./setup { Setup }
import ./simulation { Simulated, Wire, carry, handshake_trips, simulate_download }

pub type End = kept | lost | thrown_away

// One sending of a packet. The packets are numbered from 1.
pub data Sending {
  packet: Int,
  bytes: Int,
  is_again: Bool,
  end: End,
  sent_at: i128,
  turn_ends_at: i128,
  arrived_at: i128,
  // When its reply reaches the server, if it gets one.
  replied_at: i128?,
}

pub data Span { from: i128, to: i128 }

pub data Played {
  copies: List<Sending> = [],
  // When the server waited for a reply that came, and when for a timeout.
  reply_waits: List<Span> = [],
  timeout_waits: List<Span> = [],
  // When it went back.
  restarts: List<i128> = [],
}

fn is_chosen(setup: Setup, packet: Int) -> Bool {
  loss = setup.loss else return false
  match loss.chosen {
    :only(number) => packet == number
    :one_in(period) => packet % period == 0
  }
}

// Times as they'd be by hand, with no rounding. A picosecond is all of the speeds multiplied.
data Hand { per_picosecond: Integer, per_byte: Integer, round_trip: Integer }

fn Hand.new(setup: Setup, bytes: Int, slowest: Int) -> Hand {
  var scale = Integer.from_int(1), round_trip = Integer.from_int(0)
  for link in setup.links { scale = scale.mul_int(link.bits_per_second) }
  for link in setup.links {
    round_trip = round_trip
      .add(exactly(scale, bytes + 80, link.bits_per_second))
      .add(scale.mul_int(2_000_000 * link.delay_microseconds))
  }

  Hand { per_picosecond: scale, per_byte: exactly(scale, 1, slowest), round_trip }
}

fn exactly(scale: Integer, bytes: Int, speed: Int) -> Integer {
  share = scale.div_rem_floor(Integer.from_int(speed)) else panic("no speed is 0")
  share.quotient.mul_int(bytes * 8_000_000_000_000)
}

// How much sooner than the links say the server counts a reply as back. It's whatever a round trip
// would outlast some turns by, when by hand it doesn't.
pub fn rounded_off(setup: Setup) -> i128 {
  most = min(setup.packet_bytes - 40, setup.window_bytes)
  speed = setup.links.map(link => link.bits_per_second).min() else panic("there's a link")
  hand = Hand(setup, most, speed)
  turn = (i128(most + 40) * 8_000_000_000_000 + speed - 1) / speed
  round_trip = lone_round_trip(setup, most)
  turns = Int(round_trip / turn)
  is_covered = hand.per_byte.mul_int(turns * (most + 40)).compare(hand.round_trip) >= 0
  if is_covered { round_trip % turn } else { 0 }
}

pub fn simulate_losses(setup: Setup) -> Played {
  var down = setup.links.map(link => Wire { link }), up = down.reversed()
  var now: i128 = 0
  for _ in 0..handshake_trips(setup.handshake) {
    now = carry(edit down, 40, carry(edit up, 40, now))
  }

  now = carry(edit up, 40, now)

  most = min(setup.packet_bytes - 40, setup.window_bytes)
  speed = setup.links.map(link => link.bits_per_second).min() else panic("there's a link")
  entered = i128(setup.loss?.timeout_microseconds else 0) * 1_000_000
  early = rounded_off(setup)
  round_trip = if setup.file_bytes <= most {
    lone_round_trip(setup, setup.file_bytes)
  } else {
    lone_round_trip(setup, most) - early
  }

  timeout = max(entered, round_trip)

  // A second clock runs by hand, to tell whether a timeout falls on a turn's start.
  hand = Hand(setup, most, speed)
  is_round_trip = entered < round_trip + 2 * setup.links.size
  is_hand_final = is_round_trip and setup.links.all(link => link.delay_microseconds == 0)
  hand_timeout = if is_round_trip {
    hand.round_trip
  } else {
    hand.per_picosecond.mul(Integer.from_i128(entered))
  }

  var hand_now = Integer.from_int(0), hand_timer = Integer.from_int(0)

  var played = Played {}, replies = Deque<(i128, Integer, Int)>(), timer: i128? = none
  var window = if setup.starting_packets is some(count) { count * most } else { setup.window_bytes }
  var next = 1, furthest = 0, in_flight = 0
  var expected = 1, last_lost = 0
  while (expected - 1) * most < setup.file_bytes {
    if timer is some(runs_out_at)
        and (hand_now.compare(hand_timer) >= 0 or (now >= runs_out_at and not is_hand_final)) {
      // Only rounding can be left of the wait.
      expect runs_out_at - now < 4 * setup.links.size
      if runs_out_at > now {
        played.timeout_waits.push(Span { from: now, to: runs_out_at })
      }

      now = max(now, runs_out_at)
      expect replies.all(reply => reply.0 <= now)
      (next, in_flight, timer) = (last_lost, 0, none)
      replies.clear()
      if setup.starting_packets is not none { window = most }
      played.restarts.push(now)
    }

    bytes = min(setup.file_bytes - (next - 1) * most, most)
    if bytes <= 0 or in_flight + bytes > min(window, setup.window_bytes) {
      if bytes > 0 and replies.pop_front() is some((replied_at, by_hand, acknowledged)) {
        if replied_at > now {
          // It's a wait by hand too.
          expect by_hand.compare(hand_now) > 0
          played.reply_waits.push(Span { from: now, to: replied_at })
        }

        now = max(now, replied_at)
        if by_hand.compare(hand_now) > 0 { hand_now = by_hand }
        in_flight -= acknowledged
        window += acknowledged
      } else {
        runs_out_at = timer else panic("only a loss leaves nothing to wait for")
        if runs_out_at > now {
          played.timeout_waits.push(Span { from: now, to: runs_out_at })
        }

        (now, hand_now) = (max(now, runs_out_at), hand_timer)
      }

      continue
    }

    arrived_at = carry(edit down, bytes + 40, now)
    var end = End.thrown_away, replied_at: i128? = none
    if next == expected and is_chosen(setup, next) and next != last_lost {
      (end, last_lost, timer) = (:lost, next, now + timeout)
      hand_timer = hand_now.add(hand_timeout)
    } else if next == expected {
      back_at = carry(edit up, 40, arrived_at) - early
      replies.push_back((back_at, hand_now.add(hand.round_trip), bytes))
      (end, replied_at, expected) = (:kept, back_at, expected + 1)
    }

    turn_ends_at = now + (i128(bytes + 40) * 8_000_000_000_000 + speed - 1) / speed
    played.copies.push(Sending {
      packet: next,
      bytes,
      is_again: next <= furthest,
      end,
      sent_at: now,
      turn_ends_at,
      arrived_at,
      replied_at,
    })

    (now, furthest, next) = (turn_ends_at, max(furthest, next), next + 1)
    in_flight += bytes
    hand_now = hand_now.add(hand.per_byte.mul_int(bytes + 40))
  }

  played
}

fn lone_round_trip(setup: Setup, bytes: Int) -> i128 {
  var down = setup.links.map(link => Wire { link }), up = down.reversed()
  carry(edit up, 40, carry(edit down, bytes + 40, 0))
}

pub fn Played.total(self) -> i128 { @copies[@copies.size - 1].arrived_at }
pub fn Played.lost(self) -> Int { @copies.count(sent => sent.end == :lost) }
pub fn Played.extra_copies(self) -> Int { @copies.count(sent => sent.is_again) }
pub fn Played.idle(self) -> i128 { @reply_waits.sum(wait => wait.to - wait.from) }

// What the student keeps.
pub fn Played.summary(self) -> Simulated {
  kept = @copies.filter(sent => sent.end == :kept)
  Simulated {
    total: @total(),
    arrivals: kept.map(sent => sent.arrived_at),
    contents: kept.map(sent => sent.bytes),
    idle: @idle(),
  }
}

test "the packets after a lost one are thrown away, and sent again after the timeout" {
  played = simulate_losses(losing(:only(3)))
  expect played.copies.map(sent => sent.packet) == [1, 2, 3, 4, 5, 6, 3, 4, 5, 6, 7, 8, 9, 10]
  expect played.copies.filter(sent => sent.end == :thrown_away).map(sent => sent.packet)
    == [4, 5, 6]
  expect played.restarts == [played.copies[0].sent_at + 202_000_000_000]
  expect played.total() == 247_080_000_000 and played.extra_copies() == 4
}

test "a chosen packet is lost though its first copy was thrown away" {
  played = simulate_losses(losing(:one_in(3)))
  expect played.copies.filter(sent => sent.packet == 6).map(sent => sent.end)
    == [:thrown_away, :lost, :kept]
  expect played.total() == 630_040_000_000 and played.lost() == 3 and played.extra_copies() == 10
}

test "the two simulations agree when nothing is lost" (small: Small) {
  expect simulate_losses(small.setup()).summary().arrivals
    == simulate_download(small.setup()).arrivals
}
