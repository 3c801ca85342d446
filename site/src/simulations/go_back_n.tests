// A slow, plain download in which packets get lost. It follows every copy and every reply through
// every link.
import big { Integer }
import ../samples { losing }
import ../setup { Setup }
import ./by_hand { Ticks, rounded_off }
import ./network { Network, full_contents, lone_round_trip, slowest_speed, time_to_send }

pub type End = kept | lost | thrown_away

// One sending of a packet. The packets are numbered from 1.
pub data Sending {
  packet: Int,
  bytes: Int,
  is_again: Bool,
  end: End,
  sent_at: i128,
  turn_ends_at: i128,
  arrived_at: i128,
  // When its reply reaches the server, if it gets one.
  replied_at: i128?,
}

pub data Span { from: i128, to: i128 }

pub data Played {
  copies: List<Sending> = [],
  // When the server waited for a reply that came, and when for a timeout.
  reply_waits: List<Span> = [],
  timeout_waits: List<Span> = [],
  // When it went back.
  restarts: List<i128> = [],
}

fn is_chosen(setup: Setup, packet: Int) -> Bool {
  loss = setup.loss else return false
  match loss.chosen {
    :only(number) => packet == number
    :one_in(period) => packet % period == 0
  }
}

pub fn simulate_losses(setup: Setup) -> Played {
  var network = Network(setup)
  var now = network.open(setup.handshake)
  (most, speed) = (full_contents(setup), slowest_speed(setup))
  entered = i128(setup.loss?.timeout_microseconds else 0) * 1_000_000
  early = rounded_off(setup)
  round_trip = if setup.file_bytes <= most {
    lone_round_trip(setup, setup.file_bytes)
  } else {
    lone_round_trip(setup, most) - early
  }

  timeout = max(entered, round_trip)

  // A second clock runs by hand, to tell whether a timeout falls on a turn's start.
  hand = Ticks(setup)
  is_round_trip = entered < round_trip + 2 * setup.links.size
  is_hand_final = is_round_trip and setup.links.all(link => link.delay_microseconds == 0)
  hand_timeout = if is_round_trip {
    hand.round_trip
  } else {
    hand.picosecond.mul(Integer.from_i128(entered))
  }

  var hand_now = Integer.from_int(0), hand_timer = Integer.from_int(0)

  var played = Played {}, replies = Deque<(i128, Integer, Int)>(), timer: i128? = none
  var window = if setup.starting_packets is some(count) { count * most } else { setup.window_bytes }
  var next = 1, furthest = 0, in_flight = 0
  var expected = 1, last_lost = 0
  while (expected - 1) * most < setup.file_bytes {
    if timer is some(runs_out_at)
        and (hand_now.compare(hand_timer) >= 0 or (now >= runs_out_at and not is_hand_final)) {
      // Only rounding can be left of the wait.
      expect runs_out_at - now < 4 * setup.links.size
      if runs_out_at > now {
        played.timeout_waits.push(Span { from: now, to: runs_out_at })
      }

      now = max(now, runs_out_at)
      expect replies.all(reply => reply.0 <= now)
      (next, in_flight, timer) = (last_lost, 0, none)
      replies.clear()
      if setup.starting_packets is not none { window = most }
      played.restarts.push(now)
    }

    bytes = min(setup.file_bytes - (next - 1) * most, most)
    if bytes <= 0 or in_flight + bytes > min(window, setup.window_bytes) {
      if bytes > 0 and replies.pop_front() is some((replied_at, by_hand, acknowledged)) {
        if replied_at > now {
          // It's a wait by hand too.
          expect by_hand.compare(hand_now) > 0
          played.reply_waits.push(Span { from: now, to: replied_at })
        }

        now = max(now, replied_at)
        if by_hand.compare(hand_now) > 0 { hand_now = by_hand }
        in_flight -= acknowledged
        window += acknowledged
      } else {
        runs_out_at = timer else panic("only a loss leaves nothing to wait for")
        if runs_out_at > now {
          played.timeout_waits.push(Span { from: now, to: runs_out_at })
        }

        (now, hand_now) = (max(now, runs_out_at), hand_timer)
      }

      continue
    }

    arrived_at = network.carry_down(bytes, now)
    var end = End.thrown_away, replied_at: i128? = none
    if next == expected and is_chosen(setup, next) and next != last_lost {
      (end, last_lost, timer) = (:lost, next, now + timeout)
      hand_timer = hand_now.add(hand_timeout)
    } else if next == expected {
      back_at = network.carry_up(arrived_at) - early
      replies.push_back((back_at, hand_now.add(hand.round_trip), bytes))
      (end, replied_at, expected) = (:kept, back_at, expected + 1)
    }

    turn_ends_at = now + time_to_send(bytes + 40, speed)
    played.copies.push(Sending {
      packet: next,
      bytes,
      is_again: next <= furthest,
      end,
      sent_at: now,
      turn_ends_at,
      arrived_at,
      replied_at,
    })

    (now, furthest, next) = (turn_ends_at, max(furthest, next), next + 1)
    in_flight += bytes
    hand_now = hand_now.add(hand.byte.mul_int(bytes + 40))
  }

  played
}

pub fn Played.total(self) -> i128 { @copies[@copies.size - 1].arrived_at }
pub fn Played.lost(self) -> Int { @copies.count(sent => sent.end == :lost) }
pub fn Played.extra_copies(self) -> Int { @copies.count(sent => sent.is_again) }
pub fn Played.idle(self) -> i128 { @reply_waits.sum(wait => wait.to - wait.from) }

test "the packets after a lost one are thrown away, and sent again after the timeout" {
  played = simulate_losses(losing(:only(3)))
  expect played.copies.map(sent => sent.packet) == [1, 2, 3, 4, 5, 6, 3, 4, 5, 6, 7, 8, 9, 10]
  expect played.copies.filter(sent => sent.end == :thrown_away).map(sent => sent.packet)
    == [4, 5, 6]
  expect played.restarts == [played.copies[0].sent_at + 202_000_000_000]
  expect played.total() == 247_080_000_000 and played.extra_copies() == 4
}

test "a chosen packet is lost though its first copy was thrown away" {
  played = simulate_losses(losing(:one_in(3)))
  expect played.copies.filter(sent => sent.packet == 6).map(sent => sent.end)
    == [:thrown_away, :lost, :kept]
  expect played.total() == 630_040_000_000 and played.lost() == 3 and played.extra_copies() == 10
}
