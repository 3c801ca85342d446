// Steps toward showing that counting turns by hand differs from timing them only by rounding, and
// that links twice as fast don't count fewer.
part of turns

// Whether a server's turn and round trip are what a setup's links take.
pub spec fn is_timed_by(sender: Sender, setup: Setup) -> Bool {
  bytes = sender.packets.full_bytes + header_bytes
  sender.turn == exact_time(setup.slowest(), bytes)
    and sender.round_trip == plain_round_trip(setup, bytes)
}

proof fn ticks_are_near_time(link: Link, bytes: Int, speed: Int) {
  require bytes >= 1 and 1 <= speed <= link.bits_per_second

  spec sending = bytes * 8 * Int(second) * speed / link.bits_per_second
  claim (exact_time(link, bytes) - 1) * speed <= sending <= exact_time(link, bytes) * speed
  claim sending <= bytes * 8 * Int(second)
}

proof fn round_trip_is_near(links: [Link], bytes: Int, speed: Int) {
  require bytes >= header_bytes and speed >= 1
  require every link in links { speed <= link.bits_per_second }

  spec ticks = round_trip_ticks(links, bytes, speed)
  spec round_trip = lone_trip(links, bytes) + lone_trip(links, header_bytes)
  claim (round_trip - 2 * links.size) * speed <= ticks <= round_trip * speed
  claim ticks <= 2 * links.size * bytes * 8 * Int(second) + 2 * signal_time(links) * speed
  claim if links.any(link => link.delay_microseconds > 0) {
    signal_time(links) >= microsecond
  } else {
    signal_time(links) == 0
  }

  if links.last() is some(link) {
    round_trip_is_near(links[..links.size - 1], bytes, speed)
    ticks_are_near_time(link, bytes, speed)
    ticks_are_near_time(link, header_bytes, speed)
  }
}

// The turns that are counted by hand last a round trip, to within rounding.
proof fn hand_count_covers_the_round_trip(setup: Setup, bytes: Int) {
  require bytes >= header_bytes

  spec by_hand = plain_by_hand(setup, bytes)
  spec turn = exact_time(setup.slowest(), bytes)
  spec round_trip = lone_trip(setup.links, bytes) + lone_trip(setup.links, header_bytes)
  claim by_hand * turn >= round_trip - round_trip_rounding(setup.links)

  spec speed = setup.slowest().bits_per_second
  spec turn_ticks = bytes * 8 * Int(second)
  round_trip_is_near(setup.links, bytes, speed)
  prove by_hand >= 0
  prove by_hand * turn_ticks <= by_hand * turn * speed
}

proof fn message_is_near_exact(link: Link, bytes: Int, speed: Int, ticks: Int) {
  require bytes >= 1 and speed >= 1 and ticks >= 1 and ticks % link.bits_per_second == 0

  spec work = bytes * 8 * Int(second)
  spec exact = work * (ticks / link.bits_per_second)
  claim work * speed / link.bits_per_second * ticks <= exact * speed
  claim (exact_time(link, bytes) - 1) * ticks <= exact <= exact_time(link, bytes) * ticks
}

proof fn trip_is_near_exact(links: [Link], bytes: Int, speed: Int, ticks: Int) {
  require bytes >= 1 and speed >= 1 and ticks >= 1
  require every link in links { ticks % link.bits_per_second == 0 }

  spec exact = exact_round_trip(links, bytes, ticks)
  claim round_trip_ticks(links, bytes, speed) * ticks <= exact * speed
  claim exact <= (lone_trip(links, bytes) + lone_trip(links, header_bytes)) * ticks

  if links.last() is some(link) {
    trip_is_near_exact(links[..links.size - 1], bytes, speed, ticks)
    message_is_near_exact(link, bytes, speed, ticks)
    message_is_near_exact(link, header_bytes, speed, ticks)
  }
}

pub proof fn hand_count_is_near_exact(setup: Setup, bytes: Int, turns: Int, ticks: Int) {
  require bytes >= header_bytes and turns >= 1 and ticks >= 1
  require every link in setup.links { ticks % link.bits_per_second == 0 }

  spec speed = setup.slowest().bits_per_second
  spec turn = exact_time(setup.slowest(), bytes)
  spec turn_ticks = bytes * 8 * Int(second) * (ticks / speed)
  spec wait = exact_round_trip(setup.links, bytes, ticks) - turns * turn_ticks
  claim if wait <= 0 and can_tell_wait_from_rounding(setup) {
    plain_round_trip(setup, bytes) <= turns * turn
  }

  claim if wait >= (turns + 2 * setup.links.size) * ticks {
    plain_round_trip(setup, bytes) > turns * turn
  }

  spec work = bytes * 8 * Int(second)
  spec as_timed = lone_trip(setup.links, bytes) + lone_trip(setup.links, header_bytes)
  trip_is_near_exact(setup.links, bytes, speed, ticks)
  hand_count_covers_the_round_trip(setup, bytes)
  if wait <= 0 {
    prove exact_round_trip(setup.links, bytes, ticks) * speed <= turns * work * ticks
    prove round_trip_ticks(setup.links, bytes, speed) <= turns * work
    prove plain_by_hand(setup, bytes) <= turns
  } else if wait >= (turns + 2 * setup.links.size) * ticks {
    prove (turn - 1) * ticks < turn_ticks
    prove (turns * turn + 2 * setup.links.size) * ticks < as_timed * ticks
  }
}

// The last turn that's counted begins before the round trip ends, and the next doesn't, to within
// rounding.
pub proof fn turns_are_near_the_round_trip(setup: Setup, sender: Sender) {
  require is_timed_by(sender, setup) and sender.turn > 0

  spec bytes = sender.packets.full_bytes + header_bytes
  spec by_hand = plain_by_hand(setup, bytes)
  spec turns = plain_turns(setup, sender)
  claim by_hand * sender.turn >= sender.round_trip - round_trip_rounding(setup.links)
  claim turns * sender.turn >= sender.round_trip - round_trip_rounding(setup.links)
  claim (turns - 1) * sender.turn < sender.round_trip + round_trip_rounding(setup.links)
  claim if 2 * signal_time(setup.links) < sender.turn {
    by_hand <= round_trip_rounding(setup.links) + 1
  }

  spec speed = setup.slowest().bits_per_second
  spec turn_ticks = bytes * 8 * Int(second)
  spec ticks = round_trip_ticks(setup.links, bytes, speed)
  round_trip_is_near(setup.links, bytes, speed)
  hand_count_covers_the_round_trip(setup, bytes)
  prove (by_hand - 1) * turn_ticks < ticks <= by_hand * turn_ticks
  prove (sender.turn - 1) * speed < turn_ticks <= sender.turn * speed
  if 2 * signal_time(setup.links) < sender.turn and by_hand >= 1 {
    prove (by_hand - 1) * (sender.turn - 1) * speed <= (by_hand - 1) * turn_ticks
    prove (by_hand - 1) * (sender.turn - 1)
      < lone_trip(setup.links, bytes) + lone_trip(setup.links, header_bytes)
    prove (by_hand - 1) * (sender.turn - 1) < sender.round_trip
  }
}

proof fn only_delays_gain_ticks(links: [Link], faster: [Link], bytes: Int, speed: Int) {
  require bytes >= 1 and speed >= 1 and links.size == faster.size
  require every at, link in links {
    faster[at].bits_per_second == 2 * link.bits_per_second
      and faster[at].delay_microseconds == link.delay_microseconds
  }

  claim signal_time(faster) == signal_time(links) >= 0
  claim round_trip_ticks(faster, bytes, 2 * speed)
    == round_trip_ticks(links, bytes, speed) + 2 * signal_time(links) * speed
  claim 2 * lone_trip(faster, bytes) >= lone_trip(links, bytes) + signal_time(links)
  claim 2 * lone_trip(faster, header_bytes) >= lone_trip(links, header_bytes) + signal_time(links)

  if links.size > 0 {
    spec last = links.size - 1
    only_delays_gain_ticks(links[..last], faster[..last], bytes, speed)
    same_ticks(links[last], faster[last], bytes, speed)
    same_ticks(links[last], faster[last], header_bytes, speed)
  }
}

proof fn same_ticks(link: Link, faster: Link, bytes: Int, speed: Int) {
  require bytes >= 1 and speed >= 1 and faster.bits_per_second == 2 * link.bits_per_second
  claim bytes * 8 * Int(second) * (2 * speed) / faster.bits_per_second
    == bytes * 8 * Int(second) * speed / link.bits_per_second
  claim 2 * exact_time(faster, bytes) >= exact_time(link, bytes)
}

proof fn more_ticks_are_more_turns(ticks: Int, more: Int, turn_ticks: Int) {
  require ticks <= more and turn_ticks > 0
  claim ticks.ceil_div(turn_ticks) <= more.ceil_div(turn_ticks)
}

// With links twice as fast, the server's round trip is at best halved. Leaving out its rounding
// costs it no more than the slowest link gains on a reply.
pub proof fn faster_round_trip(setup: Setup, other: Setup, bytes: Int) {
  require other == setup.sped_up(2) and bytes >= header_bytes

  spec slowest = setup.slowest()
  spec as_timed = lone_trip(setup.links, bytes) + lone_trip(setup.links, header_bytes)
  spec faster_as_timed = lone_trip(other.links, bytes) + lone_trip(other.links, header_bytes)
  spec faster = plain_round_trip(other, bytes)
  spec gain = exact_time(slowest, header_bytes) - exact_time(other.slowest(), header_bytes)
  claim plain_round_trip(setup, bytes) <= 2 * faster
  claim as_timed - gain <= plain_round_trip(setup, bytes) <= as_timed
  claim faster == faster_as_timed
    or (faster == plain_by_hand(other, bytes) * exact_time(other.slowest(), bytes)
      and faster < faster_as_timed
      and plain_round_trip(setup, bytes)
        <= plain_by_hand(setup, bytes) * exact_time(slowest, bytes))
  claim 2 * exact_time(other.slowest(), bytes) - 1 <= exact_time(slowest, bytes)

  spec speed = slowest.bits_per_second
  hand_count_covers_the_round_trip(setup, bytes)
  only_delays_gain_ticks(setup.links, other.links, bytes, speed)
  more_ticks_are_more_turns(
    round_trip_ticks(setup.links, bytes, speed),
    round_trip_ticks(other.links, bytes, 2 * speed),
    bytes * 8 * Int(second),
  )
  same_ticks(slowest, other.slowest(), bytes, speed)
  prove 2 * gain + 1 >= exact_time(slowest, header_bytes) and gain >= 0
  prove 0 <= plain_by_hand(setup, bytes) <= plain_by_hand(other, bytes)
  prove plain_by_hand(setup, bytes) * exact_time(slowest, bytes)
    <= 2 * plain_by_hand(other, bytes) * exact_time(other.slowest(), bytes)
}

// Whether whichever server counts more turns begins them all within its round trip.
pub spec fn are_extra_turns_timely(sender: Sender, turns: Int, faster: Sender, more: Int) -> Bool {
  (turns <= more or (turns - 1) * sender.turn < sender.round_trip)
    and (more <= turns or (more - 1) * faster.turn < faster.round_trip)
}

proof fn extra_turns_are_timely(setup: Setup, sender: Sender, other: Setup, faster: Sender) {
  require other == setup.sped_up(2) and faster.packets == sender.packets
  require sender.turn > 0 and faster.turn > 0
  claim are_extra_turns_timely(
    sender,
    plain_turns(setup, sender),
    faster,
    plain_turns(other, faster),
  )

  spec bytes = sender.packets.full_bytes + header_bytes
  spec speed = setup.slowest().bits_per_second
  only_delays_gain_ticks(setup.links, other.links, bytes, speed)
  round_trip_is_near(setup.links, bytes, speed)
  round_trip_is_near(other.links, bytes, 2 * speed)
  prove if signal_time(setup.links) == 0 {
    plain_by_hand(other, bytes) == plain_by_hand(setup, bytes)
  }
}

// Faster links count as many turns, unless the delay alone saves them from halving a turn's time.
pub proof fn faster_keeps_its_turns(setup: Setup, sender: Sender, other: Setup, faster: Sender) {
  require other == setup.sped_up(2) and faster.packets == sender.packets
  require is_timed_by(sender, setup) and is_timed_by(faster, other)
  require faster.turn > 0 and 2 * faster.turn - 1 <= sender.turn

  spec turns = plain_turns(setup, sender)
  spec more = plain_turns(other, faster)
  claim are_extra_turns_timely(sender, turns, faster, more)
  claim if is_rounding_under_a_turn(setup) {
    turns <= more or sender.round_trip + sender.turn <= 2 * faster.round_trip
  }

  spec bytes = sender.packets.full_bytes + header_bytes
  spec speed = setup.slowest().bits_per_second
  spec by_hand = plain_by_hand(setup, bytes)
  spec delay = signal_time(setup.links)
  only_delays_gain_ticks(setup.links, other.links, bytes, speed)
  round_trip_is_near(setup.links, bytes, speed)
  round_trip_is_near(other.links, bytes, 2 * speed)
  turns_are_near_the_round_trip(setup, sender)
  more_ticks_are_more_turns(
    round_trip_ticks(setup.links, bytes, speed),
    round_trip_ticks(other.links, bytes, 2 * speed),
    bytes * 8 * Int(second),
  )
  prove plain_by_hand(other, bytes) >= by_hand
  extra_turns_are_timely(setup, sender, other, faster)
  faster_round_trip(setup, other, bytes)
  if faster.round_trip < lone_trip(other.links, bytes) + lone_trip(other.links, header_bytes) {
    // The faster round trip was cut to its turns by hand, so the slower is no longer than its own.
    prove turns <= by_hand
    prove faster.round_trip == plain_by_hand(other, bytes) * faster.turn
    prove Int(faster.round_trip).ceil_div(Int(faster.turn)) >= plain_by_hand(other, bytes)
  } else if is_rounding_under_a_turn(setup) and 2 * delay < sender.turn {
    // A turn outlasts the rounding of a round trip, so no more are counted than there are by hand.
    prove sender.turn >= 200
    prove turns <= by_hand
    if delay > 0 { prove (turns - 1) * faster.turn < faster.round_trip }
  }
}
