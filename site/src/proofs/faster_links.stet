// Steps toward showing that links twice as fast never make a download longer, and at best halve it,
// losses included. They compare the two downloads' routes, then each attempt, and then the totals.
part of transfer

// Whether two chains have the same delays, and no link of the other is over `factor` times as slow.
spec fn is_within(links: [Link], others: [Link], factor: Int) -> Bool {
  links.size == others.size and every at, link in links {
    link.delay_microseconds == others[at].delay_microseconds
      and link.bits_per_second <= factor * others[at].bits_per_second
  }
}

// Whether two downloads send the same packets and lose the same ones, and nothing in the other
// takes over `factor` times as long.
spec fn takes_within(transfer: Transfer, other: Transfer, factor: Int) -> Bool {
  (route, losses) = (transfer.route, transfer.losses)
  other.sender
      == Sender { ..transfer.sender, turn: other.sender.turn, round_trip: other.sender.round_trip }
    and other.setup.handshake == transfer.setup.handshake
    and other.losses.count == losses.count
    and other.losses.period == losses.period
    and other.losses.restarting_packets == losses.restarting_packets
    and other.losses.timeout <= factor * losses.timeout
    and other.losses.last_turn <= factor * losses.last_turn
    and other.sender.round_trip <= factor * transfer.sender.round_trip
    and other.route.turn <= factor * route.turn
    and other.route.full_trip <= factor * route.full_trip
    and other.route.bare_trip <= factor * route.bare_trip
    and other.route.last_trip <= factor * route.last_trip
    and other.route.queued_trip <= factor * route.queued_trip
}

proof fn times_scale(transfer: Transfer, other: Transfer, factor: Int) {
  require factor == 1 or factor == 2
  require other.setup == Setup { ..transfer.setup, links: other.setup.links }
  require is_within(transfer.setup.links, other.setup.links, factor)
  require other.sender.round_trip <= factor * transfer.sender.round_trip
  claim takes_within(transfer, other, factor)

  spec packets = transfer.sender.packets
  spec full = packets.full_bytes + header_bytes
  prove other.sender.packets == packets
  trips_scale(
    transfer.setup.links,
    other.setup.links,
    factor,
    full,
    packets.last_bytes + header_bytes,
  )
  trips_scale(transfer.setup.links, other.setup.links, factor, full, header_bytes)
  prove every at, link in other.setup.links {
    exact_time(link, full) <= factor * transfer.route.turn
  } by {
    time_scales(transfer.setup.links[at], link, factor, full)
  }

  time_scales(
    transfer.setup.slowest(),
    other.setup.slowest(),
    factor,
    packets.last_bytes + header_bytes,
  )
}

// Whether each turn and each round trip is shorter by enough to make up for finishing one turn.
spec fn gains_a_turn(sender: Sender, faster: Sender) -> Bool {
  faster == Sender { ..sender, turn: faster.turn, round_trip: faster.round_trip }
    and 0 < faster.turn <= sender.turn < sender.round_trip
    and 2 * faster.turn - 1 <= sender.turn
    and sender.round_trip - faster.round_trip >= sender.turn - faster.turn
}

// Whether the turns that each download counts before its timeout suit those that the other does.
spec fn turns_agree(transfer: Transfer, faster: Transfer) -> Bool {
  (slow, fast) = (transfer.sender, faster.sender)
  turns = transfer.losses.turns
    else return faster.losses.turns is none and faster.losses.timeout == transfer.losses.timeout

  fast_turns = plain_turns(faster.setup, fast)
  are_extra_turns_timely(slow, turns, fast, fast_turns)
    and (turns <= fast_turns
      or slow.round_trip + slow.turn <= 2 * fast.round_trip
      or not is_rounding_under_a_turn(transfer.setup))
    and if faster.losses.turns is some(more) {
      more == fast_turns
    } else {
      (fast_turns - 1) * fast.turn < faster.losses.timeout
    }
}

proof fn doubling_keeps_the_turns(transfer: Transfer, faster: Transfer) {
  require faster.setup == transfer.setup.sped_up(2)
  require takes_within(transfer, faster, 1) and gains_a_turn(transfer.sender, faster.sender)
  claim transfer.sender.packets.count == 1 or turns_agree(transfer, faster)

  links_time_the_server(transfer)
  faster_keeps_its_turns(transfer.setup, transfer.sender, faster.setup, faster.sender)
  turns_are_near_the_round_trip(faster.setup, faster.sender)
}

proof fn doubling_speeds_up(transfer: Transfer, faster: Transfer) {
  require faster.setup == transfer.setup.sped_up(2)
  claim takes_within(transfer, faster, 1) and takes_within(faster, transfer, 2)
  claim gains_a_turn(transfer.sender, faster.sender)

  spec links = transfer.setup.links
  spec others = faster.setup.links
  spec full = transfer.sender.packets.full_bytes + header_bytes
  faster_round_trip(transfer.setup, faster.setup, full)
  links_time_the_server(transfer)
  links_time_the_server(faster)
  trip_gains(links, others, transfer.setup.slowest_at(), full)
  trip_gains(links, others, transfer.setup.slowest_at(), header_bytes)
  times_scale(transfer, faster, 1)
  times_scale(faster, transfer, 2)
}

// A trip gains at least what any one of its links does.
proof fn trip_gains(links: [Link], others: [Link], at: Int, bytes: Int) {
  require is_within(links, others, 1) and 0 <= at < links.size and bytes >= 0
  claim lone_trip(links, bytes) - lone_trip(others, bytes)
    >= exact_time(links[at], bytes) - exact_time(others[at], bytes)

  spec last = links.size - 1
  time_scales(links[last], others[last], 1, bytes)
  if at == last {
    trips_scale(links[..last], others[..last], 1, bytes, bytes)
  } else {
    trip_gains(links[..last], others[..last], at, bytes)
  }
}

proof fn sending_gains(sender: Sender, faster: Sender, packet: Int) {
  require gains_a_turn(sender, faster) and 0 <= packet < sender.packets.count
  decreases packet
  claim plain_sent_at(sender, packet) - plain_sent_at(faster, packet)
    >= if packet == 0 { 0 } else { faster.turn - 1 }

  if packet > 0 {
    sending_gains(sender, faster, packet - 1)
    spec needed = sender.replies_needed(packet)
    if needed > 0 { sending_gains(sender, faster, needed - 1) }
  }
}

// Faster links may start one more turn just before the timeout. They've gained that much by the
// time that the lost packet leaves, unless it's the very first.
spec fn unearned_turn(faster: Sender, lost: Int) -> Int {
  if lost == 0 and faster.packets.count > 2 { faster.turn - 1 } else { 0 }
}

proof fn faster_attempt_is_no_longer(transfer: Transfer, faster: Transfer, number: Int) {
  require transfer.sender.packets.count == 1 or turns_agree(transfer, faster)
  require takes_within(transfer, faster, 1) and gains_a_turn(transfer.sender, faster.sender)
  require 0 <= number < transfer.losses.count

  spec lost = plain_kept(transfer.losses, number)
  spec slow = transfer.losses.sender_of(number)
  spec fast = faster.losses.sender_of(number)
  claim plain_length(faster.losses, number)
    <= plain_length(transfer.losses, number) + unearned_turn(fast, lost)

  attempt_holds_its_loss(transfer.losses, number)
  prove gains_a_turn(slow, fast)
  spec sent = plain_sent(transfer.losses, number)
  spec fast_sent = plain_sent(faster.losses, number)
  sending_gains(slow, fast, lost)
  sending_gains(slow, fast, fast_sent - 1)
  if fast_sent <= sent {
    packets_are_spaced(slow, fast_sent - 1, sent - 1)
  } else {
    sent_is_counted(transfer.losses, number, fast_sent - 1)
    sent_is_counted(faster.losses, number, fast_sent - 1)
    gap_after_loss(fast, lost, fast_sent - 1)
    prove is_in_reach(slow, lost, fast_sent - 1) == is_in_reach(fast, lost, fast_sent - 1)
    if faster.losses.turns is some(turns) {
      prove (fast_sent - 1 - lost) * fast.turn <= (turns - 1) * fast.turn
    }

    prove plain_sent_at(fast, fast_sent - 1) < plain_sent_at(fast, lost) + faster.losses.timeout
  }
}

proof fn faster_attempts_are_no_longer(transfer: Transfer, faster: Transfer, number: Int) {
  require transfer.sender.packets.count == 1 or turns_agree(transfer, faster)
  require takes_within(transfer, faster, 1) and gains_a_turn(transfer.sender, faster.sender)
  require 0 <= number <= transfer.losses.count
  decreases number
  claim length_before(faster.losses, number)
    <= length_before(transfer.losses, number)
      + if number > 0 { unearned_turn(faster.sender, transfer.losses.period - 1) } else { 0 }

  if number > 0 {
    faster_attempts_are_no_longer(transfer, faster, number - 1)
    faster_attempt_is_no_longer(transfer, faster, number - 1)
  }
}

proof fn faster_is_never_longer(transfer: Transfer, faster: Transfer) {
  require transfer.sender.packets.count == 1 or turns_agree(transfer, faster)
  require takes_within(transfer, faster, 1) and gains_a_turn(transfer.sender, faster.sender)
  claim faster.total() <= transfer.total()

  spec count = transfer.losses.count
  spec slow = transfer.losses.sender_of(count)
  spec fast = faster.losses.sender_of(count)
  faster_attempts_are_no_longer(transfer, faster, count)
  prove gains_a_turn(slow, fast)
  sending_gains(slow, fast, slow.packets.count - 1)
  sending_gains(slow, fast, max(slow.packets.count - 2, 0))
}

// What an attempt may last beyond twice the faster one's time, if rounding spares that one a turn.
spec fn spared_turn(transfer: Transfer) -> Int {
  if is_rounding_under_a_turn(transfer.setup) { 0 } else { transfer.route.turn }
}

proof fn attempt_at_best_halves(transfer: Transfer, faster: Transfer, number: Int) {
  require transfer.sender.packets.count == 1 or turns_agree(transfer, faster)
  require takes_within(faster, transfer, 2) and 0 <= number < transfer.losses.count
  claim plain_length(transfer.losses, number)
    <= 2 * plain_length(faster.losses, number) + spared_turn(transfer)

  spec lost = plain_kept(transfer.losses, number)
  spec slow = transfer.losses.sender_of(number)
  spec fast = faster.losses.sender_of(number)
  spec last = plain_sent(transfer.losses, number) - 1
  spec fast_last = plain_sent(faster.losses, number) - 1
  attempt_holds_its_loss(transfer.losses, number)
  sending_scales(fast, slow, 2, lost)
  if last <= fast_last {
    sending_scales(fast, slow, 2, last)
    packets_are_spaced(fast, last, fast_last)
  } else {
    // The slower links finish a turn that the faster don't begin, but their timeout makes up for
    // it.
    sent_is_counted(transfer.losses, number, last)
    sent_is_counted(faster.losses, number, last)
    gap_after_loss(slow, lost, last)
    gap_after_loss(fast, lost, last)
    prove is_in_reach(slow, lost, last) == is_in_reach(fast, lost, last)
    if transfer.losses.turns is some(turns) {
      spec fast_turns = plain_turns(faster.setup, faster.sender)
      prove (last - lost) * slow.turn <= (turns - 1) * slow.turn
      prove if turns <= fast_turns { (last - lost) * fast.turn <= (fast_turns - 1) * fast.turn }
    }
  }
}

proof fn attempts_at_best_halve(transfer: Transfer, faster: Transfer, number: Int) {
  require transfer.sender.packets.count == 1 or turns_agree(transfer, faster)
  require takes_within(faster, transfer, 2) and 0 <= number <= transfer.losses.count
  decreases number
  claim length_before(transfer.losses, number)
    <= 2 * length_before(faster.losses, number) + number * spared_turn(transfer)

  if number > 0 {
    attempts_at_best_halve(transfer, faster, number - 1)
    attempt_at_best_halves(transfer, faster, number - 1)
  }
}

proof fn faster_at_best_halves(transfer: Transfer, faster: Transfer) {
  require transfer.sender.packets.count == 1 or turns_agree(transfer, faster)
  require takes_within(faster, transfer, 2)
  claim transfer.total() <= 2 * faster.total() + transfer.losses.count * spared_turn(transfer)

  spec count = transfer.losses.count
  spec slow = transfer.losses.sender_of(count)
  spec fast = faster.losses.sender_of(count)
  attempts_at_best_halve(transfer, faster, count)
  sending_scales(fast, slow, 2, slow.packets.count - 1)
  sending_scales(fast, slow, 2, max(slow.packets.count - 2, 0))
}

proof fn time_scales(link: Link, other: Link, factor: Int, bytes: Int) {
  require factor >= 1 and bytes >= 0 and link.bits_per_second <= factor * other.bits_per_second
  claim exact_time(other, bytes) <= factor * exact_time(link, bytes)
}

proof fn trips_scale(
  links: [Link],
  others: [Link],
  factor: Int,
  first_bytes: Int,
  second_bytes: Int,
) {
  require (factor == 1 or factor == 2) and first_bytes >= 0 and second_bytes >= 0
  require is_within(links, others, factor)
  claim lone_trip(others, first_bytes) <= factor * lone_trip(links, first_bytes)
  claim lone_trip(others, second_bytes) <= factor * lone_trip(links, second_bytes)
  claim second_trip(others, first_bytes, second_bytes)
    <= factor * second_trip(links, first_bytes, second_bytes)

  if links.size > 0 {
    spec last = links.size - 1
    trips_scale(links[..last], others[..last], factor, first_bytes, second_bytes)
    time_scales(links[last], others[last], factor, first_bytes)
    time_scales(links[last], others[last], factor, second_bytes)
  }
}

proof fn sending_scales(sender: Sender, other: Sender, factor: Int, packet: Int) {
  require (factor == 1 or factor == 2) and 0 <= packet < sender.packets.count
  require other == Sender { ..sender, turn: other.turn, round_trip: other.round_trip }
  require other.turn <= factor * sender.turn and other.round_trip <= factor * sender.round_trip
  decreases packet
  claim plain_sent_at(other, packet) <= factor * plain_sent_at(sender, packet)

  if packet > 0 {
    sending_scales(sender, other, factor, packet - 1)
    spec needed = sender.replies_needed(packet)
    if needed > 0 { sending_scales(sender, other, factor, needed - 1) }
  }
}
