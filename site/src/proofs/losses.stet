// Steps toward showing that counting runs of like attempts gives the same sums as following each
// attempt, that a loss only ever delays a packet, that losses leave some of the waiting for
// replies, and which packets beat a timeout when it's counted in turns.
part of losses

pub proof fn attempt_holds_its_loss(losses: Losses, number: Int) {
  require 0 <= number < losses.count
  claim losses.first_of(number + 1) == losses.first_of(number) + plain_kept(losses, number)
  claim 0 <= plain_kept(losses, number) < losses.sender_of(number).packets.count
}

proof fn earlier_goes_out(sender: Sender, lost: Int, timeout: Int, earlier: Int, later: Int) {
  require 0 <= earlier <= later and goes_out(sender, lost, timeout, later)
  claim goes_out(sender, lost, timeout, earlier)

  prove sender.replies_needed(earlier) <= sender.replies_needed(later)
}

// Wherever a packet goes out and the next doesn't, that's the first that doesn't.
proof fn only_one_end(sender: Sender, lost: Int, timeout: Int, end: Int) {
  require 0 <= lost < end and not goes_out(sender, lost, timeout, end)
  require end == lost + 1 or goes_out(sender, lost, timeout, end - 1)
  claim first_unsent(sender, lost, timeout, lost + 1) == end

  spec first = first_unsent(sender, lost, timeout, lost + 1)
  if first < end { earlier_goes_out(sender, lost, timeout, first, end - 1) }
}

// Whether two servers differ only in that one has fewer packets left.
spec fn is_shorter(shorter: Sender, sender: Sender) -> Bool {
  shorter == Sender { ..sender, packets: shorter.packets }
    and shorter.packets.full_bytes == sender.packets.full_bytes
    and shorter.packets.count < sender.packets.count
}

proof fn shorter_starts_alike(shorter: Sender, sender: Sender, packet: Int) {
  require is_shorter(shorter, sender) and 0 <= packet < shorter.packets.count
  decreases packet
  claim shorter.replies_needed(packet) <= sender.replies_needed(packet)
  claim plain_sent_at(shorter, packet) <= plain_sent_at(sender, packet)
  claim if packet < shorter.packets.count - 1 {
    shorter.replies_needed(packet) == sender.replies_needed(packet)
      and plain_sent_at(shorter, packet) == plain_sent_at(sender, packet)
  }

  spec needed = shorter.replies_needed(packet)
  prove needed <= sender.replies_needed(packet)
  if packet > 0 { shorter_starts_alike(shorter, sender, packet - 1) }
  if needed > 0 {
    shorter_starts_alike(shorter, sender, needed - 1)
    packets_are_spaced(sender, needed - 1, sender.replies_needed(packet) - 1)
  }
}

// Whether having fewer packets changes no time, as long as the last still comes after this one.
spec fn is_settled(losses: Losses, number: Int, packet: Int) -> Bool {
  if number < 1 or number >= losses.count { return false }
  (sender, sent) = (losses.sender_of(number), plain_sent(losses, number))
  if sent < sender.packets.count { return packet == sent }
  losses.period <= packet < sent
    and plain_length(losses, number) == plain_sent_at(sender, losses.period) + losses.timeout
    and plain_idle_until(sender, packet) >= plain_idle_until(sender, sent - 1)
}

proof fn shorter_ends_alike(shorter: Sender, sender: Sender, lost: Int, timeout: Int) {
  require is_shorter(shorter, sender) and 0 <= lost < shorter.packets.count - 1

  spec sent = first_unsent(sender, lost, timeout, lost + 1)
  spec fewer = min(sent, shorter.packets.count)
  claim if sent == sender.packets.count or sent < shorter.packets.count - 1 {
    first_unsent(shorter, lost, timeout, lost + 1) == fewer
  }

  if sent == sender.packets.count or sent < shorter.packets.count - 1 {
    shorter_starts_alike(shorter, sender, lost)
    shorter_starts_alike(shorter, sender, fewer - 1)
    if sent < sender.packets.count {
      shorter_starts_alike(shorter, sender, sent)
    } else {
      earlier_goes_out(sender, lost, timeout, fewer - 1, sent - 1)
    }

    only_one_end(shorter, lost, timeout, fewer)
  }
}

spec fn are_alike(losses: Losses, number: Int, other: Int) -> Bool {
  sent = plain_sent(losses, number)
  reaches_the_end = sent == losses.sender.packets.count - losses.first_of(number)
  plain_length(losses, other) == plain_length(losses, number)
    and plain_idle(losses, other) == plain_idle(losses, number)
    and plain_sent(losses, other)
      == if reaches_the_end { sent - (other - number) * losses.period } else { sent }
}

proof fn later_attempt_is_alike(losses: Losses, number: Int, other: Int, settled: Int) {
  require 1 <= number < other < losses.count
  require is_settled(losses, number, settled)
  require settled + (other - number) * losses.period < losses.sender_of(number).packets.count - 1
  claim are_alike(losses, number, other)

  spec shorter = losses.sender_of(other)
  spec sender = losses.sender_of(number)
  spec sent = plain_sent(losses, number)
  spec fewer = min(sent, shorter.packets.count)
  shorter_ends_alike(
    losses.counted_sender(other),
    losses.counted_sender(number),
    losses.period,
    losses.counted_timeout(),
  )

  shorter_starts_alike(shorter, sender, losses.period)
  shorter_starts_alike(shorter, sender, fewer - 1)
  if sent == sender.packets.count {
    shorter_starts_alike(shorter, sender, settled)
    packets_are_spaced(shorter, settled, fewer - 1)
    packets_are_spaced(sender, fewer - 1, sent - 1)
  }
}

proof fn run_adds_up(losses: Losses, number: Int, times: Int) {
  require 0 <= number and 1 <= times and number + times <= losses.count
  require times == 1 or number > 0
  require every other in number + 1..number + times { are_alike(losses, number, other) }
  decreases times

  spec end = number + times
  spec sent = plain_sent(losses, number)
  spec step = if sent == losses.sender.packets.count - losses.first_of(number) {
    Int(losses.period)
  } else {
    0
  }

  claim length_before(losses, end)
    == length_before(losses, number) + times * plain_length(losses, number)
  claim idle_before(losses, end) == idle_before(losses, number) + times * plain_idle(losses, number)
  claim wasted_before(losses, end)
    == wasted_before(losses, number)
      + times * (sent - plain_kept(losses, number))
      - times * (times - 1) / 2 * step

  if times > 1 {
    run_adds_up(losses, number, times - 1)
    prove are_alike(losses, number, end - 1)
    prove times * (times - 1) / 2 == (times - 1) * (times - 2) / 2 + times - 1
  }
}

// Starting afresh a timeout after a packet left sends nothing sooner than carrying on would have.
proof fn restart_is_never_sooner(
  sender: Sender,
  restarted: Sender,
  first: Int,
  timeout: Int,
  packet: Int,
) {
  require 0 <= first and 0 <= packet and first + packet < sender.packets.count
  require restarted == Sender {
    ..sender,
    packets: sender.packets.starting_at(first),
    starting_packets: restarted.starting_packets,
  }

  require restarted.starting_packets <= sender.starting_packets
  require timeout >= 0 and (sender.packets.count == 1 or timeout >= sender.round_trip)
  decreases packet
  claim plain_sent_at(sender, first + packet)
    <= plain_sent_at(sender, first) + timeout + plain_sent_at(restarted, packet)

  if packet > 0 {
    restart_is_never_sooner(sender, restarted, first, timeout, packet - 1)
    spec awaited = sender.replies_needed(first + packet) - 1
    if awaited >= first {
      restart_is_never_sooner(sender, restarted, first, timeout, awaited - first)
      packets_are_spaced(restarted, awaited - first, restarted.replies_needed(packet) - 1)
    } else if awaited >= 0 {
      // It was sent before the lost packet, so its reply would have been back by the timeout.
      packets_are_spaced(sender, awaited, first)
    }
  }
}

proof fn idle_only_grows(losses: Losses, number: Int) {
  require 0 <= number <= losses.count
  decreases number
  claim idle_before(losses, number) >= if number > 0 { max(plain_idle(losses, 0), 0) } else { 0 }

  if number > 0 {
    idle_only_grows(losses, number - 1)
    each_packet_takes_a_turn(losses.sender_of(number - 1), plain_sent(losses, number - 1) - 1)
  }
}

// A server idles just if its first window runs out before the first reply is back.
proof fn first_reply_is_awaited(sender: Sender) {
  spec window = sender.first_window()
  spec last = sender.packets.count - 1
  spec runs_out = not has_room(sender, last, 0) and window * sender.turn < sender.round_trip
  claim (plain_idle_until(sender, last) > 0) == runs_out
  claim if runs_out {
    window <= last
      and sender.replies_needed(window) == 1
      and plain_sent_at(sender, window) == sender.round_trip
  }

  if runs_out {
    prove sender.replies_needed(window) == 1
    first_window_never_waits(sender, window - 1)
    packets_are_spaced(sender, window, last)
  } else {
    ample_window_never_waits(sender, last)
  }
}

proof fn first_window_never_waits(sender: Sender, packet: Int) {
  require 0 <= packet < min(sender.first_window(), sender.packets.count)
  decreases packet
  claim plain_sent_at(sender, packet) == packet * sender.turn

  if packet > 0 { first_window_never_waits(sender, packet - 1) }
}

// Counting in turns, a packet goes out just if it's in reach and among the first so many.
pub proof fn sent_is_counted(losses: Losses, number: Int, packet: Int) {
  require 0 <= number < losses.count and packet > plain_kept(losses, number)

  spec sender = losses.sender_of(number)
  spec lost = plain_kept(losses, number)
  claim (packet < plain_sent(losses, number))
    == if losses.turns is some(turns) {
      is_in_reach(sender, lost, packet) and packet - lost < turns
    } else {
      goes_out(sender, lost, losses.timeout, packet)
    }

  spec counted = losses.counted_sender(number)
  spec sent = plain_sent(losses, number)
  if packet < sent {
    earlier_goes_out(counted, lost, losses.counted_timeout(), packet, sent - 1)
  } else if goes_out(counted, lost, losses.counted_timeout(), packet) {
    earlier_goes_out(counted, lost, losses.counted_timeout(), sent, packet)
  }

  if packet < sender.packets.count { gap_after_loss(counted, lost, packet) }
}
