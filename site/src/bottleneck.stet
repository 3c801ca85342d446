// Names what holds a download back, by weighing the waiting, the handshakes, the distance and the
// sending against each other, and then the lost packets against the largest of those. `remedy` says
// what a wider window or no slow start would do, and `verdict` has the words.
part proofs/bottleneck

import ./losses { all_idle, losses_leave_some_idle }
import ./packets { Packets }
import ./picos { Picos, microsecond, second }
import ./remedy { Trial, does_widening_save }
import ./rounding { do_headers_outlast_rounding, relaying_rounding }
import ./route { busy_time, exact_time, lone_trip }
import ./sender {
  Sender, plain_idle_until, plain_sent_at, ample_window_never_waits, full_start_is_never_later,
  wider_window_changes_nothing,
}
import ./setup { Link, Setup, header_bytes }
import ./shares { Shares, losses_add_one_share }
import ./transfer { Transfer, losses_never_shorten }

pub type Bottleneck =
  | link
  | headers
  | relaying
  | distance
  | handshakes
  | window
  | slow_start
  | lost_packets

// Whether a window holds the whole file, or enough packets to keep some link busy until the first
// one's reply is back. It looks only at what was entered.
spec fn is_enough(setup: Setup, window_bytes: Int) -> Bool {
  packets = window_bytes / (setup.packet_bytes - header_bytes)
  round_trip = lone_trip(setup.links, setup.packet_bytes) + lone_trip(setup.links, header_bytes)
  window_bytes >= setup.file_bytes
    or any link in setup.links { packets * exact_time(link, setup.packet_bytes) >= round_trip }
}

pub fn find_bottleneck(transfer: Transfer) -> Bottleneck {
  // The verdict with nothing lost stands, unless the lost packets cost more than what it names, or
  // it names a window that no widening would help.
  spec setup = transfer.setup
  spec lossless = Transfer(Setup { ..setup, loss: none })
  spec unlimited = Transfer(Setup { ..setup, window_bytes: Int.max_value() })
  spec saves_nothing = not does_widening_save(transfer)
  spec usual = find_lossless_bottleneck(lossless)
  spec time = Shares(lossless)
  spec named = match usual {
    :link | :headers | :relaying => time.file + time.headers + time.relaying
    :distance => time.distance
    :handshakes => time.handshakes
    else => time.waiting
  }

  spec is_outweighed = transfer.total() - lossless.total() > named
  claim if transfer.losses.count == 0 {
    result == find_lossless_bottleneck(transfer)
  } else if is_outweighed or (usual is :window and saves_nothing) {
    result is :lost_packets
  } else {
    result == usual
  }

  // Lost packets are blamed only if some are lost.
  claim if result is :lost_packets { transfer.losses.count > 0 }

  // The window, or slow start, is blamed only if the server sits idle for a reply that comes.
  claim if result is :window | :slow_start { all_idle(transfer.losses) > 0 }

  // The window is never blamed if an unlimited one would save nothing, losses and all.
  claim if result is :window and do_headers_outlast_rounding(setup.links) {
    unlimited.total() < transfer.total()
  }

  // A download that's mostly spent waiting is blamed on that, unless no widening would help it.
  claim if 2 * Shares(transfer).waiting > transfer.total() {
    result is :window | :slow_start or (result is :lost_packets and saves_nothing)
  }

  if transfer.losses.count == 0 { return find_lossless_bottleneck(transfer) }

  without = Transfer(transfer.setup.without_loss())
  otherwise = find_lossless_bottleneck(without)
  proof losses_add_one_share(transfer, without)
  proof losses_never_shorten(transfer, without)
  proof losses_leave_some_idle(transfer.losses)
  prove if otherwise is :window | :slow_start {
    plain_idle_until(without.sender, without.sender.packets.count - 1) > 0
  }

  prove if otherwise is :window | :slow_start { all_idle(transfer.losses) > 0 }

  // Losses change no other share, so these also give what `otherwise` costs without them.
  shares = Shares(transfer)
  if shares.lost > otherwise.cost(shares) { return :lost_packets }
  if otherwise != :window { return otherwise }

  // A wider window would help with nothing lost, but it may not with the losses.
  window_unless_useless(Trial(transfer, :unlimited_window))
}

fn Bottleneck.cost(self, shares: Shares) -> Picos {
  match self {
    :link | :headers | :relaying => shares.sending()
    :distance => shares.distance
    :handshakes => shares.handshakes
    :window | :slow_start => shares.waiting
    :lost_packets => shares.lost
  }
}

fn find_lossless_bottleneck(transfer: Transfer) -> Bottleneck {
  proved require transfer.losses.count == 0
  claim result is not :lost_packets

  // The window, whether it's full or still growing, is blamed only if the sender sits idle.
  claim if result is :window | :slow_start { transfer.sender.idle() > 0 }

  // Nobody is told to widen a window that's already enough, or that slow start is to blame when
  // it's off or starts with enough.
  spec setup = transfer.setup
  claim if result is :window { not is_enough(setup, setup.window_bytes) }
  claim if result is :slow_start {
    setup.starting_packets is some(count)
      and not is_enough(setup, count * (setup.packet_bytes - header_bytes))
  }

  // Slow start is never blamed when lifting the window's limit would save more than turning it off.
  spec unlimited = Transfer(Setup { ..setup, window_bytes: Int.max_value() })
  spec turned_off = Transfer(Setup { ..setup, starting_packets: none })
  claim if result is :slow_start { turned_off.total() <= transfer.total_with_window(unlimited) }

  // The window is never blamed if an unlimited one would save nothing.
  claim if result is :window and do_headers_outlast_rounding(setup.links) {
    unlimited.total() < transfer.total()
  }

  // Nobody is told to buy a faster link for a download that's mostly spent waiting.
  claim if 2 * Shares(transfer).waiting > transfer.total() { result is :window | :slow_start }

  // A download that's mostly sending is never blamed on the handshake, distance or slow start.
  spec time = Shares(transfer)
  claim if 2 * (time.file + time.headers + time.relaying) > transfer.total() {
    result is :link | :headers | :relaying | :window
  }

  // The handshake or distance is blamed only if it takes some time, and no less than the other or
  // the waiting does.
  claim if result is :handshakes {
    time.handshakes > 0 and time.handshakes >= max(time.distance, time.waiting)
  }

  claim if result is :distance {
    time.distance > 0 and time.distance >= max(time.handshakes, time.waiting)
  }

  // Sending is put down to relaying just if that outweighs the file and headers, beyond rounding.
  spec is_relaying_larger = time.relaying > time.file + time.headers + 2 * setup.links.size
  claim if result is :link | :headers | :relaying { (result is :relaying) == is_relaying_larger }

  // Otherwise it's put down to headers if they outweigh the file, or else to the slowest link.
  claim if result is :link | :headers { (result is :headers) == (time.headers > time.file) }

  shares = Shares(transfer)
  largest = largest_cost(transfer, shares)
  proof enough_window_costs_nothing(transfer, unlimited)
  proof enough_start_costs_nothing(unlimited)
  proof slow_start_only_adds(transfer, turned_off)
  proof ending_the_waits_saves_time(transfer, unlimited)

  // A window that only just fills the route leaves faster links almost nothing to save, so a small
  // cost can outweigh sending even though the links are busy nearly all the time.
  if largest != :window and 2 * shares.sending() > shares.total {
    return cause_of_sending(transfer, shares)
  }

  // A narrow window leaves slow start little room to grow in, and so little to cost.
  if largest == :slow_start and is_widening_better(transfer) { return :window }
  largest
}

fn largest_cost(transfer: Transfer, shares: Shares) -> Bottleneck {
  sending = sending_that_counts(transfer.setup, shares)
  if shares.waiting > max(sending, max(shares.handshakes, shares.distance)) {
    return cause_of_waiting(transfer)
  }

  if sending >= max(shares.handshakes, shares.distance) {
    return cause_of_sending(transfer, shares)
  }

  if shares.handshakes > shares.distance { :handshakes } else { :distance }
}

fn cause_of_waiting(transfer: Transfer) -> Bottleneck {
  // Whatever waiting is left when the window can grow without limit is slow start's.
  widened = Trial(transfer, :unlimited_window)
  if widened.leaves_most_waiting() { :slow_start } else { window_unless_useless(widened) }
}

// The window is never blamed if an unlimited one would save nothing. What uses up the saving is
// blamed in its place.
fn window_unless_useless(widened: Trial) -> Bottleneck {
  if widened.saved() > 0 { return :window }

  // A wider window sends more copies that are thrown away.
  if widened.before.losses.count > 0 { return :lost_packets }

  // Packets that were shrunk to fit the window grow with it, and take longer to relay. That can use
  // up all that's saved, but only if slow start still holds one back.
  if widened.after.sender.idle() > 0 { :slow_start } else { :window }
}

// Whether a window without a limit would save more than turning slow start off.
fn is_widening_better(transfer: Transfer) -> Bool {
  Trial(transfer, :unlimited_window).saved() > Trial(transfer, :no_slow_start).saved()
}

fn cause_of_sending(transfer: Transfer, shares: Shares) -> Bottleneck {
  // Relaying is rounded up on more links than the others are, which mustn't break a tie.
  if shares.relaying > shares.file + shares.headers + relaying_rounding(transfer.setup.links) {
    return :relaying
  }

  if shares.headers > shares.file { :headers } else { :link }
}

// Sending counts only for what instant links would save. While the window is the limit, a round
// lasts a round trip however fast it's sent, so more speed would just turn sending into waiting.
fn sending_that_counts(setup: Setup, shares: Shares) -> Picos {
  links = setup.links.map(link => Link { ..link, bits_per_second: Int.max_value() })
  saved = shares.total - Transfer(Setup { ..setup, links }).total()
  min(saved, shares.sending())
}
