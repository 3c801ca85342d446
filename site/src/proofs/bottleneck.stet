// Steps toward showing that neither the window nor slow start is blamed when it has room enough,
// that turning slow start off never adds time, and that a window that's blamed is worth widening.
part of bottleneck

proof fn enough_window_costs_nothing(transfer: Transfer, unlimited: Transfer) {
  require transfer.losses.count == 0
  require unlimited.setup == Setup { ..transfer.setup, window_bytes: Int.max_value() }
  claim if is_enough(transfer.setup, transfer.setup.window_bytes) {
    Shares(transfer).waiting <= Shares(unlimited).waiting and transfer.total() <= unlimited.total()
  }

  wider_window_loses_no_more(transfer, unlimited)
  spec setup = transfer.setup
  spec last = transfer.sender.packets.count - 1
  if is_enough(setup, setup.window_bytes) and last > 0 {
    enough_window_keeps_the_packets(setup, transfer.sender.packets, unlimited.sender.packets)
    prove transfer.route == unlimited.route
    wider_window_changes_nothing(transfer.sender, unlimited.sender, last)
    wider_window_changes_nothing(transfer.sender, unlimited.sender, last - 1)
  }
}

proof fn enough_window_keeps_the_packets(setup: Setup, packets: Packets, unlimited: Packets) {
  require is_enough(setup, setup.window_bytes) and packets.count > 1
  require packets.file_bytes == unlimited.file_bytes == setup.file_bytes
  require packets.full_bytes == min(setup.packet_bytes - header_bytes, setup.window_bytes)
  require unlimited.full_bytes == setup.packet_bytes - header_bytes
  claim packets == unlimited

  prove lone_trip(setup.links, header_bytes) > 0
}

proof fn enough_start_costs_nothing(unlimited: Transfer) {
  require unlimited.setup.window_bytes == Int.max_value()

  spec setup = unlimited.setup
  spec starts_with_enough = if setup.starting_packets is some(count) {
    is_enough(setup, count * (setup.packet_bytes - header_bytes))
  } else {
    true
  }

  claim if starts_with_enough { unlimited.sender.idle() == 0 }

  if starts_with_enough {
    spec sender = unlimited.sender
    spec contents = setup.packet_bytes - header_bytes
    if sender.starting_packets * contents < setup.file_bytes {
      prove sender.first_window() == sender.starting_packets
      prove sender.starting_packets * contents / contents == sender.starting_packets
      prove every link in setup.links {
        sender.starting_packets * exact_time(link, setup.packet_bytes)
          <= sender.starting_packets * sender.turn
      }
    }

    ample_window_never_waits(unlimited.sender, unlimited.sender.packets.count - 1)
  }
}

proof fn slow_start_only_adds(transfer: Transfer, turned_off: Transfer) {
  require transfer.losses.count == 0
  require turned_off.setup == Setup { ..transfer.setup, starting_packets: none }
  claim turned_off.total() <= transfer.total()

  spec last = transfer.sender.packets.count - 1
  prove transfer.sender.packets == turned_off.sender.packets
  full_start_is_never_later(transfer.sender, turned_off.sender, last)
  full_start_is_never_later(transfer.sender, turned_off.sender, max(last - 1, 0))
}

proof fn wider_window_loses_no_more(transfer: Transfer, unlimited: Transfer) {
  require unlimited.setup == Setup { ..transfer.setup, window_bytes: Int.max_value() }
  claim unlimited.sender.packets.count <= transfer.sender.packets.count
  claim if transfer.losses.count == 0 { unlimited.losses.count == 0 }
}

// If an unlimited window ends all of the waiting, it saves time, even if the packets grow with it.
proof fn ending_the_waits_saves_time(transfer: Transfer, unlimited: Transfer) {
  require transfer.losses.count == 0
  require unlimited.setup == Setup { ..transfer.setup, window_bytes: Int.max_value() }

  spec links = transfer.setup.links
  spec ends_them = Shares(transfer).waiting > 0 and unlimited.sender.idle() == 0
  claim if ends_them and do_headers_outlast_rounding(links) { unlimited.total() < transfer.total() }

  wider_window_loses_no_more(transfer, unlimited)
  spec small = transfer.sender.packets
  spec large = unlimited.sender.packets
  if small.full_bytes == large.full_bytes {
    prove small == large
    prove transfer.route == unlimited.route
  } else if ends_them and do_headers_outlast_rounding(links) {
    one_packet_a_round_trip(transfer.sender, small.count - 1)
    larger_packets_cross_sooner(links, small, large)
    prove transfer.sender.round_trip >= transfer.route.full_trip + 2 * links.size
    prove (small.count - 1) * transfer.sender.round_trip
      >= (small.count - 1) * (transfer.route.full_trip + 2 * links.size)
    prove transfer.delivery
      >= (small.count - 1) * transfer.sender.round_trip + transfer.route.last_trip
    unhindered_is_no_slower_than_one_by_one(unlimited)
  }
}

proof fn unhindered_is_no_slower_than_one_by_one(transfer: Transfer) {
  require transfer.losses.count == 0 and transfer.sender.idle() == 0

  spec last = transfer.sender.packets.count - 1
  claim transfer.delivery <= last * transfer.route.full_trip + transfer.route.last_trip

  prove last * transfer.route.turn <= last * transfer.route.full_trip
  prove if last > 0 {
    (last - 1) * transfer.route.turn <= (last - 1) * transfer.route.full_trip
  }
}

proof fn one_packet_a_round_trip(sender: Sender, packet: Int) {
  require sender.window_bytes == sender.packets.full_bytes and 0 <= packet < sender.packets.count
  decreases packet
  claim plain_sent_at(sender, packet) >= packet * sender.round_trip

  if packet > 0 { one_packet_a_round_trip(sender, packet - 1) }
}

// How long packets take if each sets out only when the one before has arrived, and `gap` later.
spec fn one_by_one(links: [Link], packets: Packets, gap: Int) -> Int {
  (packets.count - 1) * (lone_trip(links, packets.full_bytes + header_bytes) + gap)
    + lone_trip(links, packets.last_bytes + header_bytes)
}

proof fn larger_packets_cross_sooner(links: [Link], small: Packets, large: Packets) {
  require small.file_bytes == large.file_bytes and large.count <= small.count and small.count > 1
  require do_headers_outlast_rounding(links)
  claim one_by_one(links, large, 0) + links.size <= one_by_one(links, small, 2 * links.size)
  claim lone_trip(links, header_bytes) >= 2 * links.size

  if links.last() is some(link) {
    spec earlier = links[..links.size - 1]
    larger_packets_cross_sooner(earlier, small, large)
    fewer_packets_are_sent_sooner(link, small, large)
    one_more_link(links, small)
  }
}

proof fn one_more_link(links: [Link], packets: Packets) {
  require links.size > 0

  spec link = links[links.size - 1]
  spec earlier = links[..links.size - 1]
  spec delay = link.delay_microseconds * Int(microsecond)
  claim one_by_one(links, packets, 0)
    == one_by_one(earlier, packets, 0) + busy_time(link, packets) + packets.count * delay
}

// They have fewer headers, though each one's time is rounded up.
proof fn fewer_packets_are_sent_sooner(link: Link, small: Packets, large: Packets) {
  require small.file_bytes == large.file_bytes and large.count <= small.count
  claim busy_time(link, large) < busy_time(link, small) + large.count

  busy_time_is_nearly_exact(link, small)
}

proof fn busy_time_is_nearly_exact(link: Link, packets: Packets) {
  spec exact = (packets.file_bytes + header_bytes * packets.count) * 8 * Int(second)
  claim 0
    <= busy_time(link, packets) * link.bits_per_second - exact
    < packets.count * link.bits_per_second
}
