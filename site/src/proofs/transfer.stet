// Steps toward showing that a download is never faster than its slowest link, and that faster
// links shorten it by no more than their speed.
part of transfer

proof fn delivery_outlasts(transfer: Transfer, link: Link) {
  require transfer.setup.links.has(link)
  claim transfer.delivery >= busy_time(link, transfer.sender.packets)

  spec packets = transfer.sender.packets
  if packets.count > 1 { never_beats_the_pace(transfer.sender, packets.count - 2) }
}

// Whether two chains have the same delays, and no link of the other is over `factor` times as slow.
spec fn is_within(links: [Link], others: [Link], factor: Int) -> Bool {
  links.size == others.size and every at, link in links {
    link.delay_microseconds == others[at].delay_microseconds
      and link.bits_per_second <= factor * others[at].bits_per_second
  }
}

proof fn total_scales(transfer: Transfer, other: Transfer, factor: Int) {
  require factor == 1 or factor == 2
  require other.setup == Setup { ..transfer.setup, links: other.setup.links }
  require is_within(transfer.setup.links, other.setup.links, factor)
  claim other.total() <= factor * transfer.total()

  spec packets = transfer.sender.packets
  spec full = packets.full_bytes + header_bytes
  prove other.sender.packets == packets
  trips_scale(
    transfer.setup.links,
    other.setup.links,
    factor,
    full,
    packets.last_bytes + header_bytes,
  )
  trips_scale(transfer.setup.links, other.setup.links, factor, full, header_bytes)
  prove every at, link in other.setup.links {
    exact_time(link, full) <= factor * transfer.route.pace
  } by {
    time_scales(transfer.setup.links[at], link, factor, full)
  }

  sending_scales(transfer.sender, other.sender, factor, packets.count - 1)
  sending_scales(transfer.sender, other.sender, factor, max(packets.count - 2, 0))
}

proof fn time_scales(link: Link, other: Link, factor: Int, bytes: Int) {
  require factor >= 1 and bytes >= 0 and link.bits_per_second <= factor * other.bits_per_second
  claim exact_time(other, bytes) <= factor * exact_time(link, bytes)
}

proof fn trips_scale(
  links: [Link],
  others: [Link],
  factor: Int,
  first_bytes: Int,
  second_bytes: Int,
) {
  require (factor == 1 or factor == 2) and first_bytes >= 0 and second_bytes >= 0
  require is_within(links, others, factor)
  claim lone_trip(others, first_bytes) <= factor * lone_trip(links, first_bytes)
  claim lone_trip(others, second_bytes) <= factor * lone_trip(links, second_bytes)
  claim second_trip(others, first_bytes, second_bytes)
    <= factor * second_trip(links, first_bytes, second_bytes)

  if links.size > 0 {
    spec last = links.size - 1
    trips_scale(links[..last], others[..last], factor, first_bytes, second_bytes)
    time_scales(links[last], others[last], factor, first_bytes)
    time_scales(links[last], others[last], factor, second_bytes)
  }
}

proof fn sending_scales(sender: Sender, other: Sender, factor: Int, packet: Int) {
  require (factor == 1 or factor == 2) and 0 <= packet < sender.packets.count
  require other == Sender { ..sender, pace: other.pace, round_trip: other.round_trip }
  require other.pace <= factor * sender.pace and other.round_trip <= factor * sender.round_trip
  decreases packet
  claim plain_sent_at(other, packet) <= factor * plain_sent_at(sender, packet)

  if packet > 0 {
    sending_scales(sender, other, factor, packet - 1)
    spec needed = sender.replies_needed(packet)
    if needed > 0 { sending_scales(sender, other, factor, needed - 1) }
  }
}
