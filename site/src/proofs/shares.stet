// Steps toward showing that no share of the time is negative.
part of shares

proof fn packets_outlast_the_file(link: Link, packets: Packets) {
  claim 0 < exact_time(link, packets.file_bytes) <= busy_time(link, packets)

  packets_take_as_long_as_the_file(link, packets)
  least_that_covers(
    exact_time(link, packets.file_bytes),
    busy_time(link, packets),
    link.bits_per_second,
  )
}

proof fn least_that_covers(least: Int, other: Int, speed: Int) {
  require speed > 0 and least * speed < other * speed + speed
  claim least <= other
}

proof fn waits_only_add(transfer: Transfer) {
  spec last = transfer.sender.packets.count - 1
  claim plain_sent_at(transfer.sender, last) >= last * transfer.route.pace
  claim if last > 0 {
    (last - 1) * transfer.route.pace
      <= plain_sent_at(transfer.sender, last - 1)
      <= plain_sent_at(transfer.sender, last) - transfer.route.pace
  }

  never_beats_the_pace(transfer.sender, last)
  if last > 0 { never_beats_the_pace(transfer.sender, last - 1) }
}

proof fn pace_allows_for(transfer: Transfer, link: Link) {
  require transfer.setup.links.has(link)

  spec packets = transfer.sender.packets
  spec full = exact_time(link, packets.full_bytes + header_bytes)
  claim allows_for(transfer.route, link, packets)
  claim if packets.count > 1 {
    (packets.count - 2) * full <= (packets.count - 2) * transfer.route.pace
  }

  if packets.count > 1 { mul_monotonic(full, transfer.route.pace, packets.count - 2) }
}
