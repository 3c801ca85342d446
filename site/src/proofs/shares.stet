// Steps toward showing that no share of the time is negative.
part of shares

proof fn packets_outlast_the_file(link: Link, packets: Packets) {
  claim 0 < exact_time(link, packets.file_bytes) <= busy_time(link, packets)
}

proof fn waits_only_add(transfer: Transfer) {
  spec last = transfer.sender.packets.count - 1
  claim plain_sent_at(transfer.sender, last) >= last * transfer.route.turn
  claim if last > 0 {
    (last - 1) * transfer.route.turn
      <= plain_sent_at(transfer.sender, last - 1)
      <= plain_sent_at(transfer.sender, last) - transfer.route.turn
  }

  each_packet_takes_a_turn(transfer.sender, last)
}
