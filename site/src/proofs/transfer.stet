// Steps toward showing that a download is never faster than its slowest link.
part of transfer

proof fn delivery_outlasts(transfer: Transfer, link: Link) {
  require transfer.setup.links.has(link)
  claim transfer.delivery >= busy_time(link, transfer.sender.packets)

  spec packets = transfer.sender.packets
  spec full = exact_time(link, packets.full_bytes + header_bytes)
  prove allows_for(transfer.route, link, packets)
  if packets.count > 1 {
    never_beats_the_pace(transfer.sender, packets.count - 2)
    mul_monotonic(full, transfer.sender.pace, packets.count - 2)
  }
}

proof fn longer_is_slower(amount: Int, time: Int, longer: Int, speed: Int) {
  require amount > 0 and speed > 0 and amount <= time * speed and time <= longer
  claim longer > 0 and amount / longer <= speed
}
