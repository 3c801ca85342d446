// Steps toward showing that a download is never faster than its slowest link.
part of transfer

proof fn delivery_outlasts(transfer: Transfer, link: Link) {
  require transfer.setup.links.has(link)
  claim transfer.delivery >= busy_time(link, transfer.sender.packets)

  spec packets = transfer.sender.packets
  if packets.count > 1 { never_beats_the_pace(transfer.sender, packets.count - 2) }
}
