// Steps toward showing that a download never beats its slowest link, that a loss only delays its
// end, when its first packet arrives, and that the server's times are those of its links.
part of transfer

proof fn delivery_outlasts(transfer: Transfer, link: Link) {
  require transfer.setup.links.has(link)
  claim transfer.delivery >= busy_time(link, transfer.sender.packets)

  spec packets = transfer.sender.packets
  if packets.count > 1 { each_packet_takes_a_turn(transfer.sender, packets.count - 2) }
}

proof fn losses_delay_the_end(losses: Losses, route: Route) {
  require losses.sender.round_trip >= route.full_trip

  spec final = losses.sender_of(losses.count)
  spec delivery = length_before(losses, losses.count) + plain_arrival(final, route)
  claim delivery >= plain_arrival(losses.sender, route)
  claim if losses.count == 0 { delivery == plain_arrival(losses.sender, route) }

  spec last = final.packets.count - 1
  losses_only_delay(losses, losses.count, last)
  losses_only_delay(losses, losses.count, max(last - 1, 0))
}

proof fn first_loss_is_the_only_one(transfer: Transfer) {
  spec losses = transfer.losses
  claim is_chosen(transfer.setup, 1) == (losses.count > 0 and losses.period == 1)
  claim if is_chosen(transfer.setup, 1) {
    losses.count == 1 and transfer.cut_short.length == plain_length(losses, 0)
  }

  prove length_before(losses, 1) == plain_length(losses, 0)
}

proof fn later_packets_arrive_later(transfer: Transfer, number: Int) {
  require 0 <= number <= transfer.losses.count

  spec sender = transfer.losses.sender_of(number)
  claim if sender.packets.count > 1 {
    plain_arrival(sender, transfer.route) > transfer.route.full_trip
  }

  prove transfer.route.queued_trip > transfer.route.full_trip
  if sender.packets.count > 1 { each_packet_takes_a_turn(sender, sender.packets.count - 2) }
}

proof fn links_time_the_server(transfer: Transfer) {
  claim is_timed_by(transfer.sender, transfer.setup) and transfer.sender.turn > 0

  spec full = transfer.sender.packets.full_bytes + header_bytes
  prove every link in transfer.setup.links {
    exact_time(link, full) <= exact_time(transfer.setup.slowest(), full)
  }
}
