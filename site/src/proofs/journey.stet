// Steps toward showing that a route's sums give the times of following each message. The server's
// turns suit every link, so only a short last packet ever has to queue.
part of journey

proof fn full_packets_never_queue(transfer: Transfer, attempt: Int, crossed: Int, packet: Int) {
  require 0 <= attempt <= transfer.losses.count
  require 0 <= crossed <= transfer.setup.links.size
  require 0 <= packet < transfer.losses.sender_of(attempt).packets.count - 1
  decreases (crossed, packet)

  spec sender = transfer.losses.sender_of(attempt)
  spec links = transfer.setup.links
  claim packet_at(sender, links, crossed, packet)
    == plain_sent_at(sender, packet)
      + lone_trip(links[..crossed], sender.packets.full_bytes + header_bytes)

  if crossed > 0 {
    full_packets_never_queue(transfer, attempt, crossed - 1, packet)
    if packet > 0 {
      full_packets_never_queue(transfer, attempt, crossed, packet - 1)
    }
  }
}

proof fn last_packet_may_queue(transfer: Transfer, attempt: Int, crossed: Int) {
  require 0 <= attempt <= transfer.losses.count
  require 0 <= crossed <= transfer.setup.links.size
  decreases crossed

  spec sender = transfer.losses.sender_of(attempt)
  spec links = transfer.setup.links
  spec last = sender.packets.count - 1
  spec full_size = sender.packets.full_bytes + header_bytes
  spec last_size = sender.packets.last_bytes + header_bytes
  spec alone = plain_sent_at(sender, last) + lone_trip(links[..crossed], last_size)
  spec queued =
    plain_sent_at(sender, last - 1) + second_trip(links[..crossed], full_size, last_size)
  claim packet_at(sender, links, crossed, last)
    == if last == 0 { alone } else { max(alone, queued) }

  if crossed > 0 {
    last_packet_may_queue(transfer, attempt, crossed - 1)
    if last > 0 {
      full_packets_never_queue(transfer, attempt, crossed, last - 1)
    }
  }
}

proof fn replies_never_queue(transfer: Transfer, attempt: Int, crossed: Int, packet: Int) {
  require 0 <= attempt <= transfer.losses.count
  require 0 <= crossed <= transfer.setup.links.size
  require 0 <= packet < transfer.losses.sender_of(attempt).packets.count - 1
  decreases (crossed, packet)

  spec sender = transfer.losses.sender_of(attempt)
  spec links = transfer.setup.links
  claim reply_at(sender, links, crossed, packet)
    == plain_sent_at(sender, packet)
      + transfer.route.full_trip
      + lone_trip(links[links.size - crossed..], header_bytes)

  if crossed == 0 {
    full_packets_never_queue(transfer, attempt, links.size, packet)
  } else {
    replies_never_queue(transfer, attempt, crossed - 1, packet)
    if packet > 0 { replies_never_queue(transfer, attempt, crossed, packet - 1) }
  }
}
