// Follows each packet and each reply over each link, where it may have to queue. None of this runs.
// It's here to prove that the calculator's few sums for a whole route give the same times. Each
// attempt is followed by itself, over links that start out empty.
part proofs/journey

import ./picos { microsecond }
import ./route { exact_time, lone_trip, second_trip }
import ./sender { Sender, plain_sent_at }
import ./setup { Link, header_bytes }
import ./transfer { Transfer, arrival }

// When a message has crossed a link. It starts once all of it is there, and the link has finished
// sending the message ahead of it, which is known by when that one has crossed.
spec fn crossed_at(link: Link, bytes: Int, ready_at: Int, ahead_crossed_at: Int) -> Int {
  delay = link.delay_microseconds * Int(microsecond)
  max(ready_at, ahead_crossed_at - delay) + exact_time(link, bytes) + delay
}

// When a packet has crossed this many links, from when the first packet started to leave.
spec fn packet_at(sender: Sender, links: [Link], crossed: Int, packet: Int) -> Int {
  decreases (max(crossed, 0), max(packet + 1, 0))

  if packet < 0 or packet >= sender.packets.count { return 0 }
  if crossed <= 0 or crossed > links.size { return plain_sent_at(sender, packet) }
  crossed_at(
    links[crossed - 1],
    sender.packets.bytes_in(packet) + header_bytes,
    packet_at(sender, links, crossed - 1, packet),
    packet_at(sender, links, crossed, packet - 1),
  )
}

// When a packet's reply has crossed this many links on its way back.
spec fn reply_at(sender: Sender, links: [Link], crossed: Int, packet: Int) -> Int {
  decreases (max(crossed, 0), max(packet + 1, 0))

  if packet < 0 { return 0 }
  if crossed <= 0 or crossed > links.size { return packet_at(sender, links, links.size, packet) }
  crossed_at(
    links[links.size - crossed],
    header_bytes,
    reply_at(sender, links, crossed - 1, packet),
    reply_at(sender, links, crossed, packet - 1),
  )
}

// Every packet arrives just when following it link by link says, and the last ends the download.
pub proof fn packets_arrive_as_followed(transfer: Transfer, attempt: Int, packet: Int) {
  require 0 <= attempt <= transfer.losses.count
  require 0 <= packet < transfer.losses.sender_of(attempt).packets.count

  spec sender = transfer.losses.sender_of(attempt)
  spec links = transfer.setup.links
  spec followed = packet_at(sender, links, links.size, packet)
  claim arrival(sender, transfer.route, packet) == followed
  claim if attempt == transfer.losses.count and packet == sender.packets.count - 1 {
    transfer.delivery == transfer.cut_short.length + followed
  }

  if packet < sender.packets.count - 1 {
    full_packets_never_queue(transfer, attempt, links.size, packet)
  } else {
    last_packet_may_queue(transfer, attempt, links.size)
  }
}

// The reply that the server waits for is really back after one round trip, no sooner, and no later
// but for the rounding that the server leaves out. Nothing waits for the last packet's.
pub proof fn replies_take_one_round_trip(transfer: Transfer, attempt: Int, packet: Int) {
  require 0 <= attempt <= transfer.losses.count
  require 0 <= packet < transfer.losses.sender_of(attempt).packets.count - 1

  spec sender = transfer.losses.sender_of(attempt)
  spec links = transfer.setup.links
  spec taken = reply_at(sender, links, links.size, packet) - sender.sent_at(packet)
  claim taken == transfer.route.full_trip + transfer.route.bare_trip
  claim 0 <= taken - sender.round_trip <= 2 * links.size

  replies_never_queue(transfer, attempt, links.size, packet)
}
