// Divides a download's time among the things that it goes on. All but the last of them are what
// they would be if nothing were lost.
part proofs/shares

import ./picos { Picos }
import ./packets { Packets }
import ./rounding { wait_rounding }
import ./route { Hop, busy_time, exact_time, lone_trip, sending_time, signal_time }
import ./sender { Sender, ample_window_never_waits, each_packet_takes_a_turn, plain_sent_at }
import ./setup { Link, Setup, header_bytes }
import ./transfer { Transfer, arrival, losses_never_shorten, plain_arrival }

pub table Share | label: Str            | meaning: Str {
  file          | "The file itself"     | "The slowest link sending the file's own bytes"
  headers       | "Headers"             | "The slowest link sending 40 bytes with each packet"
  relaying      | "Relaying"            | "Routers taking in a whole packet before passing it on"
  distance      | "Distance"            | "The request's trip there, and the last byte's trip back"
  handshakes    | "Handshakes"          | "Round trips before the file can be asked for"
  waiting       | "Waiting for replies" | "Time lost while the window is full"
  lost          | "Lost packets"        | "Waiting for timeouts, and sending packets again"
}

pub type Shares {
  pub readonly total: Picos,
  pub readonly file: Picos,
  pub readonly headers: Picos,
  pub readonly relaying: Picos,
  pub readonly distance: Picos,
  pub readonly handshakes: Picos,
  pub readonly waiting: Picos,
  pub readonly lost: Picos,
}
  claim @file + @headers + @relaying + @distance + @handshakes + @waiting + @lost == @total
  claim @file > 0 and @headers >= 0 and @relaying >= 0
  claim @distance >= 0 and @handshakes >= 0 and @waiting >= 0 and @lost >= 0

pub fn Shares.new(transfer: Transfer) -> Shares {
  claim result.total == transfer.total()

  // The file's share is what the slowest link needs for its bytes, and the headers' is all else
  // that keeps that link busy. Relaying is what's left once the others are known.
  spec links = transfer.setup.links
  spec narrowest = transfer.setup.slowest()
  claim result.file == exact_time(narrowest, transfer.setup.file_bytes)
  claim result.file + result.headers
    == exact_time(narrowest, header_bytes) + busy_time(narrowest, transfer.sender.packets)
  claim result.distance == 2 * signal_time(links)
  claim result.handshakes
    == 2 * transfer.setup.handshake.round_trips * lone_trip(links, header_bytes)

  // Waiting is what would be saved by a server that never had to wait, unless all but rounding of
  // the idle time is made up.
  spec unhindered_sender = Sender {
    ..transfer.sender,
    window_bytes: max(transfer.setup.file_bytes, transfer.setup.window_bytes),
    starting_packets: transfer.sender.packets.count,
  }

  spec saved = plain_arrival(transfer.sender, transfer.route)
    - plain_arrival(unhindered_sender, transfer.route)
  claim result.waiting
    == if saved < transfer.sender.idle() and saved <= 4 * links.size { 0 } else { saved }

  // Lost packets are the total less the total with nothing lost.
  claim result.lost == transfer.delivery - plain_arrival(transfer.sender, transfer.route)

  // No more time is put down to waiting than the sender really sits idle.
  claim result.waiting <= transfer.sender.idle()

  (route, packets) = (transfer.route, transfer.sender.packets)
  slowest = transfer.setup.slowest()
  hop = Hop(slowest, packets)
  file = sending_time(slowest, packets.file_bytes)

  // The request is a header too.
  busy = hop.bare + packets.last() * hop.full + hop.last
  unhindered = delivery_without_waits(transfer)
  lossless = arrival(transfer.sender, route, packets.last())
  proof packets_outlast_the_file(slowest, packets)
  proof waits_only_add(transfer)
  proof ample_window_never_waits(unhindered_sender, packets.count - 1)
  proof ample_window_never_waits(unhindered_sender, max(packets.count - 2, 0))

  // A short last packet makes up for a wait with time that it would have spent queueing.
  late = lossless - unhindered
  is_made_up = late < transfer.sender.idle() and late <= wait_rounding(transfer.setup.links)
  waiting = if is_made_up { 0 } else { late }

  Shares {
    total: transfer.total(),
    file,
    headers: busy - file,
    relaying: route.bare_trip + lossless - waiting - 2 * route.delay - busy,
    distance: 2 * route.delay,
    handshakes: transfer.handshake_time(),
    waiting,
    lost: transfer.delivery - lossless,
  }
}

// How long the packets would take if none of them had to wait for a reply.
fn delivery_without_waits(transfer: Transfer) -> Picos {
  (route, last) = (transfer.route, transfer.sender.packets.last())
  if last == 0 { return route.last_trip }
  max(last * route.turn + route.last_trip, (last - 1) * route.turn + route.queued_trip)
}

pub fn Shares.of(self, share: Share) -> Picos {
  match share {
    :file => @file
    :headers => @headers
    :relaying => @relaying
    :distance => @distance
    :handshakes => @handshakes
    :waiting => @waiting
    :lost => @lost
  }
}

// The file itself, headers and relaying are together called sending.
pub fn Shares.sending(self) -> Picos { @file + @headers + @relaying }

// Losses only add their own share to the total, and leave the other six as they were.
pub proof fn losses_add_one_share(transfer: Transfer, lossless: Transfer) {
  require lossless.setup == Setup { ..transfer.setup, loss: none }

  spec shares = Shares(transfer)
  spec without = Shares(lossless)
  claim shares.lost == transfer.total() - lossless.total()
  claim shares == Shares { ..without, total: shares.total, lost: shares.lost }

  losses_never_shorten(transfer, lossless)
}
