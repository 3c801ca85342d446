// Divides a download's time among the things that it goes on.
part proofs/shares

import ./picos { Picos }
import ./packets { Packets }
import ./route {
  Hop, allows_for, busy_time, exact_time, packets_take_as_long_as_the_file, sending_time,
}
import ./sender { never_beats_the_pace, plain_sent_at }
import ./setup { Link, header_bytes }
import ./transfer { Transfer }

pub table Share | label: Str            | meaning: Str {
  file          | "The file itself"     | "The slowest link sending the file's own bytes"
  headers       | "Headers"             | "The slowest link sending 40 bytes with each packet"
  relaying      | "Relaying"            | "Routers taking in a whole packet before passing it on"
  distance      | "Distance"            | "The request's trip there, and the last byte's trip back"
  handshakes    | "Handshakes"          | "Round trips before the file can be asked for"
  waiting       | "Waiting for replies" | "Time lost while the window is full"
}

pub type Shares {
  pub readonly total: Picos,
  pub readonly file: Picos,
  pub readonly headers: Picos,
  pub readonly relaying: Picos,
  pub readonly distance: Picos,
  pub readonly handshakes: Picos,
  pub readonly waiting: Picos,
}
  claim @file + @headers + @relaying + @distance + @handshakes + @waiting == @total
  claim @file > 0 and @headers >= 0 and @relaying >= 0
  claim @distance >= 0 and @handshakes >= 0 and @waiting >= 0

pub fn Shares.new(transfer: Transfer) -> Shares {
  claim result.total == transfer.total()

  // No more time is put down to waiting than the sender really sits idle.
  claim result.waiting <= transfer.sender.idle()

  (route, packets) = (transfer.route, transfer.sender.packets)
  slowest = transfer.setup.slowest()
  hop = Hop(slowest, packets)
  file = sending_time(slowest, packets.file_bytes)

  // The request is a header too.
  busy = hop.bare + packets.last() * hop.full + hop.last
  unhindered = delivery_without_waits(transfer)
  proof packets_outlast_the_file(slowest, packets)
  proof waits_only_add(transfer)

  Shares {
    total: transfer.total(),
    file,
    headers: busy - file,
    relaying: route.bare_trip + unhindered - 2 * route.delay - busy,
    distance: 2 * route.delay,
    handshakes: transfer.handshake_time(),
    waiting: transfer.delivery - unhindered,
  }
}

// How long the packets would take if none of them had to wait for a reply.
fn delivery_without_waits(transfer: Transfer) -> Picos {
  (route, last) = (transfer.route, transfer.sender.packets.last())
  if last == 0 { return route.last_trip }
  max(last * route.pace + route.last_trip, (last - 1) * route.pace + route.queued_trip)
}

pub fn Shares.of(self, share: Share) -> Picos {
  match share {
    :file => @file
    :headers => @headers
    :relaying => @relaying
    :distance => @distance
    :handshakes => @handshakes
    :waiting => @waiting
  }
}

// The file itself, headers and relaying are together called sending.
pub fn Shares.sending(self) -> Picos { @file + @headers + @relaying }
