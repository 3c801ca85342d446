// How long packets take to cross a chain of links. Each router takes in a whole packet before it
// passes it on, and each link sends one packet at a time in each direction.
import ./packets { Packets }
import ./picos { Picos, microsecond, second }
import ./setup { Link, header_bytes }

// How long a link takes to send some bytes, rounded up so that it never beats its speed.
pub spec fn exact_time(link: Link, bytes: Int) -> Int {
  claim 0 <= result * link.bits_per_second - bytes * 8 * second < link.bits_per_second

  (bytes * 8 * Int(second)).ceil_div(link.bits_per_second)
}

pub fn sending_time(link: Link, bytes: Int) -> Picos {
  require bytes >= 0
  claim result == exact_time(link, bytes) and result >= 0

  (i128(bytes) * 8 * second + link.bits_per_second - 1) / link.bits_per_second
}

// How long one link takes to send each size of message.
pub data Hop { full: Picos, last: Picos, bare: Picos } where full >= 0 and last >= 0 and bare >= 0

pub fn Hop.new(link: Link, packets: Packets) -> Hop {
  Hop {
    full: sending_time(link, packets.full_bytes + header_bytes),
    last: sending_time(link, packets.last_bytes + header_bytes),
    bare: sending_time(link, header_bytes),
  }
}

// Each trip is from when a message starts to leave until all of it has arrived.
pub type Route {
  // The links' delays, added up.
  pub readonly delay: Picos = 0,
  // A turn is how long the slowest link takes to send a full packet.
  pub readonly turn: Picos = 0,
  pub readonly full_trip: Picos = 0,
  // The trip of a reply, a request or a handshake, which is only a header.
  pub readonly bare_trip: Picos = 0,
  // The last packet's trip, if nothing is in its way.
  pub readonly last_trip: Picos = 0,
  // A short packet catches up with the one before it and has to queue. This is the soonest that
  // the last packet can arrive, from when that one starts to leave.
  pub readonly queued_trip: Picos = 0,
}
  claim 0 <= @delay and 0 <= @turn and @delay + @turn <= @full_trip
  claim @delay <= @bare_trip and @delay <= @last_trip and @delay <= @queued_trip
  claim @queued_trip <= @full_trip + @last_trip

// Whether a route's times allow for what one of its links takes.
pub spec fn allows_for(route: Route, link: Link, packets: Packets) -> Bool {
  full = exact_time(link, packets.full_bytes + header_bytes)
  last = exact_time(link, packets.last_bytes + header_bytes)
  route.turn >= full
    and route.bare_trip >= route.delay + exact_time(link, header_bytes)
    and route.last_trip >= route.delay + last
    and route.queued_trip >= route.delay + full + last
}

// How long a signal takes to cross some links.
pub spec fn signal_time(links: [Link]) -> Int {
  links.sum(link => link.delay_microseconds * Int(microsecond))
}

// How long a message takes to cross some links, with nothing in its way.
pub spec fn lone_trip(links: [Link], bytes: Int) -> Int {
  links.sum(link => exact_time(link, bytes)) + signal_time(links)
}

// When the second of two messages has crossed some links, if both are ready to leave at once. It
// starts on each link when it has reached that link and the first has been sent on it.
pub spec fn second_trip(links: [Link], first_bytes: Int, second_bytes: Int) -> Int {
  link = links.last() else return 0
  earlier = links[..links.size - 1]
  free_at = lone_trip(earlier, first_bytes) + exact_time(link, first_bytes)
  max(second_trip(earlier, first_bytes, second_bytes), free_at)
    + exact_time(link, second_bytes)
    + link.delay_microseconds * Int(microsecond)
}

// Whether a route's times are just what its links take, and no longer.
pub spec fn is_route_of(route: Route, links: [Link], packets: Packets) -> Bool {
  (full, last) = (packets.full_bytes + header_bytes, packets.last_bytes + header_bytes)
  route.delay == signal_time(links)
    and route.full_trip == lone_trip(links, full)
    and route.bare_trip == lone_trip(links, header_bytes)
    and route.last_trip == lone_trip(links, last)
    and route.queued_trip == second_trip(links, full, last)
    and (every link in links { route.turn >= exact_time(link, full) })
    and (route.turn == 0 or any link in links { route.turn == exact_time(link, full) })
}

// How long a link is busy with all of a file's packets.
pub spec fn busy_time(link: Link, packets: Packets) -> Int {
  (packets.count - 1) * exact_time(link, packets.full_bytes + header_bytes)
    + exact_time(link, packets.last_bytes + header_bytes)
}

pub fn Route.new(links: [Link], packets: Packets) -> Route {
  claim every link in links { allows_for(result, link, packets) }
  claim is_route_of(result, links, packets)

  var route = Route {}
  for link in links {
    route = route.extended(Hop(link, packets), link.delay_microseconds * microsecond)
  }

  route
}

fn Route.extended(self, hop: Hop, delay: Picos) -> Route {
  require delay >= 0

  Route {
    delay: @delay + delay,
    turn: max(@turn, hop.full),
    full_trip: @full_trip + hop.full + delay,
    bare_trip: @bare_trip + hop.bare + delay,
    last_trip: @last_trip + hop.last + delay,
    queued_trip: max(@queued_trip, @full_trip + hop.full) + hop.last + delay,
  }
}

// From when a full packet starts to leave until its reply is back.
pub fn Route.round_trip(self) -> Picos { @full_trip + @bare_trip }

// Sent one after another, the packets keep a link busy for at least as long as the bare file would.
pub proof fn packets_take_as_long_as_the_file(link: Link, packets: Packets) {
  claim busy_time(link, packets) * link.bits_per_second >= packets.file_bytes * 8 * second
}
