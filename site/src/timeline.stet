// When each message of a download passes each stop. The stops are the server, each router and the
// student, in that order, and times count from the start of the first handshake.
import ./picos { Picos }
import ./route { Route }
import ./search { first_failing }
import ./transfer { Transfer, arrival }

pub type Timeline {
  pub readonly transfer: Transfer,
  // The route from the server to each stop.
  routes: List<Route>,
}

pub fn Timeline.new(transfer: Transfer) -> Timeline {
  links = transfer.setup.links
  routes = List.filled_by(links.size + 1, stop => Route(links[..stop], transfer.sender.packets))
  Timeline { transfer, routes }
}

pub fn Timeline.sent_at(self, packet: Int) -> Picos {
  @transfer.started_at() + @transfer.sender.sent_at(packet)
}

pub fn Timeline.arrived_at(self, packet: Int) -> Picos {
  @transfer.started_at() + arrival(@transfer.sender, @transfer.route, packet)
}

pub fn Timeline.packet_times(self, packet: Int) -> List<Picos> {
  @routes.map(route => @transfer.started_at() + arrival(@transfer.sender, route, packet))
}

pub fn Timeline.reply_times(self, packet: Int) -> List<Picos> { @times_up(@arrived_at(packet)) }

// The times of a bare message that leaves the student at `start`.
pub fn Timeline.times_up(self, start: Picos) -> List<Picos> {
  @routes.map(route => start + @transfer.route.bare_trip - route.bare_trip)
}

// The times of a bare message that leaves the server at `start`.
pub fn Timeline.times_down(self, start: Picos) -> List<Picos> {
  @routes.map(route => start + route.bare_trip)
}

// How many packets have started to leave by a time.
pub fn Timeline.sent_by(self, time: Picos) -> Int {
  @count_first(packet => @sent_at(packet) <= time)
}

pub fn Timeline.arrived_by(self, time: Picos) -> Int {
  @count_first(packet => @arrived_at(packet) <= time)
}

// How many replies have reached the server by a time.
pub fn Timeline.acknowledged_by(self, time: Picos) -> Int {
  @arrived_by(time - @transfer.route.bare_trip)
}

// Counts the packets that pass a test, where those all come before the ones that don't.
fn Timeline.count_first(self, passes: fn(Int) -> Bool) -> Int {
  first_failing(0, @transfer.sender.packets.count, passes)
}
