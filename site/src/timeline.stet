// When each message of a download passes each stop. The stops are the server, each router and the
// student, in that order, and times count from the start of the first handshake.
import ./losses { Attempt }
import ./picos { Picos }
import ./route { Route }
import ./search { first_failing }
import ./transfer { Transfer, arrival }

// A timeline follows one attempt, and numbers packets as that does. If nothing is lost, the first
// attempt is the whole download.
pub type Timeline {
  pub readonly transfer: Transfer,
  pub readonly number: Int,
  pub readonly attempt: Attempt,
  pub readonly began_at: Picos,
  // The route from the server to each stop.
  routes: List<Route>,
}

pub fn Timeline.new(transfer: Transfer) -> Timeline {
  links = transfer.setup.links
  routes = List.filled_by(links.size + 1, stop => Route(links[..stop], transfer.sender.packets))
  attempt = transfer.losses.attempt(0)
  Timeline { transfer, number: 0, attempt, began_at: transfer.started_at(), routes }
}

pub fn Timeline.of_attempt(self, number: Int) -> Timeline {
  Timeline {
    ..self,
    number,
    attempt: @transfer.losses.attempt(number),
    began_at: @start_of(number),
  }
}

// The timeline of the attempt that's under way at a time. The opening goes with the first.
pub fn Timeline.during(self, time: Picos) -> Timeline {
  @of_attempt(first_failing(0, @transfer.losses.count, number => @start_of(number + 1) <= time))
}

fn Timeline.start_of(self, number: Int) -> Picos {
  @transfer.started_at() + @transfer.losses.tally_before(number).length
}

// When the attempt's lost copy reaches the student, if it has one.
pub fn Timeline.lost_at(self) -> Picos? {
  if @attempt.kept < @attempt.sent { @arrived_at(@attempt.kept) } else { none }
}

// When the first loss after a time happens, in any attempt.
pub fn Timeline.next_loss(self, time: Picos) -> Picos? {
  current = @during(time)
  lost_at = try current.lost_at()
  if lost_at > time { lost_at } else { @of_attempt(current.number + 1).lost_at() }
}

// When the last of the attempt's copies and replies has arrived.
pub fn Timeline.quiet_at(self) -> Picos {
  last_copy = @arrived_at(@attempt.sent - 1)
  if @attempt.kept == 0 { return last_copy }
  max(last_copy, @arrived_at(@attempt.kept - 1) + @transfer.reply_trip())
}

pub fn Timeline.sent_at(self, packet: Int) -> Picos { @began_at + @attempt.sender.sent_at(packet) }

pub fn Timeline.arrived_at(self, packet: Int) -> Picos {
  @began_at + arrival(@attempt.sender, @transfer.route, packet)
}

pub fn Timeline.packet_times(self, packet: Int) -> List<Picos> {
  @routes.map(route => @began_at + arrival(@attempt.sender, route, packet))
}

pub fn Timeline.reply_times(self, packet: Int) -> List<Picos> {
  start = @arrived_at(packet)

  // The server may count a reply as back sooner than the links say, by leaving out their rounding.
  // Its line has to end just then, or the packet that it makes room for would leave before it came.
  @times_up(start).map(time => min(time, start + @transfer.reply_trip()))
}

// The times of a bare message that leaves the student at `start`.
pub fn Timeline.times_up(self, start: Picos) -> List<Picos> {
  @routes.map(route => start + @transfer.route.bare_trip - route.bare_trip)
}

// The times of a bare message that leaves the server at `start`.
pub fn Timeline.times_down(self, start: Picos) -> List<Picos> {
  @routes.map(route => start + route.bare_trip)
}

// How many packets have started to leave by a time.
pub fn Timeline.sent_by(self, time: Picos) -> Int {
  first_failing(0, @attempt.sent, packet => @sent_at(packet) <= time)
}

// How many packets the student has kept by a time.
pub fn Timeline.arrived_by(self, time: Picos) -> Int {
  first_failing(0, @attempt.kept, packet => @arrived_at(packet) <= time)
}

// How many replies have reached the server by a time.
pub fn Timeline.acknowledged_by(self, time: Picos) -> Int {
  @arrived_by(time - @transfer.reply_trip())
}

// How many packets are over and done with by a time. One that isn't kept gets no reply, and so ends
// as it arrives.
pub fn Timeline.ended_by(self, time: Picos) -> Int {
  acknowledged = @acknowledged_by(time)
  if acknowledged < @attempt.kept { return acknowledged }
  first_failing(@attempt.kept, @attempt.sent, packet => @arrived_at(packet) <= time)
}
