// The links that both simulations send their messages over. Nothing in this folder shares any code
// with the calculator, and its times are in picoseconds.
import ../setup { Handshake, Link, Setup }

// One direction of one link.
data Wire { link: Link, free_at: i128 = 0 }

// Messages go down from the server to the student, and up the other way.
pub type Network { down: List<Wire>, up: List<Wire> }

pub fn Network.new(setup: Setup) -> Network {
  down = setup.links.map(link => Wire { link })
  Network { up: down.reversed(), down }
}

// When a packet that leaves the server at a time reaches the student.
pub fn Network.carry_down(edit self, contents: Int, from: i128) -> i128 {
  carry(edit @down, contents + 40, from)
}

// When a bare header that leaves the student at a time reaches the server.
pub fn Network.carry_up(edit self, from: i128) -> i128 { carry(edit @up, 40, from) }

fn carry(edit wires: List<Wire>, bytes: Int, from: i128) -> i128 {
  var now = from
  for edit wire in wires {
    wire.free_at = max(now, wire.free_at) + time_to_send(bytes, wire.link.bits_per_second)
    now = wire.free_at + i128(wire.link.delay_microseconds) * 1_000_000
  }

  now
}

pub fn Network.first_link_free_at(self) -> i128 { @down[0].free_at }

// Shakes hands and asks for the file. Returns when the request reaches the server.
pub fn Network.open(edit self, handshake: Handshake) -> i128 {
  var now: i128 = 0
  for _ in 0..handshake_trips(handshake) { now = @carry_down(0, @carry_up(now)) }
  @carry_up(now)
}

table handshake_trips(handshake: Handshake) -> Int {
  :open  => 0
  :tcp   => 1
  :tls13 => 2
  :tls12 => 3
}

// It's rounded up to a picosecond.
pub fn time_to_send(bytes: Int, speed: Int) -> i128 {
  (i128(bytes) * 8_000_000_000_000 + speed - 1) / speed
}

// How long a packet and its reply take over empty links.
pub fn lone_round_trip(setup: Setup, contents: Int) -> i128 {
  var network = Network(setup)
  network.carry_up(network.carry_down(contents, 0))
}

pub fn slowest_speed(setup: Setup) -> Int {
  setup.links.map(link => link.bits_per_second).min() else panic("there's a link")
}

// How much of the file a full packet holds.
pub fn full_contents(setup: Setup) -> Int { min(setup.packet_bytes - 40, setup.window_bytes) }
