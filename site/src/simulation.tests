// A slow, plain download to compare the calculator with. It follows every packet and every reply
// through every link, and shares no code with the calculator. Its server doesn't pace itself, but
// sends as fast as its own link and the window allow. Losses are left to `go_back_n`.
import ./go_back_n { rounded_off, simulate_losses }
import ./setup { Handshake, Link, Setup }

pub data Simulated {
  total: i128,
  // When each packet arrives.
  arrivals: List<i128>,
  // How much of the file each packet holds.
  contents: List<Int>,
  // How long the server's link stood idle while the window held a packet back.
  idle: i128,
}

// One direction of one link.
pub data Wire { link: Link, free_at: i128 = 0 }

pub fn carry(edit wires: List<Wire>, bytes: Int, from: i128) -> i128 {
  var now = from
  for edit wire in wires {
    speed = wire.link.bits_per_second
    wire.free_at = max(now, wire.free_at) + (i128(bytes) * 8_000_000_000_000 + speed - 1) / speed
    now = wire.free_at + i128(wire.link.delay_microseconds) * 1_000_000
  }

  now
}

pub table handshake_trips(handshake: Handshake) -> Int {
  :open  => 0
  :tcp   => 1
  :tls13 => 2
  :tls12 => 3
}

pub fn simulate_download(setup: Setup) -> Simulated {
  if setup.loss is not none { return simulate_losses(setup).summary() }
  var down = setup.links.map(link => Wire { link }), up = down.reversed()
  var now: i128 = 0
  for _ in 0..handshake_trips(setup.handshake) {
    now = carry(edit down, 40, carry(edit up, 40, now))
  }

  now = carry(edit up, 40, now)

  most = min(setup.packet_bytes - 40, setup.window_bytes)
  early = rounded_off(setup)
  var window = if setup.starting_packets is some(count) { count * most } else { setup.window_bytes }
  var replies = Deque<(i128, Int)>(), arrivals = List<i128>(), contents = List<Int>()
  var left: Int = setup.file_bytes, in_flight = 0, idle: i128 = 0
  while left > 0 {
    bytes = min(left, most)
    now = max(now, down[0].free_at)
    while in_flight + bytes > min(window, setup.window_bytes) {
      (replied_at, acknowledged) = replies.pop_front() else panic("a reply is on its way")
      idle += max(replied_at - now, 0)
      now = max(now, replied_at)
      in_flight -= acknowledged
      window += acknowledged
    }

    arrived_at = carry(edit down, bytes + 40, now)
    arrivals.push(arrived_at)
    contents.push(bytes)
    replies.push_back((carry(edit up, 40, arrived_at) - early, bytes))
    in_flight += bytes
    left -= bytes
  }

  Simulated { total: arrivals[arrivals.size - 1], arrivals, contents, idle }
}

// The total with another window, which is the same if they differ only by rounding.
pub fn simulate_window(setup: Setup, changed: Setup) -> i128 {
  (before, after) = (simulate_download(setup).total, simulate_download(changed).total)
  attempts = 1 + if setup.loss is none { 0 } else { simulate_losses(setup).lost() }
  if (after - before).abs() <= 4 * setup.links.size * attempts { before } else { after }
}
