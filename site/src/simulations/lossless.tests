// A slow, plain download in which nothing is lost. It follows every packet and every reply through
// every link. Its server doesn't wait for turns, as the calculator's does, but sends as fast as its
// own link and the window allow.
import ../setup { Setup }
import ./by_hand { rounded_off }
import ./network { Network, full_contents }

pub data Lossless {
  // When each packet arrives.
  arrivals: List<i128>,
  // How much of the file each packet holds.
  contents: List<Int>,
  // How long the server's link stood idle while the window held a packet back.
  link_idle: i128,
}

pub fn Lossless.total(self) -> i128 { @arrivals[@arrivals.size - 1] }

pub fn simulate_lossless(setup: Setup) -> Lossless {
  require setup.loss is none

  var network = Network(setup)
  var now = network.open(setup.handshake)
  (most, early) = (full_contents(setup), rounded_off(setup))
  var window = if setup.starting_packets is some(count) { count * most } else { setup.window_bytes }
  var replies = Deque<(i128, Int)>(), arrivals = List<i128>(), contents = List<Int>()
  var left: Int = setup.file_bytes, in_flight = 0, link_idle: i128 = 0
  while left > 0 {
    bytes = min(left, most)
    now = max(now, network.first_link_free_at())
    while in_flight + bytes > min(window, setup.window_bytes) {
      (replied_at, acknowledged) = replies.pop_front() else panic("a reply is on its way")
      link_idle += max(replied_at - now, 0)
      now = max(now, replied_at)
      in_flight -= acknowledged
      window += acknowledged
    }

    arrived_at = network.carry_down(bytes, now)
    arrivals.push(arrived_at)
    contents.push(bytes)
    replies.push_back((network.carry_up(arrived_at) - early, bytes))
    in_flight += bytes
    left -= bytes
  }

  Lossless { arrivals, contents, link_idle }
}
