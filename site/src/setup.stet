// What a student enters: a file, the links that it crosses, and how it's sent.
import json { Json }

// The IP and TCP headers, without options. A message that carries no data is just this long.
pub const header_bytes = 40

pub type Positive = Int where it >= 1

pub data Link {
  name: Text,
  bits_per_second: Positive,
  // How long a signal takes to cross the link, one way.
  delay_microseconds: Int where it >= 0,
}

// The links, in order from the server to the student.
pub type Links = List<Link> where it.size >= 1

// What has to be agreed before the file can be asked for.
pub table Handshake | label: Str            | round_trips: Size {
  open              | "None (already open)" | 0
  tcp               | "TCP"                 | 1
  tls13             | "TCP and TLS 1.3"     | 2
  tls12             | "TCP and TLS 1.2"     | 3
}

pub type Period = Int where it >= 2

// Which packets are lost, counting from 1. One in every N is packets N, 2N and so on.
pub type Chosen = only(Positive) | one_in(Period)

pub fn Chosen.first(self) -> Positive {
  match self {
    :only(number) => number
    :one_in(period) => period
  }
}

pub data Loss { chosen: Chosen, timeout_microseconds: Int where it >= 0 }

pub data Setup is Json {
  file_bytes: Positive,
  links: Links,
  // The size of a full packet, with its header.
  packet_bytes: Int where it > header_bytes,
  // How much of the file may be sent and not yet acknowledged.
  window_bytes: Positive,
  // With slow start, the window begins at this many packets. Without it, the window begins full.
  starting_packets: Positive?,
  handshake: Handshake,
  loss: Loss? = none,
}

// The position of the slowest link, or of the first of them if several tie.
pub fn Setup.slowest_at(self) -> Size {
  claim result < @links.size
  claim every link in @links { @links[result].bits_per_second <= link.bits_per_second }

  var slowest: Size = 0
  for at, link in @links {
    if link.bits_per_second < @links[slowest].bits_per_second { slowest = at }
  }

  slowest
}

pub fn Setup.slowest(self) -> Link { @links[@slowest_at()] }

// The same setup, with every link this many times as fast.
pub fn Setup.sped_up(self, factor: Positive) -> Setup {
  claim result == Setup { ..self, links: result.links } and result.links.size == @links.size
  claim every at, link in @links {
    result.links[at].bits_per_second == factor * link.bits_per_second
      and result.links[at].delay_microseconds == link.delay_microseconds
  }

  links = @links.map(link => Link { ..link, bits_per_second: link.bits_per_second * factor })
  Setup { ..self, links }
}

pub fn Setup.with_unlimited_window(self) -> Setup {
  Setup { ..self, window_bytes: Int.max_value() }
}

pub fn Setup.without_slow_start(self) -> Setup { Setup { ..self, starting_packets: none } }

pub fn Setup.without_loss(self) -> Setup { Setup { ..self, loss: none } }
