// Setups for tests, with numbers that are easy to work with by hand.
import ./setup { Chosen, Link, Loss, Setup }

pub fn link(megabits: Int, milliseconds: Int, name: Str = "Link") -> Link {
  Link { name, bits_per_second: megabits * 1_000_000, delay_microseconds: milliseconds * 1000 }
}

// Ten packets of 1,000 bytes with their headers, which each take 1 ms to send. The link is 10 ms
// long, and the window holds four packets.
pub fn simple() -> Setup {
  Setup {
    file_bytes: 9600,
    links: [link(8, 10)],
    packet_bytes: 1000,
    window_bytes: 3840,
    starting_packets: none,
    handshake: :tcp,
  }
}

// The same ten packets on an open connection, which take 64.12 ms if none is lost.
pub fn losing(chosen: Chosen, timeout_microseconds: Int = 200_000) -> Setup {
  Setup { ..simple(), handshake: :open, loss: Loss { chosen, timeout_microseconds } }
}
