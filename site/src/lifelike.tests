// Draws downloads like the ones that students make: packets of real sizes, thousands of them, and
// up to eight links, from dial-up to a backbone. Generated numbers lean small, so each size here is
// picked from a table, and then nudged off its round value.
import ./setup { Handshake, Link, Setup }

pub table Medium | bits_per_second: Int {
  gigabit        | 1_000_000_000
  fiber          | 200_000_000
  undersea       | 10_000_000_000
  broadband      | 25_000_000
  backbone       | 400_000_000_000
  campus         | 2_500_000_000
  mobile         | 8_000_000
  dial_up        | 56_000
}

pub table Reach | microseconds: Int {
  city          | 2000
  building      | 20
  region        | 18_000
  ocean         | 75_000
  orbit         | 125_000
}

pub table PacketSize | bytes: Int {
  ethernet           | 1500
  tunnel             | 1420
  jumbo              | 9000
  old                | 576
  largest            | 65_535
}

pub table FileSize | packets: Int {
  slides           | 2000
  song             | 3500
  photo            | 1000
  clip             | 6000
  page             | 60
}

// A window is a usual size, or else near the one that fills the route, where a slip matters most.
pub type WindowSize = classic | wide | huge | narrow | nearly_full(SparePackets)
pub type SparePackets = Int where -2 <= it <= 2

pub table Start | packets: Int {
  usual         | 10
  cautious      | 1
  older         | 3
  eager         | 46
  most          | 1000
}

pub type Nudge = Int where 0 <= it <= 999

pub data LifelikeLink { medium: Medium, reach: Reach, speed_nudge: Nudge, delay_nudge: Nudge }

pub data Lifelike {
  first_link: LifelikeLink,
  other_links: List<LifelikeLink> where it.size <= 7,
  packet: PacketSize,
  file: FileSize,
  extra_packets: Nudge,
  extra_bytes: Nudge,
  window: WindowSize,
  window_nudge: Nudge,
  start: Start?,
  handshake: Handshake,
}

pub fn Lifelike.setup(self) -> Setup {
  drawn = [@first_link] + @other_links
  links = List.filled_by(drawn.size, at => Link {
    name: "Link {at + 1}",
    bits_per_second: drawn[at].medium.bits_per_second / 1000 * (1000 + drawn[at].speed_nudge),
    delay_microseconds: drawn[at].reach.microseconds + drawn[at].delay_nudge,
  })

  contents = @packet.bytes - 40
  window_bytes = match @window {
    :narrow => 1000
    :classic => 65_535
    :wide => 1_000_000
    :huge => 16_000_000
    :nearly_full(spare) => max(packets_to_fill(links, @packet.bytes) + spare, 1) * contents
  }

  Setup {
    // A window that shrinks the packets gets a smaller file, to keep their number down.
    file_bytes: (@file.packets + @extra_packets) * min(contents, window_bytes) + @extra_bytes,
    links,
    packet_bytes: @packet.bytes,
    window_bytes: window_bytes + @window_nudge,
    starting_packets: @start.map(start => start.packets),
    handshake: @handshake,
  }
}

// About how many packets the slowest link sends in a round trip.
fn packets_to_fill(links: [Link], packet_bytes: Int) -> Int {
  slowest = links.map(link => link.bits_per_second).min() else panic("there's a link")
  nanoseconds = links.sum(
    link => 2000 * link.delay_microseconds
      + (packet_bytes + 40) * 8_000_000_000 / link.bits_per_second
  )

  Int(i128(nanoseconds) * slowest / (packet_bytes * 8_000_000_000)) + 1
}
