// Downloads for tests to generate, which are all short enough to simulate. `Small` and `Lifelike`
// lose nothing, and `SmallLossy` and `LifelikeLossy` add a loss to them.
import ./setup { Chosen, Handshake, Link, Loss, Setup }

pub type FewPackets = Int where 1 <= it <= 12
pub data SmallLink { kilobits: Int where 1 <= it <= 20_000, delay: Int where 0 <= it <= 60_000 }

// A download of a few small packets, over up to five slow links.
pub data Small {
  first_link: SmallLink,
  other_links: List<SmallLink> where it.size <= 4,
  full_packets: Int where 0 <= it <= 150,
  extra_bytes: Int where 1 <= it <= 200,
  contents: Int where 1 <= it <= 200,
  window_packets: Int where 0 <= it <= 40,
  window_extra: Int where 1 <= it <= 200,
  starting_packets: FewPackets?,
  handshake: Handshake,
}

pub fn Small.setup(self) -> Setup {
  Setup {
    file_bytes: @full_packets * @contents + @extra_bytes,
    links: ([@first_link] + @other_links).map(link => Link {
      name: "Link",
      bits_per_second: link.kilobits * 1000,
      delay_microseconds: link.delay,
    }),
    packet_bytes: @contents + 40,
    window_bytes: @window_packets * @contents + @window_extra,
    starting_packets: @starting_packets.map(count => count),
    handshake: @handshake,
  }
}

// Generated numbers lean small, so each of a lifelike download's sizes is picked from a table, and
// then nudged off its round value.
pub table Medium | bits_per_second: Int {
  gigabit        | 1_000_000_000
  fiber          | 200_000_000
  undersea       | 10_000_000_000
  broadband      | 25_000_000
  backbone       | 400_000_000_000
  campus         | 2_500_000_000
  mobile         | 8_000_000
  dial_up        | 56_000
}

pub table Reach | microseconds: Int {
  city          | 2000
  building      | 20
  region        | 18_000
  ocean         | 75_000
  orbit         | 125_000
}

pub table PacketSize | bytes: Int {
  ethernet           | 1500
  tunnel             | 1420
  jumbo              | 9000
  old                | 576
  largest            | 65_535
}

pub table FileSize | packets: Int {
  slides           | 2000
  song             | 3500
  photo            | 1000
  clip             | 6000
  page             | 60
}

// A window is a usual size, or else near the one that fills the route, where a slip matters most.
pub type WindowSize = classic | wide | huge | narrow | nearly_full(SparePackets)
pub type SparePackets = Int where -2 <= it <= 2

pub table Start | packets: Int {
  usual         | 10
  cautious      | 1
  older         | 3
  eager         | 46
  most          | 1000
}

pub type Nudge = Int where 0 <= it <= 999

pub data LifelikeLink { medium: Medium, reach: Reach, speed_nudge: Nudge, delay_nudge: Nudge }

// A download like the ones that students make: packets of real sizes, thousands of them, and up to
// eight links, from dial-up to a backbone.
pub data Lifelike {
  first_link: LifelikeLink,
  other_links: List<LifelikeLink> where it.size <= 7,
  packet: PacketSize,
  file: FileSize,
  extra_packets: Nudge,
  extra_bytes: Nudge,
  window: WindowSize,
  window_nudge: Nudge,
  start: Start?,
  handshake: Handshake,
}

pub fn Lifelike.setup(self) -> Setup {
  drawn = [@first_link] + @other_links
  links = List.filled_by(drawn.size, at => Link {
    name: "Link {at + 1}",
    bits_per_second: drawn[at].medium.bits_per_second / 1000 * (1000 + drawn[at].speed_nudge),
    delay_microseconds: drawn[at].reach.microseconds + drawn[at].delay_nudge,
  })

  contents = @packet.bytes - 40
  window_bytes = match @window {
    :narrow => 1000
    :classic => 65_535
    :wide => 1_000_000
    :huge => 16_000_000
    :nearly_full(spare) => max(packets_to_fill(links, @packet.bytes) + spare, 1) * contents
  }

  Setup {
    // A window that shrinks the packets gets a smaller file, to keep their number down.
    file_bytes: (@file.packets + @extra_packets) * min(contents, window_bytes) + @extra_bytes,
    links,
    packet_bytes: @packet.bytes,
    window_bytes: window_bytes + @window_nudge,
    starting_packets: @start.map(start => start.packets),
    handshake: @handshake,
  }
}

// About how many packets the slowest link sends in a round trip.
fn packets_to_fill(links: [Link], packet_bytes: Int) -> Int {
  slowest = links.map(link => link.bits_per_second).min() else panic("there's a link")
  nanoseconds = links.sum(
    link => 2000 * link.delay_microseconds
      + (packet_bytes + 40) * 8_000_000_000 / link.bits_per_second
  )

  Int(i128(nanoseconds) * slowest / (packet_bytes * 8_000_000_000)) + 1
}

// A timeout is most telling near the round trip, where the server may still be sending.
pub type Wait = none_at_all | usual | short(Microseconds)
pub type Microseconds = Int where 0 <= it <= 400_000

fn Wait.microseconds(self) -> Int {
  match self {
    :none_at_all => 0
    :usual => 200_000
    :short(microseconds) => microseconds
  }
}

fn with_loss(setup: Setup, number: Int, is_repeated: Bool, wait: Wait) -> Setup {
  chosen = if is_repeated { Chosen.one_in(number + 1) } else { :only(number) }
  Setup { ..setup, loss: Loss { chosen, timeout_microseconds: wait.microseconds() } }
}

pub data SmallLossy { small: Small, number: Int where 1 <= it <= 40, is_repeated: Bool, wait: Wait }

pub fn SmallLossy.setup(self) -> Setup {
  var setup = @small.setup()

  // Each loss may send the rest of the file again, so packets that shrink get a smaller file.
  setup.file_bytes = min(setup.file_bytes, 160 * setup.window_bytes)
  with_loss(setup, @number, @is_repeated, @wait)
}

pub data LifelikeLossy { lifelike: Lifelike, nudge: Nudge, is_repeated: Bool, wait: Wait }

pub fn LifelikeLossy.setup(self) -> Setup {
  least = if @is_repeated { 400 } else { 1 }
  with_loss(@lifelike.setup(), least + @nudge, @is_repeated, @wait)
}
