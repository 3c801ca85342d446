// Downloads to start from. Between them they show every kind of bottleneck but relaying.
import ./setup { Link, Loss, Setup }

pub table Example | label: Str {
  slides          | "Slides from Singapore"
  video           | "Video on mobile data"
  login           | "A login page"
  photo           | "Photo from California"
  satellite       | "Satellite to Batanes"
  sensor          | "Tiny packets"
  wifi            | "Crowded Wi-Fi"
  blackboard      | "Blackboard exercise"
}

const kilo = 1000
const mega = 1_000_000
const giga = 1_000_000_000

fn link(name: Str, bits_per_second: Int, milliseconds: Int) -> Link {
  Link { name, bits_per_second, delay_microseconds: milliseconds * 1000 }
}

// A download with the settings that most of the web has.
fn usual(file_bytes: Int, links: List<Link>, window_bytes: Int) -> Setup {
  Setup {
    file_bytes,
    links,
    packet_bytes: 1500,
    window_bytes,
    starting_packets: 10,
    handshake: :tls13,
  }
}

pub fn Example.setup(self) -> Setup {
  data_center = link("Data center", giga, 1)
  undersea = link("Undersea cable", 10 * giga, 18)
  pacific = link("Pacific cable", 10 * giga, 75)
  fiber = link("Home fiber", 200 * mega, 4)

  match self {
    :slides =>
      usual(3 * mega, [data_center, undersea, link("Home broadband", 25 * mega, 6)], 64 * kilo)
    :video => usual(50 * mega, [data_center, undersea, link("4G", 8 * mega, 25)], 256 * kilo)
    :login => Setup { ..usual(12 * kilo, [pacific, fiber], 64 * kilo), handshake: :tls12 }
    :photo => usual(2 * mega, [data_center, pacific, fiber], 8 * mega)
    :satellite => Setup {
      ..usual(
        12 * kilo,
        [link("Uplink", 20 * mega, 125), link("Downlink", 2 * mega, 125)],
        64 * kilo,
      ),
      handshake: :open,
    }
    :sensor => Setup {
      ..usual(20 * kilo, [link("Radio", 250 * kilo, 2), link("Campus network", giga, 1)], 4 * kilo),
      packet_bytes: 64,
      handshake: :tcp,
    }
    :wifi => Setup {
      ..usual(3 * mega, [data_center, undersea, link("Campus Wi-Fi", 20 * mega, 6)], 256 * kilo),
      loss: Loss { chosen: :one_in(50), timeout_microseconds: 200_000 },
    }
    :blackboard => Setup {
      file_bytes: 30_500,
      links: [link("First link", 4 * mega, 10), link("Second link", 2 * mega, 15)],
      packet_bytes: 1040,
      window_bytes: 4 * kilo,
      starting_packets: 1,
      handshake: :tcp,
    }
  }
}
