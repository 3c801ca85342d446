// What doubling each input would do to a download.
import ./setup { Setup }
import ./units { bytes_text, delay_text, packets_text, size_text, speed_text }

// A link's speed and delay are known by the link's position.
pub type Input = window | starting_window | every_speed | speed(Size) | packet | delay(Size) | file

pub fn inputs_of(setup: Setup) -> List<Input> {
  var inputs: List<Input> = [:window]
  if setup.starting_packets is not none { inputs.push(:starting_window) }
  if setup.links.size > 1 { inputs.push(:every_speed) }
  for at in 0..setup.links.size { inputs.push(:speed(at)) }
  inputs.push(:packet)
  for at in 0..setup.links.size { inputs.push(:delay(at)) }
  inputs.push(:file)
  inputs
}

pub fn Input.doubled_in(self, take setup: Setup) -> Setup {
  match self {
    :window => setup.window_bytes *= 2
    :starting_window => setup.starting_packets = setup.starting_packets.map(count => 2 * count)
    :every_speed => setup = setup.sped_up(2)
    :speed(at) => setup.links[at].bits_per_second *= 2
    :packet => setup.packet_bytes *= 2
    :delay(at) => setup.links[at].delay_microseconds *= 2
    :file => setup.file_bytes *= 2
  }

  setup
}

pub fn Input.label(self, setup: Setup) -> Text {
  match self {
    :window => "Window"
    :starting_window => "Starting window"
    :every_speed => "Every link's speed"
    :speed(at) => "Speed of {setup.links[at].name}"
    :packet => "Packet size"
    :delay(at) => "Delay of {setup.links[at].name}"
    :file => "File size"
  }
}

pub fn Input.value_text(self, setup: Setup) -> Text {
  match self {
    :window => size_text(setup.window_bytes)
    :starting_window => if setup.starting_packets is some(count) {
      packets_text(count)
    } else {
      "none"
    }
    :every_speed => "{speed_text(setup.slowest().bits_per_second)} and up"
    :speed(at) => speed_text(setup.links[at].bits_per_second)
    :packet => bytes_text(setup.packet_bytes)
    :delay(at) => delay_text(setup.links[at].delay_microseconds)
    :file => size_text(setup.file_bytes)
  }
}
