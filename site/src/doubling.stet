// What doubling each input would do to a download.
import ./picos { Picos }
import ./setup { Loss, Setup }
import ./transfer { Transfer }
import ./units {
  bytes_text, delay_text, packets_text, percent_text, size_text, speed_text, time_text,
}

// A link's speed and delay are known by the link's position.
pub type Input =
  | window
  | starting_window
  | every_speed
  | speed(Size)
  | packet
  | delay(Size)
  | file
  | timeout
  | period

// Whether a setup has an input. With one link, every speed is the same as that link's.
spec fn has_input(setup: Setup, input: Input) -> Bool {
  match input {
    :starting_window => setup.starting_packets is not none
    :every_speed => setup.links.size > 1
    :speed(at) | :delay(at) => at < setup.links.size
    :window | :packet | :file => true
    :timeout => setup.loss is not none
    :period => setup.loss?.chosen is some(:one_in(_))
  }
}

// Whether one input is twice what it was, and all the others are as they were.
spec fn doubles_only(input: Input, before: Setup, after: Setup) -> Bool {
  after.file_bytes == twice_if(input is :file, before.file_bytes)
    and after.packet_bytes == twice_if(input is :packet, before.packet_bytes)
    and after.window_bytes == twice_if(input is :window, before.window_bytes)
    and (after.starting_packets else 0)
      == twice_if(input is :starting_window, before.starting_packets else 0)
    and after.handshake == before.handshake
    and doubles_loss(input, before.loss, after.loss)
    and after.links.size == before.links.size
    and every at, link in before.links {
      after.links[at].name == link.name
        and after.links[at].bits_per_second
          == twice_if(input is :every_speed or input == :speed(at), link.bits_per_second)
        and after.links[at].delay_microseconds
          == twice_if(input == :delay(at), link.delay_microseconds)
    }
}

spec fn doubles_loss(input: Input, before: Loss?, after: Loss?) -> Bool {
  was = before else return after is none
  now = after else return false
  now.timeout_microseconds == twice_if(input is :timeout, was.timeout_microseconds)
    and (now.chosen is :only(_)) == (was.chosen is :only(_))
    and now.chosen.first()
      == twice_if(input is :period and was.chosen is :one_in(_), was.chosen.first())
}

spec fn twice_if(is_doubled: Bool, value: Int) -> Int {
  if is_doubled { 2 * value } else { value }
}

// One row of the table: a download with one input doubled, and how long it then takes.
pub data Doubling { input: Input, setup: Setup, total: Picos }

pub fn doublings_of(setup: Setup) -> List<Doubling> {
  // There's a row for each input, in order.
  claim result.map(row => row.input) == inputs_of(setup)

  // A row doubles its own input and no other, and its total is that download's. A window's row
  // leaves out a difference that's only rounding.
  claim every row in result {
    doubles_only(row.input, setup, row.setup)
      and row.total
        == if row.input is :window | :starting_window {
          Transfer(setup).total_with_window(Transfer(row.setup))
        } else {
          Transfer(row.setup).total()
        }
  }

  before = Transfer(setup)
  inputs_of(setup).map(input => {
    doubled = input.doubled_in(copy setup)
    Doubling { input, total: total_after(before, input, doubled), setup: doubled }
  })
}

fn total_after(before: Transfer, input: Input, doubled: Setup) -> Picos {
  after = Transfer(doubled)
  if input is :window | :starting_window { before.total_with_window(after) } else { after.total() }
}

pub fn effect_text(before: Picos, after: Picos) -> Text {
  // A doubling is said to save time only if it does, and by the true difference.
  claim result.starts_with("saves") == (after < before)
  claim if after < before { result.starts_with("saves {time_text(before - after)} (") }
  claim if after > before { result.starts_with("adds {time_text(after - before)} (") }
  claim (result == "no change") == (after == before)

  if after == before { return "no change" }
  difference = (before - after).abs()
  verb = if after < before { "saves" } else { "adds" }
  "{verb} {time_text(difference)} ({percent_text(difference, before)})"
}

pub fn inputs_of(setup: Setup) -> List<Input> {
  // Every input is listed, and just once.
  claim every input: Input {
    result.count_of(input) == if has_input(setup, input) { 1 } else { 0 }
  }

  var inputs: List<Input> = [:window]
  if setup.starting_packets is not none { inputs.push(:starting_window) }
  if setup.links.size > 1 { inputs.push(:every_speed) }
  spec before_speeds = inputs
  for at in 0..setup.links.size {
    invariant every input: Input {
      inputs.count_of(input)
        == before_speeds.count_of(input) + Int(input is :speed(link) and link < at)
    }

    inputs.push(:speed(at))
  }

  inputs.push(:packet)
  spec before_delays = inputs
  for at in 0..setup.links.size {
    invariant every input: Input {
      inputs.count_of(input)
        == before_delays.count_of(input) + Int(input is :delay(link) and link < at)
    }

    inputs.push(:delay(at))
  }

  inputs.push(:file)
  if setup.loss is some(loss) {
    inputs.push(:timeout)
    if loss.chosen is :one_in(_) { inputs.push(:period) }
  }

  inputs
}

pub fn Input.doubled_in(self, take setup: Setup) -> Setup {
  match self {
    :window => setup.window_bytes *= 2
    :starting_window => setup.starting_packets = setup.starting_packets.map(count => 2 * count)
    :every_speed => setup = setup.sped_up(2)
    :speed(at) => setup.links[at].bits_per_second *= 2
    :packet => setup.packet_bytes *= 2
    :delay(at) => setup.links[at].delay_microseconds *= 2
    :file => setup.file_bytes *= 2
    :timeout => if edit setup.loss is some(loss) { loss.timeout_microseconds *= 2 }
    :period => if edit setup.loss is some(loss) {
      if loss.chosen is :one_in(period) { loss.chosen = :one_in(2 * period) }
    }
  }

  setup
}

pub fn Input.label(self, setup: Setup) -> Text {
  match self {
    :window => "Window"
    :starting_window => "Starting window"
    :every_speed => "Every link's speed"
    :speed(at) => "Speed of {setup.links[at].name}"
    :packet => "Packet size"
    :delay(at) => "Delay of {setup.links[at].name}"
    :file => "File size"
    :timeout => "Timeout"
    :period => "N, for one lost in every N"
  }
}

pub fn Input.value_text(self, setup: Setup) -> Text {
  match self {
    :window => size_text(setup.window_bytes)
    :starting_window => if setup.starting_packets is some(count) {
      packets_text(count)
    } else {
      "none"
    }
    :every_speed => "{speed_text(setup.slowest().bits_per_second)} and up"
    :speed(at) => speed_text(setup.links[at].bits_per_second)
    :packet => bytes_text(setup.packet_bytes)
    :delay(at) => delay_text(setup.links[at].delay_microseconds)
    :file => size_text(setup.file_bytes)
    :timeout => if setup.loss is some(loss) {
      delay_text(loss.timeout_microseconds)
    } else {
      "none"
    }
    :period => if setup.loss is some(loss) { packets_text(loss.chosen.first()) } else { "none" }
  }
}
