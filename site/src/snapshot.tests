import ./examples { Example }
import ./lifelike { Lifelike }
import ./picos { millisecond, second }
import ./setup { Setup }
import ./simulation { Small, simulate_download }
import ./transfer { Transfer }

test "the blackboard exercise goes through each activity" {
  timeline = Timeline(Transfer(Example.blackboard.setup()))
  expect [50, 51, 76, 80, 560, 570].map(ms => Snapshot(timeline, ms * millisecond).activity)
    == [:greeting, :asking, :sending, :idle, :finishing, :done]
  expect Snapshot(timeline, 165 * millisecond)
    == Snapshot { activity: :idle, in_flight_bytes: 2000, window_bytes: 2000, arrived_bytes: 2000 }
}

test "the window is never overfilled, and the server idles only when it's full" (small: Small) {
  check_window(small.setup())
}

test "the window is never overfilled, at real sizes" (lifelike: Lifelike) {
  check_window(lifelike.setup())
}

fn check_window(setup: Setup) {
  transfer = Transfer(setup)
  (timeline, packets) = (Timeline(transfer), transfer.sender.packets)
  for step in 0..=40 {
    time = transfer.total() * step / 40
    now = Snapshot(timeline, time)
    expect now.in_flight_bytes <= now.window_bytes
    if now.activity == :idle {
      expect now.in_flight_bytes + packets.bytes_in(timeline.sent_by(time)) > now.window_bytes
    }
  }

  expect Snapshot(timeline, transfer.total()).arrived_bytes == transfer.setup.file_bytes
}

test "the server is sending for just as long as the slowest link needs for each packet" (
  small: Small,
) {
  setup = small.setup()
  timeline = Timeline(Transfer(setup))
  speed = setup.links.map(link => link.bits_per_second).min() else panic("there's a link")
  contents = simulate_download(setup).contents
  for packet, bytes in contents {
    end = timeline.sent_at(packet) + (i128(bytes + 40) * 8 * second + speed - 1) / speed
    is_followed_at_once = packet + 1 < contents.size and timeline.sent_at(packet + 1) == end
    expect Snapshot(timeline, end - 1).activity == :sending
    expect (Snapshot(timeline, end).activity == :sending) == is_followed_at_once
  }
}
