import ./examples { Example }
import ./generated { Lifelike, Small, SmallLossy }
import ./picos { millisecond, second }
import ./setup { Setup }
import ./simulations/go_back_n { Played, simulate_losses }
import ./simulations/lossless { simulate_lossless }
import ./transfer { Transfer }

test "the blackboard exercise goes through each activity" {
  timeline = Timeline(Transfer(Example.blackboard.setup()))
  expect [50, 51, 76, 80, 560, 570].map(ms => Snapshot(timeline, ms * millisecond).activity)
    == [:greeting, :asking, :sending, :idle, :finishing, :done]
  expect Snapshot(timeline, 165 * millisecond)
    == Snapshot { activity: :idle, in_flight_bytes: 2000, window_bytes: 2000, arrived_bytes: 2000 }
}

test "the window is never overfilled, and the server idles only when it's full" (small: Small) {
  check_window(small.setup())
}

test "the window is never overfilled, at real sizes" (lifelike: Lifelike) {
  check_window(lifelike.setup())
}

fn check_window(setup: Setup) {
  transfer = Transfer(setup)
  (timeline, packets) = (Timeline(transfer), transfer.sender.packets)
  for step in 0..=40 {
    time = transfer.total() * step / 40
    now = Snapshot(timeline, time)
    expect now.in_flight_bytes <= now.window_bytes
    if now.activity == :idle {
      expect now.in_flight_bytes + packets.bytes_in(timeline.sent_by(time)) > now.window_bytes
    }
  }

  expect Snapshot(timeline, transfer.total()).arrived_bytes == transfer.setup.file_bytes
}

test "the server is sending for just as long as the slowest link needs for each packet" (
  small: Small,
) {
  setup = small.setup()
  timeline = Timeline(Transfer(setup))
  speed = setup.links.map(link => link.bits_per_second).min() else panic("there's a link")
  contents = simulate_lossless(setup).contents
  for packet, bytes in contents {
    end = timeline.sent_at(packet) + (i128(bytes + 40) * 8 * second + speed - 1) / speed
    is_followed_at_once = packet + 1 < contents.size and timeline.sent_at(packet + 1) == end
    expect Snapshot(timeline, end - 1).activity == :sending
    expect (Snapshot(timeline, end).activity == :sending) == is_followed_at_once
  }
}

test "with losses, each instant is the simulation's" (lossy: SmallLossy, place: Size) {
  setup = lossy.setup()
  (timeline, played) = (Timeline(Transfer(setup)), simulate_losses(setup))

  // Things change as a copy leaves, ends its turn, arrives or is replied to.
  for step in 0..12 {
    sent = played.copies[(place + step * played.copies.size / 12) % played.copies.size]
    for time in [
      sent.sent_at,
      sent.turn_ends_at,
      sent.arrived_at,
      sent.replied_at else sent.sent_at,
    ] {
      for instant in [time - 1, time] {
        // Playback stops when the last byte arrives, while the last replies are still on their way.
        if not played.copies[0].sent_at <= instant <= played.total() { continue }
        expect Snapshot(timeline, instant) == simulated_at(setup, played, instant)
      }
    }
  }
}

fn simulated_at(setup: Setup, played: Played, time: Picos) -> Snapshot {
  restart = played.restarts.last_where(at => at <= time)
  recent = played.copies.filter(sent => (restart else 0) <= sent.sent_at <= time)
  answered = recent.count(sent => sent.replied_at is some(at) and at <= time)
  most = min(setup.packet_bytes - 40, setup.window_bytes)
  grown = setup.starting_packets.map(count => (if restart is none { count } else { 1 }) + answered)
  latest = recent[recent.size - 1]

  activity: Activity = if time >= played.total() {
    :done
  } else if time < latest.turn_ends_at {
    if latest.end == :thrown_away {
      :wasting
    } else if latest.is_again {
      :resending
    } else {
      :sending
    }
  } else if played.reply_waits.any(wait => wait.from <= time < wait.to) {
    :idle
  } else if played.timeout_waits.any(wait => wait.from <= time < wait.to) {
    :timing_out
  } else {
    :finishing
  }

  Snapshot {
    activity,
    in_flight_bytes: recent[answered..].sum(sent => sent.bytes),
    window_bytes: min(grown.map(count => count * most) else setup.window_bytes, setup.window_bytes),
    arrived_bytes: played.copies
      .filter(sent => sent.end == :kept and sent.arrived_at <= time)
      .sum(sent => sent.bytes),
  }
}
