import ./generated { Lifelike, LifelikeLossy, Small, SmallLossy }
import ./picos { microsecond }
import ./samples { link, losing, simple }
import ./setup { Chosen, Loss }
import ./simulations/either { does_either_wait, simulate_either, simulate_window }
import ./simulations/lossless { simulate_lossless }

fn bottleneck(setup: Setup) -> Bottleneck { find_bottleneck(Transfer(setup)) }

test "each cause is named where it matters most" {
  large = Setup { ..simple(), file_bytes: 960_000 }
  expect bottleneck(large) == :window
  expect bottleneck(Setup { ..large, window_bytes: 30_000 }) == :link
  expect bottleneck(Setup { ..large, window_bytes: 30_000, packet_bytes: 64 }) == :headers
  expect bottleneck(Setup { ..simple(), window_bytes: 30_000, starting_packets: 1 }) == :slow_start
  expect bottleneck(Setup { ..simple(), file_bytes: 500, handshake: :tls13 }) == :handshakes
  expect bottleneck(Setup { ..simple(), file_bytes: 500, handshake: :open }) == :distance
}

test "the window is named when a faster link wouldn't help, though sending is the larger share" {
  setup = Setup { ..simple(), file_bytes: 960_000, window_bytes: 960 * 15 }
  shares = Shares(Transfer(setup))
  expect shares.file > 2 * shares.waiting
  expect bottleneck(setup) == :window
}

test "a server that idles behind a busy link doesn't get the window blamed" {
  links = [link(1000, 1), link(8, 1)]
  setup = Setup { ..simple(), links, file_bytes: 96_000, window_bytes: 9600 }
  expect simulate_lossless(setup).link_idle > 0
  expect bottleneck(setup) == :link
}

test "the window is blamed only if the simulated server idles, and a larger one helps" (
  small: Small,
) {
  check_blame(small.setup())
}

test "the window is blamed only if the simulated server idles, at real sizes" (lifelike: Lifelike) {
  check_blame(lifelike.setup())
}

test "with losses, the window is blamed only if the server waits for a reply that comes" (
  lossy: SmallLossy,
) {
  check_blame(lossy.setup())
}

test "with losses, the window is blamed only if the server waits for a reply, at real sizes" (
  lossy: LifelikeLossy,
) {
  check_blame(lossy.setup())
}

fn check_blame(setup: Setup) {
  larger = Setup { ..setup, window_bytes: 1_000_000_000 }
  match bottleneck(setup) {
    :window => {
      expect does_either_wait(setup)
      expect simulate_window(setup, larger) < simulate_either(setup).total
    }
    :slow_start => {
      expect does_either_wait(setup) and setup.starting_packets is not none
      turned_off = Setup { ..setup, starting_packets: none }
      expect simulate_either(turned_off).total <= simulate_window(setup, larger)
    }
    else => {}
  }
}

test "the window is named when it keeps a chain of equal links mostly empty" {
  links = List.filled(6, link(8, 0))
  expect bottleneck(Setup { ..simple(), links, file_bytes: 96_000, window_bytes: 960 }) == :window
}

test "two equally slow links are blamed, though speeding up either alone wouldn't help" {
  links = [link(8, 1), link(8, 1)]
  expect bottleneck(Setup { ..simple(), links, file_bytes: 960_000, window_bytes: 9600 }) == :link
}

test "relaying is named from just over the file and headers, and rounding doesn't break a tie" {
  // The two faster links together take just as long as the slowest.
  megabits = each(1, 3, 7, 11, 13)
  links = [link(megabits, 0), link(2 * megabits, 0), link(2 * megabits, 0)]
  var setup = Setup { ..simple(), links, file_bytes: 500, handshake: :open }
  expect bottleneck(setup) == :link
  expect bottleneck(Setup { ..setup, file_bytes: 10 }) == :headers
  setup.links[2].bits_per_second -= 1000
  expect bottleneck(setup) == :relaying
  expect bottleneck(Setup { ..setup, file_bytes: 10 }) == :relaying
}

test "sending outranks the handshake from just over half of the time" {
  // The handshakes take 60.24 ms and the distance 20. The request, 80 full packets and a last one
  // of 200 bytes take 80.24 ms to send.
  half = Setup { ..simple(), file_bytes: 76_960, window_bytes: 22 * 960, handshake: :tls12 }
  shares = Shares(Transfer(half))
  expect 2 * (shares.file + shares.headers + shares.relaying) == shares.total
  expect bottleneck(half) == :handshakes
  expect bottleneck(Setup { ..half, file_bytes: 76_961 }) == :link
}

test "sending outranks distance from just over half of the time" {
  // The distance takes 20 ms and one pause 1.04. The request and 21 packets take 21.04 ms to send.
  half = Setup { ..simple(), file_bytes: 20_160, window_bytes: 20 * 960, handshake: :open }
  shares = Shares(Transfer(half))
  expect 2 * (shares.file + shares.headers + shares.relaying) == shares.total
  expect bottleneck(half) == :distance
  expect bottleneck(Setup { ..half, file_bytes: 20_161 }) == :link
}

test "slow start is named, and not the window, when an unlimited one would save nothing" {
  setup = Setup {
    file_bytes: 1470,
    links: List.filled(8, Link { ..link(8, 0), delay_microseconds: 200 }),
    packet_bytes: 1500,
    window_bytes: 735,
    starting_packets: 1,
    handshake: :open,
  }

  expect Transfer(setup).total() == 19_440 * microsecond
  expect Transfer(setup.with_unlimited_window()).total() == 19_440 * microsecond
  expect bottleneck(setup) == :slow_start
  expect bottleneck(setup.without_slow_start()) == :window
}

test "lost packets are named only if they cost more than the waiting that would be named" {
  // They cost the timeout less 17.04 ms, and the waiting is 34.08 ms.
  expect bottleneck(losing(:only(3), timeout_microseconds: each(0, 51_120))) == :window
  expect bottleneck(losing(:only(3), timeout_microseconds: each(51_121, 200_000))) == :lost_packets
}

test "lost packets are weighed against all of the sending, the handshakes or the distance" {
  // Losing the last packet costs just the timeout.
  roomy = Setup { ..simple(), window_bytes: 1_000_000 }
  cases: List<(Setup, Bottleneck, Int)> = [
    (Setup { ..roomy, file_bytes: 96_000 }, :link, 100_040),
    (Setup { ..roomy, file_bytes: 48_000, packet_bytes: 64 }, :headers, 128_040),
    (Setup { ..roomy, links: List.filled(8, link(8, 0)), file_bytes: 1920 }, :relaying, 9320),
    (Setup { ..roomy, handshake: :tls12 }, :handshakes, 60_240),
  ]

  for (setup, usual, cost) in cases {
    chosen = Chosen.only(Transfer(setup).sender.packets.count)
    expect bottleneck(Setup { ..setup, loss: Loss { chosen, timeout_microseconds: cost } }) == usual
    expect bottleneck(Setup { ..setup, loss: Loss { chosen, timeout_microseconds: cost + 1 } })
      == :lost_packets
  }

  // A timeout lasts at least a round trip, which is more than the distance.
  lone = Setup { ..losing(:only(1), timeout_microseconds: 0), file_bytes: 500 }
  expect bottleneck(lone.without_loss()) == :distance and bottleneck(lone) == :lost_packets
}

test "lost packets are named, and not the window, when an unlimited one would save nothing" {
  setup = Setup { ..losing(:one_in(3), timeout_microseconds: 0), file_bytes: 96_000 }
  expect Transfer(setup).total() == 814_360 * microsecond
  expect Transfer(setup.with_unlimited_window()).total() == 839_320 * microsecond
  expect bottleneck(setup) == :lost_packets
}
