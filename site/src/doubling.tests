import ./generated { Lifelike, Small, SmallLossy }
import ./reading { figure }
import ./samples { simple }
import ./setup { Link, Loss }
import ./simulations/either { simulate_either, simulate_window }

test effect_text {
  1000, 1000 => "no change"
  1000, 999  => "saves 0.001 ns (<1%)"
  1000, 500  => "saves 0.5 ns (50%)"
  1000, 1001 => "adds 0.001 ns (<1%)"
  1000, 3500 => "adds 2.5 ns (250%)"
}

test "one link and no slow start leave out two rows" {
  expect inputs_of(simple()).map(input => input.label(simple()))
    == ["Window", "Speed of Link", "Packet size", "Delay of Link", "File size"]
}

test "each row's total is the simulation's" (small: Small) { check_rows(small.setup()) }

test "each row's total is the simulation's, at real sizes" (lifelike: Lifelike) {
  set_time_limit(120s)
  check_rows(lifelike.setup())
}

test "each row's total is the simulation's, with losses" (lossy: SmallLossy) {
  set_time_limit(120s)
  check_rows(lossy.setup())
}

fn check_rows(setup: Setup) {
  (rows, expected) = (doublings_of(setup), doubled_by_hand(setup))
  expect rows.size == expected.size
  for at, row in rows {
    expect row.input.label(setup) == expected[at].label
    expect figure(row.input.value_text(row.setup).replace(" and up", "")) == expected[at].value
    expect row.total == expected[at].total(setup)
  }
}

// What a row should say, and the download that it stands for.
pub data ByHand { label: Text, value: i128, setup: Setup }

pub fn ByHand.total(self, before: Setup) -> i128 {
  if @label is "Window" | "Starting window" { return simulate_window(before, @setup) }
  simulate_either(@setup).total
}

// Doubles each input in turn, without the calculator's help.
pub fn doubled_by_hand(setup: Setup) -> List<ByHand> {
  window_bytes = 2 * setup.window_bytes
  var rows: List<ByHand> = [
    ByHand { label: "Window", value: window_bytes, setup: Setup { ..setup, window_bytes } },
  ]
  if setup.starting_packets is some(count) {
    rows.push(ByHand {
      label: "Starting window",
      value: 2 * count,
      setup: Setup { ..setup, starting_packets: 2 * count },
    })
  }

  faster = setup.links.map(link => Link { ..link, bits_per_second: 2 * link.bits_per_second })
  if faster.size > 1 {
    rows.push(ByHand {
      label: "Every link's speed",
      value: faster.map(link => link.bits_per_second).sorted()[0],
      setup: Setup { ..setup, links: faster },
    })
  }

  for at, link in faster {
    rows.push(ByHand {
      label: "Speed of {link.name}",
      value: link.bits_per_second,
      setup: with_link(setup, at, link),
    })
  }

  packet_bytes = 2 * setup.packet_bytes
  rows.push(ByHand {
    label: "Packet size",
    value: packet_bytes,
    setup: Setup { ..setup, packet_bytes },
  })

  for at, link in setup.links {
    rows.push(ByHand {
      label: "Delay of {link.name}",
      value: 2_000_000 * link.delay_microseconds,
      setup: with_link(setup, at, Link { ..link, delay_microseconds: 2 * link.delay_microseconds }),
    })
  }

  file_bytes = 2 * setup.file_bytes
  rows.push(ByHand { label: "File size", value: file_bytes, setup: Setup { ..setup, file_bytes } })

  loss = setup.loss else return rows
  timeout_microseconds = 2 * loss.timeout_microseconds
  rows.push(ByHand {
    label: "Timeout",
    value: 1_000_000 * timeout_microseconds,
    setup: Setup { ..setup, loss: Loss { ..loss, timeout_microseconds } },
  })

  if loss.chosen is :one_in(period) {
    rows.push(ByHand {
      label: "N, for one lost in every N",
      value: 2 * period,
      setup: Setup { ..setup, loss: Loss { ..loss, chosen: :one_in(2 * period) } },
    })
  }

  rows
}

fn with_link(take setup: Setup, at: Int, link: Link) -> Setup {
  setup.links[at] = link
  setup
}
