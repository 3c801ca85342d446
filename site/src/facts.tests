import ./generated { Lifelike, Small, SmallLossy }
import ./reading { figure, listed_contents, shows_flow, shows_throughput }
import ./samples { link, simple }
import ./setup { Link, Setup }
import ./simulations/either { simulate_either }

fn contents(file_bytes: Int) -> Text { contents_text(Packets(Setup { ..simple(), file_bytes })) }

test contents {
  1                 => "holding 1 B"
  960               => "holding 960 B"
  961               => "1 × 960 B + 1 B = 961 B"
  1920              => "2 × 960 B = 1,920 B"
  1_000_000_000_000 => "1,041,666,666 × 960 B + 640 B = 1,000,000,000,000 B"
}

test "a sum may break anywhere but between a number and its unit" {
  expect unbroken_pieces(contents(961)) == ["1", "×", "960 B", "+", "1 B", "=", "961 B"]
  expect unbroken_pieces(contents(960)) == ["holding", "960 B"]
}

test "the sum and the throughput read back as the simulation's" (small: Small) {
  check_facts(small.setup())
}

test "the sum and the throughput read back as the simulation's, at real sizes" (
  lifelike: Lifelike,
) {
  check_facts(lifelike.setup())
}

test "the sum and the throughput read back as the simulation's, with losses" (lossy: SmallLossy) {
  check_facts(lossy.setup())
}

fn check_facts(setup: Setup) {
  (transfer, simulated) = (Transfer(setup), simulate_either(setup))
  (listed, total) = listed_contents(contents_text(transfer.sender.packets))
  expect listed == simulated.contents and listed.sum() == total and total == setup.file_bytes

  throughput = throughput_of(transfer)
  expect shows_throughput(throughput, setup.file_bytes, simulated.total)
  if throughput != "under 1 bps" {
    expect setup.links.all(link => figure(throughput) <= link.bits_per_second)
  }

  expect transfer.until_first_packet() == simulated.arrivals[0]
  expect transfer.after_first_packet() == simulated.total - simulated.arrivals[0]
  expect shows_flow(once_started(transfer).speed, setup, simulated)
}

test "a throughput that would round up past its link's speed is rounded down" {
  // With the largest packets, headers take only 0.06% of the link, which leaves 100.54 Mbps.
  nearly_all = Setup {
    ..simple(),
    file_bytes: 1_000_000_000_000,
    links: [Link { ..link(1, 0), bits_per_second: 100_600_000 }],
    packet_bytes: 65_535,
    window_bytes: 1_000_000,
  }

  expect Transfer(nearly_all).throughput() > 100_500_000
  expect throughput_of(Transfer(nearly_all)) == "100 Mbps"
}
