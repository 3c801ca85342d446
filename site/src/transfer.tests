import ./examples { Example }
import ./generated { Lifelike, Small }
import ./picos { microsecond }
import ./samples { link, simple }
import ./simulations/either { simulate_either }
import ./simulations/lossless { simulate_lossless }

test "a download with two pauses takes what a hand count gives" {
  // The handshake takes 20.08 ms and the request 10.04. Two rounds of 21.04 ms follow, then 2 ms
  // for the last two packets and 10 ms for them to cross.
  transfer = Transfer(simple())
  expect transfer.total() == 84_200 * microsecond
  expect transfer.throughput() == 912_114
}

test "a short last packet queues behind the one before it" {
  // The full packet takes 1 ms on each link. The short one follows it, and takes 0.1 ms more.
  links = [link(8, 0), link(8, 0), link(8, 0)]
  transfer = Transfer(Setup { ..simple(), links, file_bytes: 1020, handshake: :open })
  expect transfer.total() - transfer.started_at() == 3100 * microsecond
}

test "the total is that of a simulation of every packet" (small: Small) {
  expect Transfer(small.setup()).total() == simulate_lossless(small.setup()).total()
}

test "the total is the simulation's for downloads of real sizes" (lifelike: Lifelike) {
  setup = lifelike.setup()
  expect Transfer(setup).total() == simulate_lossless(setup).total()
}

test "the total is the simulation's for each example" {
  setup = Example.all[each(0..Example.all.size)].setup()
  expect Transfer(setup).total() == simulate_either(setup).total
}

test "the total is the simulation's for a gigabyte over links of gigabits" {
  // It takes about 34.2 MB to fill this route.
  links = [link(40_000, 1), link(400_000, 50), link(2500, 3), link(10_000, 0)]
  setup = Setup {
    ..simple(),
    file_bytes: 1_000_000_000,
    links,
    packet_bytes: 1500,
    window_bytes: each(65_535, 16_000_000, 64_000_000),
    starting_packets: 10,
  }

  expect Transfer(setup).total() == simulate_lossless(setup).total()
}

test "the total is the simulation's for 5 GB in the largest packets, on eight of the fastest links" {
  links = List.filled_by(8, at => link(1_000_000 - 7 * at, at))
  setup = Setup {
    ..simple(),
    file_bytes: 5_000_000_001,
    links,
    packet_bytes: 65_535,
    window_bytes: each(1_000_000_000, 1_000_000_000_000),
    starting_packets: 1000,
  }

  expect Transfer(setup).total() == simulate_lossless(setup).total()
}

test "the total is the simulation's for every small file, window and start" {
  chains: List<List<Link>> = [[link(8, 2)], [link(80, 1), link(8, 0), link(16, 1)]]
  for links in chains {
    for file_bytes in 480..=14_400 by 480 {
      for window_bytes in 480..=6720 by 480 {
        for starting_packets in [none, some(1), some(2), some(3)] {
          setup = Setup {
            ..simple(),
            links,
            file_bytes,
            window_bytes,
            starting_packets: starting_packets.map(count => count),
          }

          expect Transfer(setup).total() == simulate_lossless(setup).total()
        }
      }
    }
  }
}
