// Opens downloads in the page, and compares the figures that it shows with the simulation.
import test_tabs { BrowserTab, css }
import ./doubling { doubled_by_hand }
import ./generated { Lifelike, LifelikeLossy }
import ./reading { figure, listed_contents, shows_flow, shows_throughput, shows_time, whole_number }
import ./setup { Link, Setup }
import ./simulations/either { simulate_either }
import ./simulations/go_back_n { simulate_losses }
import ./simulations/lossless { simulate_lossless }
import ./views/helpers { doubling_rows, open_download, open_example, text_of, total }

with test_tabs

test "the summary and the doublings are the simulation's, at real sizes" (lifelike: Lifelike) {
  set_time_limit(120s)
  setup = lifelike.setup()
  tab = open_download(setup)
  check_summary(tab, setup)
  check_doublings(tab, setup)
}

test "the summary and the doublings are the simulation's, with losses" (lossy: LifelikeLossy) {
  set_time_limit(120s)
  setup = lossy.setup()
  tab = open_download(setup)
  check_summary(tab, setup)
  check_doublings(tab, setup)

  played = simulate_losses(setup)
  expect tab.texts(css("#losses dd")).map(line => whole_number(line.cut(' ').0))
    == [i128(played.lost()), i128(played.extra_copies())]
  expect shows_time(
    text_of(tab, ".legend .share-lost b"),
    played.total() - simulate_lossless(lossy.lifelike.setup()).total(),
  )
}

// Typing is too slow to do for every drawn download. No two numbers here are alike, so one that
// went to the wrong field would show.
test "the summary and the doublings are the simulation's for a download that's typed in" {
  set_time_limit(120s)
  setup = Setup {
    file_bytes: 9_876_543,
    links: List.filled_by(8, at => Link {
      name: "Link {at + 1}",
      bits_per_second: 2_500_000_001 + (at + 3) % 8 * 1_111_111_111,
      delay_microseconds: 17 + at * 301,
    }),
    packet_bytes: 1500,
    window_bytes: 2_000_007,
    starting_packets: each(none, some(1), some(46)).map(count => count),
    handshake: :tls12,
  }

  tab = entered(setup)
  check_summary(tab, setup)
  check_doublings(tab, setup)
}

fn thousandths(number: Int) -> Text { "{number / 1000}.{(number % 1000).zero_pad(3)}" }

fn entered(setup: Setup) -> BrowserTab {
  tab = open_example("Blackboard exercise")
  tab.click("Remove Second link")
  tab.type("Name of link 1", "Link 1")
  for _ in 1..setup.links.size { tab.click("Add a link") }
  for link in setup.links {
    tab.type("Speed of {link.name}, unit", "kbps")
    tab.type("Speed of {link.name}", thousandths(link.bits_per_second))
    tab.type("Delay of {link.name}", thousandths(link.delay_microseconds))
  }

  tab.type("File size", thousandths(setup.file_bytes))
  tab.type("Packet size", "{setup.packet_bytes}")
  tab.type("Window", thousandths(setup.window_bytes))
  tab.type("Handshake", setup.handshake.label)
  if setup.starting_packets is some(count) {
    tab.type("Starting window", "{count}")
  } else {
    tab.click("Slow start")
  }

  tab
}

fn check_summary(tab: BrowserTab, setup: Setup) {
  simulated = simulate_either(setup)
  expect shows_time(text_of(tab, "#total"), simulated.total)
  expect (figure(total(tab)) - simulated.total).abs() <= 500_000

  links = setup.links.map(link => Link { ..link, bits_per_second: 2 * link.bits_per_second })
  [percent, saved] = tab.texts(css("#twice-as-fast dd")) else panic("the saving has two lines")
  expect shows_effect(
    "saves {saved.replace("which is ", "")} ({percent.replace("save ", "")})",
    simulated.total,
    simulate_either(Setup { ..setup, links }).total,
  )

  [count, sum] = tab.texts(css("#packets dd")) else panic("the packets have two lines")
  expect figure(count) == simulated.contents.size
  expect listed_contents(sum) == (simulated.contents, Int(setup.file_bytes))

  [throughput, limit] = tab.texts(css("#throughput dd")) else panic("the throughput has two lines")
  slowest = setup.links.sorted_by(link => link.bits_per_second)[0]
  expect shows_throughput(throughput, setup.file_bytes, simulated.total)
  expect limit.starts_with("of ") and limit.ends_with(" on {slowest.name}")
  expect figure(throughput) <= figure(limit[3..].cut_text(" on ").0) == slowest.bits_per_second

  flow = tab.texts(css("#once-it-starts dd"))
  expect shows_time(text_of(tab, "#first-packet b"), simulated.arrivals[0])
  expect shows_flow(flow[0], setup, simulated)
  expect shows_time(flow[1].replace("for ", ""), simulated.total - simulated.arrivals[0])
}

fn check_doublings(tab: BrowserTab, setup: Setup) {
  (rows, expected) = (doubling_rows(tab), doubled_by_hand(setup))
  before = simulate_either(setup).total
  expect rows.map(row => row.input).sorted() == expected.map(row => row.label).sorted()

  var shortest: i128 = 0
  for row in rows {
    by_hand = expected.first_where(other => other.label == row.input) else panic("the labels match")
    after = by_hand.total(setup)
    expect figure(row.doubled.replace(" and up", "")) == by_hand.value
    expect shows_time(row.total, after)
    expect shows_effect(row.effect, before, after)

    // The best come first.
    expect after >= shortest
    shortest = after
  }
}

// Reads a text such as "saves 153 ms (27%)".
fn shows_effect(text: Str, before: i128, after: i128) -> Bool {
  if after == before { return text == "no change" }
  rest = text.strip_prefix(if after < before { "saves " } else { "adds " }) else return false
  (time, some(percent)) = rest.cut_text(" (") else return false
  difference = (before - after).abs()
  shows_time(time, difference) and match percent {
    "<1%)" => 200 * difference < before
    ">99%)" => 199 * before <= 200 * difference < 200 * before
    else => 2 * (whole_number(percent.cut('%').0) * before - 100 * difference).abs() <= before
  }
}
