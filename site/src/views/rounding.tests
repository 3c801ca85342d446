// Reads back downloads whose round trip is a whole number of turns by hand, or very nearly.
import test_tabs { BrowserTab, css }
import ../samples { link, losing, simple }
import ../setup { Link, Setup }
import ./helpers { doubling_of, open_download }

with test_tabs

// A turn is 4 ms. With delays of 1,280 µs, the round trip is 20 ms, which the window just fills.
fn three_links(delay_microseconds: Int) -> Setup {
  Setup {
    ..simple(),
    file_bytes: 3_000_000,
    links: List.filled(3, Link { ..link(3, 0), delay_microseconds }),
    packet_bytes: 1500,
    window_bytes: 7300,
    handshake: :open,
  }
}

fn total_and_waiting(tab: BrowserTab) -> List<Text> {
  tab.texts(css("#exact-total, .legend .share-waiting b"))
}

test "a window that exactly fills the route leaves no wait, and is the one that's advised" {
  tab = open_download(three_links(1280))
  expect total_and_waiting(tab) == ["8.235200 s", "0 ms"]
  expect doubling_of(tab, "Window")?.effect == "no change" and tab.count(css(".pause")) == 0
  expect tab.is_visible("Time runs down. The server never has to wait for a reply.")
  tab.type("Window", "1.46")
  expect tab.has_text(css(".verdict"), "it would take 7.3 KB to keep the route full.")
}

test "a wait of a few microseconds still counts" {
  tab = open_download(three_links(1281))
  expect total_and_waiting(tab) == ["8.237666 s", "2.46 ms"]
  expect doubling_of(tab, "Window")?.effect == "saves 2.46 ms (<1%)"
    and tab.count(css(".pause")) > 0
  expect tab.is_visible("Time runs down. Widen the window, and watch the orange gaps close.")
  tab.type("Window", "1.46")
  expect tab.has_text(css(".verdict"), "it would take 8.76 KB to keep the route full.")
}

test "a window can exactly fill a route that has no delay" {
  links = [link(11, 0), link(11, 0)]
  tab = open_download(Setup {
    ..three_links(0),
    file_bytes: 2400,
    links,
    packet_bytes: 80,
    window_bytes: 120,
  })

  expect total_and_waiting(tab) == ["0.003607 s", "0 ms"]
  tab.type("Window", "40")
  expect tab.has_text(css(".verdict"), "it would take 120 B to keep the route full.")
}

const saves_no_time =
  "Time runs down. A wider window would shrink the orange gaps, but save no time."

test "a wait that the last packet would have spent queueing costs nothing" {
  // The server waits as long as 80 B take, and the last packet is just that much short.
  links = [link(3, 0), link(3, 0)]
  tab = open_download(Setup { ..three_links(0), links, file_bytes: 4300, window_bytes: 2920 })
  expect total_and_waiting(tab) == ["0.016000 s", "0 ms"] and tab.count(css(".pause")) == 1
  expect doubling_of(tab, "Window")?.effect == "no change" and tab.is_visible(saves_no_time)
}

test "a wider window saves nothing if the copies that it wastes take as long as the waits did" {
  // The round trip is a turn and a quarter.
  tab = open_download(Setup {
    ..losing(:one_in(2), timeout_microseconds: 0),
    file_bytes: 400,
    links: [link(3, 0)],
    packet_bytes: 160,
    window_bytes: 120,
  })

  expect doubling_of(tab, "Window")?.effect == "no change" and tab.is_visible(saves_no_time)
}

test "a round trip of exactly three turns sends three, so faster links just halve it" {
  tab = open_download(Setup {
    ..losing(:only(2), timeout_microseconds: 0),
    file_bytes: 240,
    links: [link(11, 0), link(11, 0)],
    packet_bytes: 80,
    window_bytes: 64_000,
  })

  expect tab.texts(css("#total, #twice-as-fast b")) == ["640 µs", "save 50%"]
  expect tab.texts(css("#losses dd")) == ["1 packet", "3 extra copies sent"]
}
