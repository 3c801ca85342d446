import test_tabs { BrowserTab, css, open_tab }
import ../samples { link, simple }
import ../setup { Setup }
import ./helpers { open_download, open_example, percent, reason, total }

with test_tabs

// A full packet takes 2.08 ms on the first link and 4.16 ms on the second, and a bare header takes
// 0.08 and 0.16 ms. So a bare message's trip is 25.24 ms, and a round trip is 56.48 ms. The 31
// packets go in rounds of 1, 2 and then 4, with eight pauses.
test "the blackboard exercise reads as it's worked out by hand" {
  tab = open_example("Blackboard exercise")

  // 75.72 ms to ask, 8 × 56.48 for the rounds, then 2 × 4.16 + 31.24 + 2.16 for the last round.
  expect total(tab) == "0.569280 s"
  expect tab.texts(css("#total")) == ["569 ms"]
  expect tab.texts(css(".legend dt"))
    == ["The file itself", "Headers", "Relaying", "Distance", "Handshakes", "Waiting for replies"]
  expect tab.texts(css(".legend .amount"))
    == ["122 ms 21%", "5.12 ms 1%", "2.16 ms <1%", "50 ms 9%", "50.5 ms 9%", "340 ms 60%"]
  expect tab.texts(css("#twice-as-fast dd")) == ["save 6%", "which is 34.6 ms"]
  expect tab.texts(css("#throughput dd")) == ["428 kbps", "of 2 Mbps on Second link"]
  expect tab.texts(css("#round-trip b")) == ["56.5 ms"]
  expect tab.texts(css("#packets dd")) == ["31 packets", "30 × 1,000 B + 500 B = 30,500 B"]
  expect reason(tab)
    == "The server sits idle for 340 ms, waiting for replies. It may send only 4 KB ahead of them, "
      + "and it would take 14 KB to keep the route full."
}

test "the bar gives each share its part of the width" {
  tab = open_example("Blackboard exercise")
  expect Share.all.map(share => percent(tab, ".summary .time-bar .share-{share.name}", "width"))
    == ["21.4", "0.9", "0.4", "8.8", "8.9", "59.6", "0.0"]
}

test "a file that's smaller than a packet has its own packet's round trip" {
  tab = open_example("Blackboard exercise")
  tab.type("File size", "0.06")
  tab.type("Packet size", each("100", "4,000"))

  // The packet's 100 bytes take 0.6 ms to send, the reply 0.24, and the distance 50.
  expect tab.texts(css("#round-trip b")) == ["50.8 ms"]
}

fn split(tab: BrowserTab) -> List<Text> { tab.texts(css("#first-packet b, #once-it-starts dd")) }

test "the examples are split into the wait for the first packet, and the rest" {
  tab = open_tab("/")
  expect tab.texts(css(".facts dt"))[1..4] == ["Throughput", "First packet", "Once it starts"]
  expect tab.texts(css("#exact-total, #throughput b")) == ["2.628154 s", "9.13 Mbps"]
  expect split(tab) == ["151 ms", "9.68 Mbps", "for 2.48 s"]
  tab.click("Video on mobile data")
  expect split(tab) == ["266 ms", "7.76 Mbps", "for 51.5 s"]
  tab.click("Crowded Wi-Fi")
  expect split(tab) == ["151 ms", "1.26 Mbps", "for 19 s"]
}

test "a lost first packet counts from the copy that's kept" {
  tab = open_tab("/")
  tab.type("Loss", "One packet")
  tab.type("Packet to lose", "1")
  expect tab.value("Timeout") == "200" and total(tab) == "2.983033 s"
  expect split(tab) == ["351 ms", "9.11 Mbps", "for 2.63 s"]
  tab.type("Packet to lose", "2")
  expect total(tab) == "2.983033 s"
  expect split(tab) == ["151 ms", "8.46 Mbps", "for 2.83 s"]
}

test "a file of one packet is too short to measure" {
  tab = open_tab("/")
  tab.type("File size", "0.00146")
  expect tab.texts(css("#total")) == ["151 ms"]
  expect split(tab) == ["151 ms", "Too short to measure", "for 0 ms"]
}

test "a short last packet that catches up isn't shown as beating the slowest link" {
  // The first packet takes 1 ms and then 0.5 ms. The second follows in 0.5 ms and 0.25 ms, so its
  // 460 bytes come 0.25 ms later, which would be 14.72 Mbps.
  setup = Setup { ..simple(), links: [link(8, 0), link(16, 0)], file_bytes: 1420, handshake: :open }
  expect split(open_download(setup))
    == ["1.56 ms", "8 Mbps", "for 250 µs", "capped by the slowest link"]

  // A full one comes 1 ms later.
  expect split(open_download(Setup { ..setup, file_bytes: 1920 }))
    == ["1.56 ms", "7.68 Mbps", "for 1 ms"]
}
