import test_tabs { css, open_tab, role }
import ../samples { link, simple }
import ../setup { Setup }
import ./helpers { doubling_of, open_download, open_example, reason, text_of, total }

with test_tabs

test "a textbook problem, typed in, gives the textbook's answer" {
  tab = open_example("Blackboard exercise")
  tab.click("Remove Second link")
  tab.type("File size", "9.6")
  tab.type("Speed of First link", "8")
  tab.type("Packet size", "1,000")
  tab.type("Window, unit", "B")
  tab.type("Window", "3840")
  tab.click("Slow start")
  expect total(tab) == "0.084200 s"
  expect tab.is_visible("4 packets before a reply.")
  expect tab.is_disabled("Remove First link")
  expect tab.attribute("Blackboard exercise", "aria-pressed") == "false"

  tab.type("Handshake", "None (already open)")
  expect total(tab) == "0.064120 s"
  tab.type("Delay of First link", "0")
  expect total(tab) == "0.010040 s"
}

test "a larger starting window skips a round" {
  // Rounds of 2 and then 4 leave seven pauses and a lone last packet, which takes 28.24 ms.
  tab = open_example("Blackboard exercise")
  tab.type("Starting window", "2")
  expect total(tab) == "0.555800 s"
}

test "a mistake is pointed out, and the results are marked as old until it's mended" {
  tab = open_example("Blackboard exercise")
  tab.type("File size", "")
  tab.type("Packet size", "40")
  expect tab.texts(css(".problem"))
    == ["Enter a number, in digits.", "A packet must be larger than its header of 40 B."]
  expect tab.is_visible(role(:alert)) and total(tab) == "0.569280 s"

  tab.type("File size", "1")
  expect tab.is_visible(role(:alert)) and tab.value("Packet size") == "40"
  tab.type("Packet size", "1040")
  expect not tab.is_visible(role(:alert)) and total(tab) == "0.106960 s"
}

test "a starting window's mistake is explained, and goes when slow start is turned off" {
  tab = open_tab("/")
  for (text, problem) in [
    ("0", "Enter at least 1 packet."),
    ("1001", "Enter at most 1,000 packets."),
    ("2.5", "That isn't a whole number of packets."),
  ] {
    // It's pasted, since typing 1001 a key at a time would enter 100, which is no mistake.
    tab.type("Starting window", "")
    tab.paste("Starting window", text)
    expect text_of(tab, ".problem") == problem and total(tab) == "2.628154 s"
  }

  tab.click("Slow start")
  expect tab.count(css(".problem")) == 0 and not tab.is_visible(role(:alert))
  expect total(tab) == "2.540102 s"
}

test "an example replaces a form that has a mistake" {
  tab = open_example("Blackboard exercise")
  tab.type("Window", "lots")
  tab.click("Blackboard exercise")
  expect tab.value("Window") == "4" and tab.count(css(".problem")) == 0
}

test "a window smaller than a packet shrinks the packets, and says so" {
  tab = open_example("Blackboard exercise")
  tab.type("Window", "0.5")
  expect tab.is_visible("Packets shrink to fit it.")
  expect tab.texts(css("#packets dd")) == ["61 packets", "61 × 500 B = 30,500 B"]
}

test "links can be added up to eight, and named, and the slowest is marked" {
  tab = open_example("Blackboard exercise")
  expect tab.count(css("li:nth-child(2) .badge")) == 1 and tab.count(css(".chain .badge")) == 1
  tab.click("Add a link")
  tab.type("Speed of Link 3, unit", "kbps")
  tab.type("Name of link 3", "Modem")
  expect tab.count(css("li:nth-child(3) .badge")) == 1 and tab.count(css(".chain .badge")) == 1
  expect tab.has_text(css("#throughput"), "of 100 kbps on Modem")

  for _ in 3..8 { tab.click("Add a link") }
  expect tab.is_disabled("Add a link")
}

test "links that tie are both marked as slowest, and doubling only one of them saves little" {
  links = [link(8, 1, name: "Uplink"), link(100, 1, name: "Core"), link(8, 1, name: "Downlink")]
  tab = open_download(Setup {
    ..simple(),
    file_bytes: 96_000,
    links,
    window_bytes: 64_000,
    handshake: :open,
  })

  expect total(tab) == "0.107163 s" and reason(tab).starts_with("At 8 Mbps, Uplink needs")
  expect [1, 2, 3].map(at => tab.texts(css(".chain li:nth-child({at}) .badge")).join(""))
    == ["slowest", "", "slowest"]
  expect doubling_of(tab, "Speed of Uplink")?.effect == "saves 520 µs (<1%)"
  expect doubling_of(tab, "Speed of Downlink")?.effect == "saves 520 µs (<1%)"
  expect doubling_of(tab, "Every link's speed")?.effect == "saves 50.6 ms (47%)"
}

test "a link keeps its numbers when it's moved" {
  tab = open_example("Blackboard exercise")
  tab.focus(css(".chain li:first-child > button"))
  tab.press("space")
  tab.press("down")
  tab.press("space")
  expect tab.value("Name of link 1") == "Second link" and tab.value("Speed of Second link") == "2"
}

test "the longest download that can be entered is still worked out" {
  tab = open_example("Blackboard exercise")
  tab.click("Remove Second link")
  tab.type("Speed of First link", "1")
  tab.type("Speed of First link, unit", "kbps")
  tab.type("Delay of First link", "3600000")
  tab.type("File size", "1000")
  tab.type("File size, unit", "GB")
  tab.type("Window", "0.001")

  // Each of a trillion bytes takes a round trip of 7,200.648 s, and the opening adds one more.
  expect total(tab) == "7,200,648,000,007,200.640000 s"
}
