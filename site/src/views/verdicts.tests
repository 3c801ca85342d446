// Reads back the bottleneck and its reason, for downloads that are entered as a student would.
import test_tabs { css }
import ../samples { link, losing, simple }
import ../setup { Loss, Setup }
import ./helpers { culprit, open_download, open_example, reason, text_of, total }

with test_tabs

const saves_little =
  "Faster links alone would save little, since the server would wait longer for replies."

test "each example has its own total, bottleneck and reason" {
  tab = open_example("Slides from Singapore")
  expect total(tab) == "2.628154 s" and culprit(tab) == "the window"
  expect reason(tab)
    == "The server sits idle for 1.49 s, waiting for replies. It may send only "
      + "64 KB ahead of them, and it would take 155 KB to keep the route full."

  tab.click("Video on mobile data")
  expect total(tab) == "51.797756 s" and culprit(tab) == "the slowest link"
  expect reason(tab) == "At 8 Mbps, 4G needs 50 s just to send the file. More speed would help."

  tab.click("A login page")
  expect total(tab) == "0.632507 s" and culprit(tab) == "the handshake"
  expect reason(tab)
    == "Saying hello takes 3 round trips, or 474 ms, before the file can even be asked for."

  tab.click("Photo from California")
  expect total(tab) == "1.606541 s" and culprit(tab) == "slow start"
  expect reason(tab)
    == "The server sits idle for 1.04 s, waiting for replies. Its window starts "
      + "at 10 packets, and can only double once in each round trip of 160 ms."

  tab.click("Satellite to Batanes")
  expect total(tab) == "0.550216 s" and culprit(tab) == "distance"
  expect reason(tab)
    == "The request's trip there and the file's trip back take 500 ms, however "
      + "fast the links are. A nearer server would help."

  tab.click("Tiny packets")
  expect total(tab) == "1.723361 s" and culprit(tab) == "headers"
  expect reason(tab)
    == "At 40 B a message, the headers come to 33.4 KB for a file of 20 KB. Most "
      + "of what Radio sends isn't the file at all."

  tab.click("Blackboard exercise")
  expect total(tab) == "0.569280 s" and culprit(tab) == "the window"
  expect reason(tab)
    == "The server sits idle for 340 ms, waiting for replies. It may send only "
      + "4 KB ahead of them, and it would take 14 KB to keep the route full."
}

test "a window that's a little too small is blamed, though most of the time is sending" {
  tab = open_example("Slides from Singapore")
  tab.type("Window", "128")
  expect total(tab) == "1.450082 s" and culprit(tab) == "the window"
}

test "the handshake is blamed while sending is under half of the time" {
  tab = open_example("Photo from California")
  tab.type("File size", "10")
  tab.type("Window", "3.9")
  tab.click("Slow start")
  expect total(tab) == "0.890983 s" and culprit(tab) == "the handshake"
}

test "a large file with the advised window is held back by the slowest link" {
  tab = open_example("Photo from California")
  tab.type("File size", "300")
  tab.type("Window", "1")
  expect tab.has_text(css(".verdict"), "it would take 3.9 MB to keep the route full.")

  tab.type("Window", "3.9")
  expect total(tab) == "13.942867 s" and culprit(tab) == "the slowest link"
  expect reason(tab) == "At 200 Mbps, Home fiber needs 12 s just to send the file. {saves_little}"
  tab.click("Slow start")
  expect total(tab) == "12.808791 s" and culprit(tab) == "the slowest link"
  expect reason(tab) == "At 200 Mbps, Home fiber needs 12 s just to send the file. {saves_little}"
}

test "slides with the advised window, or more, are held back by the slowest link" {
  tab = open_example("Slides from Singapore")
  tab.type("Window", "155")
  expect total(tab) == "1.266408 s" and culprit(tab) == "the slowest link"
  tab.type("Window", "192")
  expect total(tab) == "1.266408 s" and culprit(tab) == "the slowest link"
}

test "more speed is advised only if the window leaves room to use it" {
  tab = open_example("Slides from Singapore")
  tab.type("Window", "192")
  expect tab.texts(css("#twice-as-fast b")) == ["save 15%"]
  expect reason(tab)
    == "At 25 Mbps, Home broadband needs 960 ms just to send the file. More speed would help."

  tab.type("Window", "155")
  expect reason(tab)
    == "At 25 Mbps, Home broadband needs 960 ms just to send the file. {saves_little}"

  tab.type("File size", "30")
  expect total(tab) == "10.143119 s" and culprit(tab) == "the slowest link"
  expect tab.texts(css("#twice-as-fast b")) == ["save 1%"]
  expect reason(tab)
    == "At 25 Mbps, Home broadband needs 9.6 s just to send the file. {saves_little}"
}

test "tiny packets that fill the route are held back by their headers" {
  tab = open_example("Blackboard exercise")
  tab.click("Remove Second link")
  tab.type("File size", "50")
  tab.type("Speed of First link", "1")
  tab.type("Delay of First link", "50")
  tab.type("Packet size", "64")
  tab.type("Window", "4.8")
  tab.click("Slow start")
  tab.type("Handshake", "TCP and TLS 1.3")
  expect total(tab) == "1.368480 s" and culprit(tab) == "headers"
}

test "the window is blamed, and not slow start, when only a wider window saves a round" {
  tab = open_example("Blackboard exercise")
  tab.click("Remove Second link")
  tab.type("File size", "50")
  tab.type("Speed of First link", "25")
  tab.type("Delay of First link", "25")
  tab.type("Packet size", "1500")
  tab.type("Window", "16")
  tab.type("Starting window", "10")
  tab.type("Handshake", "None (already open)")

  // The 35 packets go in rounds of 10, 10, 10 and 5, with slow start or without.
  expect total(tab) == "0.203539 s" and culprit(tab) == "the window"
  expect reason(tab).ends_with(
    "route full. Widening it would leave most of the waiting, unless slow start were off too."
  )
  tab.click("Slow start")
  expect total(tab) == "0.203539 s" and culprit(tab) == "the window"
  expect reason(tab).ends_with("route full.")
  tab.click("Slow start")

  // With room for 11 packets, slow start costs only one packet's time.
  tab.type("Window", "16.1")
  expect total(tab) == "0.202579 s" and culprit(tab) == "the window"

  // Now the rounds are 10, 20 and 5.
  tab.type("Window", "155")
  expect total(tab) == "0.153046 s" and culprit(tab) == "slow start"
}

test "slow start's reason says so when the window would have to be wider too" {
  // The 35 packets take four rounds, unless slow start is off and the window is wider as well.
  tab = open_example("Satellite to Batanes")
  tab.type("File size", "50")
  tab.type("Window", "17")
  tab.type("Starting window", "4")
  expect text_of(tab, "#total") == "2.09 s" and culprit(tab) == "slow start"
  expect reason(tab)
    == "The server sits idle for 1.38 s, waiting for replies. Its window starts at 4 packets, and "
      + "can only double once in each round trip of 507 ms. Turning it off would leave most of the "
      + "waiting, unless the window were wider too."

  tab.click("Slow start")
  expect text_of(tab, "#total") == "2.03 s" and culprit(tab) == "the window"
  tab.type("Window", "64")
  expect text_of(tab, "#total") == "706 ms" and culprit(tab) == "distance"
  tab.click("Slow start")
  expect text_of(tab, "#total") == "2.06 s" and culprit(tab) == "slow start"
  expect reason(tab).ends_with("in each round trip of 507 ms.")
}

// 60 KB in one packet, which takes 480.32 ms on each link. The request takes 0.32 ms on each.
fn store_and_forward(link_count: Int) -> Setup {
  Setup {
    ..simple(),
    file_bytes: 60_000,
    links: List.filled(link_count, link(1, 0)),
    packet_bytes: 65_535,
    window_bytes: 64_000,
    handshake: :open,
  }
}

test "relaying is blamed when it takes longer than the file and its headers" {
  tab = open_download(store_and_forward(8))
  expect total(tab) == "3.845120 s" and culprit(tab) == "relaying"
  expect reason(tab)
    == "Relaying takes 3.36 s, since each router must receive a whole packet before passing it on."

  tab.type("Packet size", "1500")
  expect total(tab) == "0.580000 s" and culprit(tab) == "the slowest link"

  three = open_download(store_and_forward(3))
  expect total(three) == "1.441920 s" and culprit(three) == "relaying"
  expect reason(three).starts_with("Relaying takes 961 ms,")
}

test "the slowest link is blamed when relaying only ties with it" {
  tab = open_download(store_and_forward(2))
  expect total(tab) == "0.961280 s" and culprit(tab) == "the slowest link"
}

test "a loss that costs exactly as much as all of the sending leaves relaying blamed" {
  loss = Loss { chosen: :only(1), timeout_microseconds: 0 }
  tab = open_download(Setup { ..store_and_forward(8), loss })
  expect total(tab) == "7.690240 s" and culprit(tab) == "relaying"
  expect text_of(tab, ".legend .share-lost b") == "3.85 s"
}

test "the reason gives how many packets were lost, and what they cost" {
  tab = open_download(losing(:one_in(3)))
  expect culprit(tab) == "lost packets"
  expect reason(tab)
    == "Losing 3 packets costs 566 ms. The server notices a loss only after a timeout of 200 ms, "
      + "and then sends everything from that packet on again."

  tab.type("Timeout", "0")
  tab.type("File size", "96")
  expect culprit(tab) == "lost packets"
  expect reason(tab)
    == "Losing 33 packets costs 285 ms. The server notices a loss only after a timeout of 21 ms, "
      + "and then sends everything from that packet on again. Waiting for replies takes at least "
      + "as long, but a wider window would save nothing."
}

test "a small loss leaves the bottleneck as it was" {
  tab = open_download(losing(:only(3), timeout_microseconds: 0))
  expect culprit(tab) == "the window"
  tab.type("Timeout", "30.5")
  tab.type("File size", "96")
  tab.type("Window", "1000")
  expect total(tab) == "0.151040 s" and culprit(tab) == "the slowest link"
  expect tab.texts(css(".legend .share-lost b")) == ["31 ms"]
  expect tab.texts(css("#losses dd")) == ["1 packet", "31 extra copies sent"]
}

test "crowded Wi-Fi is held back by lost packets" {
  tab = open_example("Crowded Wi-Fi")
  expect tab.texts(css(".verdict h2")) == ["The bottleneck is lost packets"]
  expect reason(tab).starts_with("Losing 41 packets costs 17.7 s.")
  expect reason(tab).ends_with("on again. Slow start begins again too, from one packet.")
  expect tab.attribute("Crowded Wi-Fi", "aria-pressed") == "true"
  expect tab.value("One in every") == "50" and tab.texts(css("#losses b")) == ["41 packets"]
}
