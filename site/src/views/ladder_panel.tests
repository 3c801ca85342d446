import test_tabs { BrowserTab, css, open_tab, role }
import ../samples { link, losing, simple }
import ../setup { Setup }
import ./helpers { open_download, open_example, percent, text_of, total }

with test_tabs

test "the ladder shows each message, round and pause of the blackboard exercise" {
  tab = open_example("Blackboard exercise")
  expect tab.texts(css(".greeting")) == ["← SYN", "SYN-ACK →", "← Request"]
  expect tab.texts(css(".round b")) == ["1 packet", "2 packets"] + List.filled(7, Text("4 packets"))
  expect tab.texts(css(".pause"))
    == ["idle 52.3 ms", "idle 48.2 ms"] + List.filled(6, Text("idle 39.8 ms"))
  expect tab.count(css(".packets polyline")) == 31
  expect tab.texts(css(".spans span")) == ["First link", "4 Mbps", "Second link", "2 Mbps"]
  expect tab.is_disabled("Earlier") and tab.is_disabled("Later")
}

test "the longest handshake names each of its messages" {
  expect open_example("A login page").texts(css(".greeting")) == [
    "← SYN", "SYN-ACK →", "← ClientHello", "ServerHello →", "← Key exchange", "Finished →",
    "← Request",
  ]
}

test "lines pass each stop at the right height" {
  tab = open_example("Blackboard exercise")

  // The ladder is 569.28 ms tall. The first packet is at 75.72, 87.8 and 106.96 ms, and its reply
  // is at the router at 122.12 ms and the server at 132.2.
  expect tab.attribute(css(".packets > polyline:only-child"), "points")
    == "0.00,13.30 50.00,15.42 100.00,18.79"
  expect tab.attribute(css(".replies > polyline:only-child"), "points")
    == "0.00,23.22 50.00,21.45 100.00,18.79"
  expect tab.attribute(css("polyline.request"), "points") == "0.00,13.30 50.00,11.53 100.00,8.87"
}

test "widening the window closes the gaps, and fills in the form" {
  tab = open_example("Blackboard exercise")
  tab.click("Slow start")
  expect tab.count(css(".pause")) == 7
  tab.type("Resize the window", "7")
  expect tab.value("Window") == "16" and tab.count(css(".pause")) == 0
  expect tab.texts(css(".window-slider b")) == ["16 KB → 230 ms"]
  expect tab.texts(css(".verdict h2")) == ["The bottleneck is the slowest link"]
}

test "a long download is shown a stretch at a time, and starts over when it's changed" {
  tab = open_tab("/")
  expect tab.texts(css("#stretch")) == ["0 ms to 529 ms"]
  expect tab.is_visible("Packets, not all drawn")
  tab.click("Later")
  expect tab.texts(css("#stretch")) == ["0.529 s to 1.058 s"] and tab.count(css(".greeting")) == 0

  // After rounds of 10, 20 and 40, there are 46 rounds of 43 packets, and 7 are left over.
  tab.click("To the end")
  expect tab.texts(css(".round")).last() == "Round 50 7 packets" and tab.is_disabled("Later")
  tab.click("Earlier")
  expect tab.texts(css("#stretch")) == ["1.587 s to 2.116 s"]

  tab.type("File size", "4")
  expect tab.texts(css("#stretch")) == ["0 ms to 529 ms"]
}

test "a wider window is suggested only where it would close a gap" {
  tab = open_tab("/")
  expect tab.is_visible("Time runs down. Widen the window, and watch the orange gaps close.")
  tab.click("Photo from California")
  expect tab.has_text(css("main"), "a wider window won't close them.")
  tab.click("Satellite to Batanes")
  expect tab.is_visible("Time runs down. The server never has to wait for a reply.")
}

test "a wider window isn't said to close gaps that it would barely narrow" {
  tab = open_example("Satellite to Batanes")
  tab.type("File size", "50")
  tab.type("Window", "17")
  tab.type("Starting window", "4")
  expect tab.texts(css(".pause")) == ["idle 483 ms", "idle 459 ms", "idle 441 ms"]
  expect advice(tab)
    == "The orange gaps come from slow start and the window, so both have to change."

  tab.type("Window", "1000")
  expect tab.texts(css(".pause")) == ["idle 483 ms", "idle 459 ms", "idle 411 ms"]

  // There are five gaps now. A wider window leaves all five, and turning slow start off leaves two.
  tab.type("Window", "22")
  tab.type("Starting window", "1")
  expect advice(tab) == "A wider window would leave most of the orange, because of slow start."
}

fn advice(tab: BrowserTab) -> Text {
  text_of(tab, "#ladder-title + .lead").replace("Time runs down. ", "")
}

test "gaps aren't put down to slow start alone when turning it off would leave them" {
  tab = open_tab("/")
  tab.type("File size", "0.02")
  tab.type("Window", "15")
  expect tab.texts(css("#exact-total, .pause")) == ["0.202365 s", "idle 45.7 ms"]
  expect advice(tab)
    == "The orange gaps come from slow start and the window, so both have to change."

  tab.click("Slow start")
  expect advice(tab) == "Widen the window, and watch the orange gaps close."
  tab.click("Slow start")
  tab.type("Window", "64")
  expect advice(tab) == "The orange gaps come from slow start, so a wider window won't close them."
  tab.click("Crowded Wi-Fi")
  expect advice(tab) == "The orange gaps come from slow start, so a wider window won't close them."
}

test "a wider window isn't advised when it would save no time" {
  tab = open_download(losing(:one_in(3)))
  expect total(tab) == "0.630040 s"
  expect advice(tab) == "A wider window would shrink the orange gaps, but save no time."
  tab.type("Window", "1000")
  expect total(tab) == "0.630040 s"

  tab.type("Window", "3.84")
  tab.type("Loss", "None")
  expect advice(tab) == "Widen the window, and watch the orange gaps close."
}

test "labels, pauses and ticks are beside the times that they name" {
  tab = open_example("Blackboard exercise")

  // The first pause runs from 79.88 ms until the second round starts, at 132.2.
  expect percent(tab, ".greeting + .pause", "top") == "14.0"
  expect percent(tab, ".greeting + .pause", "height") == "9.2"
  expect percent(tab, ".round:nth-child(2)", "top") == "23.2"
  expect percent(tab, ".round:nth-child(2) i", "width") == "50.0"
  expect tab.texts(css(".clock span")) == ["0 ms", "100 ms", "200 ms", "300 ms", "400 ms", "500 ms"]
  expect percent(tab, ".clock span:last-child", "top") == "87.8"
}

test "a download that takes under a millisecond is marked in microseconds" {
  tab = open_download(Setup {
    ..simple(),
    file_bytes: 2920,
    links: [link(1000, 0)],
    packet_bytes: 1500,
    window_bytes: 64_000,
    handshake: :open,
  })

  expect text_of(tab, "#total") == "24.3 µs" and text_of(tab, "#stretch") == "0 µs to 24.3 µs"
  expect tab.texts(css(".clock span")) == ["0 µs", "5 µs", "10 µs", "15 µs", "20 µs"]
}

test "the key doesn't say that packets are missing when each has a line" {
  tab = open_tab("/")
  tab.type("File size", "0.005")
  tab.type("Window", "1.46")
  expect tab.texts(css("#packets b")) == ["4 packets"] and tab.count(css(".packets polyline")) == 4
  expect tab.texts(css(".key .share-file")) == ["Packet"]
}

test "the ladder shows a lost copy, those thrown away, the timeout and those sent again" {
  tab = open_download(losing(:only(3), timeout_microseconds: 50_000))

  // It's 97.08 ms tall. Packet 3 leaves at 12.04 ms and is lost at 23.04. Packet 6 has left by
  // 33.08, and the server goes back at 62.04.
  expect tab.attribute(css(".lost polyline"), "points") == "0.00,12.40 100.00,23.73"
  expect percent(tab, ".cross", "top") == "23.7"
  expect percent(tab, ".timeout", "top") == "34.1" and percent(tab, ".timeout", "height") == "29.8"
  expect tab.texts(css(".timeout")) == ["waits 29 ms for the timeout"]
  expect tab.texts(css(".pause")) == ["idle 17 ms", "idle 17 ms"]
  expect tab.count(css(".thrown_away polyline")) == 3 and tab.count(css(".resent polyline")) == 4
  expect tab.count(css(".packets polyline")) == 14 and tab.count(css(".replies polyline")) == 10
  expect tab.texts(css(".round"))
    == ["Round 1 4 packets", "Round 2 2 packets", "Round 1 4 packets", "Round 2 4 packets"]
  expect tab.texts(css(".key li"))[4..]
    == ["Server idle", "Lost", "Thrown away", "Sent again", "Waiting for a timeout"]

  tab.type("Loss", "None")
  expect tab.texts(css(".key li")).last() == "Server idle"
  expect tab.count(css(".cross, .timeout, .thrown_away, .resent")) == 0
}

test "a round that a timeout cuts short gives up its label to the next" {
  tab = open_download(losing(:only(3), timeout_microseconds: 0))
  expect tab.texts(css(".round")) == ["Round 1 4 packets", "Round 1 4 packets", "Round 2 4 packets"]
  expect tab.count(css(".timeout")) == 0
}

test "the window's slider can take back a window that loses too many packets" {
  tab = open_download(Setup { ..losing(:one_in(2)), file_bytes: 250_000_000, packet_bytes: 1500 })
  tab.type("Resize the window", "0")
  expect tab.texts(css(".problem")) == ["That loses 125,000 packets. Lose at most 100,000."]
  tab.type("Resize the window", "1")
  expect tab.value("Window") == "2" and not tab.is_visible(role(:alert))
  tab.type("Timeout", "")
  expect tab.is_disabled("Resize the window")
}
