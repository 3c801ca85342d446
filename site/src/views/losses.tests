// Enters losses as a student would, and reads back what they do.
import test_tabs { BrowserTab, css, open_tab, role }
import ../samples { link, losing }
import ../setup { Setup }
import ./helpers { culprit, open_download, open_example, reason, total }

with test_tabs

// Ten packets that take 1 ms each, with a window of four and a round trip of 21.04 ms.
fn lossless() -> BrowserTab { open_download(losing(:only(3)).without_loss()) }

test "loss is off at first, and its fields, share and counts come with it" {
  tab = lossless()
  expect total(tab) == "0.064120 s" and not tab.is_visible("Timeout")
  expect not tab.is_visible("Lost packets") and tab.count(css("#losses")) == 0

  tab.type("Loss", "One packet")
  tab.type("Packet to lose", "3")
  expect tab.value("Timeout") == "200" and total(tab) == "0.247080 s"
  expect tab.texts(css(".legend dt"))[5..] == ["Waiting for replies", "Lost packets"]
  expect tab.texts(css(".legend .amount"))[5..] == ["34.1 ms 14%", "183 ms 74%"]
  expect tab.texts(css("#losses dd")) == ["1 packet", "4 extra copies sent"]
  expect tab.texts(css("#throughput b")) == ["310 kbps"]

  tab.type("Loss", "One in every N")
  tab.type("One in every", "3")
  expect total(tab) == "0.630040 s"
  expect tab.texts(css("#losses dd")) == ["3 packets", "10 extra copies sent"]

  tab.type("Loss", "None")
  expect total(tab) == "0.064120 s" and not tab.is_visible("Lost packets")
}

test "a timeout that's shorter than the round trip is said to count as it" {
  note = "Shorter than the round trip, so it counts as 21 ms."
  tab = open_download(losing(:only(3)))
  tab.type("Timeout", each("0", "21.039"))
  expect total(tab) == "0.068120 s" and tab.is_visible(note)
  tab.type("Timeout", "21.04")
  expect total(tab) == "0.068120 s" and not tab.is_visible(note)
}

test "a lost last packet is counted once, and a number past it loses nothing" {
  tab = open_download(Setup { ..losing(:only(10)), file_bytes: 9000 })
  expect total(tab) == "0.263520 s"
  expect tab.texts(css("#packets dd")) == ["10 packets", "9 × 960 B + 360 B = 9,000 B"]
  expect tab.texts(css("#losses dd")) == ["1 packet", "1 extra copy sent"]

  tab.type("Packet to lose", each("11", "99,999,999,999,999,999"))
  expect total(tab) == "0.063520 s"
  expect tab.is_visible("That's past the last packet, so nothing is lost.")
  expect tab.texts(css(".legend .share-lost .amount")) == ["0 ms 0%"]
  expect tab.texts(css("#losses dd")) == ["0 packets", "0 extra copies sent"]
}

test "a loss's mistakes are pointed out" {
  tab = open_download(losing(:only(3)))
  tab.type("Packet to lose", "0")
  tab.type("Timeout", "60000.001")
  expect tab.texts(css(".problem")) == ["Packets are numbered from 1.", "Enter at most 60,000 ms."]
  tab.type("Timeout", "60000")
  tab.type("Loss", "One in every N")
  expect not tab.is_visible(role(:alert))
  tab.type("One in every", "1")
  expect tab.texts(css(".problem")) == ["Enter at least 2 packets."]
}

test "losing more than 100,000 packets is a mistake in the loss's field" {
  tab = open_example("Video on mobile data")
  tab.type("Loss", "One in every N")
  tab.type("One in every", "100")
  expect total(tab) == "271.601091 s"
  expect tab.texts(css("#losses dd")) == ["342 packets", "34,497 extra copies sent"]

  tab.type("File size", "14.6")
  tab.type("File size, unit", "GB")
  expect tab.texts(css("#losses b")) == ["100,000 packets"] and not tab.is_visible(role(:alert))
  tab.type("File size", "14.7")
  expect tab.texts(css(".problem")) == ["That loses 100,684 packets. Lose at most 100,000."]
  expect tab.attribute("One in every", "aria-invalid") == "true" and tab.is_visible(role(:alert))
}

test "the window's slider can take back a window that loses too many packets" {
  tab = open_download(Setup { ..losing(:one_in(2)), file_bytes: 250_000_000, packet_bytes: 1500 })
  tab.type("Resize the window", "0")
  expect tab.texts(css(".problem")) == ["That loses 125,000 packets. Lose at most 100,000."]
  tab.type("Resize the window", "1")
  expect tab.value("Window") == "2" and not tab.is_visible(role(:alert))
  tab.type("Timeout", "")
  expect tab.is_disabled("Resize the window")
}

test "undo keeps the loss and the timeout" {
  undo = css(".inputs button", text: "Undo")
  tab = open_download(losing(:one_in(3)))
  tab.type("One in every", "6")
  tab.type("Timeout", "400")
  tab.click("Blackboard exercise")
  expect not tab.is_visible("Timeout")
  tab.click(undo)
  expect tab.value("One in every") == "6" and tab.value("Timeout") == "400"
  tab.click(undo)
  expect total(tab) == "0.264120 s"
  tab.click(undo)
  expect total(tab) == "0.630040 s"
}

test "a copied link keeps the loss, and the timeout as it was entered" {
  number = each("3", "99999999999999999")
  tab = lossless()
  tab.type("Loss", "One packet")
  tab.type("Packet to lose", number)
  tab.type("Timeout", "0.5")
  tab.click("Copy link")
  friend = open_tab(tab.address(), browser: "phone")
  expect friend.value("Packet to lose") == number and friend.value("Timeout") == "0.5"
  expect total(friend) == total(tab)
}

test "the reason gives how many packets were lost, and what they cost" {
  tab = open_download(losing(:one_in(3)))
  expect culprit(tab) == "lost packets"
  expect reason(tab)
    == "Losing 3 packets costs 566 ms. The server notices a loss only after a timeout of 200 ms, and "
      + "then sends everything from that packet on again."

  tab.type("Timeout", "0")
  tab.type("File size", "96")
  expect culprit(tab) == "lost packets"
  expect reason(tab)
    == "Losing 33 packets costs 285 ms. The server notices a loss only after a timeout of 21 ms, and "
      + "then sends everything from that packet on again. Waiting for replies takes at least as "
      + "long, but a wider window would save nothing."
}

test "a small loss leaves the bottleneck as it was" {
  tab = open_download(losing(:only(3), timeout_microseconds: 0))
  expect culprit(tab) == "the window"
  tab.type("Timeout", "30.5")
  tab.type("File size", "96")
  tab.type("Window", "1000")
  expect total(tab) == "0.151040 s" and culprit(tab) == "the slowest link"
  expect tab.texts(css(".legend .share-lost b")) == ["31 ms"]
  expect tab.texts(css("#losses dd")) == ["1 packet", "31 extra copies sent"]
}

test "faster links hardly help a video that loses one packet in every hundred" {
  tab = open_example("Video on mobile data")
  tab.type("Loss", "One in every N")
  expect culprit(tab) == "lost packets" and tab.texts(css("#twice-as-fast b")) == ["save 4%"]
  expect tab.texts(css(".faster .lead b")) == ["4% less"]
  tab.type("One in every", "1000")
  expect total(tab) == "73.687680 s" and culprit(tab) == "the slowest link"
}

test "crowded Wi-Fi is held back by lost packets" {
  tab = open_example("Crowded Wi-Fi")
  expect tab.texts(css(".verdict h2")) == ["The bottleneck is lost packets"]
  expect reason(tab).starts_with("Losing 41 packets costs 17.7 s.")
  expect reason(tab).ends_with("on again. Slow start begins again too, from one packet.")
  expect tab.attribute("Crowded Wi-Fi", "aria-pressed") == "true"
  expect tab.value("One in every") == "50" and tab.texts(css("#losses b")) == ["41 packets"]
}

test "the page explains losses, and no longer says that there are none" {
  notes = open_tab("/").texts(css(".assumptions li"))
  expect notes.any(note => note.starts_with("A lost packet") and note.contains("Go-Back-N"))
  expect notes.any(note => note.starts_with("If an unlimited window would save nothing"))
  expect not notes.any(note => note.contains("No packet is lost"))
}

test "a round trip of exactly three turns sends three, so faster links just halve it" {
  tab = open_download(Setup {
    ..losing(:only(2), timeout_microseconds: 0),
    file_bytes: 240,
    links: [link(11, 0), link(11, 0)],
    packet_bytes: 80,
    window_bytes: 64_000,
  })

  expect tab.texts(css("#total, #twice-as-fast b")) == ["640 µs", "save 50%"]
  expect tab.texts(css("#losses dd")) == ["1 packet", "3 extra copies sent"]
}
