// Fills in the form's fields for loss, and reads back their mistakes, hints and counts.
import test_tabs { css, role }
import ../samples { losing }
import ../setup { Setup }
import ./helpers { open_download, open_example, total }

with test_tabs

test "loss is off at first, and its fields, share and counts come with it" {
  // Ten packets take 1 ms each, with a window of four and a round trip of 21.04 ms.
  tab = open_download(losing(:only(3)).without_loss())
  expect total(tab) == "0.064120 s" and not tab.is_visible("Timeout")
  expect not tab.is_visible("Lost packets") and tab.count(css("#losses")) == 0

  tab.type("Loss", "One packet")
  tab.type("Packet to lose", "3")
  expect tab.value("Timeout") == "200" and total(tab) == "0.247080 s"
  expect tab.texts(css(".legend dt"))[5..] == ["Waiting for replies", "Lost packets"]
  expect tab.texts(css(".legend .amount"))[5..] == ["34.1 ms 14%", "183 ms 74%"]
  expect tab.texts(css("#losses dd")) == ["1 packet", "4 extra copies sent"]
  expect tab.texts(css("#throughput b")) == ["310 kbps"]

  tab.type("Loss", "One in every N")
  tab.type("One in every", "3")
  expect total(tab) == "0.630040 s"
  expect tab.texts(css("#losses dd")) == ["3 packets", "10 extra copies sent"]

  tab.type("Loss", "None")
  expect total(tab) == "0.064120 s" and not tab.is_visible("Lost packets")
}

test "a timeout that's shorter than the round trip is said to count as it" {
  note = "Shorter than the round trip, so it counts as 21 ms."
  tab = open_download(losing(:only(3)))
  tab.type("Timeout", each("0", "21.039"))
  expect total(tab) == "0.068120 s" and tab.is_visible(note)
  tab.type("Timeout", "21.04")
  expect total(tab) == "0.068120 s" and not tab.is_visible(note)
}

test "a lost last packet is counted once, and a number past it loses nothing" {
  tab = open_download(Setup { ..losing(:only(10)), file_bytes: 9000 })
  expect total(tab) == "0.263520 s"
  expect tab.texts(css("#packets dd")) == ["10 packets", "9 × 960 B + 360 B = 9,000 B"]
  expect tab.texts(css("#losses dd")) == ["1 packet", "1 extra copy sent"]

  tab.type("Packet to lose", each("11", "99,999,999,999,999,999"))
  expect total(tab) == "0.063520 s"
  expect tab.is_visible("That's past the last packet, so nothing is lost.")
  expect tab.texts(css(".legend .share-lost .amount")) == ["0 ms 0%"]
  expect tab.texts(css("#losses dd")) == ["0 packets", "0 extra copies sent"]
}

test "a loss's mistakes are pointed out" {
  tab = open_download(losing(:only(3)))
  tab.type("Packet to lose", "0")
  tab.type("Timeout", "60000.001")
  expect tab.texts(css(".problem")) == ["Packets are numbered from 1.", "Enter at most 60,000 ms."]
  tab.type("Timeout", "60000")
  tab.type("Loss", "One in every N")
  expect not tab.is_visible(role(:alert))
  tab.type("One in every", "1")
  expect tab.texts(css(".problem")) == ["Enter at least 2 packets."]
}

test "losing more than 100,000 packets is a mistake in the loss's field" {
  tab = open_example("Video on mobile data")
  tab.type("Loss", "One in every N")
  tab.type("One in every", "100")
  expect total(tab) == "271.601091 s"
  expect tab.texts(css("#losses dd")) == ["342 packets", "34,497 extra copies sent"]

  tab.type("File size", "14.6")
  tab.type("File size, unit", "GB")
  expect tab.texts(css("#losses b")) == ["100,000 packets"] and not tab.is_visible(role(:alert))
  tab.type("File size", "14.7")
  expect tab.texts(css(".problem")) == ["That loses 100,684 packets. Lose at most 100,000."]
  expect tab.attribute("One in every", "aria-invalid") == "true" and tab.is_visible(role(:alert))
}
