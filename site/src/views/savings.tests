import test_tabs { css, open_tab }
import ../samples { losing }
import ../setup { Setup }
import ./helpers { doubling_of, doubling_rows, open_download, open_example, percent, total }

with test_tabs

// Each total is the opening, the rounds that end in a pause, and the last round. With the window
// doubled, for one, that's 75.72 + 5 × 56.48 + (6 × 4.16 + 33.4) = 416.48 ms.
test "each input's doubling is listed, with the best first" {
  tab = open_example("Blackboard exercise")
  expect doubling_rows(tab).map(row => row.line()) == [
    "Window | 8 KB | 416 ms | saves 153 ms (27%)",
    "Every link's speed | 4 Mbps and up | 535 ms | saves 34.6 ms (6%)",
    "Speed of Second link | 4 Mbps | 544 ms | saves 24.8 ms (4%)",
    "Starting window | 2 packets | 556 ms | saves 13.5 ms (2%)",
    "Speed of First link | 8 Mbps | 559 ms | saves 9.8 ms (2%)",
    "Delay of First link | 20 ms | 769 ms | adds 200 ms (35%)",
    "Delay of Second link | 30 ms | 869 ms | adds 300 ms (53%)",
    "Packet size | 2,080 B | 936 ms | adds 367 ms (65%)",
    "File size | 61 KB | 1.01 s | adds 446 ms (78%)",
  ]
}

test "trying a doubling gives the total that its row promised" {
  tab = open_example("Blackboard exercise")
  tab.click("Try doubling: Window")
  expect tab.value("Window") == "8" and total(tab) == "0.416480 s"
  tab.click("Try doubling: Window")
  tab.click("Try doubling: Window")
  expect tab.value("Window") == "32"
  expect doubling_of(tab, "Window")?.effect == "no change"
}

test "a table that's sorted by its inputs keeps its order when a row is tried" {
  tab = open_example("Blackboard exercise")
  tab.click("Double this")
  order = doubling_rows(tab).map(row => row.input)
  expect order[0] == "Delay of First link"
  tab.click("Try doubling: Delay of First link")
  expect tab.value("Delay of First link") == "20" and total(tab) == "0.769280 s"
  expect doubling_rows(tab).map(row => row.input) == order
}

test "a doubling can't be tried past a limit, or over a mistake" {
  tab = open_example("Blackboard exercise")
  tab.type("Packet size", "40000")
  expect tab.is_disabled("Try doubling: Packet size")
    and not tab.is_disabled("Try doubling: Window")
  tab.type("File size", "x")
  expect tab.is_disabled("Try doubling: Window")
}

test "each bar is as long as its effect, and only a saving is marked as one" {
  tab = open_example("Blackboard exercise")
  expect percent(tab, ".savings tbody tr:first-child .track i", "width") == "26.8"
  expect percent(tab, ".savings tbody tr:last-child .track i", "width") == "78.3"
  expect tab.count(css(".effect.saves")) == 5
}

test "trying a doubling keeps a starting window that's switched off, and a link without a name" {
  tab = open_tab("/")
  tab.type("Starting window", "46")
  tab.click("Slow start")
  tab.click("Add a link")
  tab.click("Try doubling: Window")
  tab.click("Slow start")
  expect tab.value("Starting window") == "46"

  tab.click("Remove Data center")
  tab.click("Add a link")
  expect tab.texts(css(".spans span:first-child"))
    == ["Undersea cable", "Home broadband", "Link 3", "Link 4"]
}

const period_label = "N, for one lost in every N"

test "with loss on, the timeout is doubled as it was entered" {
  tab = open_download(losing(:only(3)))
  expect doubling_of(tab, "Timeout")?.line() == "Timeout | 400 ms | 447 ms | adds 200 ms (81%)"
  expect doubling_of(tab, period_label) is none
  tab.click("Try doubling: Timeout")
  expect tab.value("Timeout") == "400" and total(tab) == "0.447080 s"

  // Both of these count as the round trip of 21.04 ms.
  tab.type("Timeout", "10")
  expect doubling_of(tab, "Timeout")?.line() == "Timeout | 20 ms | 68.1 ms | no change"
}

test "N is doubled if there is one, and trying it leaves the timeout as it was typed" {
  tab = open_download(losing(:one_in(3)))
  tab.type("Timeout", "200.0")
  expect doubling_of(tab, period_label)?.line()
    == "{period_label} | 6 packets | 264 ms | saves 366 ms (58%)"
  tab.click("Try doubling: {period_label}")
  expect tab.value("One in every") == "6" and tab.value("Timeout") == "200.0"
  expect total(tab) == "0.264120 s"
}

test "a doubling that would lose too many packets, or time out too late, can't be tried" {
  setup = losing(:one_in(2), timeout_microseconds: 30_000_001)
  tab = open_download(Setup { ..setup, file_bytes: 100_002 * 960 })
  expect tab.is_disabled("Try doubling: File size") and tab.is_disabled("Try doubling: Timeout")
  expect not tab.is_disabled("Try doubling: {period_label}")
}

const form_fields: List<Text> = [
  "File size", "File size, unit", "Packet size", "Window", "Window, unit", "Starting window",
  "Handshake", "Name of link 1", "Speed of Link 1", "Speed of Link 1, unit", "Delay of Link 1",
  "Name of link 2", "Speed of Modem", "Speed of Modem, unit", "Delay of Modem",
]

// Each number is written in a way that the page wouldn't write it.
test "trying any doubling changes its own fields, and leaves the rest as they were typed" {
  set_time_limit(120s)
  tab = open_example("Blackboard exercise")
  typed = [
    "0.50", "MB", "1,040", "0.004", "MB", "03", "TCP", "", "4,000", "kbps", "10.0", " Modem",
    "0.002", "Gbps", "15.",
  ]
  for at, field in form_fields { tab.type(field, typed[at]) }
  before = form_fields.map(field => tab.value(field))

  row = each(doubling_rows(tab).map(shown => shown.input))
  is_switched_off = row != "Starting window" and each(false, true)
  if is_switched_off { tab.click("Slow start") }
  tab.click("Try doubling: {row}")
  if is_switched_off { tab.click("Slow start") }

  own = if row == "Every link's speed" { Text("Speed of") } else { row }
  for at, field in form_fields {
    is_kept = tab.value(field) == before[at]
    if not field.starts_with(own) { expect is_kept }
    if field.starts_with(own) and not field.ends_with(", unit") { expect not is_kept }
  }
}
