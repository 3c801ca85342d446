// Reads back "How it's worked out".
import test_tabs { css, open_tab }

with test_tabs

fn notes() -> List<Text> { open_tab("/").texts(css(".assumptions li")) }

test "the page explains when sending or slow start is blamed, and when more speed is advised" {
  shown = notes()
  expect shown.has(
    "When sending is more than half of the total, the handshake, distance and slow start are "
      + "never named, though the window still may be. Sending is named in their place."
  )
  expect shown.has(
    "Sending is put down to relaying if that takes longer than the file and headers together. "
      + "Otherwise, it's headers if they outweigh the file, or else the slowest link."
  )
  expect shown.has(
    "Slow start is named for the waiting if an unlimited window would leave most of it, and would "
      + "save no more than turning slow start off. Otherwise, it's the window."
  )
  expect shown.has(
    "More speed is advised for the slowest link only if making every link twice as fast saves at "
      + "least a tenth of the total. Times are compared before they're rounded."
  )
}

test "the page says that spacing the packets changes no arrival only with nothing lost" {
  expect notes().has(
    "The server spaces its packets to suit the slowest link. With nothing lost, sending sooner "
      + "would only queue them at a router, and none would arrive earlier. With losses one could, "
      + "since the timeout would run out sooner too."
  )
}

test "the page explains lost packets, and when they're blamed in place of the window" {
  shown = notes()
  expect shown.any(note => note.starts_with("A lost packet") and note.contains("Go-Back-N"))
  expect shown.any(note => note.starts_with("If an unlimited window would save nothing"))
  expect not shown.any(note => note.contains("No packet is lost"))
}
