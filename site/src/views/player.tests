import test_tabs { BrowserTab, css, wait }
import ../samples { losing }
import ../setup { Setup }
import ./helpers { open_download, open_example, percent }

with test_tabs

fn clock(tab: BrowserTab) -> List<Text> { tab.texts(css(".playhead")) }

test "dragging through time shows the window at that instant" {
  tab = open_example("Blackboard exercise")
  tab.type("Time", "290")
  expect clock(tab) == ["165 ms"]
  expect tab.texts(css("#activity")) == ["The window is full. The server is waiting for a reply."]
  expect tab.texts(css(".gauge")) == ["In flight: 2 KB of 2 KB", "Arrived: 2 KB of 30.5 KB"]

  tab.type("Time", "235")
  expect tab.texts(css(".gauge")) == ["In flight: 1 KB of 2 KB", "Arrived: 1 KB of 30.5 KB"]
  expect percent(tab, ".playhead", "top") == "23.5"
  expect percent(tab, "#activity + .gauge i", "width") == "50.0"
  tab.click("Show all")
  expect clock(tab).is_empty()
}

test "playing can be paused, stops at the end, and starts again from the top" {
  tab = open_example("Blackboard exercise")
  tab.set_frame_rate(5)
  tab.click("Play")
  wait(3s)
  tab.click("Pause")
  paused_at = clock(tab)
  wait(3s)
  expect clock(tab) == paused_at and paused_at != ["0 ms"]

  tab.click("Play")
  wait(12s)
  expect clock(tab) == ["569 ms"] and tab.is_visible("The whole file has arrived.")
  tab.click("Play")
  expect tab.is_visible("Shaking hands. None of the file can move yet.")
}

test "playing goes on into the next stretch, and a change to the download stops it" {
  tab = open_example("Slides from Singapore")
  tab.set_frame_rate(5)
  tab.click("Play")
  wait(15s)
  expect tab.texts(css("#stretch")) == ["0.529 s to 1.058 s"] and tab.is_visible("Pause")
  tab.type("File size", "0.001")
  wait(1s)
  expect clock(tab).is_empty() and tab.is_visible("Play")
}

test "dragging through time while it plays takes over" {
  tab = open_example("Blackboard exercise")
  tab.set_frame_rate(5)
  tab.click("Play")
  wait(1s)
  tab.type("Time", "500")
  wait(1s)
  expect clock(tab) == ["285 ms"] and tab.is_visible("Play")
}

test "the server has finished as soon as a short last packet is sent" {
  // The last packet starts to leave at 540.04 ms, and its 540 bytes take 2.16 ms.
  tab = open_example("Blackboard exercise")
  tab.type("Time", "950")
  expect tab.texts(css("#activity")) == ["The window has room, so the server is sending."]
  tab.type("Time", "954")
  expect tab.texts(css("#activity"))
    == ["Everything is sent, and the last packets are on their way."]
}

fn readout(tab: BrowserTab) -> List<Text> { tab.texts(css("#activity, .gauge")) }

// The server starts at 10.04 ms and goes back at 212.04. A stretch is 178.36 ms long.
test "playback follows a loss, its timeout and the packets that are sent again" {
  tab = open_download(Setup { ..losing(:only(3)), starting_packets: 4 })
  tab.type("Time", "76")
  expect readout(tab) == [
    "The server is sending, but whatever follows a lost packet is thrown away.",
    "In flight: 3.84 KB of 3.84 KB",
    "Arrived: 0 B of 9.6 KB",
  ]

  tab.type("Time", "500")
  expect readout(tab) == [
    "A lost packet gets no reply. The server is waiting for its timeout.",
    "In flight: 3.84 KB of 3.84 KB",
    "Arrived: 1.92 KB of 9.6 KB",
  ]

  // The last stretch begins at 107.8 ms.
  tab.click("Later")
  tab.type("Time", "587")
  expect readout(tab) == [
    "The server has gone back, and is sending packets again.",
    "In flight: 960 B of 960 B",
    "Arrived: 1.92 KB of 9.6 KB",
  ]

  tab.type("Time", "1000")
  expect readout(tab)[0] == "The whole file has arrived."
  expect readout(tab)[2] == "Arrived: 9.6 KB of 9.6 KB"
}

test "a button steps through the losses, from wherever the ladder is" {
  // Each attempt after the first lasts 203 ms, and loses its fourth packet after 14 ms.
  tab = open_download(losing(:one_in(3)))
  for time in ["23 ms", "226 ms", "429 ms"] {
    tab.click("Next loss")
    expect clock(tab) == [time] and tab.count(css(".cross.reached")) == 1
  }

  expect tab.texts(css("#stretch")) == ["357 ms to 535 ms"] and tab.is_disabled("Next loss")
  tab.click("Earlier")
  tab.click("Next loss")
  expect clock(tab) == ["226 ms"]
}

test "there's no next loss if none is lost, and no button with loss off" {
  tab = open_download(losing(:only(11)))
  expect tab.is_disabled("Next loss")
  tab.type("Loss", "None")
  expect not tab.is_visible("Next loss")
}

// The server goes back at 3,012.04 ms, in the 17th stretch of 18.
fn long_timeout() -> BrowserTab {
  open_download(losing(:only(3), timeout_microseconds: 3_000_000))
}

test "Later and Earlier pass over the stretches that hold only the wait for a timeout" {
  tab = long_timeout()
  expect tab.texts(css("#stretch")) == ["0 ms to 178 ms"]
  tab.click("Later")
  expect tab.texts(css("#stretch")) == ["2.854 s to 3.032 s"]
  expect tab.texts(css(".round")) == ["Round 1 4 packets"]
  tab.click("Later")
  expect tab.texts(css("#stretch")) == ["2.869 s to 3.047 s"] and tab.is_disabled("Later")
  tab.click("Earlier")
  tab.click("Earlier")
  expect tab.texts(css("#stretch")) == ["0 ms to 178 ms"] and tab.is_disabled("Earlier")
}

test "playback passes over them too" {
  tab = long_timeout()
  tab.set_frame_rate(5)
  tab.click("Play")
  wait(13s)
  expect tab.texts(css("#stretch")) == ["0 ms to 178 ms"]
  wait(2s)
  expect tab.texts(css("#stretch")) == ["2.854 s to 3.032 s"] and tab.is_visible("Pause")
  expect clock(tab)[0].starts_with("2.86")
  wait(16s)
  expect clock(tab) == ["3.047 s"] and tab.is_visible("The whole file has arrived.")
}
