import test_tabs { css, open_tab }
import ./views/helpers { culprit, doubling_of, open_example, reason, text_of, total }

with test_tabs

test "the page opens on an example that the window holds back" {
  tab = open_tab("/")
  expect tab.attribute("Slides from Singapore", "aria-pressed") == "true"
  expect tab.texts(css(".verdict h2")) == ["The bottleneck is the window"]
}

test "the README's example runs as it's shown" {
  tab = open_example("Blackboard exercise")
  tab.click("Remove Second link")
  tab.type("File size", "9.6")
  tab.type("Speed of First link", "8")
  tab.type("Packet size", "1000")
  tab.type("Window", "3.84")
  tab.click("Slow start")
  expect tab.value("Delay of First link") == "10" and tab.value("Handshake") == "tcp"
  expect text_of(tab, "#total") == "84.2 ms" and total(tab) == "0.084200 s"
  expect culprit(tab) == "the window"
  expect reason(tab)
    == "The server sits idle for 34.1 ms, waiting for replies. It may send only 3.84 KB ahead of "
      + "them, and it would take 21.2 KB to keep the route full."
  expect tab.texts(css(".round b")) == ["4 packets", "4 packets", "2 packets"]
  expect doubling_of(tab, "Speed of First link")?.effect == "saves 2.1 ms (2%)"
  expect doubling_of(tab, "Window")?.effect == "saves 21 ms (25%)"

  tab.click("Try doubling: Window")
  expect total(tab) == "0.063160 s"
  tab.click(css(".savings button", text: "Undo"))
  expect total(tab) == "0.084200 s"
}

test "random clicks and typing never break the page" {
  set_time_limit(120s)
  open_tab("/").run_random_steps(120)
}
