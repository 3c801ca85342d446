// Checks that figures are whole on narrow screens, with a mouse or with touch.
import test_tabs { BrowserTab, css, open_blank_tab }

with test_tabs

fn open_page(has_touch: Bool) -> BrowserTab {
  tab = open_blank_tab()
  if has_touch { tab.add_touch_screen() }
  tab.visit("/")
  tab
}

test "a projector shows all of the doublings, and of playback's readings" {
  set_time_limit(120s)
  tab = open_page(false)
  tab.type("Time", "900")
  for width in [650, 961, 1024, 1100] {
    tab.resize(width, 768)
    expect tab.texts(css(".effect"))[0] == "saves 1.18 s (45%)"
    button = tab.bounding_box("Try doubling: Window")
    expect button.x + button.width <= F64(width)
    expect not tab.overflows_horizontally(css("html, .data-table"))
    expect tab.texts(css(".gauge"))
      == ["In flight: 62.78 KB of 64 KB", "Arrived: 353.32 KB of 3 MB"]
    expect not tab.overflows_horizontally(css(".gauge, .gauge span"))
  }
}

test "a narrow touch screen shows all of each link's speed and delay" {
  set_time_limit(120s)
  tab = open_page(true)
  tab.resize(320, 700)
  expect not tab.overflows_horizontally(css("html, .field input, .field select"))
  tab.type("Delay of Undersea cable", "1000")
  for width in [320, 360] {
    tab.resize(width, 700)
    expect not tab.overflows_horizontally(css("html, .field input, .field select"))
  }
}
