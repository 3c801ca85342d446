// Checks that figures are whole on narrow screens, with a mouse or with touch.
import test_tabs { BrowserTab, css, open_blank_tab, open_tab }
import ../examples { Example }
import ../samples { simple }
import ../setup { Link, Setup }
import ../sharing { address_of }
import ./helpers { open_download, open_example }

with test_tabs

fn open_page(has_touch: Bool, setup: Setup = Example.slides.setup()) -> BrowserTab {
  tab = open_blank_tab()
  if has_touch { tab.add_touch_screen() }
  tab.visit("/{address_of(setup)}")
  tab
}

test "a projector shows all of the doublings, and of playback's readings" {
  set_time_limit(120s)
  tab = open_page(false)
  tab.type("Time", "900")
  for width in [650, 961, 1024, 1100] {
    tab.resize(width, 768)
    expect tab.texts(css(".effect"))[0] == "saves 1.18 s (45%)"
    button = tab.bounding_box("Try doubling: Window")
    expect button.x + button.width <= F64(width)
    expect not tab.overflows_horizontally(css("html, .data-table"))
    expect tab.texts(css(".gauge"))
      == ["In flight: 62.78 KB of 64 KB", "Arrived: 353.32 KB of 3 MB"]
    expect not tab.overflows_horizontally(css(".gauge, .gauge span"))
  }
}

test "a narrow touch screen shows all of each link's speed and delay" {
  set_time_limit(120s)
  tab = open_page(true)
  tab.resize(320, 700)
  expect not tab.overflows_horizontally(css("html, .field input, .field select"))
  tab.type("Delay of Undersea cable", "1000")
  for width in [320, 360] {
    tab.resize(width, 700)
    expect not tab.overflows_horizontally(css("html, .field input, .field select"))
  }
}

// The narrowest that each layout gets, and some usual screens.
const widths: List<Int> = [320, 360, 390, 641, 769, 961, 1024, 1200, 1280]

// Names may be shortened. The rest are hidden, or hang their marks and labels outside themselves.
const may_overflow = ".title input, .spans span:first-child, .sr-only, .ladder, .stops, .plot, "
  + ".playhead, .bar, option, svg, svg *"

fn check_nothing_is_cut(tab: BrowserTab) {
  tab.type("Time", "900")
  words = tab.texts(css(".savings td:is(:nth-child(2), :nth-child(3))"))
  for width in widths {
    tab.resize(width, 800)
    expect not tab.overflows_horizontally(css("html, .panel, .panel :not({may_overflow})"))

    // A cell that's narrower than one of its words would break it, as in "3,0" above "00 B".
    for at, cell in tab.bounding_boxes(css(".savings td:is(:nth-child(2), :nth-child(3))")) {
      expect words[at].words().list().all(word => cell.width >= 6.0 * F64(word.char_count()))
    }
  }
}

test "nothing but a name is cut off in any example" {
  set_time_limit(120s)
  check_nothing_is_cut(open_page(each(false, true), each(Example.all).setup()))
}

test "nothing but a name is cut off when links have four digits, and the longest names" {
  set_time_limit(120s)
  links = List.filled_by(each(1, 3, 8), at => Link {
    name: "W".repeat(24),
    bits_per_second: [888_800_000, 8_888_000, 1_000_000_000_000][at % 3],
    delay_microseconds: [888_800, 8_888_000, 8888][at % 3],
  })

  check_nothing_is_cut(open_page(each(false, true), Setup { ..Example.slides.setup(), links }))
}

test "the sum keeps each number on one line with its unit, and the facts fit" {
  set_time_limit(120s)
  tab = open_example("Video on mobile data")
  tab.type("Loss", "One in every N")
  tab.type("One in every", "1000")
  for width in [1280, 1000, 700, 390, 360] {
    tab.resize(width, 800)
    line = tab.bounding_box(css("#packets span", text: "=")).height
    for piece in ["1,460 B", "840 B", "50,000,000 B"] {
      expect tab.bounding_box(css("#packets span", text: piece)).height == line
    }

    expect not tab.overflows_horizontally(css("html"))
    expect not tab.overflows_horizontally(css(".facts"))
  }
}

test "the longest sum fits too" {
  tab = open_download(Setup { ..simple(), file_bytes: 1_000_000_000_000, packet_bytes: 43 })
  for width in [1280, 961, 641, 320] {
    tab.resize(width, 800)
    expect not tab.overflows_horizontally(css(".facts"))
    expect not tab.overflows_horizontally(css("#packets"))
  }
}

test "every example fits a phone, where the form has a total of its own" {
  tab = open_tab("/")
  tab.resize(360, 740)
  expect tab.texts(css(".running-total")) == ["2.63 s, held back by the window"]
  for example in Example.all {
    tab.click(example.label)
    expect not tab.overflows_horizontally(css("html"))
  }
}
