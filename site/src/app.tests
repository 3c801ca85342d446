import test_tabs { css, open_tab }

with test_tabs

test "the page opens on an example that the window holds back" {
  tab = open_tab("/")
  expect tab.attribute("Slides from Singapore", "aria-pressed") == "true"
  expect tab.texts(css(".verdict h2")) == ["The bottleneck is the window"]
}

test "every example fits a phone, where the form has a total of its own" {
  tab = open_tab("/")
  tab.resize(360, 740)
  expect tab.texts(css(".running-total")) == ["2.63 s, held back by the window"]
  for example in Example.all {
    tab.click(example.label)
    expect not tab.overflows_horizontally(css("html"))
  }
}

test "random clicks and typing never break the page" {
  set_time_limit(120s)
  open_tab("/").run_random_steps(120)
}
