import test_tabs { css, open_tab }

with test_tabs

test "the page opens on an example that the window holds back" {
  tab = open_tab("/")
  expect tab.attribute("Slides from Singapore", "aria-pressed") == "true"
  expect tab.texts(css(".verdict h2")) == ["The bottleneck is the window"]
}

test "random clicks and typing never break the page" {
  set_time_limit(120s)
  open_tab("/").run_random_steps(120)
}
