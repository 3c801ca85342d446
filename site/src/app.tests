import test_tabs { css, open_tab }

with test_tabs

test "the page opens on an example that the window holds back" {
  tab = open_tab("/")
  expect tab.attribute("Slides from Singapore", "aria-pressed") == "true"
  expect tab.texts(css(".verdict h2")) == ["The bottleneck is the window"]
}
