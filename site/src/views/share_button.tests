import test_tabs { css, open_tab, wait }

with test_tabs

const apology = "That link couldn't be read, so this is an example instead."

test "a reload keeps the download" {
  tab = open_tab("/")
  wait(1s)
  expect tab.address() == "/"
  tab.click("Blackboard exercise")
  tab.type("Name of link 1", "Niño & \"co\" #1")
  wait(1s)
  tab.reload()
  expect tab.value("Name of link 1") == "Niño & \"co\" #1"
    and tab.texts(css("#total")) == ["569 ms"]
  expect not tab.is_visible(apology)
}

test "a link that's copied at once opens the same download for someone else" {
  tab = open_tab("/")
  tab.click("Blackboard exercise")
  tab.click("Copy link")
  expect tab.is_visible("Copied a link to this download.")
  (site, query) = (tab.copied() else "").cut('?')
  expect site.starts_with("http")
  expect query is some(shared) and tab.address() == "/?{shared}"
  friend = open_tab(tab.address(), browser: "phone")
  expect friend.texts(css("#total")) == ["569 ms"]
}

test "a broken link opens an example, and says so" {
  tab = open_tab("/?download=oops")
  expect tab.is_visible(apology) and tab.value("File size") == "3"
}
