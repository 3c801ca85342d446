import test_tabs { css, open_tab, wait }
import ../samples { losing }
import ./helpers { open_download, open_example, total }

with test_tabs

const apology = "That link couldn't be read, so this is an example instead."

test "a reload keeps the download" {
  tab = open_tab("/")
  wait(1s)
  expect tab.address() == "/"
  tab.click("Blackboard exercise")
  tab.type("Name of link 1", "Niño & \"co\" #1")
  wait(1s)
  tab.reload()
  expect tab.value("Name of link 1") == "Niño & \"co\" #1"
    and tab.texts(css("#total")) == ["569 ms"]
  expect not tab.is_visible(apology)
}

test "a link that's copied at once opens the same download for someone else" {
  tab = open_example("Blackboard exercise")
  tab.click("Copy link")
  expect tab.is_visible("Copied a link to this download.")
  (site, query) = (tab.copied() else "").cut('?')
  expect site.starts_with("http")
  expect query is some(shared) and tab.address() == "/?{shared}"
  friend = open_tab(tab.address(), browser: "phone")
  expect friend.texts(css("#total")) == ["569 ms"]
}

test "a broken link opens an example, and says so" {
  tab = open_tab("/?download=oops")
  expect tab.is_visible(apology) and tab.value("File size") == "3"
}

test "a reload asks first while a mistake keeps the form out of the address" {
  tab = open_tab("/")
  tab.type("Window", "")
  tab.type("File size", "7")
  tab.click("Add a link")
  is_mended = each(true, false)
  if is_mended { tab.type("Window", "32") }
  wait(1s)
  tab.reload()
  if is_mended {
    expect tab.browser_messages().is_empty()
    expect tab.value("File size") == "7" and tab.value("Speed of Link 4") == "100"
  } else {
    expect tab.browser_messages() == ["Leave site?"]
  }
}

test "the address catches up without asking, though a mistake comes just after a change" {
  tab = open_tab("/")
  tab.type("File size", "7")
  tab.type("Window", "")
  wait(1s)
  expect tab.browser_messages().is_empty()
  expect open_tab(tab.address(), browser: "phone").value("File size") == "7"
}

test "a copied link keeps the loss, and the timeout as it was entered" {
  number = each("3", "99999999999999999")
  tab = open_download(losing(:only(3)).without_loss())
  tab.type("Loss", "One packet")
  tab.type("Packet to lose", number)
  tab.type("Timeout", "0.5")
  tab.click("Copy link")
  friend = open_tab(tab.address(), browser: "phone")
  expect friend.value("Packet to lose") == number and friend.value("Timeout") == "0.5"
  expect total(friend) == total(tab)
}
