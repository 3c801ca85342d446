import test_tabs { css, open_tab }
import ../samples { losing }
import ./helpers { open_download, text_of, total }

with test_tabs

const undo = css(".inputs button", text: "Undo")
const redo = css(".inputs button", text: "Redo")

test "an example that replaces someone's numbers can be undone, and redone" {
  tab = open_tab("/")
  expect tab.is_disabled(undo) and tab.is_disabled(redo)
  tab.type("File size", "7")
  tab.click("Blackboard exercise")
  tab.click("Blackboard exercise")
  tab.click(undo)
  expect tab.value("File size") == "7" and tab.has_text(css(".total"), "7 MB takes")
  tab.click(redo)
  expect tab.texts(css("#total")) == ["569 ms"]
}

test "typing in one field is one step, and another field starts a new one" {
  tab = open_tab("/")
  for text in ["1", "12", "128"] { tab.type("Window", text) }
  tab.type("Delay of Data center", "5")
  tab.type("Delay of Undersea cable", "5")
  tab.click(undo)
  expect tab.value("Delay of Data center") == "5" and tab.value("Delay of Undersea cable") == "18"
  tab.click(undo)
  tab.click(undo)
  expect tab.value("Window") == "64" and tab.is_disabled(undo)
}

test "a removed link and a doubling can each be taken back" {
  tab = open_tab("/")
  tab.click("Remove Undersea cable")
  tab.click("Try doubling: File size")
  tab.click(css(".savings button", text: "Undo"))
  tab.click(undo)
  expect tab.attribute("Slides from Singapore", "aria-pressed") == "true"
}

test "undo keeps the loss and the timeout" {
  tab = open_download(losing(:one_in(3)))
  tab.type("One in every", "6")
  tab.type("Timeout", "400")
  tab.click("Blackboard exercise")
  expect not tab.is_visible("Timeout")
  tab.click(undo)
  expect tab.value("One in every") == "6" and tab.value("Timeout") == "400"
  tab.click(undo)
  expect total(tab) == "0.264120 s"
  tab.click(undo)
  expect total(tab) == "0.630040 s"
}

test "a link's mistake goes with the link, and comes back with it" {
  tab = open_tab("/")
  tab.type("Speed of Undersea cable", "fast")
  expect tab.count(css(".chain .badge")) == 0 and tab.is_disabled("Copy link")
  tab.click("Remove Undersea cable")
  expect tab.count(css(".problem")) == 0 and total(tab) == "1.042992 s"
  tab.click(undo)
  expect tab.value("Speed of Undersea cable") == "fast"
  expect text_of(tab, ".problem") == "Enter a number, in digits." and total(tab) == "1.042992 s"
}

test "a change after an undo leaves nothing to redo" {
  tab = open_tab("/")
  tab.type("File size", "7")
  tab.click(undo)
  tab.type("Window", "32")
  expect tab.is_disabled(redo) and tab.value("File size") == "3" and total(tab) == "5.103925 s"
}
