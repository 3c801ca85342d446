import test_tabs { css }
import ./helpers { culprit, open_example, percent, total }

with test_tabs

// Of the blackboard exercise's 569.28 ms, 500 are twenty trips of 25 ms. Only the rest shrinks.
test "faster links shrink only the time that goes on sending" {
  tab = open_example("Blackboard exercise")
  expect tab.texts(css(".faster .lead b")) == ["6% less"]
  expect tab.texts(css(".faster .factor"))
    == ["Now", "2× speed", "4× speed", "8× speed", "16× speed"]
  expect tab.texts(css(".faster .times")) == [
    "569 ms", "535 ms vs. 285 ms", "517 ms vs. 142 ms", "509 ms vs. 71.2 ms", "504 ms vs. 35.6 ms",
  ]
}

test "the bars share one scale" {
  tab = open_example("Blackboard exercise")

  // At twice the speed the file takes 61 ms, out of the 569.28 that fill a bar.
  expect percent(tab, ".faster li:nth-child(2) .share-file", "width") == "10.7"
  expect percent(tab, ".faster li:nth-child(3) .expected", "left") == "25.0"
}

// Its 51.37 s of sending are halved, but some 0.45 s of round trips aren't.
test "a download that the link holds back is all but halved" {
  tab = open_example("Video on mobile data")
  expect tab.texts(css(".faster .lead b")) == ["49% less"]
}

test "faster links hardly help a video that loses one packet in every hundred" {
  tab = open_example("Video on mobile data")
  tab.type("Loss", "One in every N")
  expect culprit(tab) == "lost packets" and tab.texts(css("#twice-as-fast b")) == ["save 4%"]
  expect tab.texts(css(".faster .lead b")) == ["4% less"]
  tab.type("One in every", "1000")
  expect total(tab) == "73.687680 s" and culprit(tab) == "the slowest link"
}
