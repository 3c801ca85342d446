import ./examples { Example }
import ./samples { simple }
import ./simulation { Small }

test "a setup comes back from its form unchanged" (small: Small, example: Example) {
  expect Draft(small.setup()).setup() == small.setup()
  expect Draft(example.setup()).setup() == example.setup()
}

test "the starting window's mistake counts only while slow start is on" {
  var draft = Draft(simple())
  draft.starting.text = ""
  expect draft.setup() == simple()
  draft.has_slow_start = true
  expect draft.setup() is none
}

test "a chain has from one link to eight, each with its own id" {
  var draft = Draft(simple())
  for _ in 0..20 { draft.add_link() }
  draft.remove_link(3)
  draft.add_link()
  expect draft.links.map(link => link.id) == [0, 1, 2, 4, 5, 6, 7, 8]
  for id in 0..20 { draft.remove_link(id) }
  expect draft.setup()?.links[0].name == "Link 1"
}
