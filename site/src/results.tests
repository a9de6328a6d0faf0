import test_tabs { becomes_true, css, role, wait }
import ./helpers { choose, deal, heading, moves, one_swap, one_swap_and_a_trick, resume, scores }

with test_tabs

test "the bell pays for corners, and the podium and the awards follow" {
  // Ada is tricked, and is still out on the chalk at the bell.
  ending = moves([:sandpit, :bench, :middle, :north, :tree, :sandpit, :bench, :middle])
  tab = resume(one_swap_and_a_trick() + ending, rounds: 4)
  expect scores(tab) == ["5", "20", "5", "5", "16"]
  expect tab.is_visible("Bo wins!")
  expect tab.is_visible("The bell rang, with 5 points for holding a corner: Bo, Cleo and Dev.")
  expect tab.texts(css(".podium text"))
    == ["20", "Bo", "16", "Effie", "5", "Ada", "5", "Cleo", "5", "Dev"]
  expect tab.is_visible(role(:img, "Dev is number 3, with 5 points"))
  expect tab.texts(css(".results dt")) == ["Best partner", "Slipperiest", "Most let down"]
  expect tab.texts(css(".results dd"))
    == ["Ada and Bo", "1 swap", "Bo", "1 broken promise", "Ada", "1 time"]

  tab.click("Again, with Bo in the middle")
  expect tab.is_visible(role(:img, "Bo is at the middle")) and heading(tab) == "Ada’s turn"
  expect scores(tab) == ["0", "10", "0", "0", "0"] and tab.count(css(".marks")) == 0
  expect tab.is_visible("Round 1 of 4")

  // An offer's button appears where that one was, so it waits until a double click is over.
  expect tab.count(css(".option")) == 0
  wait(1s)
  expect tab.count(css(".option")) == 4
}

test "a tie is shared, and an award that nobody earned isn't given" {
  tab = resume(one_swap(), rounds: 2)
  expect tab.is_visible("Ada and Bo share the win!") and tab.count(css(".crown")) == 2
  expect tab.texts(css(".results dt")) == ["Best partner"]
  tab.click("Change players")
  expect tab.is_visible("Start the match")
}

test "half a swap wins nothing at the bell, and the winner stands highest" {
  // Cleo has reached the tree, but Ada is still a step short of the sandpit.
  first = moves([:north, :swings, :tree, :bench, :ring_south])
  second = moves([:east, :swings, :tree, :bench, :ring_south])
  tab = resume(deal(:cleo) + first + second, rounds: 2)
  expect scores(tab) == ["0", "5", "5", "5", "10"] and tab.is_visible("Effie wins!")
  for (child, place) in [("effie", "0 -8"), ("cleo", "180 54"), ("ada", "360 240")] {
    expect tab.attribute(css(".step.child-{child}"), "transform") == "translate({place})"
  }
}

test "on a wide screen, the tally stays still when the results take the turn's place" {
  set_time_limit(120s)
  tab = resume(one_swap()[..one_swap().size - 1], rounds: 2)
  top = tab.bounding_box(css(".chalkboard")).y
  choose(tab, "Stay at the middle")
  expect tab.is_visible("Change players") and tab.bounding_box(css(".chalkboard")).y == top
}

test "five computer children play on to the bell" {
  set_time_limit(120s)
  tab = resume([], people: [], rounds: 10)
  wait(10m)
  expect tab.is_visible("Change players")
}
