import test_tabs { css, role, wait }
import ./helpers { choose, deal, moves, one_swap, one_swap_and_a_trick, repeated, resume, scores }

with test_tabs

test "a swap's points appear only once the second runner has arrived" {
  tab = resume(deal(:bo) + moves([:north, :tree, :sandpit, :bench, :middle]))
  tab.click("Run to the swings")
  wait(100ms)
  expect scores(tab) == ["0", "0", "0", "0", "12"]
  wait(1s)
  expect scores(tab) == ["10", "10", "0", "0", "12"]
}

test "a trick moves points, and is marked in the trickster's row and the victim's column" {
  tab = resume(one_swap() + deal(:bo) + moves([:north]))
  expect tab.count(css(".marks")) == 0 and tab.is_visible(role(:img, "Ada and Bo: allies"))
  choose(tab, "Stay at the tree")
  expect scores(tab) == ["5", "15", "0", "0", "12"]
  expect tab.count(css(".marks path")) == 1
  expect tab.attribute(css("tbody tr:nth-child(2) > :nth-child(3) .marks"), "aria-label")
    == "Bo has broken 1 promise to Ada"

  // Ada's trust in Bo is 75 + 10 - 35, and that of those who watched is 75 + 5 - 10.
  expect tab.texts(css("tbody tr:nth-child(2) .trust")) == ["50%", "70%", "70%", "70%"]
  expect tab.texts(css("tbody tr:nth-child(1) .trust")) == ["85%", "80%", "80%", "80%"]
  expect tab.count(css(".bond")) == 1 and tab.is_visible(role(:img, "Ada and Bo: shaky"))
  expect tab.count(css(".memory.soured")) == 0
}

test "the headings say who is trusting and who is trusted, the way that the figures run" {
  // Ada has cheated Bo, so he trusts her less than she trusts him.
  tab = resume(deal(:bo) + moves([:tree]))
  expect tab.texts(css("thead th")).map(heading => heading.words().list().join(" ")) == [
    "Who is trusted", "Points", "Ada trusts", "Bo trusts", "Cleo trusts", "Dev trusts",
    "Effie trusts",
  ]
  expect tab.texts(css("tbody .who")) == ["Ada", "Bo", "Cleo", "Dev", "Effie"]
  expect tab.texts(css("tbody tr:nth-child(1) > :nth-child(4) .trust")) == ["40%"]
  expect tab.texts(css("tbody tr:nth-child(2) > :nth-child(3) .trust")) == ["75%"]
}

test "every heading is in sight on a phone" {
  set_time_limit(120s)
  tab = resume(one_swap_and_a_trick())
  tab.resize(each(360, 390), 800)
  slate = tab.bounding_box(css(".chalkboard"))
  headings = tab.bounding_boxes(css("thead th"))
  expect headings.size == 7
    and headings.all(box => slate.x <= box.x and box.x + box.width <= slate.x + slate.width - 8.0)
}

test "a second broken promise ends a friendship" {
  tab = resume(
    one_swap_and_a_trick()
      + moves([:sandpit, :bench, :middle, :swings])
      + deal(:ada)
      + moves([:tree])
  )
  expect tab.count(css(".marks path")) == 2 and tab.texts(css(".memory.soured")) == ["15%"]
  expect tab.is_visible(role(:img, "Ada and Bo: fallen out"))
}

test "a friendship's line joins the two friends" {
  // Ada is at the top of a pentagon whose radius is 140, and Bo is 72 degrees round from her.
  line = resume(one_swap()).attribute(css(".bond"), "d") else ""
  expect line.starts_with("M0 -140L133.1") and line.contains(" -43.2")
}

test "Ada can shake or end a friendship with Bo, just as he can" {
  shaken = resume(one_swap() + deal(:bo) + moves([:swings]))
  expect shaken.is_visible(role(:img, "Ada and Bo: shaky"))
  ended = resume(deal(:bo) + moves([:tree]))
  expect ended.is_visible(role(:img, "Ada and Bo: fallen out"))
}

test "the fifth mark crosses the four before it" {
  broken_promise = deal(:bo) + moves([:tree, :swings, :sandpit, :bench, :middle])
  tab = resume(repeated(6, broken_promise))
  expect tab.count(css(".marks path")) == 6 and tab.count(css(".marks path[d$=' 16']")) == 5
  expect tab.attribute(css(".marks path:nth-child(5)"), "d") == "M26 5l-25 10"
  expect tab.texts(css("tbody tr:nth-child(1) .trust")) == ["5%", "15%", "15%", "15%"]
}
