import test_tabs { BrowserTab, css, open_tab, wait }
import ./helpers { deal, moves, one_swap, resume }

with test_tabs

// The spot that a child's figure is drawn on. Spots are 112 apart, and feet are 22 below a center.
fn drawn_spot(tab: BrowserTab, child: Child) -> Spot? {
  style = try tab.attribute(css(".player.child-{child.name}"), "style")
  Spot.all.first_where(spot => style.contains("({spot.x * 112}px, {spot.y * 112 + 22}px)"))
}

fn trail(tab: BrowserTab, child: Child) -> Text? {
  tab.attribute(css(".promise.child-{child.name} polyline"), "points")
}

test "a runner is drawn on each spot of the way round a corner, while the others stand still" {
  set_time_limit(120s)
  tab = resume(deal(:cleo) + moves([:west, :swings]))
  tab.click(css(".option[aria-label='Run to the tree']"))
  wait(100ms)
  for step in [Spot.east, :north, :tree] {
    expect Child.all.filter_map(child => drawn_spot(tab, child))
      == [:west, :swings, step, :bench, :middle]
    expect tab.count(css(".running")) == 1 and tab.count(css(".running.child-cleo")) == 1
    wait(260ms)
  }

  expect tab.count(css(".running")) == 0 and drawn_spot(tab, :cleo) == :tree
}

test "a trail leads from each runner to the corner that they promised" {
  tab = resume(deal(:cleo) + moves([:west]))
  expect trail(tab, :ada) == "-336,0 0,336 336,336"
  expect trail(tab, :cleo) == "336,336 336,0 0,-336 -336,-336"
}

test "the spotlight is on the mover, and on nobody before or after a match" {
  tab = resume(moves([:tree]))
  expect tab.count(css(".spotlight")) == 1 and tab.count(css(".child-bo .spotlight")) == 1
  expect open_tab("/").count(css(".spotlight")) == 0
  expect resume(one_swap(), rounds: 2).count(css(".spotlight")) == 0
}

test "a reply goes under its speaker only when the two stand together" {
  apart = resume(deal(:bo) + moves([:north, :swings]))
  expect apart.count(css(".bubble")) == 2 and apart.count(css(".bubble.under")) == 0

  together = resume(deal(:bo) + moves([:north, :north, :sandpit, :bench, :middle, :north]))
  expect together.texts(css(".bubble.under")) == ["You promised!"]
}

test "a shout from the edge of a crowd fits a phone" {
  set_time_limit(120s)
  tab = resume(deal(:bo) + moves([:east, :east]) + deal(:dev) + moves([:east]))
  tab.resize(360, 740)
  wait(1s)
  expect tab.is_visible("Changed my mind!") and not tab.overflows_horizontally(css("html"))
}

test "the chalk shows just the paths that can be run" {
  tab = open_tab("/")
  expect tab.count(css(".chalk .path")) == yard.paths.size
  for (a, b) in yard.paths {
    ends = "[x1='{a.x * 112}'][y1='{a.y * 112}'][x2='{b.x * 112}'][y2='{b.y * 112}']"
    expect tab.count(css(".chalk .path{ends}")) == 1
  }
}
