import test_tabs { BoundingBox, BrowserTab, css, open_tab, wait }
import ./contest { Contest, Setup }
import ./helpers {
  crowded_run, deal, deal_with_truce, game_after, moments, moves, one_swap, open_match, quiet_round,
  random_match, resume, saved_match, target,
}

with test_tabs

// The spot that a child's figure is drawn on. Spots are 112 apart, and feet are 22 below a center.
fn drawn_spot(tab: BrowserTab, child: Child) -> Spot? {
  style = try tab.attribute(css(".player.child-{child.name}"), "style")
  Spot.all.first_where(spot => style.contains("({spot.x * 112}px, {spot.y * 112 + 22}px)"))
}

fn trail(tab: BrowserTab, child: Child) -> Text? {
  tab.attribute(css(".promise.child-{child.name} polyline"), "points")
}

test "a runner is drawn on each spot of the way round a corner, while the others stand still" {
  set_time_limit(120s)
  tab = resume(deal(:cleo) + moves([:west, :swings]))
  tab.click(css(".option[aria-label='Run to the tree']"))
  wait(100ms)
  for step in [Spot.east, :north, :tree] {
    expect Child.all.filter_map(child => drawn_spot(tab, child))
      == [:west, :swings, step, :bench, :middle]
    expect tab.count(css(".running")) == 1 and tab.count(css(".running.child-cleo")) == 1
    wait(260ms)
  }

  expect tab.count(css(".running")) == 0 and drawn_spot(tab, :cleo) == :tree
}

test "a trail leads from each runner to the corner that they promised" {
  tab = resume(deal(:cleo) + moves([:west]))
  expect trail(tab, :ada) == "-336,0 0,336 336,336"
  expect trail(tab, :cleo) == "336,336 336,0 0,-336 -336,-336"
}

test "the spotlight is on the mover, and on nobody before or after a match" {
  tab = resume(moves([:tree]))
  expect tab.count(css(".spotlight")) == 1 and tab.count(css(".child-bo .spotlight")) == 1
  expect open_tab("/").count(css(".spotlight")) == 0
  expect resume(one_swap(), rounds: 2).count(css(".spotlight")) == 0
}

test "a reply goes under its speaker only when the two stand together" {
  apart = resume(deal(:bo) + moves([:north, :swings]))
  expect apart.count(css(".bubble")) == 2 and apart.count(css(".bubble.under")) == 0

  together = resume(deal(:bo) + moves([:north, :north, :sandpit, :bench, :middle, :north]))
  expect together.texts(css(".bubble.under")) == ["You promised!"]
}

test "the names in a crowd barely overlap" {
  set_time_limit(120s)
  tab = resume(deal(:bo) + moves([:east, :east]) + deal(:dev, sellers: 3) + moves([:east]))
  wait(500ms)
  tags = tab.bounding_boxes(css(".player .tag"))
  for i in 0..2 { expect tags[i + 1].x - tags[i].x > 0.9 * tags[i].width }
}

test "a shout from the edge of a crowd fits a phone" {
  set_time_limit(120s)
  tab = resume(deal(:bo) + moves([:east, :east]) + deal(:dev, sellers: 3) + moves([:east]))
  tab.resize(360, 740)
  wait(1s)
  expect tab.is_visible("Changed my mind!") and not tab.overflows_horizontally(css("html"))
}

// For each first word that's shouted in some random matches, the moment at which its speaker stands
// furthest to one side. The side is -1 for the left, and 1 for the right.
fn outermost_shouts(side: F64) -> List<Contest> {
  var found = Map<Text, (F64, Contest)>()
  for seed in 0..20 {
    for moment in moments(random_match(seed, 4)) {
      seen = moment.game()
      for remark in narration.remarks(seen.events.last() else continue) {
        if remark.words.is_empty() { continue }
        reach = side * layout.standing_point(layout.shown_spots(seen.board, none), remark.child).x
        word = remark.words.cut(' ').0
        if not found.has(word) or reach > found[word].0 { found[word] = (reach, moment) }
      }
    }
  }

  found.values().map(best => best.1)
}

// Random matches seldom pay for a truce or break one. Here the three stand along the top.
fn truce_shouts() -> List<Contest> {
  set_out =
    quiet_round() + deal_with_truce(:bo, price: 5) + moves([:north, :tree, :sandpit, :bench])
  [moves([:north, :swings]), moves([:swings])].map(ending => Contest {
    setup: Setup { people: Child.all },
    throws: List.filled(75, 3),
    actions: set_out + ending,
  })
}

fn is_inside(box: BoundingBox, frame: BoundingBox) -> Bool {
  frame.x - 0.5 <= box.x <= frame.x + frame.width - box.width + 0.5
    and frame.y - 0.5 <= box.y <= frame.y + frame.height - box.height + 0.5
}

test "every kind of shout stays on the playground, over its speaker and clear of any other" {
  set_time_limit(120s)
  shouts = outermost_shouts(each(-1.0, 1.0))
  expect shouts.size >= 10
  for moment in shouts + truce_shouts() {
    tab = open_match(moment)
    tab.resize(360, 740)
    wait(500ms)
    frame = tab.bounding_box(css(".playground"))
    bubbles = tab.bounding_boxes(css(".bubble"))
    expect bubbles.all(bubble => is_inside(bubble, frame))
    for i, bubble in bubbles { expect not bubbles[..i].any(other => other.overlaps(bubble)) }

    for child in Child.all.filter(child => tab.count(css(".bubble.child-{child.name}")) > 0) {
      bubble = tab.bounding_box(css(".bubble.child-{child.name}"))
      tag = tab.bounding_box(css(".player.child-{child.name} .tag"))
      expect bubble.x < tag.x + tag.width / 2.0 < bubble.x + bubble.width
    }

    tab.close()
  }
}

fn expect_badges_clear_of_children(tab: BrowserTab) {
  children = tab.bounding_boxes(css(".player :is(.skin, .hair, .tag)"))
  badges = tab.bounding_boxes(css(".target span"))
  expect badges.all(badge => not children.any(part => badge.overlaps(part)))
}

test "a runner in a crowd can see every face and name, on a wide screen and on a phone" {
  set_time_limit(120s)
  tab = resume(crowded_run())
  tab.resize(each(1280, 390), 800)
  wait(1s)
  expect tab.count(css(".target span")) == 14
  expect_badges_clear_of_children(tab)
}

test "each of a crowded runner's 14 moves can be pressed, on its spot or on its badge" {
  set_time_limit(120s)
  (width, part) = each((1280, ""), (390, ""), (390, " span"))
  choices = game_after(crowded_run()).board.moves()
  expect choices.size == 14
  for to in choices {
    tab = resume(crowded_run())
    tab.resize(width, 800)

    // Measuring moves the test to Chromium, which won't press a button that's covered.
    expect tab.bounding_box(css(target(to))).width >= 32.0
    tab.click(css(target(to) + part))
    expect saved_match(tab).actions.last() == :move(to)
    tab.close()
  }
}

// The moments of a random match at which the mover has spots to press.
fn moments_with_markers(seed: Int) -> List<Contest> {
  moments(random_match(seed, 3))
    .filter(moment => moment.game().awaited == :mover)
    .filter(moment => not moment.game().board.is_sitting(moment.game().board.mover()))
}

test "whoever is to move, each badge is on the playground, and clear of the children and the other badges" {
  set_time_limit(120s)
  seed = each(0..4)
  for moment in moments_with_markers(seed) {
    seen = moment.game().board
    if seen.moves().all(to => advise(seen, to).badge.is_empty()) { continue }
    tab = open_match(moment)
    tab.resize([360, 1280][seed % 2], 800)
    wait(500ms)
    expect_badges_clear_of_children(tab)
    frame = tab.bounding_box(css(".playground"))
    badges = tab.bounding_boxes(css(".target span"))
    for i, badge in badges {
      expect is_inside(badge, frame) and not badges[..i].any(other => other.overlaps(badge))
    }

    tab.close()
  }
}

test "a runner's move is quiet just when it only breaks the promise, and any that breaks it has a cross" {
  set_time_limit(120s)
  for moment in moments_with_markers(each(0..6)) {
    (tab, seen) = (open_match(moment), moment.game().board)
    breaking =
      seen.moves().filter(to => seen.outcome(to).deed is :broke(_, _) or seen.breaks_truce(to))
    expect tab.texts(css(".target")).map(badge => badge.contains("✗"))
      == seen.moves().map(to => breaking.has(to))
    quiet = breaking.filter(to => not to.is_corner())
    expect tab.count(css(".target.quiet")) == quiet.size
    expect quiet.is_empty()
      or tab.count(css(quiet.map(to => "{target(to)}.quiet").join(", "))) == quiet.size
    tab.close()
  }
}

test "the moves that keep a promise or enter a corner stand out, and the rest are quiet crosses" {
  tab = resume(crowded_run())
  for spot in [Spot.sandpit, :east, :south, :tree] {
    expect tab.count(css(".target:not(.quiet)[aria-label^='Run to {spot.label}.']")) == 1
  }

  expect tab.texts(css(".target.quiet")) == List.filled(10, "✗")
  expect tab.texts(css(".key")) == ["✓ keeps your promise, and ✗ breaks it."]
  expect resume(moves(yard.corners)).count(css(".key")) == 0
}

test "the chalk shows just the paths that can be run" {
  tab = open_tab("/")
  expect tab.count(css(".chalk .path")) == yard.paths.size
  for (a, b) in yard.paths {
    ends = "[x1='{a.x * 112}'][y1='{a.y * 112}'][x2='{b.x * 112}'][y2='{b.y * 112}']"
    expect tab.count(css(".chalk .path{ends}")) == 1
  }
}
