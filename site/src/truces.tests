// Truces, as people play them on the page. Every throw is a three.
import test_tabs { BrowserTab, css, wait }
import ./children { Child }
import ./helpers { choose, effects, heading, options, quiet_round, resume, saved_match, scores }
import ./yard { Spot }

with test_tabs

fn agree(tab: BrowserTab, partner: Child) {
  choose(tab, "Ask {partner.label} to swap")
  choose(tab, "Accept")
}

fn sell(tab: BrowserTab, price: Int) {
  for title in ["Offer a truce for {price}", "Accept", "Accept"] { choose(tab, title) }
}

// Each mover in turn ends on one of these spots. One who can only stay there needs no press.
fn go(tab: BrowserTab, spots: [Spot]) {
  for to in spots {
    if options(tab).has("Stay at {to.label}") {
      choose(tab, "Stay at {to.label}")
    } else if tab.count(css(target(to))) == 1 {
      tab.click(css(target(to)))
      wait(10s)
    }
  }
}

fn target(to: Spot) -> Text { ".target[aria-label*=' {to.label}.']" }
fn hint(tab: BrowserTab) -> Text { tab.texts(css(".hint")).join("") }
fn story(tab: BrowserTab) -> List<Text> { tab.texts(css(".story p")) }

fn shows_odds(tab: BrowserTab, bare: Int, guarded: Int) -> Bool {
  hint(tab).contains(" {bare}% likely without a truce, and {guarded}% with one.")
}

// How far Ada, Bo, Cleo and Dev trust Effie.
fn trust_in_effie(tab: BrowserTab) -> Text {
  tab.texts(css("tbody tr:nth-child(5) .trust")).join(" ")
}

const first_trust = "75% 75% 75% 75%"

test "case 1: a truce is offered, accepted and paid" {
  tab = resume(quiet_round())
  expect effects(tab)[1] == "15 points each, 72% likely if you both run."
  agree(tab, :cleo)
  expect heading(tab) == "Effie, will you offer a truce?" and tab.count(css(".target")) == 0
  expect hint(tab)
    == "If Ada and Cleo both run, their swap is 72% likely without a truce, and 100% with one. "
      + "You’d promise to keep out of the tree and the sandpit."
  expect options(tab)
    == ["Offer a truce for 1", "Offer a truce for 3", "Offer a truce for 5", "Pass"]
  expect effects(tab)[..3]
    == [2, 6, 10].map(pay => "Pays you {pay} points, if the swap is completed.")
  choose(tab, "Offer a truce for 3")
  for runner in ["Ada", "Cleo"] {
    expect heading(tab) == "{runner}, will you buy Effie’s truce for 3?"
      and shows_odds(tab, 72, 100)
    expect effects(tab)[0] == "Costs you 3 of your 15 points, if the swap is completed."
    expect tab.count(css(".target")) == 0
    choose(tab, "Accept")
  }

  expect story(tab)[0] == "Effie sold Ada and Cleo a truce, for 3 points from each."
  expect scores(tab) == ["0", "0", "0", "0", "10"] and trust_in_effie(tab) == first_trust
  go(tab, [:east, :swings, :tree, :bench, :middle, :sandpit])
  expect scores(tab) == ["12", "0", "12", "0", "18"] and trust_in_effie(tab) == "85% 80% 85% 80%"
  expect saved_match(tab).game().tally.swaps_by(:effie) == 0
}

test "case 2: a reload keeps a half-answered offer, and one refusal ends it" {
  tab = resume(quiet_round())
  agree(tab, :cleo)
  choose(tab, "Offer a truce for 5")
  choose(tab, "Accept")
  tab.reload()
  wait(1m)
  expect heading(tab) == "Cleo, will you buy Effie’s truce for 5?"
  choose(tab, "Refuse")
  expect heading(tab) == "Ada’s turn" and story(tab)[0] == "Cleo refused Effie’s truce for 5."
  go(tab, [:east, :swings, :tree, :bench, :middle, :sandpit])
  expect scores(tab) == ["15", "0", "15", "0", "12"] and trust_in_effie(tab) == first_trust
}

test "case 6: the sellers take turns, and each is shown what their own truce would do" {
  tab = resume([])
  agree(tab, :cleo)
  choose(tab, "Pass")
  go(tab, [:east])
  agree(tab, :dev)
  expect heading(tab) == "Effie, will you offer a truce?" and shows_odds(tab, 93, 93)
  choose(tab, "Pass")
  go(tab, [:west, :tree, :swings, :middle, :sandpit, :bench])
  agree(tab, :dev)
  choose(tab, "Pass")
  go(tab, [:north, :swings, :middle])
  agree(tab, :bo)
  expect heading(tab) == "Cleo, will you offer a truce?" and shows_odds(tab, 33, 100)

  (presses, is_sold): (List<Text>, Bool) = each(
    (["Offer a truce for 3", "Accept", "Accept"], true),
    (["Pass"], false),
    (["Offer a truce for 3", "Refuse"], false),
  )
  for title in presses { choose(tab, title) }

  if is_sold {
    expect heading(tab) == "Ada’s turn"
  } else {
    expect heading(tab) == "Effie, will you offer a truce?" and shows_odds(tab, 33, 33)
  }
}
