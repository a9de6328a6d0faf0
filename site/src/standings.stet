// Who came where, and who earned a mention.
import ./board { Board }
import ./children { Child }
import ./tally { Tally }

// Children with equal scores share a place.
pub fn place(board: Board, child: Child) -> Int {
  claim (result == 1) == every other: Child { board.score(other) <= board.score(child) }

  1 + Child.all.count(other => board.score(other) > board.score(child))
}

pub fn winners(board: Board) -> List<Child> {
  claim every child: Child {
    result.has(child) == every other: Child { board.score(other) <= board.score(child) }
  }

  Child.all.filter(child => not Child.all.any(other => board.score(other) > board.score(child)))
}

pub data Award { key title: Text, holders: List<Child>, feat: Text }

pub fn awards(tally: Tally) -> List<Award> {
  swaps = Child.all.map(child => tally.swaps_by(child))
  breaks = Child.all.map(child => tally.broken_by(child))
  letdowns = Child.all.map(child => Child.all.sum(other => tally.broken(other, child)))
  [
    award("Best partner", swaps, "swap"),
    award("Slipperiest", breaks, "broken promise"),
    award("Most let down", letdowns, "time"),
  ].filter_map(found => found)
}

fn award(title: Str, counts: [Int], unit: Str) -> Award? {
  most = try counts.max()
  if most == 0 { return none }
  Award {
    title,
    holders: Child.all.filter(child => counts[Int(child)] == most),
    feat: most.with_noun(unit, "{unit}s"),
  }
}
