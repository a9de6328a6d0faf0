import json { Json }

// The five children, in the order of their turns. The numbers are the fixed character that a child
// has when the page plays it: how much it prizes a good name, how much it prizes a safe corner, and
// how much it minds the others' scoring. None of them depends on whom it's dealing with.
pub table Child | label: Str | honor: F64 | caution: F64 | rivalry: F64 {
  ada           | "Ada"      | 1.0        | 1.0          | 0.5
  bo            | "Bo"       | 1.8        | 0.9          | 0.2
  cleo          | "Cleo"     | 0.8        | 0.7          | 0.5
  dev           | "Dev"      | 0.55       | 0.9          | 0.8
  effie         | "Effie"    | 0.7        | 1.4          | 0.6
}

pub Child is Json

pub const child_count = 5

pub fn Child.others(self) -> List<Child> { Child.all.filter(child => child != self) }

// Two children, in the order of their turns.
pub data Pair { first: Child, second: Child } where Int(first) < Int(second)

pub fn Child.paired_with(self, other: Child) -> Pair {
  proved require other != self
  claim (result.first, result.second) == (self, other)
    or (result.first, result.second) == (other, self)

  if Int(self) < Int(other) {
    Pair { first: self, second: other }
  } else {
    Pair { first: other, second: self }
  }
}

// Lists children as a sentence would, as in "Ada, Bo and Cleo".
pub fn names(children: [Child]) -> Text {
  last = children.last() else return "nobody"
  if children.size == 1 { return last.label }
  "{children[..children.size - 1].map(child => child.label).join(", ")} and {last.label}"
}
