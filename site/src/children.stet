// The five children, in the order of their turns.
pub table Child | label: Str {
  ada           | "Ada"
  bo            | "Bo"
  cleo          | "Cleo"
  dev           | "Dev"
  effie         | "Effie"
}

pub const child_count = 5

pub fn Child.others(self) -> List<Child> { Child.all.filter(child => child != self) }
