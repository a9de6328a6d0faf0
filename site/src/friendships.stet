// The five children as a pentagon, with a line wherever two of them have a history.
import math { tau }
import ./children { Child, child_count }
import ./figure { Badge }
import ./layout { Point }
import ./tally { Tally }

table Bond | words: Str {
  allied   | "allies"
  shaky    | "shaky"
  soured   | "fallen out"
}

fn bond(tally: Tally, a: Child, b: Child) -> Bond? {
  if not tally.trusts(a, b) or not tally.trusts(b, a) { return :soured }
  if tally.broken(a, b) + tally.broken(b, a) > 0 { return :shaky }
  if tally.swapped(a, b) > 0 { :allied } else { none }
}

fn vertex(child: Child) -> Point {
  angle = tau * F64(Int(child)) / F64(child_count)
  Point { x: 140.0 * angle.sin(), y: -140.0 * angle.cos() }
}

pub view Friendships(tally: Tally) {
  <section class="panel friendships">
    <svg viewBox="-185 -192 370 352" role="group" aria-label="Friendships">
      <polygon points={Child.all.map(child => "{vertex(child).x},{vertex(child).y}").join(" ")}/>
      for a in Child.all {
        for b in Child.all[Int(a) + 1..] {
          kind = bond(tally, a, b) else continue
          <path
            class="bond {kind.name}"
            role="img"
            aria-label="{a.label} and {b.label}: {kind.words}"
            stroke-width={if kind == :allied { 4 + 5 * min(tally.swapped(a, b), 5) } else { 9 }}
            d="M{vertex(a).x} {vertex(a).y}L{vertex(b).x} {vertex(b).y}"
          />
        }
      }
      for child in Child.all {
        <g transform="translate({vertex(child).x} {vertex(child).y})"><Badge child={child}/></g>
      }
    </svg>
    <p aria-hidden="true">
      for kind in Bond.all { <span class={kind.name}>{kind.words}</span> }
    </p>
  </section>
}
