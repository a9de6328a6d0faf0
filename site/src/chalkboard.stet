// The public tally: everyone's points, and what each child remembers of each of the others.
import fields
import extra/data_table
import ./children { Child }
import ./figure { Portrait }
import ./game { Game }
import ./tally { Tally, trust_needed }

data Row { name: Text }
Row is fields.Fields

view Cell(game: Game, child: Child, field: Str) {
  if Child.from_name(field) is some(judge) {
    if judge != child {
      <Memory tally={game.tally} judge={judge} other={child}/>
    }
  } else if field == "points" {
    <strong class="points">"{game.board.score(child)}"</strong>
  } else {
    <span class="who"><Portrait child={child}/>{child.label}</span>
  }
}

view Heading(column: data_table.Column) {
  <th scope="col">
    if Child.from_name(column.field) is some(judge) {
      <span class="judge child-{judge.name}"><b>{judge.label}</b>" trusts"</span>
    } else {
      {column.label}
    }
  </th>
}

pub view Chalkboard(game: Game) {
  live columns = [
    data_table.column("name", "Who is trusted", sortable: false),
    data_table.column("points", "Points", has_data: false),
  ] + Child.all.map(judge => data_table.column(judge.name, judge.label, has_data: false))
  live table =
    data_table.table(Child.all.map(child => Row { name: child.name }), row => row.name, @columns)

  <section class="panel chalkboard">
    <data_table.Table table={@table} label="The tally" cards={false}>
      view header(_, column) { <Heading column={column}/> }
      view cell(row, field) {
        if Child.from_name(row.name) is some(child) {
          <Cell game={game} child={child} field={field}/>
        }
      }
    </data_table.Table>
    <p class="legend">
      "In this tally, each child’s column has a "
      <b>"mark"</b>
      " for every promise broken to them, and how far they trust the others. "
      "A computer child won’t swap or make a truce below {trust_needed}%."
    </p>
  </section>
}

view Memory(tally: Tally, judge: Child, other: Child) {
  live broken = tally.broken(other, judge)

  <span class="memory" class.soured={not tally.trusts(judge, other)}>
    if @broken > 0 {
      <svg
        class="marks"
        viewBox="0 0 {mark_x(@broken - 1) + 5} 20"
        role="img"
        aria-label="{other.label} has broken {@broken.with_noun("promise", "promises")} to {judge.label}"
      >
        for mark in 0..@broken { <path d={stroke(mark)}/> }
      </svg>
    }
    <span class="trust">"{tally.trust(judge, other)}%"</span>
  </span>
}

fn mark_x(mark: Int) -> Int { 4 + mark * 6 }

// Every fifth mark crosses the four before it.
fn stroke(mark: Int) -> Text {
  if mark % 5 == 4 {
    "M{mark_x(mark) - 2} 5l-25 10"
  } else {
    "M{mark_x(mark)} 2l{mark % 2 * 2 - 1} 16"
  }
}
