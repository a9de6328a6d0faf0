// The first screen, where people choose their children.
import ./board { Rounds }
import ./children { Child }
import ./contest { Setup }
import ./figure { Portrait }
import ./session

const lengths: [Rounds; 3] = [10, 15, 20]

table character(child: Child) -> Str {
  :ada   => "Steady. Weighs it all up."
  :bo    => "Loyal. Prizes a good name."
  :cleo  => "Daring. Will risk a corner."
  :dev   => "Sly. Hates a leader."
  :effie => "Wary. Clings to her corner."
}

pub view Lobby() {
  live setup = session.setup

  <section class="panel lobby" aria-label="New match">
    <h2>"“Swap with me. I promise I’ll run.”"</h2>
    <p>
      "Trade corners with a friend, and you both score. But whoever runs first leaves a corner "
      "open to the child in the middle, and a friend who stays home can pocket the runner’s "
      "points. Every broken promise is chalked up for all to see."
    </p>
    <ul>
      for child in Child.all { <Seat child={child}/> }
    </ul>
    <div class="choices">
      <label>
        "Starts in the middle"
        <select
          value={@setup.in_middle}
          on.change={session.change_setup(Setup { ..@setup, in_middle: value })}
        >
          for child in Child.all { <option value={child.name}>{child.label}</option> }
        </select>
      </label>
      <div class="segmented" role="group" aria-label="Length">
        for rounds in lengths {
          <button
            aria-pressed={@setup.rounds == rounds}
            on.click={session.change_setup(Setup { ..@setup, rounds })}
          >
            "{rounds} rounds"
          </button>
        }
      </div>
    </div>
    <button class="primary begin" on.click={session.begin()}>
      if @setup.people.is_empty() { "Watch them play" } else { "Start the match" }
    </button>
  </section>
}

view Seat(child: Child) {
  live is_person = session.setup.is_person(child)

  fn seat(is_for_person: Bool) {
    var people = session.setup.people.filter(other => other != child)
    if is_for_person { people.push(child) }
    session.change_setup(Setup { ..session.setup, people })
  }

  <li>
    <Portrait child={child} mood={if @is_person { :glad } else { :calm }}/>
    <div class="who">
      <strong>{child.label}</strong>
      <small>
        if @is_person { "Played by one of you." } else { {character(child)} }
      </small>
    </div>
    <div class="segmented">
      <button
        aria-label="Person plays {child.label}"
        aria-pressed={@is_person}
        on.click={seat(true)}
      >
        "Person"
      </button>
      <button
        aria-label="Computer plays {child.label}"
        aria-pressed={not @is_person}
        on.click={seat(false)}
      >
        "Computer"
      </button>
    </div>
  </li>
}
