// The story so far, with the latest news first.
import ./game { Event }
import ./narration

pub view Story(events: [Event]) {
  live lines = events.filter_map(narration.line)

  <section class="panel story">
    <div role="log" aria-label="The story so far" tabindex="0">
      for i in reverse 0..@lines.size { <p class={@lines[i].tone.name}>{@lines[i].text}</p> }
      <p>"Playtime began."</p>
    </div>
  </section>
}
