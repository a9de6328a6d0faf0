// The drawings of the children. Each one's colors come from its class in style.css.
import ./children { Child }

pub table Mood | mouth: Str                           | brows: Str {
  calm         | "M-7 11q7 6 14 0"                    | ""
  glad         | "M-10 8q10 17 20 0z"                 | ""
  sly          | "M-7 13q10 3 16-6"                   | "M-16-7h10M6-9l10-4"
  cross        | "M-7 16q7-8 14 0"                    | "M-16-11l11 5M16-11l-11 5"
  worried      | "M-3 14a3 4 0 1 0 6 0a3 4 0 1 0-6 0" | "M-16-7l10-4M16-7l-10-4"
}

// The hair that's behind the face.
table back_hair(child: Child) -> Str {
  :ada   => "M-42-20a15 15 0 1 0 30 0a15 15 0 1 0-30 0M12-20a15 15 0 1 0 30 0a15 15 0 1 0-30 0"
  :bo    => "M-26-10l-2-20l11 3l4-13l10 8l9-10l5 12l13-4l2 24z"
  :cleo  => "M-33 24q-8-58 33-58t33 58z"
  :dev   => "M-29 6q-4-36 29-36t29 36z"
  :effie => "M-22-18q-28 6-22 46q16-6 22-30M22-18q28 6 22 46q-16-6-22-30"
}

table fringe(child: Child) -> Str {
  :ada   => "M-28-2a28 28 0 0 1 56 0q-8-17-28-17t-28 17"
  :bo    => "M-28-2a28 28 0 0 1 56 0l-9-14l-8 3l-7-6l-9 5l-9-3z"
  :cleo  => "M-29 0a29 30 0 0 1 58 0q-14-6-19-20q-14 14-39 20"
  :dev   => "M-28-2a28 28 0 0 1 56 0l-6-10h-44z"
  :effie => "M-28 0a28 30 0 0 1 56 0q-20-8-28-20q-8 12-28 20"
}

// A whole child, who stands on the origin.
pub view Figure(child: Child, mood: Mood, is_running: Bool = false) {
  <g class="figure child-{child.name}" class.running={is_running}>
    <ellipse class="shadow" rx="28" ry="8"/>
    <g class="body">
      <path class="leg" d="M-8-22v18h-4"/>
      <path class="leg other" d="M8-22v18h4"/>
      <path
        class="arms"
        d={if mood == :glad { "M-16-46l-20-14M16-46l20-14" } else { "M-16-46l-11 19M16-46l11 19" }}
      />
      <path class="shirt" d="M-20-19l2-28q18-14 36 0l2 28z"/>
      <g transform="translate(0 -76)"><Head child={child} mood={mood}/></g>
    </g>
  </g>
}

// A small face, to go beside a name.
pub view Portrait(child: Child, mood: Mood = Mood.calm) {
  <svg class="portrait" viewBox="-46 -48 92 92" aria-hidden="true">
    <Badge child={child} mood={mood}/>
  </svg>
}

// A face on a disc of the child's color, centered on the origin.
pub view Badge(child: Child, mood: Mood = Mood.calm) {
  <g class="child-{child.name}">
    <circle class="shirt" cy="-2" r="45"/>
    <Head child={child} mood={mood}/>
  </g>
}

view Head(child: Child, mood: Mood) {
  <path class="hair" d={back_hair(child)}/>
  <circle class="skin" r="27"/>
  <path class="hair" d={fringe(child)}/>
  if child == :dev {
    <path class="cap" d="M-28-14a28 24 0 0 1 56-4l15 2q2 4-3 4z"/>
  }
  <path class="cheeks" d="M-18 9h0M18 9h0"/>
  <path class="eyes" d="M-10 0v2M10 0v2"/>
  <path class="features" d={mood.brows}/>
  <path class="features mouth-{mood.name}" d={mood.mouth}/>
}
