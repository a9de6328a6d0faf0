// The parts of the playground that never move.
import ./layout { point }
import ./yard { Spot }

pub view Scenery() {
  <defs>
    <pattern
      id="grit"
      width="94"
      height="83"
      patternUnits="userSpaceOnUse"
      patternTransform="rotate(24)"
    >
      <path class="grit" d="M8 9h1M40 21h2M71 6h1M22 48h1M58 55h2M86 40h1M35 74h1M77 72h2"/>
    </pattern>
    <pattern id="tufts" width="83" height="71" patternUnits="userSpaceOnUse">
      <path class="tuft" d="M14 24l-4-9m4 9v-11m0 11l5-9M58 60l-4-8m4 8l4-9"/>
    </pattern>
    <filter id="chalk" filterUnits="userSpaceOnUse" x="-500" y="-500" width="1000" height="1000">
      <feTurbulence type="fractalNoise" baseFrequency="0.3" numOctaves="2"/>
      <feDisplacementMap in="SourceGraphic" scale="6"/>
    </filter>
  </defs>
  <rect fill="#93c572" x="-500" y="-500" width="1000" height="1000"/>
  <rect fill="url(#tufts)" x="-500" y="-500" width="1000" height="1000"/>
  <rect class="asphalt" x="-440" y="-440" width="880" height="880" rx="110"/>
  <rect fill="url(#grit)" x="-434" y="-434" width="868" height="868" rx="110"/>
  <Chalk/>
  <Tree/>
  <Swings/>
  <Sandpit/>
  <Bench/>
}

view Chalk() {
  <g class="chalk" filter="url(#chalk)">
    <circle class="ring" r="162"/>
    for i, (from, to) in yard.paths key i {
      (a, b) = (point(from), point(to))
      <line class="path" x1={a.x} y1={a.y} x2={b.x} y2={b.y}/>
    }
    for spot in Spot.all {
      radius = match spot.zone {
        :corner => 58
        :middle => 40
        :ring | :lane | :side => 23
      }
      <circle class="spot spot-{spot.zone.name}" cx={point(spot).x} cy={point(spot).y} r={radius}/>
    }
    <g class="doodles">
      <path
        stroke="#ffe08a"
        d="M-250-232a18 18 0 1 0 36 0a18 18 0 1 0-36 0m18-28v-10m0 66v10m-28-38h-10m66 0h10m-58-20l-7-7m47 47l7 7m-7-47l7-7m-47 47l-7 7"
      />
      <path stroke="#ffb3c7" d="M232-208c-50-34-20-66 0-38c20-28 50 4 0 38"/>
      <path stroke="#a8dcff" d="M232 202l19 56l-49-35h60l-49 35z"/>
      <path
        stroke="#c3f0a8"
        d="M-232 232a5 5 0 0 1 10 0a11 11 0 0 1-22 0a17 17 0 0 1 34 0a23 23 0 0 1-46 0"
      />
    </g>
  </g>
}

view Tree() {
  <g transform="translate(-432 -428)">
    <path fill="#8a5a3b" d="M-10 10h20l6 62h-32z"/>
    <circle fill="#3f8a4d" cx="-28" cy="0" r="32"/>
    <circle fill="#3f8a4d" cx="28" cy="-2" r="33"/>
    <circle fill="#54a35c" cx="0" cy="-26" r="38"/>
    <path class="apples" d="M-30 4h0M-8-36h0M18-16h0M38 10h0"/>
  </g>
}

view Swings() {
  <g class="outline" transform="translate(428 -430)">
    <path stroke="#fdf6e3" stroke-width="3" d="M-15-46v62M15-46v62"/>
    <path stroke="#d9534a" stroke-width="9" d="M-54 42l12-90h84l12 90"/>
    <path stroke="#ffcf4d" stroke-width="9" d="M-19 18h38"/>
  </g>
}

view Sandpit() {
  <g transform="translate(432 440)">
    <rect
      fill="#f3dc9c"
      stroke="#b07d4a"
      stroke-width="9"
      x="-54"
      y="-42"
      width="108"
      height="86"
      rx="16"
    />
    <path fill="#d9b466" d="M-38 24v-42h9v8h9v-8h9v8h9v-8h9v42z"/>
    <path fill="#3e8ed0" d="M15-2h28l-4 27h-20z"/>
    <path class="outline" stroke="#3e8ed0" stroke-width="3" d="M17-2a12 14 0 0 1 24 0"/>
  </g>
}

view Bench() {
  <g class="outline" transform="translate(-432 442)">
    <path stroke="#4a4038" stroke-width="7" d="M-36-34v72M36-34v72"/>
    <path stroke="#c98a4b" stroke-width="13" d="M-48-28h96M-48-10h96"/>
    <path stroke="#e0a461" stroke-width="16" d="M-52 13h104"/>
  </g>
}
