.asphalt { fill: var(--asphalt); stroke: #d8d2c2; stroke-width: 12; }
.grit { stroke: #fff; stroke-width: 2.5; stroke-linecap: round; opacity: 0.12; }
.tuft { fill: none; stroke: #72a955; stroke-width: 3; stroke-linecap: round; }
.outline { fill: none; stroke-linecap: round; stroke-linejoin: round; }
.apples { stroke: #ee5d4f; stroke-width: 11; stroke-linecap: round; }

.chalk {
  fill: none;
  stroke: #e4e6e6;
  stroke-width: 5;
  stroke-linecap: round;
  stroke-linejoin: round;
}
.path { opacity: 0.7; }
.ring { fill: #ffe08a12; stroke: #ffe08a; stroke-dasharray: 20 18; opacity: 0.7; }
.spot { fill: var(--asphalt); }
.spot-corner { fill: #5a6472; stroke-width: 8; }
.spot-middle, .spot-ring { stroke: #ffe08a; }
.doodles { stroke-width: 4; opacity: 0.45; }
