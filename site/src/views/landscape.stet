// The sky, the ground and the nests, which the fence is drawn over.
import ../drawing/geometry { point_list }
import ../drawing/scene {
  rock_outline, scene_height, scene_left, scene_top, scene_width, soil, surface,
}
import ../rules/ground { Distance, Ground }
import ../rules/section { Section }

const tufts: List<Distance> = [128, 272, 345, 362, 438, 476]

pub view Landscape(section: Section) {
  <defs>
    <linearGradient id="sky" x1="0" y1="0" x2="0" y2="1">
      <stop class="zenith" offset="0"/>
      <stop class="horizon" offset="0.72"/>
    </linearGradient>
    <pattern id="grit" width="46" height="38" patternUnits="userSpaceOnUse">
      <path class="grit" d="M6 8h2M28 4h1M19 21h3M39 27h1M9 33h1"/>
    </pattern>
  </defs>
  <rect class="sky" x={scene_left} y={scene_top} width={scene_width} height={scene_height}/>
  <path class="hills" d="M-540 -150q90 -60 190 -15t200 55t190 40t180 -25V150H-540Z"/>
  <path class="hills" d="M-540 -70q130 -50 260 -10t260 45t240 -10V150H-540Z"/>
  <HeightLines/>
  for index, top in section.rock_tops key index {
    <polygon class="rock" points={point_list(rock_outline(top))}/>
  }
  <Soil ground={section.ground}/>
  <Nest/>
}

view HeightLines() {
  for meters in 1..=3 {
    <path class="rule" d="M{scene_left + 42} {-meters * 100}H0"/>
  }
}

view Soil(ground: Ground) {
  live outline = point_list(soil(ground))

  <polygon class="topsoil" points={@outline}/>
  <polygon class="subsoil" points={@outline} transform="translate(0 88)"/>
  <polygon class="gritty" points={@outline}/>
  <polyline class="turf" points={point_list(surface(ground))}/>
  for distance in tufts { <Tuft x={-distance} y={-ground.elevation(distance)}/> }
}

view Tuft(x: Int, y: Int) {
  <path
    class="tuft"
    transform="translate({x} {y})"
    d="M-2 0q-1 -8 -7 -12M0 0q0 -10 -2 -17M2 0q1 -9 7 -14"
  />
}

// A plover stands by its eggs.
view Nest() {
  <Tuft x={78} y={0}/>
  <Tuft x={202} y={0}/>
  <g transform="translate(130 -2)">
    <ellipse class="egg" cx="-5" cy="-7" rx="4" ry="5.5"/>
    <ellipse class="egg" cx="4" cy="-7" rx="4" ry="5.5"/>
    <path class="straw" d="M-16 -6q16 5 32 0q-4 8 -16 8t-16 -8"/>
    <path class="legs" d="M38 0v-11M43 0l-1 -11M27 -27l-7 2"/>
    <path class="egg" d="M26 -27a6 6 0 0 1 12 -1q10 1 21 9q-8 10 -21 9q-11 -3 -12 -17"/>
    <path class="straw" d="M35 -25q12 -3 26 6q-20 9 -26 -6"/>
    <circle cx="30" cy="-28" r="1.1"/>
  </g>
}
