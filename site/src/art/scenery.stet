// The backdrop of the yard. It runs on past the drawing's edges, to fill a window of any shape.

// The sky and the city, standing on the origin.
pub view Skyline() {
  <rect x="-2000" y="-2000" width="4000" height="2000" fill="#bfe5f2"/>
  <circle cx="-170" cy="-68" r="19" fill="#fff4c2"/>
  <g fill="#9bc9dc">
    for block in -34..34 {
      height = 30 + (block * block * 7 + block * 3).floor_mod(31)
      <rect x={block * 44} y={-height} width={26 + (block * 5).floor_mod(14)} height={height}/>
    }
  </g>
  <g fill="#76afc8">
    // These two are the Burj Khalifa and the Burj Al Arab.
    <path d="M 44 0 v -34 h 5 v -16 h 4 v -16 h 3 v -12 l 2 -16 l 2 16 v 8 h 3 v 14 h 4 v 16 h 5 v 40 Z"/>
    <path d="M -360 0 v -84 h 3 v 10 q 40 22 32 74 Z"/>
  </g>
  <Crane x={200}/>
  <Crane x={-470}/>
}

view Crane(x: Int) {
  <g transform="translate({x} 0)" fill="none" stroke="#e8a200" stroke-linejoin="round">
    <path d="M 0 0 V -86 M -30 -72 H 96" stroke-width="5"/>
    <path d="M -28 -72 L 0 -86 L 84 -72 M 70 -72 v 22" stroke-width="1.5"/>
    <path d="M -30 -65 h 13 M 60 -47 h 20" stroke="#5d7685" stroke-width="8"/>
  </g>
}

// The fence along the back of a bay, and the sand in front of it. The origin is the top of the
// fence.
pub view Ground() {
  <rect x="-2000" width="4000" height="2000" fill="#ecd6a8"/>
  <rect x="-2000" width="4000" height="24" fill="#2c6e75"/>
  <path d="M -2000 12 H 2000" stroke="#245b61" stroke-width="24" stroke-dasharray="3 49"/>
  <rect x="-2000" y="24" width="4000" height="5" fill="#d9c08c"/>
  <g fill="#d9c08c">
    for stone in -60..60 {
      <ellipse
        cx={stone * 19}
        cy={44 + (stone * stone * 37 + stone * 91).floor_mod(268)}
        rx="4"
        ry="1.8"
      />
    }
  </g>
}

// The concrete slab that the store is on. The origin is on its far edge.
pub view Slab() {
  <rect x="-2000" width="4000" height="2000" fill="#d5d6d2"/>
  <rect x="-2000" width="4000" height="7" fill="#f5c518"/>
  <path d="M -2000 3.5 H 2000" stroke="#35302c" stroke-width="7" stroke-dasharray="18 18"/>
}

pub view Pallet() {
  <g class="ink" fill="#b9a58a">
    for x in [-56, -7, 42] { <rect x={x} y="5" width="14" height="7"/> }
    <rect x="-60" width="120" height="5"/>
  </g>
}
