// The backdrop of the yard. It runs on past the drawing's edges, to fill a window of any shape.

// The sky and the city, standing on the origin.
pub view Skyline() {
  <rect x="-2000" y="-2000" width="4000" height="2000" fill="#bfe5f2"/>
  <circle cx="-170" cy="-68" r="19" fill="#fff4c2"/>
  <g fill="#9bc9dc">
    for block in -34..34 {
      height = 30 + (block * block * 7 + block * 3).floor_mod(31)
      <rect x={block * 44} y={-height} width={26 + (block * 5).floor_mod(14)} height={height}/>
    }
  </g>
  <g fill="#76afc8">
    // These two are the Burj Khalifa and the Burj Al Arab.
    <path d="M 44 0 v -34 h 5 v -16 h 4 v -16 h 3 v -12 l 2 -16 l 2 16 v 8 h 3 v 14 h 4 v 16 h 5 v 40 Z"/>
    <path d="M -360 0 v -84 h 3 v 10 q 40 22 32 74 Z"/>
  </g>
  <Crane x={200}/>
  <Crane x={-470}/>
}

view Crane(x: Int) {
  <g transform="translate({x} 0)" fill="none" stroke="#e8a200" stroke-linejoin="round">
    <path d="M 0 0 V -86 M -30 -72 H 96" stroke-width="5"/>
    <path d="M -28 -72 L 0 -86 L 84 -72 M 70 -72 v 22" stroke-width="1.5"/>
    <path d="M -30 -65 h 13 M 60 -47 h 20" stroke="#5d7685" stroke-width="8"/>
  </g>
}

// The fence along the back of a bay, and the sand in front of it. The origin is the top of the
// fence.
pub view Ground() {
  <rect x="-2000" width="4000" height="2000" fill="#ecd6a8"/>
  <rect x="-2000" width="4000" height="24" fill="#2c6e75"/>
  <path d="M -2000 12 H 2000" stroke="#245b61" stroke-width="24" stroke-dasharray="3 49"/>
  <rect x="-2000" y="24" width="4000" height="5" fill="#d9c08c"/>
  <g fill="#d9c08c">
    for stone in -60..60 {
      <ellipse
        cx={stone * 19}
        cy={44 + (stone * stone * 37 + stone * 91).floor_mod(268)}
        rx="4"
        ry="1.8"
      />
    }
  </g>
}

// These fill out a yard that has no landmarks yet. The origin is the corner of its one bay.
pub view Surroundings() {
  <Palm x={-120} y={190}/>
  <Palm x={-210} y={250}/>
  <Palm x={790} y={170}/>
  <g class="ink bold">
    <ellipse class="shadow" cx="650" cy="238" rx="104" ry="10"/>
    <path d="M 658 160 l 22 -64 m -9 -3 l 18 6" fill="none" stroke-width="6"/>
    <path
      d="M 556 236 q 40 -20 62 -66 q 22 -34 46 -4 q 30 50 80 70 q -94 10 -188 0 Z"
      fill="#e3b566"
    />
    <path d="M 628 186 l -10 18 M 666 200 l 14 14 M 640 214 v 8" stroke="#b98a3c"/>
  </g>
}

view Palm(x: Int, y: Int) {
  <g class="ink bold" transform="translate({x} {y})">
    <ellipse class="shadow" rx="44" ry="7"/>
    <path d="M -8 0 q 8 -60 4 -112 h 10 q 8 52 4 112 Z" fill="#a5743c"/>
    for angle in [-52, -14, 26] {
      for side in [-1, 1] {
        <path
          transform="translate(1 -112) scale({side} 1) rotate({angle})"
          d="M 0 0 q 34 -26 66 10 q -32 -10 -66 -10 Z"
          fill="#4c9a55"
        />
      }
    }
  </g>
}

// The concrete slab that the store is on. The origin is on its far edge.
pub view Slab() {
  <rect x="-2000" width="4000" height="2000" fill="#d5d6d2"/>
  <rect x="-2000" width="4000" height="7" fill="#f5c518"/>
  <path d="M -2000 3.5 H 2000" stroke="#35302c" stroke-width="7" stroke-dasharray="18 18"/>
}

pub view Pallet() {
  <g class="ink" fill="#b9a58a">
    for x in [-56, -7, 42] { <rect x={x} y="5" width="14" height="7"/> }
    <rect x="-60" width="120" height="5"/>
  </g>
}
