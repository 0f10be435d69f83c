// A tower that gains a floor for each word that's learned.
import ./scenery { Skyline }

const floor_height = 12

pub view Tower(built: Int, planned: Int) {
  live roof = -built * floor_height

  <svg
    viewBox="-130 -400 260 420"
    role="img"
    aria-label="A tower with {built} of its {planned} floors"
  >
    <g transform="translate(110 0) scale(0.8)"><Skyline/></g>
    <rect x="-130" width="260" height="20" fill="#ecd6a8"/>
    for level in 0..planned { <Floor level={level} is_built={level < built}/> }
    if built == planned {
      <g class="ink" transform="translate(0 {@roof})">
        <path d="M 0 -58 h 34 l -8 10 l 8 10 h -34 Z" fill="#f47b20"/>
        <path d="M -12 0 L -1 -30 V -58 h 2 V -30 L 12 0 Z" fill="#dfe4e8"/>
      </g>
    } else {
      <g fill="none" stroke="#e8a200">
        <path d="M -92 0 V {@roof - 68} M -118 {@roof - 52} H 30" stroke-width="6"/>
        <path d="M -116 {@roof - 52} l 24 -16 l 110 16 M 0 {@roof - 52} v 26" stroke-width="1.5"/>
        <path d="M -16 {@roof - 23} h 32" stroke="#46525e" stroke-width="7"/>
      </g>
    }
  </svg>
}

view Floor(level: Int, is_built: Bool) {
  // The tower steps in every five floors.
  live width = 128 - level / 5 * 18

  <g transform="translate({-@width / 2} {-(level + 1) * floor_height})">
    if is_built {
      <rect class="floor ink" width={@width} height={floor_height} fill="#2c6e75"/>
      <path d="M 4 6 H {@width - 3}" stroke="#ffe680" stroke-width="5" stroke-dasharray="5 4"/>
    } else {
      <rect width={@width} height={floor_height} fill="#fff" fill-opacity="0.4" stroke="#76afc8"/>
    }
  </g>
}
