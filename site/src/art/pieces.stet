// Drawings of the things that get moved. Each stands on the origin, centered.
import ../rules/scene { Piece }

pub view PieceArt(piece: Piece) {
  live length = if piece.scale == :greater { 98.0 } else { 48.0 }
  live zoom = if piece.scale == :greater { 1.0 } else { 0.6 }

  <g class="ink">
    match piece.thing {
      :pipe => <Pipe length={@length}/>
      :plank => <Plank length={@length}/>
      :ladder => <Ladder length={@length}/>
      :chain => <Chain length={@length}/>
      :bucket => <g transform="scale({@zoom})"><Bucket/></g>
      :brick => <g transform="scale({@zoom})"><Brick/></g>
      :cone => <g transform="scale({@zoom})"><Cone/></g>
      :bag => <g transform="scale({@zoom})"><Bag/></g>
    }
  </g>
}

view Pipe(length: F64) {
  <g transform="translate({-length / 2.0} 0)">
    <path d="M 4 -15 H {length - 4.0} v 15 H 4 a 4 7.5 0 0 1 0 -15 Z" fill="#2f86d0"/>
    <path d="M 7 -11 H {length - 12.0}" stroke="#a5d4fa" stroke-width="2"/>
    <ellipse cx={length - 4.0} cy="-7.5" rx="4.5" ry="7.5" fill="#8fc6f2"/>
    <ellipse cx={length - 4.0} cy="-7.5" rx="2.4" ry="5" fill="#123a5c" stroke="none"/>
  </g>
}

view Plank(length: F64) {
  <g transform="translate({-length / 2.0} 0)">
    <path d="M 0 -5 l 7 -10 H {length} v 5 l -7 10 H 0 Z" fill="#a5642a"/>
    <path d="M 0 -5 l 7 -10 H {length} l -7 10 Z" fill="#e0a257"/>
    <path
      d="M 10 -12 h {length * 0.4} M {length * 0.4} -8.5 h {length * 0.42}"
      stroke="#a5642a"
      stroke-width="1"
    />
  </g>
}

// It's low enough to leave a gap under the next in a stack, where touching rails make a grille.
view Ladder(length: F64) {
  live rungs = (length / 12.0).to_int_clamped(1, 9)

  <g stroke-width="0.9">
    for rung in 0..@rungs {
      <rect x={rung * 11 - @rungs * 11 / 2 + 4} y="-10" width="3" height="8" fill="#fff"/>
    }
    for rail, y in [-11.5, -2.8] key rail {
      <rect x={-length / 2.0} y={y} width={length} height="2.8" rx="1.4" fill="#d8402f"/>
    }
  </g>
}

view Chain(length: F64) {
  live links = (length / 16.0).to_int_clamped(1, 9)

  <g transform="translate({-@links * 8} -7)" fill="none">
    for link in 0..@links {
      <rect x={link * 16 + 1} y="-5" width="14" height="10" rx="5" stroke-width="4.5"/>
      <rect
        x={link * 16 + 1}
        y="-5"
        width="14"
        height="10"
        rx="5"
        stroke="#c3ccd4"
        stroke-width="2"
      />
    }
    for link in 1..@links {
      <rect x={link * 16 - 6} y="-2" width="12" height="4" rx="2" fill="#8d99a4"/>
    }
  </g>
}

view Bucket() {
  <path d="M -17 -30 a 17 14 0 0 1 34 0" fill="none" stroke-width="2"/>
  <path d="M -18 -29 l 4 26 q 14 6 28 0 l 4 -26 Z" fill="#2fa36b"/>
  <ellipse cy="-29" rx="18" ry="5" fill="#17603e"/>
  <path d="M -11 -20 l 2 14" stroke="#93e0b8" stroke-width="2.5"/>
}

view Brick() {
  <path d="M -20 0 v -17 l 9 -12 h 31 v 17 l -9 12 Z" fill="#96351f"/>
  <path d="M -20 -17 l 9 -12 h 31 l -9 12 Z" fill="#e2805e"/>
  <rect x="-20" y="-17" width="31" height="17" fill="#c24f30"/>
  for hole in 0..3 {
    <ellipse cx={hole * 9 - 9} cy="-23" rx="2.8" ry="2.2" fill="#5e2011" stroke="none"/>
  }
}

view Cone() {
  <rect x="-19" y="-6" width="38" height="6" rx="2" fill="#3d3a38"/>
  <path d="M -14 -6 l 10.5 -37 h 7 l 10.5 37 Z" fill="#ff6a1a"/>
  <path d="M -10.6 -18 l 3.1 -11 h 15 l 3.1 11 Z" fill="#fff"/>
}

view Bag() {
  <path d="M -6 -33 l -5 -10 q 11 3 22 0 l -5 10 Z" fill="#f4efe2"/>
  <path d="M -6 -33 q -16 12 -12 28 q 1 5 7 5 h 22 q 6 0 7 -5 q 4 -16 -12 -28 Z" fill="#f4efe2"/>
  <rect x="-8" y="-35" width="16" height="4" rx="2" fill="#7a56b8"/>
  <rect x="-9" y="-20" width="18" height="12" rx="2" fill="#7a56b8" stroke="none"/>
}
