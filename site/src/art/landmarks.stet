// Drawings of the landmarks, each placed as in its bay. The truck and the cabin face the learner,
// so that what's in front of them from where the learner stands is also at their own front.
// A `deck` is what things go on, and `legs` are what they go between. The tests measure both.
import ../rules/words { Landmark }

pub view LandmarkArt(landmark: Landmark) {
  <g class="ink bold">
    match landmark {
      :mixer => <Mixer/>
      :truck => <Truck/>
      :bench => <Bench/>
      :scaffold => <Scaffold/>
      :cabin => <Cabin/>
    }
  </g>
}

view Mixer() {
  <ellipse class="shadow" cx="260" cy="236" rx="104" ry="12"/>
  <path
    d="M 196 222 H 322 M 222 222 L 260 160 L 300 222 M 192 236 L 206 160"
    fill="none"
    stroke-width="10"
  />
  <path
    d="M 196 222 H 322 M 222 222 L 260 160 L 300 222 M 192 236 L 206 160"
    fill="none"
    stroke="#6b7783"
    stroke-width="6"
  />
  <rect x="298" y="162" width="48" height="46" rx="6" fill="#46525e"/>
  <path d="M 310 175 h 24 m -24 10 h 24 m -24 10 h 24" stroke="#aab5bf"/>
  <g transform="translate(260 150) rotate(-38)">
    <path d="M -27 -58 L -50 -8 V 18 Q -46 48 0 50 Q 46 48 50 18 V -8 L 27 -58 Z" fill="#f47b20"/>
    <path d="M -19 -44 L -35 -12" stroke="#ffc48f" stroke-width="5"/>
    <rect x="-53" y="-6" width="106" height="12" rx="3" fill="#46525e"/>
    <ellipse cy="-58" rx="28" ry="10" fill="#ffa45c"/>
    <ellipse cy="-58" rx="21" ry="6" fill="#4a4642"/>
  </g>
  <circle cx="194" cy="170" r="19" fill="none" stroke-width="4"/>
  <path d="M 175 170 h 38 M 194 151 v 38"/>
  <circle cx="312" cy="222" r="18" fill="#35302c"/>
  <circle cx="312" cy="222" r="7" fill="#f5c518"/>
}

view Truck() {
  <ellipse class="shadow" cx="260" cy="238" rx="116" ry="11"/>
  for x in [156, 186, 310, 340] {
    <rect
      x={x}
      y={if 180 < x < 330 { 208 } else { 176 }}
      width="24"
      height="36"
      rx="7"
      fill="#35302c"
    />
  }
  <path d="M 158 102 H 362 L 376 164 V 186 H 144 V 164 Z" fill="#1c6f8c"/>
  <path class="deck" d="M 163 112 H 357 L 369 164 H 151 Z" fill="#c9b79a"/>
  <path d="M 201 113 l -7 50 M 240 113 l -2 50 M 280 113 l 2 50 M 319 113 l 7 50" stroke="#a8946f"/>
  <path
    d="M 204 162 H 316 q 10 0 12 10 l 6 28 v 28 H 186 v -28 l 6 -28 q 2 -10 12 -10 Z"
    fill="#2ba3c9"
  />
  <path d="M 204 170 H 316 l 6 26 H 198 Z" fill="#d5f0fa"/>
  <path d="M 222 192 l 12 -18 m -2 18 l 12 -18" stroke="#fff" stroke-width="3"/>
  <rect x="228" y="204" width="64" height="17" rx="3" fill="#35424d"/>
  <path d="M 235 210 h 50 m -50 6 h 50" stroke="#aab5bf"/>
  <circle cx="206" cy="212" r="8" fill="#fff3b0"/>
  <circle cx="314" cy="212" r="8" fill="#fff3b0"/>
  <rect x="180" y="224" width="160" height="10" rx="4" fill="#dfe4e8"/>
}

view Bench() {
  <path class="shadow" d="M 160 196 H 360 L 376 244 H 144 Z"/>
  for x in [162, 349] { <rect x={x} y="170" width="9" height="38" fill="#7c4a1e"/> }
  <g class="legs">
    for x in [143, 365] {
      <rect x={x} y="170" width="12" height="74" fill="#a5642a"/>
    }
  </g>
  <path class="deck" d="M 158 122 H 362 L 380 168 H 140 Z" fill="#d99a52"/>
  <path d="M 153 137 H 367 M 147 152 H 373" stroke="#b97a36"/>
  <rect x="140" y="168" width="240" height="12" fill="#a5642a"/>
}

view Scaffold() {
  live back = "M 164 206 V 72 M 356 206 V 72 M 164 98 H 356 M 164 172 L 356 202 M 164 202 L 356 172"
  live front = "M 147 242 V 92 M 373 242 V 92 M 147 118 L 164 98 M 373 118 L 356 98"

  <path class="shadow" d="M 160 196 H 360 L 376 244 H 144 Z"/>
  <Tubes d={@back}/>
  <path class="deck" d="M 160 122 H 360 L 376 168 H 144 Z" fill="#aeb9c2"/>
  <path d="M 155 137 H 365 M 150 152 H 370" stroke="#8794a0"/>
  <rect x="144" y="168" width="232" height="9" fill="#f5c518"/>
  <g class="legs"><Tubes d={@front}/></g>
  for x in [147, 373] {
    <rect x={x - 10} y="240" width="20" height="5" fill="#46525e"/>
    <rect x={x - 6} y="166" width="12" height="13" rx="2" fill="#d8402f"/>
  }
}

view Tubes(d: Str) {
  <path d={d} fill="none" stroke-width="8"/>
  <path d={d} fill="none" stroke="#cfd7dd" stroke-width="4.5"/>
}

view Cabin() {
  <ellipse class="shadow" cx="260" cy="238" rx="118" ry="10"/>
  <rect x="156" y="120" width="208" height="114" fill="#f6f3ea"/>
  for rib in 1..13 { <path d="M {156 + rib * 16} 126 v 106" stroke="#dcd6c6"/> }
  <path d="M 166 98 H 354 L 370 118 H 150 Z" fill="#8d99a4"/>
  <rect x="150" y="118" width="220" height="9" fill="#1f5f9e"/>
  <rect x="153" y="230" width="214" height="9" fill="#1f5f9e"/>
  <rect x="176" y="146" width="46" height="84" fill="#2f86d0"/>
  <circle cx="213" cy="190" r="3" fill="#f5c518"/>
  <rect x="246" y="146" width="96" height="44" rx="2" fill="#d5f0fa"/>
  <path d="M 294 146 v 44"/>
  <rect x="300" y="199" width="42" height="22" rx="2" fill="#dfe4e8"/>
  <path d="M 307 206 h 28 m -28 8 h 28" stroke="#8794a0"/>
}
