// The foreman, who gives the instructions.

pub type Mood = talking | puzzled | pleased

table mouth(mood: Mood) -> Str {
  :talking => "M 34 63 q 6 5 12 0"
  :puzzled => "M 34 66 q 6 -3 12 -1"
  :pleased => "M 31 61 q 9 13 18 0 Z"
}

pub view Foreman(mood: Mood) {
  <svg class="foreman ink" viewBox="-6 0 92 92" aria-hidden="true">
    <path d="M 5 97 q 1 -21 25 -23 h 20 q 24 2 25 23 Z" fill="#f47b20"/>
    <path d="M 31 74 l 9 14 l 9 -14 Z" fill="#2c6e75"/>
    <path d="M 21 78 v 19 M 59 78 v 19" stroke="#f3f5f6" stroke-width="5" stroke-linecap="butt"/>
    <g transform={if mood == :puzzled { "rotate(-8 40 70)" }}>
      <path d="M 19 42 a 5 6 0 0 0 0 12 h 42 a 5 6 0 0 0 0 -12 Z" fill="#b97a4b"/>
      <path d="M 19 34 v 20 a 21 22 0 0 0 42 0 v -20 Z" fill="#c98a58"/>
      <path d="M 15 36 a 25 27 0 0 1 50 0 Z" fill="#fff"/>
      <rect x="35" y="6" width="10" height="22" rx="3" fill="#e9edf0"/>
      <rect x="10" y="33" width="60" height="6" rx="3" fill="#fff"/>
      if mood == :pleased {
        <path d="M 27 49 q 4 -5 8 0 M 45 49 q 4 -5 8 0" fill="none" stroke-width="2"/>
      } else {
        for x in [31, 49] { <circle cx={x} cy="47" r="2" fill="#35302c"/> }
      }
      <path d={mouth(mood)} fill={if mood == :pleased { "#fff" } else { "none" }} stroke-width="2"/>
      <path d="M 29 60 q 5 -8 11 -4 q 6 -4 11 4 q -6 0 -11 -2 q -5 2 -11 2 Z" fill="#35302c"/>
    </g>
  </svg>
}
