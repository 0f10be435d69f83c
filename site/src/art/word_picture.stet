// A picture of each word's meaning, for a learner who has no hint or can't read it.
import icons { Icon }
import ../rules/scene { Piece }
import ../rules/words { Adjective, Relation, Word }
import ./landmarks { LandmarkArt }
import ./pieces { PieceArt }

pub view WordPicture(word: Word) {
  <span class="word-picture" data-word={word.text()} aria-hidden="true">
    match word {
      :number(number) => <svg viewBox="0 0 80 60"><Dots count={number.value}/></svg>
      :size(size) => <svg viewBox="0 0 80 60"><Sizes size={size}/></svg>
      :thing(thing) => <svg
        viewBox={if thing.shape == :slender { "-52 -47 104 78" } else { "-36 -48 72 54" }}
      >
        <g transform={if thing.shape == :slender { "rotate(-24 0 -8)" }}>
          <PieceArt piece={Piece { thing, scale: :greater }}/>
        </g>
      </svg>
      :relation(relation) => <svg viewBox="0 0 80 60"><BallAndBox relation={relation}/></svg>
      :landmark(landmark) => <svg viewBox="134 64 252 189"><LandmarkArt landmark={landmark}/></svg>
      :put => <Icon name={icons.arrow_down_to_line}/>
      :the => <Icon name={icons.pointer}/>
    }
  </span>
}

view Dots(count: Int) {
  <text x="40" y="34" text-anchor="middle" font-size="34" font-weight="700" fill="#35302c">
    "{count}"
  </text>
  for dot in 0..count {
    <circle class="ink" cx={47 - count * 7 + dot * 14} cy="48" r="5.5" fill="#f47b20"/>
  }
}

// Both sizes are drawn, since neither means anything alone. The one that's meant is filled in.
view Sizes(size: Adjective) {
  if size.shape == :slender {
    <Sample x={8} y={13} width={26} height={12} is_meant={size.scale == :lesser}/>
    <Sample x={8} y={35} width={64} height={12} is_meant={size.scale == :greater}/>
  } else {
    <Sample x={8} y={34} width={17} height={17} is_meant={size.scale == :lesser}/>
    <Sample x={32} y={11} width={40} height={40} is_meant={size.scale == :greater}/>
  }
}

view Sample(x: Int, y: Int, width: Int, height: Int, is_meant: Bool) {
  if is_meant {
    <rect class="ink" x={x} y={y} width={width} height={height} rx="3" fill="#f47b20"/>
  } else {
    <rect
      x={x}
      y={y}
      width={width}
      height={height}
      rx="3"
      fill="none"
      stroke="#9a8f7c"
      stroke-dasharray="3 3"
    />
  }
}

table ball_center(relation: Relation) -> (Int, Int) {
  :behind      => (54, 20)
  :in_front_of => (38, 48)
  :next_to     => (69, 39)
  :on          => (40, 14)
  :under       => (39, 42)
}

view BallAndBox(relation: Relation) {
  <g class="ink">
    if relation == :behind { <Ball relation={relation}/> }
    if relation is :on | :under {
      <path class="legs" d="M 16 30 h 4 v 23 h -4 Z M 59 30 h 4 v 23 h -4 Z" fill="#8794a0"/>
      <path class="deck" d="M 13 26 l 6 -7 h 42 l 5 7 v 4 h -53 Z" fill="#cfd7dd"/>
    } else {
      <path d="M 18 48 v -22 l 7 -8 h 30 v 22 l -7 8 Z" fill="#8794a0"/>
      <path d="M 18 26 l 7 -8 h 30 l -7 8 Z" fill="#e6ebee"/>
      <rect x="18" y="26" width="30" height="22" fill="#bcc6ce"/>
    }
    if relation != :behind { <Ball relation={relation}/> }
  </g>
}

view Ball(relation: Relation) {
  <circle cx={ball_center(relation).0} cy={ball_center(relation).1} r="9.5" fill="#f47b20"/>
}
