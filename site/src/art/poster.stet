// The picture on the first screen, where an instruction carries itself out.
import ../rules/scene { Piece }
import ./foreman { Foreman }
import ./landmarks { LandmarkArt }
import ./pieces { PieceArt }
import ./scenery { Ground, Pallet, Skyline, Slab }

const short_pipe = Piece { thing: :pipe, scale: :lesser }

pub view Poster() {
  <figure>
    <figcaption>
      <Foreman mood={:talking}/>
      <p>"Put two " <mark>"short"</mark> " pipes behind the mixer"</p>
    </figcaption>
    <svg viewBox="0 -100 520 450" role="img" aria-label="Two short pipes are moved behind a mixer">
      <g transform="translate(260 0)"><Skyline/><Ground/></g>
      <g transform="translate(260 258)"><Slab/></g>
      <rect class="chalk" x="130" y="36" width="260" height="56" rx="12"/>
      <LandmarkArt landmark={:mixer}/>
      <Stack x={68} piece={Piece { thing: :pipe, scale: :greater }} count={3}/>
      <Stack x={196} piece={short_pipe} count={1}/>
      <Stack x={324} piece={Piece { thing: :bucket, scale: :greater }} count={1}/>
      <Stack x={452} piece={Piece { thing: :plank, scale: :greater }} count={3}/>
      <g class="first"><PieceArt piece={short_pipe}/></g>
      <g class="second"><PieceArt piece={short_pipe}/></g>
    </svg>
  </figure>
}

view Stack(x: Int, piece: Piece, count: Int) {
  <g transform="translate({x} 328)">
    <Pallet/>
    for row in 0..count {
      <g transform="translate(0 {row * -17})"><PieceArt piece={piece}/></g>
    }
  </g>
}
