// How the floors and the scenery look from above.
import ../drawing/paths { size }
import ../rules/revolve { Floor, Rims }
import ../rules/scenery { Piece, post_width }
import ../rules/spot { stage_radius }

pub view Boards(floor: Floor, rims: Rims) {
  match floor {
    :stage => <Stage/>
    :ring => <Turntable class="ring" inner={size(rims.disk)} outer={size(rims.ring)}/>
    :disk => <Turntable class="disk" inner={0.0} outer={size(rims.disk)}/>
  }
}

view Stage() {
  <circle class="stage" r={size(stage_radius)}/>
  for seat in 3..=11 {
    for side in [-1, 1] {
      <rect
        class="seat"
        x="-15"
        y="664"
        width="30"
        height="26"
        rx="8"
        transform="rotate({F64(side * seat) * 3.4 + F64(side) * 2.0})"
      />
    }
  }
  <text class="audience" y="688">"AUDIENCE"</text>
}

// The notch points at the audience as the scene opens.
view Turntable(inner: F64, outer: F64, ...g) {
  <g ...>
    <circle class="boards" r={outer}/>
    for degrees in 0..360 by 10 {
      <line
        class="seam"
        y1={if degrees % 30 == 0 { inner } else { outer - 16.0 }}
        y2={outer}
        transform="rotate({degrees})"
      />
    }
    <path class="notch" d="M0 {outer}l-16 -30h32z"/>
  </g>
}

// A piece of scenery, about its own middle.
pub view Outline(piece: Piece) {
  half = size(piece.width) / 2.0
  depth = size(piece.depth())

  <g class="outline is-{piece.kind.name}">
    match piece.kind {
      :doorway => {
        <path class="threshold" d="M{-half} 0H{half}"/>
        for side in [-1, 1] {
          wide = size(post_width)
          <rect
            x={F64(side) * (half + wide / 2.0) - wide / 2.0}
            y={-depth / 2.0}
            width={wide}
            height={depth}
            rx="3"
          />
        }
      }
      :wall | :bench => <rect x={-half} y={-depth / 2.0} width={2.0 * half} height={depth} rx="5"/>
      :table => <circle r={half}/>
      :tree => for degrees in 0..360 by 60 {
        <circle cy={half / 2.0} r={half / 2.0} transform="rotate({degrees})"/>
      }
      :lamp => {
        <circle r={half * 1.6} opacity="0.18"/>
        <circle r={half * 0.7}/>
      }
    }
  </g>
}
