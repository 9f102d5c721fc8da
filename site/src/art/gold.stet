// The collector's gold.
import ./colors

const bright = "#ffc82e"
const dark = "#4d3000"

// A dark edge shows the gold on paper, and its brightness shows it over ink. Its outer circle is as
// far as the date circle's middle may stray.
pub view Target() {
  <g class="target" fill="none" stroke-linecap="round" stroke-linejoin="round">
    <g stroke={dark} stroke-width="9.5"><Sights/></g>
    <g stroke={bright} stroke-width="5.5"><Sights/></g>
  </g>
}

view Sights() {
  <circle r="20"/>
  <circle r="9"/>
  <path d="M0 0h0M-36-20v-16h16M20-36h16v16M36 20v16h-16M-20 36h-16v-16"/>
}

// Two laurel branches frame her face, and a spark marks the middle.
pub view Wreath() {
  <g class="wreath" fill={bright} stroke={dark} stroke-width="2" stroke-linejoin="round">
    for side in [-1, 1] {
      for turn in [128, 104, 80, 56, 32, 8] {
        <g transform="scale({side} 1) rotate({turn}) translate(0 46)">
          for splay in [-24, 40] {
            <path d="M0 0Q-11-10-26 0Q-11 10 0 0Z" transform="rotate({splay})"/>
          }
        </g>
      }
    }
    <path d={star(4, 10.0, 3.5)} stroke-width="1.5"/>
  </g>
}

pub view Sparks() {
  <g fill={bright} stroke={dark} stroke-width="1.5" stroke-linejoin="round">
    for turn in 0..360 by 30 {
      <path
        d={star(4, 13.0, 4.5)}
        transform="rotate({turn}) translate(0 {if turn % 60 == 0 { 72 } else { 98 }})"
      />
    }
  </g>
}

// It fits in a circle of radius 22.
pub view Seal() {
  <g class="seal" fill={colors.gold} stroke="#8a6414" stroke-linejoin="round">
    <path d={star(16, 22.0, 18.5)}/>
    <circle r="14.5" fill={bright}/>
    <path d={star(5, 11.0, 4.5)} fill="#8a6414"/>
  </g>
}

// The path of a star, whose points reach to `outer` and whose notches to `inner`.
fn star(points: Int, outer: F64, inner: F64) -> Text {
  corners = List.filled_by(2 * points, i => {
    angle = (180.0 * F64(i) / F64(points)).to_radians()
    radius = if i % 2 == 0 { outer } else { inner }
    "{(radius * angle.sin()).to_fixed(1)} {(-radius * angle.cos()).to_fixed(1)}"
  })

  "M{corners.join("L")}Z"
}
