// The collector's gold.
import ./colors

const bright = "#ffc82e"

// It fits in a circle of radius 22.
pub view Seal() {
  <g class="seal" fill={colors.gold} stroke="#8a6414" stroke-linejoin="round">
    <path d={star(16, 22.0, 18.5)}/>
    <circle r="14.5" fill={bright}/>
    <path d={star(5, 11.0, 4.5)} fill="#8a6414"/>
  </g>
}

// The path of a star, whose points reach to `outer` and whose notches to `inner`.
fn star(points: Int, outer: F64, inner: F64) -> Text {
  corners = List.filled_by(2 * points, i => {
    angle = (180.0 * F64(i) / F64(points)).to_radians()
    radius = if i % 2 == 0 { outer } else { inner }
    "{(radius * angle.sin()).to_fixed(1)} {(-radius * angle.cos()).to_fixed(1)}"
  })

  "M{corners.join("L")}Z"
}
