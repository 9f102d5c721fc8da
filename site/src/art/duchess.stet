// The duchess is drawn around the middle of her face. Her figure and her face are separate, since
// the ink on the stamp goes between them.
import ../rules/frame { head_radius }
import ./colors { engraving, gold, powder, skin }

// `lid` is how far her eyelids are lowered, from 0 to `shut`. The left brow mirrors the right.
pub table Expression | lid: Int | brow: Str           | mouth: Str {
  radiant            | 4        | "M7-17Q15-25 25-17" | "M-12 17Q-4 19 0 18Q4 19 12 17Q8 28 0 28Q-8 28-12 17Z"
  haughty            | 8        | "M7-17Q18-28 25-19" | "M-7 22Q-3 15 0 19Q3 15 7 22Q0 28-7 22Z"
  miffed             | 7        | "M6-14Q15-17 25-18" | "M-10 25Q0 15 10 25Q0 22-10 25Z"
  furious            | 4        | "M4-9Q14-15 25-22"  | "M-13 28Q-11 16 0 16Q11 16 13 28Q0 24-13 28Z"
  inconsolable       | 14       | "M6-22Q14-14 26-13" | "M-12 30Q-11 14 0 14Q11 14 12 30Q0 34-12 30Z"
  alarmed            | 0        | "M7-23Q15-28 24-20" | "M-6 23Q-6 15 0 15Q6 15 6 23Q6 31 0 31Q-6 31-6 23Z"
  queasy             | 3        | "M6-22Q14-16 25-15" | "M-13 24Q-8 16-4 21Q0 17 4 21Q8 16 13 24Q8 22 4 26Q0 22-4 26Q-8 22-13 24Z"
  wincing            | 14       | "M5-11Q14-15 25-17" | "M-14 19Q0 16 14 19L12 27Q0 24-12 27Z"
}

const shut = 14

// Each curl is a circle on the right of her wig, and has a twin on the left.
const curls: List<(Int, Int, Int)> = [(44, 34, 11), (49, 15, 14), (51, -8, 16), (48, -33, 17)]

// `lean` is how far her wig and shoulders trail behind her, in degrees.
pub view Figure(lean: Int = 0) {
  <g stroke={engraving} stroke-width="1.6" stroke-linejoin="round" stroke-linecap="round">
    <g class="trailing" style.rotate="{lean}deg"><Shoulders/></g>
    <g class="trailing" style.rotate="{-lean}deg"><Wig/></g>
  </g>
}

view Shoulders() {
  <path d="M-13 28Q-10 58-24 64Q-62 70-72 92L0 128L72 92Q62 70 24 64Q10 58 13 28Z" fill={skin}/>
  <path
    d="M-62 78Q-94 82-92 118Q-80 134-60 130Q-36 156 0 158Q36 156 60 130Q80 134 92 118Q94 82 62 78Q40 108 0 110Q-40 108-62 78Z"
    fill="#a9d3c8"
  />
  <path
    d="M-60 130Q-66 114-60 98M60 130Q66 114 60 98M-78 122Q-82 106-74 94M78 122Q82 106 74 94M-26 120L-18 150M26 120L18 150"
    fill="none"
    stroke-width="1"
  />
  <Beads path="M-63 80Q-40 109 0 111Q40 109 63 80" size={12} color="white"/>
  <Beads path="M-17 56Q0 70 17 56" size={5} color="white"/>
  <Beads path="M-25 65Q0 92 25 65" size={6} color="white"/>
  <ellipse cy="116" rx="11" ry="13" fill={gold}/>
  <ellipse cy="116" rx="5.5" ry="7.5" fill={colors.carmine}/>
}

view Beads(path: Str, size: Int, color: Literal) {
  <path d={path} fill="none" stroke-width={size + 2} stroke-dasharray="0 {size}"/>
  <path d={path} fill="none" stroke={color} stroke-width={size} stroke-dasharray="0 {size}"/>
}

view Wig() {
  <path
    d="M14-92Q14-146 66-146Q92-140 84-116Q76-128 66-124Q68-112 54-112Q52-98 38-100Q30-88 14-92Z"
    fill="#f3b1bd"
  />
  <path d="M18-94Q34-134 74-135" fill="none" stroke-width="1"/>
  <path d="M-44 10Q-68-50-44-86Q-34-114 0-114Q34-114 44-86Q68-50 44 10Z" fill={powder}/>
  for side in [-1, 1] {
    <g transform="scale({side} 1)">
      <path
        d="M6-40Q16-80 5-108M18-36Q36-72 20-104M30-30Q52-62 36-90"
        fill="none"
        stroke="#b9a6c6"
      />
      for (x, y, radius) in curls key y {
        <circle cx={x} cy={y} r={radius} fill={powder}/>
        <path
          d="M{x} {y}a3 3 0 1 1 5 2a7 7 0 1 1-2-11"
          fill="none"
          stroke="#b9a6c6"
          transform="translate(1 2)"
        />
      }
    </g>
  }
  <path
    d="M-26-44L-32-64L-16-56L-13-72L-5-62L0-82L5-62L13-72L16-56L32-64L26-44Q0-54-26-44Z"
    fill={gold}
  />
  <circle cy="-57" r="3.5" fill={colors.carmine}/>
}

// Her face is exactly the circle that the marks have to miss. `gaze` shifts her pupils.
pub view Features(expression: Expression, gaze: (Int, Int) = (0, 0)) {
  <g
    class="features"
    data-expression={expression.name}
    stroke={engraving}
    stroke-width="1.6"
    stroke-linecap="round"
    stroke-linejoin="round"
  >
    <circle r={head_radius} fill={skin} stroke-width="2"/>
    for side in [-1, 1] {
      <g transform="scale({side} 1)">
        <circle
          cx="22"
          cy="13"
          r="8.5"
          fill={if expression == :furious { "#ec6a6a" } else { "#f8b9b9" }}
          stroke="none"
        />
        <Eye lid={expression.lid} gaze={(gaze.0 * side, gaze.1)}/>
        <path d={expression.brow} fill="none" stroke-width="2.2"/>
        if expression == :inconsolable {
          <path d="M21 2Q14 16 21 18Q28 16 21 2Z" fill="#a5d8f3" stroke-width="1"/>
        }
      </g>
    }
    <path d="M1-2Q7 9 0 10" fill="none"/>
    <path d={expression.mouth} fill="#cf2f4d" stroke-width="1.2"/>
    <circle cx="-19" cy="22" r="1.2" fill={engraving}/>
  </g>
}

view Eye(lid: Int, gaze: (Int, Int)) {
  <g transform="translate(15 -5)">
    if lid == shut {
      <path d="M-7 0Q0 6 8 0l3 2M4 3l2 3" fill="none" stroke-width="2"/>
    } else {
      // The lid's edge is a chord of the eye.
      y = lid - 7
      x = F64(49 - y * y).sqrt()
      <circle r="7" fill="white" stroke-width="1"/>
      <circle cx={gaze.0} cy={gaze.1 + min(lid, 2)} r="3.4" fill="#2f5068" stroke="none"/>
      if lid > 0 {
        <path
          d="M{-x} {y}A7 7 0 {if y > 0 { 1 } else { 0 }} 1 {x} {y}Z"
          fill="#d9c2e6"
          stroke-width="1"
        />
        <path d="M{-x} {y}H{x}l4-3" fill="none" stroke-width="2"/>
      }
    }
  </g>
}
