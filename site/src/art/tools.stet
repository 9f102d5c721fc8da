// The post office's side: its wooden stampers, and the clerk.
import ../rules/marks { Mark }
import ./colors { gold, soot }
import ./postmarks { Footprint }

const uniform = "#2c3f63"
const clerk_skin = "#eebf9c"

// The block is its die's footprint, drawn in slices to give it some depth. The clerk holds his over
// paper that she may have to flee to, so the ink shows through it and his arm.
pub view Stamper(mark: Mark, height: F64, is_held: Bool) {
  <g
    class="stamper"
    transform="translate({mark.x} {F64(mark.y) - height})"
    opacity={if is_held { 0.3 } else { 1.0 }}
  >
    for rise in 0..=27 by 3 {
      <Footprint
        die={mark.die}
        fill={slice_color(rise)}
        transform="translate(0 {-rise}) rotate({mark.tilt})"
      />
    }
    <g stroke="#46260f" stroke-width="2">
      <ellipse cy="-30" rx="21" ry="12" fill={gold}/>
      <path d="M-15-33Q-4-64-14-96H14Q4-64 15-33Q0-23-15-33Z" fill="#7a3b1d"/>
      <circle cy="-114" r="29" fill="#7a3b1d"/>
      <path
        d="M-18-118q3-14 17-16"
        fill="none"
        stroke="#c98a58"
        stroke-width="5"
        stroke-linecap="round"
      />
    </g>
    if is_held { <Arm/> }
  </g>
}

table slice_color(rise: Int) -> Literal {
  0..=3 => "#2b2530"
  27    => "#d19a5b"
  else  => "#9c6531"
}

view Arm() {
  <g
    class="arm"
    transform="translate(0 -116) rotate(28)"
    stroke={soot}
    stroke-width="2.5"
    stroke-linejoin="round"
  >
    <path d="M-44-74L-62-900H62L44-74Z" fill={uniform}/>
    <path d="M-32-58Q-54-20-40 4H42Q50-24 32-58Z" fill={clerk_skin}/>
    for x in [-30, -12, 6, 24] {
      <rect x={x} y="-16" width="18" height="42" rx="9" fill={clerk_skin}/>
    }
    <path d="M-40-32Q-62-6-46 16Q-32 22-30 4Q-34-8-26-18" fill={clerk_skin}/>
    <rect x="-41" y="-78" width="82" height="24" rx="4" fill="white"/>
    <circle cx="22" cy="-66" r="5" fill={gold}/>
  </g>
}

pub type Temper = dozing | suspicious | irate

// He's drawn around his nose, and fits in a circle of radius 60.
pub view Clerk(temper: Temper) {
  skin: Literal = if temper == :irate { "#ee8f7a" } else { clerk_skin }

  <g
    class="clerk"
    data-temper={temper.name}
    stroke={soot}
    stroke-width="2"
    stroke-linejoin="round"
    stroke-linecap="round"
  >
    <path d="M-58 64Q-50 32 0 32Q50 32 58 64Z" fill={uniform}/>
    <path d="M-16 34L0 58L16 34Z" fill="white"/>
    <ellipse rx="38" ry="8" fill={skin}/>
    <ellipse rx="31" ry="39" fill={skin}/>
    if temper == :irate { <ellipse cy="27" rx="9" ry="7" fill={soot}/> }
    for side in [-1, 1] {
      <g transform="scale({side} 1)">
        <circle cx="13" cy="-4" r="10" fill="white"/>
        if temper == :irate or (temper == :suspicious and side == 1) {
          <circle cx="12" cy="-2" r="2.5" fill={soot}/>
          <path d="M3-8L25-17" stroke-width="5"/>
        } else {
          <path d="M8-3q5 4 10 0" fill="none"/>
        }
        <path d="M0 12Q16 8 24 18Q32 22 37 13Q36 32 18 27Q6 26 0 19Z" fill="#8b8480"/>
      </g>
    }
    <ellipse cy="8" rx="7" ry="8" fill="#e08a78"/>
    <path d="M-31-24L-35-47Q0-59 35-47L31-24Z" fill={uniform}/>
    <path d="M-35-23Q0-34 35-23Q0-14-35-23Z" fill={soot}/>
    <circle cy="-41" r="6" fill={gold}/>
  </g>
}
