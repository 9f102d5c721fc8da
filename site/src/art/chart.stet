// A map of the route, with the letter at the office that it has reached.
import ../rules/route { Office }
import ../world { Place }
import ./colors { carmine, paper, soot }

table location(place: Place) -> (Int, Int) {
  :great_ormolu => (42, 166)
  :port_drizzle => (52, 92)
  :upper_yodel  => (126, 62)
  :mirage_wells => (142, 140)
  :isle_of_sulk => (218, 168)
  :far_utterly  => (220, 48)
}

const coasts = [
  "M14 170Q8 140 26 128Q14 104 28 84Q44 66 60 82Q72 98 58 114Q54 128 70 140Q86 162 70 180Q52 198 36 190Q18 188 14 170Z",
  "M88 52Q92 20 122 24Q140 12 158 30Q178 44 162 68Q150 84 164 102Q188 118 178 146Q172 176 146 178Q128 190 118 166Q98 150 110 126Q120 104 102 88Q84 76 88 52Z",
  "M200 168Q200 150 218 152Q238 144 242 164Q246 186 224 186Q204 192 200 168Z",
  "M196 44L208 26L228 22L246 36L242 60L222 70L202 62Z",
]

pub view Chart(office: Office) {
  live here = location(world.place(office))

  <svg
    class="chart"
    viewBox="0 0 260 210"
    role="img"
    aria-label="A map, with the letter at {world.place(office).title}"
  >
    <rect width="260" height="210" fill="#c4dcd8"/>
    for coast in coasts {
      <path d={coast} stroke="#dcebe6" stroke-width="10" stroke-linejoin="round"/>
    }
    for coast in coasts { <path d={coast} fill="#f3e5c0" stroke="#9b8560"/> }
    <Landmarks/>
    for leg in 1..Place.all.size {
      (from, to) = (location(Place.all[leg - 1]), location(Place.all[leg]))
      is_traveled = leg <= office
      <line
        class.traveled={is_traveled}
        x1={from.0}
        y1={from.1}
        x2={to.0}
        y2={to.1}
        stroke={carmine}
        stroke-width="2"
        stroke-linecap="round"
        stroke-dasharray={if not is_traveled { "0 5" }}
      />
    }
    for place in Place.all {
      <circle
        cx={location(place).0}
        cy={location(place).1}
        r="5"
        fill={place.ink}
        stroke={paper}
        stroke-width="1.5"
      />
    }
    <g
      class="letter-token"
      style.translate="{@here.0}px {@here.1}px"
      stroke={soot}
      stroke-linejoin="round"
    >
      <rect x="-13" y="-26" width="26" height="17" fill={paper}/>
      <path d="M-13-26L0-16L13-26" fill="none"/>
      <circle cy="-16" r="2.5" fill={carmine} stroke="none"/>
    </g>
  </svg>
}

// These are mountains, dunes, waves and a sea serpent.
view Landmarks() {
  <g fill="none" stroke-linecap="round" stroke-linejoin="round">
    <path
      d="M98 54l9-16 8 14M112 44l8-14 9 16M134 52l10-18 11 20M140 70l6-10 6 10"
      stroke="#9b8560"
    />
    <path d="M122 158q7-8 14 0M142 168q8-9 16 0M148 124q8-9 16 0" stroke="#c8a060"/>
    <path
      d="M18 36q4-5 8 0t8 0t8 0M40 52q4-5 8 0t8 0M84 194q4-5 8 0t8 0t8 0M76 118q4-5 8 0t8 0"
      stroke="#7fa9a6"
    />
    <path
      d="M182 100q5-14 10 0M196 100q5-14 10 0M176 100q2-18-6-14"
      stroke="#4f8a7c"
      stroke-width="3"
    />
  </g>
}
