import ./art/duchess { Figure }
import ./art/portrait { Portrait }
import ./art/postmarks { Ink }
import ./art/stamp { Stamp }
import ./rules/envelope { Postmark }
import ./rules/face { Face }
import ./rules/frame { sitting }
import ./rules/marks { Mark }

// These marks only decorate the first screen.
const specimens: List<Postmark> = [
  Postmark { mark: Mark { die: :date_circle, x: 70, y: 175, tilt: -14 }, office: 1, day: 6 },
  Postmark { mark: Mark { die: :wavy_lines, x: 392, y: 262, tilt: -12 }, office: 0, day: 0 },
  Postmark { mark: Mark { die: :hand_stamp, x: 84, y: 448, tilt: 16 }, office: 2, day: 11 },
  Postmark { mark: Mark { die: :cork, x: 385, y: 432, tilt: 10 }, office: 4, day: 25 },
]

view Page() {
  <main class="flow narrow">
    <h1>"Dodging the Postmark"</h1>
    <svg viewBox="-40 -40 540 640" role="img" aria-label="The duchess on her stamp">
      <Stamp/>
      <g transform="translate({sitting.x} {sitting.y})">
        <Figure/>
        <Portrait face={Face()} expression={:radiant}/>
      </g>
      <Ink postmarks={specimens}/>
    </svg>
  </main>
}
