// The first screen.
import ./art/duchess { Figure }
import ./art/portrait { Portrait }
import ./art/postmarks { Ink }
import ./art/stamp { Stamp }
import ./rules/envelope { Postmark }
import ./rules/face { Face }
import ./rules/frame { sitting }
import ./rules/marks { Mark }
import ./saved
import ./session
import ./stage

// These marks only decorate the first screen.
const specimens: List<Postmark> = [
  Postmark { mark: Mark { die: :date_circle, x: 70, y: 175, tilt: -14 }, office: 1, day: 6 },
  Postmark { mark: Mark { die: :wavy_lines, x: 392, y: 262, tilt: -12 }, office: 0, day: 0 },
  Postmark { mark: Mark { die: :hand_stamp, x: 84, y: 448, tilt: 16 }, office: 2, day: 11 },
  Postmark { mark: Mark { die: :cork, x: 385, y: 432, tilt: 10 }, office: 4, day: 25 },
]

pub view Title() {
  <div class="title-screen">
    <div class="sheet">
      <p class="kicker">"Six post offices. One face."</p>
      <h1>"Dodging the Postmark"</h1>
      <p class="lede">
        "The Duchess of Ormolu has consented to appear on a stamp. Nobody told her what is done to stamps."
      </p>
      <ol class="how-to">
        <li>
          <b>"Lure the marks. "</b>
          "They aim where she is, though off center once her room is scarce. So wait where you want the ink."
        </li>
        <li>
          <b>"Then dodge. "</b>
          "Get her face out of the red outline and onto clean paper, such as the green ring. Old ink slows her, and splashes her if she’s in it at the thump."
        </li>
        <li>
          <b>"Mind the clerk. "</b>
          "If too little of the stamp is inked, he comes back to do it by hand. Short ink at the end lowers the collector’s offer."
        </li>
        <li>
          <b>"Go for gold. "</b>
          "Each office has a commission worth 200 crowns: hit a target, pose in a wreath or bait the clerk. Win it with a clean face, or ignore it."
        </li>
      </ol>
      <button class="primary" autofocus on.click={session.start()}>"Post the letter"</button>
      if saved.last_envelope is some(kept) {
        <button on.click={session.show_envelope(kept)}>"See your last envelope"</button>
      }
      <p class="muted">"Steer with the mouse, the arrow keys or WASD, or drag with a finger."</p>
    </div>
    <Poster/>
  </div>
}

view Poster() {
  <div class="stage poster" role="img" aria-label="The duchess on her stamp">
    <svg viewBox={stage.view_box}><Stamp/></svg>
    <svg viewBox={stage.view_box} class="preening">
      <g transform="translate({sitting.x} {sitting.y}) scale(1.3)">
        <Figure/>
        <Portrait face={Face()} expression={:radiant}/>
      </g>
    </svg>
    <svg viewBox={stage.view_box}><Ink postmarks={specimens}/></svg>
  </div>
}
