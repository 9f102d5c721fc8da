import ./art/duchess { Features, Figure }
import ./art/stamp { Stamp }
import ./rules/frame { sitting }

view Page() {
  <main class="flow narrow">
    <h1>"Dodging the Postmark"</h1>
    <svg viewBox="-40 -40 540 640" role="img" aria-label="The duchess on her stamp">
      <Stamp/>
      <g transform="translate({sitting.x} {sitting.y})">
        <Figure/>
        <Features expression={:radiant}/>
      </g>
    </svg>
  </main>
}
