// Her face, with whatever has landed on it.
import ../rules/face { Face, Mood }
import ../world
import ./duchess { Expression, Features }
import ./postmarks { Print }

pub table expression_of(mood: Mood) -> Expression {
  :radiant      => :radiant
  :haughty      => :haughty
  :miffed       => :miffed
  :furious      => :furious
  :inconsolable => :inconsolable
}

claim every mood: Mood { expression_of(mood).name == mood.name }

pub view Portrait(face: Face, expression: Expression, gaze: (Int, Int) = (0, 0)) {
  <Features expression={expression} gaze={gaze}/>

  // The stains fade as one layer, so that her expression shows through any number of them.
  <g class="stains" clip-path="url(#face)" opacity="0.55">
    for i, stain in face.stains key i {
      <g transform="translate({-stain.head.x} {-stain.head.y})">
        <Print postmark={stain.postmark}/>
      </g>
    }
    for i, puddle in face.splashes key i {
      <g
        class="splash"
        fill={world.place(puddle.office).ink}
        transform="rotate({25 + 137 * i}) translate(26 0)"
      >
        <circle r="7"/>
        <circle cx="-5" cy="6" r="3.5"/>
        <circle cx="-11" cy="-4" r="2.2"/>
        <circle cx="3" cy="-12" r="2.6"/>
      </g>
    }
  </g>
}
