// The printed stamp, without its portrait.
import ../rules/frame { stamp_height, stamp_width }
import ./colors { blush, carmine, paper }

pub view Stamp() {
  <g class="stamp">
    // These two keep her figure inside the picture, and her stains on her face.
    <clipPath id="face"><circle r={frame.head_radius}/></clipPath>
    <clipPath id="picture"><rect x="24" y="54" width="412" height="454"/></clipPath>
    <path d={perforated_edge} fill="#4a2f10" opacity="0.22" transform="translate(2 4)"/>
    <path d={perforated_edge} fill={paper}/>
    <rect x="16" y="16" width="428" height="528" fill={carmine}/>
    <rect x="20" y="20" width="420" height="520" fill="none" stroke={blush}/>
    <rect x="24" y="54" width="412" height="454" fill={blush}/>
    <Guilloche/>
    <g fill={paper} font-family={colors.serif} font-weight="bold" text-anchor="middle">
      <text x="230" y="44" font-size="20" textLength="370">"GRAND DUCHY OF ORMOLU"</text>
      <text x="230" y="530" font-size="15" textLength="260">"POSTAGE · THREE FARTHINGS"</text>
      for x in [48, 412] {
        <circle cx={x} cy="514" r="23" fill={carmine} stroke={paper} stroke-width="2"/>
        <text x={x} y="522" font-size="24">"3f"</text>
      }
    </g>
  </g>
}

// These are the fine looping lines that make a stamp hard to forge.
view Guilloche() {
  <g clip-path="url(#picture)" fill="none" stroke="#f0cdc8">
    for turn in 0..180 by 6 {
      <ellipse cx="230" cy="281" rx="330" ry="165" transform="rotate({turn} 230 281)"/>
    }
    <circle cx="230" cy="281" r="160" stroke-width="3"/>
    <circle
      cx="230"
      cy="281"
      r="151"
      stroke-width="5"
      stroke-dasharray="0 11.03"
      stroke-linecap="round"
    />
  </g>
}

const tooth = 20

const perforated_edge = "M0 0"
  + "h5a5 5 0 0 0 10 0h5".repeat(stamp_width / tooth)
  + "v5a5 5 0 0 0 0 10v5".repeat(stamp_height / tooth)
  + "h-5a5 5 0 0 0-10 0h-5".repeat(stamp_width / tooth)
  + "v-5a5 5 0 0 0 0-10v-5".repeat(stamp_height / tooth)
