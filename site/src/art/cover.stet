// The finished envelope, which collectors call a cover.
import ../rules/game { Visit }
import ../rules/keepsake { Keepsake }
import ../rules/route
import ../world { Place }
import ./colors { carmine, manila, soot }
import ./duchess { Figure }
import ./gold { Seal }
import ./portrait { Portrait }
import ./postmarks { Ink }
import ./stamp { Stamp }

pub view Cover(kept: Keepsake) {
  mood = kept.face.mood()
  her_place = "translate({kept.head.x} {kept.head.y})"

  <svg
    id="cover"
    viewBox="0 0 1240 780"
    role="img"
    aria-label="The envelope, with {kept.letter.postmarks.size} marks and the duchess looking {mood.name}"
  >
    <Stationery/>
    <Address visits={kept.visits}/>
    // The stamp is set in far enough that a mark which overhangs it still fits.
    <g transform="translate(680 100)">
      <Stamp/>
      <g clip-path="url(#picture)"><g transform={her_place}><Figure/></g></g>
      <Ink postmarks={kept.letter.postmarks}/>
      <g class="head" transform={her_place}>
        <Portrait face={kept.face} expression={portrait.expression_of(mood)}/>
      </g>
    </g>
  </svg>
}

view Stationery() {
  <rect width="1240" height="780" fill={manila}/>
  <g fill="none" stroke="#8a6a35">
    <path d="M0 0L620 430L1240 0M0 780L500 347M1240 780L740 347" stroke-width="3" opacity="0.1"/>
    <circle
      cx="590"
      cy="690"
      r="66"
      stroke-width="7"
      stroke-dasharray="230 20 90 75"
      stroke-linecap="round"
      opacity="0.16"
    />
  </g>
  <rect x="16" y="16" width="1208" height="748" fill="none" stroke={carmine} stroke-width="5"/>
  <rect x="25" y="25" width="1190" height="730" fill="none" stroke={carmine}/>
}

// Each office strikes out its own name, and says why. A seal goes in the margin, far from the ink.
view Address(visits: List<Visit>) {
  <g font-family={colors.serif} font-style="italic" fill={soot}>
    <text x="76" y="92" font-size="22" fill={carmine}>"From Her Grace the Duchess of Ormolu"</text>
    <text x="76" y="172" font-size="48">"Lord Percival Gadabout"</text>
    for visit in visits {
      place = world.place(visit.office)
      date = world.date(visit.day, visit.calendar, pattern: "%-d %b")
      <g
        class="forwarding"
        fill={place.ink}
        transform="translate({92 + 16 * visit.office} {250 + 86 * visit.office}) rotate({visit.office % 3 - 1})"
      >
        <text font-size="36" textLength={17 * place.title.size} lengthAdjust="spacingAndGlyphs">
          {place.title}
        </text>
        <text x="14" y="29" font-size="21">
          "{excuse(place)} {date}{world.suffix(visit.calendar)}"
        </text>
        if visit.office < route.last_office {
          <path
            d="M-8-7q70-8 {17 * place.title.size + 18}-6"
            fill="none"
            stroke={place.ink}
            stroke-width="2.5"
            stroke-linecap="round"
          />
        }
        if visit.has_seal() { <g transform="translate(-36 -4)"><Seal/></g> }
      </g>
    }
  </g>
}

table excuse(place: Place) -> Str {
  :great_ormolu => "Gone to the seaside."
  :port_drizzle => "Disliked the weather. Try the hills."
  :upper_yodel  => "Caused an avalanche and left."
  :mirage_wells => "Only appeared to be here."
  :isle_of_sulk => "Too cheerful. Deported."
  :far_utterly  => "Found him. Nowhere left to go."
}
