// What the marks look like in ink.
import ../rules/calendar { Calendar }
import ../rules/envelope { Postmark }
import ../rules/marks { Die, Mark }
import ../world { Place }
import ./colors

pub fn placement(mark: Mark) -> Text { "translate({mark.x} {mark.y}) rotate({mark.tilt})" }

expect placement(Mark { die: :cork, x: 10, y: 20, tilt: 30 }) == "translate(10 20) rotate(30)"

// This is the very shape that the rules use, for touching her and for measuring the ink.
pub view Footprint(die: Die, ...rect) {
  (across, down) = (Int(die.half_width), Int(die.half_height))
  <rect x={-across} y={-down} width={2 * across} height={2 * down} rx={die.corner} .../>
}

// A filter roughens the edges and leaves specks unprinted, as a real die does.
pub view Ink(postmarks: List<Postmark>) {
  <filter id="worn" filterUnits="userSpaceOnUse" x="-200" y="-200" width="860" height="960">
    <feTurbulence type="fractalNoise" baseFrequency="0.45" numOctaves="2" result="grain"/>
    <feDisplacementMap in="SourceGraphic" in2="grain" scale="1.4" result="rough"/>
    <feColorMatrix in="grain" values="0 0 0 0 0  0 0 0 0 0  0 0 0 0 0  4.5 0 0 0 -0.75"/>
    <feComposite in="rough" operator="in"/>
  </filter>
  <g class="ink" filter="url(#worn)">
    for i, postmark in postmarks key i { <Print postmark={postmark}/> }
  </g>
}

pub view Print(postmark: Postmark) {
  place = world.place(postmark.office)

  <g
    class="print die-{postmark.mark.die.name}"
    transform={placement(postmark.mark)}
    fill={place.ink}
    stroke={place.ink}
    stroke-width="0"
    font-family={colors.block_letters}
    font-weight="bold"
    text-anchor="middle"
  >
    <Footprint die={postmark.mark.die} opacity="0.24"/>
    match postmark.mark.die {
      :date_circle => <DateCircle place={place} day={postmark.day} calendar={postmark.calendar}/>
      :wavy_lines => <WavyLines/>
      :hand_stamp => <HandStamp slogan={place.slogan}/>
      :cork => <Cork place={place}/>
      :obliterator => <Obliterator/>
    }
  </g>
}

view DateCircle(place: Place, day: Int, calendar: Calendar) {
  name = place.title.upper_ascii()

  <circle r="52" fill="none" stroke-width="4"/>
  <circle r="32" fill="none" stroke-width="1.5"/>
  <g class="town" font-size="14">
    for i, letter in name.bytes key i {
      <text y="-36" transform="rotate({19 * (2 * i + 1 - name.size) / 2})">"{Char(letter)}"</text>
    }
  </g>
  <text class="date" y="1" font-size="15">
    {world.date(day, calendar, pattern: "%-d %b").upper_ascii()}
  </text>

  // The island's year is squeezed, so that it fits inside the inner circle.
  <text
    class="year"
    y="17"
    font-size="13"
    textLength={if calendar == :sulk_time { 48 }}
    lengthAdjust="spacingAndGlyphs"
  >
    "{world.date(day, calendar, pattern: "%Y")}{world.suffix(calendar)}"
  </text>
  <path d="M0 36l5 5-5 5-5-5ZM-17 35l3 3-3 3-3-3ZM17 35l3 3-3 3-3-3Z"/>
}

view WavyLines() {
  for y in [-20, -10, 0, 10, 20] {
    <path d="M-90 {y}q15-10 30 0t30 0 30 0 30 0 30 0 30 0" fill="none" stroke-width="4"/>
  }
}

view HandStamp(slogan: Str) {
  <rect x="-64" y="-24" width="128" height="48" rx="4" fill="none" stroke-width="4"/>
  <path d="M-56-15H56M-56 15H56" stroke-width="1.5"/>
  <text y="7.5" font-size="21" textLength="112" lengthAdjust="spacingAndGlyphs">{slogan}</text>
}

view Cork(place: Place) {
  <path
    d="M-31 0a31 31 0 0 0 62 0a31 31 0 0 0-62 0Z{emblem(place)}"
    fill-rule="evenodd"
    opacity="0.85"
  />
}

// These are a crown, a raindrop, some peaks, a sun, a moon and a pole star.
table emblem(place: Place) -> Str {
  :great_ormolu => "M-16 13L-20-11L-9 0L0-18L9 0L20-11L16 13Z"
  :port_drizzle => "M0-22Q14-2 14 6A14 14 0 0 1-14 6Q-14-2 0-22Z"
  :upper_yodel  => "M-22 13L-6-19L4-1L10-9L22 13Z"
  :mirage_wells => "M0-24L5-12L17-17L12-5L24 0L12 5L17 17L5 12L0 24L-5 12L-17 17L-12 5L-24 0L-12-5L-17-17L-5-12Z"
  :isle_of_sulk => "M6-20A21 21 0 1 0 20 7A16 16 0 0 1 6-20Z"
  :far_utterly  => "M0-26L6-6L26 0L6 6L0 26L-6 6L-26 0L-6-6Z"
}

view Obliterator() {
  <rect x="-68" y="-46" width="136" height="92" rx="46" fill="none" stroke-width="4"/>
  <path d="M-40-34H40M-54-21H54M-54 21H54M-40 34H40" stroke-width="8"/>
  <text y="8" font-size="22" textLength="120" lengthAdjust="spacingAndGlyphs">"CANCELLED!"</text>
}
