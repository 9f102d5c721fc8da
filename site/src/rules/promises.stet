// The rules of the game that compare one tick with the next. Each is proved for every state that a
// game can be in, and for wherever the player steers.
import ./envelope { Postmark, percent_inked }
import ./frame { Spot, can_reach }
import ./game { Game, noticing_ticks }
import ./route

pub fn after_tick(take now: Game, destination: Spot) -> Game {
  now.tick(destination)
  now
}

// Ink never moves or goes. The only new ink is that of the outlines whose time has run out.
pub proof fn only_outlined_marks_land(now: Game, destination: Spot) {
  spec (office, day, calendar) = (now.letter.office, now.letter.day, now.letter.calendar())
  spec outlined = now.volley.marks.map(mark => Postmark { mark, office, day, calendar })
  claim if after_tick(now, destination) returns next {
    if now.phase == :falling and now.ticks_left <= 1 {
      next.letter.postmarks == now.letter.postmarks + outlined
    } else {
      next.letter.postmarks == now.letter.postmarks and next.face == now.face
    }
  }
}

pub proof fn outlines_appear_in_good_time(now: Game, destination: Spot) {
  claim if after_tick(now, destination) returns next {
    if now.phase != :falling and next.phase == :falling {
      next.ticks_outlined() == 0
        and next.ticks_left * frame.tick_ms >= 700
        and can_reach(next.head, next.volley.ring, next.ticks_left - noticing_ticks)
    }
  }
}

pub proof fn an_office_aims_where_she_is(now: Game, destination: Spot) {
  claim if after_tick(now, destination) returns next {
    if now.phase != :falling and next.phase == :falling and not now.is_clerk_here() {
      next.volley.is_aimed_at(next.head, now.letter.postmarks, now.reserve())
    }
  }
}

pub proof fn outlines_hold_still(now: Game, destination: Spot) {
  claim if after_tick(now, destination) returns next {
    if now.phase == :falling and now.ticks_left > 1 {
      next.phase == :falling
        and (next.volley.marks, next.volley.ring) == (now.volley.marks, now.volley.ring)
        and next.ticks_outlined() == now.ticks_outlined() + 1
    }
  }
}

// A mark never comes early. It's put off only in its outline's first 0.36 seconds, and then just
// for as long as she needs to reach the ring or a wreath.
pub proof fn outlines_wait_only_while_she_notices_them(now: Game, destination: Spot) {
  claim if after_tick(now, destination) returns next {
    if now.phase == :falling and next.volley.warning != now.volley.warning {
      next.ticks_outlined() <= noticing_ticks
        and next.volley.warning > now.volley.warning
        and (not can_reach(next.head, next.volley.ring, next.volley.warning - noticing_ticks - 1)
          or next.standing is :wreath(wreath)
            and not can_reach(next.head, wreath, next.volley.warning - noticing_ticks - 1))
    }
  }
}

// If she makes for the ring while it's in reach, it stays in reach, and no ink gets on her face.
pub proof fn the_ring_saves_her(now: Game) {
  spec ring = now.volley.ring
  claim if after_tick(now, ring) returns next {
    if now.phase == :falling and can_reach(now.head, ring, now.ticks_left) {
      next.face.is_as_clean_as(now.face)
        and (next.phase != :falling or can_reach(next.head, ring, next.ticks_left))
    }
  }

  // She's on the ring by the time that the marks land, and no ink touches her there.
  a_thump_spares_her_just_when_no_ink_touches_her(now, ring)
}

pub proof fn a_thump_spares_her_just_when_no_ink_touches_her(now: Game, destination: Spot) {
  claim if after_tick(now, destination) returns next {
    if now.phase == :falling and now.ticks_left <= 1 {
      next.face.is_as_clean_as(now.face)
        == every postmark in next.letter.postmarks { not postmark.mark.touches(next.head) }
    }
  }
}

pub proof fn the_clerk_returns_just_when_ink_is_short(now: Game, destination: Spot) {
  spec is_judged = now.phase == :inspecting and now.ticks_left <= 1
  spec is_short = percent_inked(now.letter.postmarks) < route.quota(now.letter.office)
  claim if after_tick(now, destination) returns next {
    (next.clerk_tries > now.clerk_tries) == (is_judged and is_short and now.clerk_tries < 3)
  }
}

// Once he's back, nothing comes before his outline.
pub proof fn the_clerk_stamps_when_he_returns(now: Game, destination: Spot) {
  claim if after_tick(now, destination) returns next {
    if next.clerk_tries > now.clerk_tries { next.phase == :stalking }
  }

  claim if after_tick(now, destination) returns next {
    if now.phase == :stalking {
      next.phase is :stalking | :falling and next.clerk_tries == now.clerk_tries
    }
  }
}

pub proof fn no_letter_leaves_short_until_the_clerk_gives_up(now: Game, destination: Spot) {
  claim if after_tick(now, destination) returns next {
    if next.visits.size > now.visits.size {
      percent_inked(now.letter.postmarks) >= route.quota(now.letter.office) or now.clerk_tries == 3
    }
  }
}

pub proof fn a_delivered_letter_has_been_all_the_way(now: Game) {
  spec postmarks = now.letter.postmarks
  claim if now.phase == :delivered {
    postmarks.first()?.office == 0 and postmarks.last()?.office == route.last_office
  }
}
