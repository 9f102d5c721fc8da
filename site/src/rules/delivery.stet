// The proof that every journey ends in a delivered envelope, however she's steered.
import ./frame { Spot }
import ./game {
  Game, arriving_ticks, clerk_patience, inspecting_ticks, lifting_ticks, stalking_ticks,
}
import ./route { longest_warning }

const longest_round = stalking_ticks + longest_warning + lifting_ticks
const longest_try = longest_round + inspecting_ticks

// Once in a visit, a shadow may wait this much longer for her to reach a target.
const longest_delay = longest_warning - stalking_ticks

// This is all of a visit but the office's own rounds.
const longest_stay =
  arriving_ticks + longest_delay + inspecting_ticks + clerk_patience * longest_try

// The most that's left to play, if every outline is slow and the clerk has all of his tries.
pub spec fn ticks_to_go(now: Game) -> Int {
  rest_of_round = match now.phase {
    :stalking => longest_warning + lifting_ticks
    :falling => longest_warning - now.volley.warning + lifting_ticks
    :delivered => return 0
    else => 0
  }

  rounds_begun = now.rounds_done + (if now.phase is :stalking | :falling { 1 } else { 0 })
  rounds = route.regulations[now.letter.office].rounds.size
  later_rounds = if now.is_clerk_here() { 0 } else { max(0, rounds - rounds_begun) }
  to_verdict = if now.phase == :inspecting {
    0
  } else {
    rest_of_round + later_rounds * longest_round + inspecting_ticks
  }

  delay = match now.standing {
    :open if now.wanted() == :bulls_eye => longest_delay
    :target(_) if now.phase == :stalking => longest_warning - now.shadow_ticks
    else => 0
  }

  now.ticks_left
    + delay
    + to_verdict
    + (clerk_patience - now.clerk_tries) * longest_try
    + (route.last_office - now.letter.office) * longest_stay
    + route.rounds_beyond(now.letter.office) * longest_round
}

// Plays a new game, steering her toward one destination in each tick.
pub fn play(seed: Int, destinations: [Spot]) -> Game {
  claim terminates
  claim never panics
  claim if destinations.size * frame.tick_ms >= 4 * 60_000 { result.phase == :delivered }

  var journey = Game(seed)
  for played, destination in destinations {
    invariant journey.phase == :delivered
      or (played + ticks_to_go(journey)) * frame.tick_ms <= 4 * 60_000

    journey.tick(destination)
  }

  journey
}
