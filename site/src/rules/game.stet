// One journey, tick by tick.
import json { Json }
import random { Rng }
import ./aim { Intent, Volley }
import ./calendar { Calendar }
import ./commission { Kind, Order, Prospect, Standing }
import ./delivery { ticks_to_go }
import ./envelope { Envelope, has_room_at, percent_inked }
import ./face { Face, Outcome }
import ./frame { Spot }
import ./marks { Die }
import ./route { Office }
import ./sparing { Reserve }

// In each round the dies stalk her, fall and lift. After the last round, the ink is inspected.
pub type Phase = arriving | stalking | falling | lifting | inspecting | delivered

pub const arriving_ticks = 110
pub const stalking_ticks = 55
pub const lifting_ticks = 25
pub const inspecting_ticks = 75

// The clerk gives up after this many tries at one office.
pub const clerk_patience = 3

// She has 0.36 seconds to notice an outline or the gold. Only claims use this. The code has its own
// `aim.reaction_ticks`, so that a slip in that can't change what's claimed.
pub const noticing_ticks = 360 / frame.tick_ms

// How the letter left an office.
pub data Visit {
  key office: Office,
  day: Int,
  // On an envelope that was kept before Sulk Time, even the island has the mainland's.
  calendar: Calendar = :mainland,
  inked: Int,
  clerk_tries: Int,
  // This is none on an envelope that was kept before there were commissions.
  won_commission: Bool? = none,
}

pub Visit is Json

pub fn Visit.has_seal(self) -> Bool { @won_commission == true }

pub type Game {
  pub readonly head: Spot = frame.sitting,
  pub readonly face: Face = Face(),
  pub readonly letter: Envelope = Envelope(),
  pub readonly inked: Int,
  pub readonly visits: List<Visit> = [],
  pub readonly phase: Phase = :arriving,
  pub readonly ticks_left: Int = arriving_ticks,
  // This is how long the latest shadow stalks her in all, which is longer if it waits for a target.
  pub readonly shadow_ticks: Int = stalking_ticks,
  // This is the volley that's falling, or else the one that landed last.
  pub readonly volley: Volley = Volley { marks: [], ring: frame.sitting, warning: 0 },
  pub readonly outcome: Outcome = :dodged,
  // These two start again from zero at each office.
  pub readonly rounds_done: Size = 0,
  pub readonly clerk_tries: Int where 0 <= it <= clerk_patience = 0,
  pub readonly commissions: Order,
  pub readonly standing: Standing = :open,
  rng: Rng,
  // The collector draws from numbers of his own, so that he never changes how a mark falls.
  collector_rng: Rng,
}
  // --- The phases ---
  // Each phase has an end, and an office never begins a round that it doesn't have.
  claim @ticks_left >= 1
  claim if not @is_clerk_here() and @phase is :arriving | :stalking | :falling {
    @has_rounds_left()
  }
  // Outlines last at least the shortest warning, and at most the longest.
  claim if @phase == :falling {
    max(@ticks_left, route.shortest_warning) <= @volley.warning <= route.longest_warning
  }
  // A shadow lasts its usual time, unless it waits for a target.
  claim if @phase == :stalking {
    max(@ticks_left, stalking_ticks) <= @shadow_ticks <= route.longest_warning
      and (@shadow_ticks == stalking_ticks or @standing is :target(_))
  }
  // These counts can't overflow.
  claim max(@rounds_done, @face.close_shaves) <= @letter.postmarks.size

  // --- The marks and her room ---
  // There's always clean room for her head, and no mark that's on its way will take it.
  claim has_room_at(@letter.postmarks, @volley.ring)
  claim every mark in @volley.marks { mark.leaves_room_at(@volley.ring) }
  claim every mark in @volley.marks { mark.is_centered_on_stamp() and mark.has_usual_tilt() }
  // Wherever she goes before she can notice the outlines, there will be time to reach that room.
  claim if @phase == :falling and @ticks_outlined() <= noticing_ticks {
    frame.can_reach(@head, @volley.ring, @volley.warning - noticing_ticks)
  }
  // Her face is drawn over the ink, and mustn't hide any of it on the finished envelope.
  claim if @phase == :delivered {
    every postmark in @letter.postmarks { not postmark.mark.touches(@head) }
  }

  // --- The ink and the clerk ---
  claim @inked == percent_inked(@letter.postmarks)
  // Whenever the clerk is aiming, the ink is short.
  claim if @is_clerk_here() and @phase is :arriving | :stalking | :falling { @is_short() }
  claim if @phase == :arriving { not @is_clerk_here() }
  // What falls is his obliterator just when he's here.
  claim if @phase == :falling {
    every mark in @volley.marks { (mark.die == :obliterator) == (@clerk_tries > 0) }
  }
  // The collector goes by the last visit, which has all of the ink.
  claim if @phase == :delivered { @visits.last()?.inked == @inked }

  // --- The route and its dates ---
  // Every office marks the letter, and it isn't delivered before the last one has.
  claim if @phase == :falling { not @volley.marks.is_empty() }
  claim if @phase is :lifting | :inspecting | :delivered { @letter.is_marked_here() }
  claim if @phase == :delivered { @letter.office == route.last_office }
  // The envelope's address lists each office that it has left, in order, with its postmarks' date.
  claim @visits.size == @letter.office + (if @phase == :delivered { 1 } else { 0 })
  claim every i in 0..@visits.size {
    @visits[i].office == i and @visits[i].won_commission is not none
  }
  claim every postmark in @letter.postmarks {
    postmark.office <= @letter.office
      and postmark.day == (@visits.get(postmark.office)?.day else @letter.day)
  }
  // The island's marks and its line of the address are in Sulk Time, and no others are.
  claim every postmark in @letter.postmarks {
    (postmark.calendar == :sulk_time) == (postmark.office == route.island)
  }
  claim every visit in @visits {
    (visit.calendar == :sulk_time) == (visit.office == route.island)
  }
  // Even so, no postmark bears an earlier date than the one before it, and nor will the next.
  claim every i in 1..@letter.postmarks.size {
    @letter.postmarks[i - 1].date() <= @letter.postmarks[i].date()
  }
  claim if @letter.postmarks.last() is some(last) {
    last.date() <= @letter.calendar().due_date(@letter.day)
  }

  // --- The commission and its gold ---
  // A commission is open from the letter's arrival until her one chance at it.
  claim if @phase == :arriving { @standing == :open and @rounds_done == 0 }
  claim if @standing == :open { @has_chance_to_come() }
  // A target belongs to a bull's-eye's date circle, which would be centered on her there. Wherever
  // she goes before she can notice it, there will be time to reach it.
  claim if @standing is :target(_) {
    @wanted() == :bulls_eye
      and not @is_clerk_here()
      and @rounds_done == route.dating_round(@letter.office)
      and (@phase == :stalking or @phase == :falling and @volley.marks[0].die == :date_circle)
  }
  claim if @phase == :stalking and @standing is :target(target) {
    @prospect().is_centered_near(target)
      and (@ticks_stalked() > noticing_ticks
        or frame.can_reach(@head, target, @shadow_ticks - noticing_ticks))
  }
  // A wreath belongs to a pose's first outlines. It's on clean room, which she has time to reach.
  claim if @standing is :wreath(wreath) {
    @wanted() == :pose
      and not @is_clerk_here()
      and @rounds_done == 0
      and @phase == :falling
      and commission.is_fair_wreath(wreath, @volley, @letter.postmarks)
      and (@ticks_outlined() > noticing_ticks
        or frame.can_reach(@head, wreath, @volley.warning - noticing_ticks))
  }

pub fn Game.new(seed: Int) -> Game {
  // No ink is there or on its way, since it would have had no outline.
  claim result.phase == :arriving
    and result.letter.postmarks.is_empty()
    and result.face.poise == 100
  claim result.standing == :open and result.visits.is_empty()

  letter = Envelope()
  var collector_rng = random.stream(seed, 1)
  commissions = commission.draw_order(edit collector_rng)
  Game {
    inked: percent_inked(letter.postmarks),
    letter,
    commissions,
    rng: random.new(seed),
    collector_rng,
  }
}

pub fn Game.quota(self) -> Int { route.quota(@letter.office) }
pub fn Game.wanted(self) -> Kind { @commissions[@letter.office] }
pub fn Game.is_short(self) -> Bool { @inked < @quota() }
pub fn Game.is_clerk_here(self) -> Bool { @clerk_tries > 0 }
pub fn Game.needs_clerk(self) -> Bool { @is_short() and @clerk_tries < clerk_patience }

// How long the outlines of a falling volley have been showing.
pub fn Game.ticks_outlined(self) -> Int { @volley.warning - @ticks_left }

// How long the shadow of a stalking die has been showing.
pub fn Game.ticks_stalked(self) -> Int { @shadow_ticks - @ticks_left }

spec fn Game.has_chance_to_come(self) -> Bool {
  rounds_begun = @rounds_done + (if @phase is :stalking | :falling { 1 } else { 0 })
  is_in_rounds = not @is_clerk_here() and @phase is not :inspecting | :delivered
  match @wanted() {
    :bulls_eye => is_in_rounds and rounds_begun <= route.dating_round(@letter.office)
    :pose => is_in_rounds and @rounds_done == 0 and @phase is :arriving | :stalking
    :obliterator => is_in_rounds
      or @clerk_tries == 0 and @phase == :inspecting and @is_short()
      or @clerk_tries == 1 and @phase is :stalking | :falling
  }
}

fn Game.has_rounds_left(self) -> Bool {
  @rounds_done < route.regulations[@letter.office].rounds.size
}

// The dies of the round that's under way.
pub fn Game.dies(self) -> List<Die> {
  claim not result.is_empty()
  claim every die in result { (die == :obliterator) == @is_clerk_here() }

  if @is_clerk_here() { return [:obliterator] }
  route.regulations[@letter.office].rounds[@rounds_done]
}

// Advances the game by one tick, in which she slides toward `destination`.
pub fn Game.tick(edit self, destination: Spot) {
  claim terminates
  claim never panics
  claim @phase == :delivered or ticks_to_go(self) < ticks_to_go(old self)
  claim if old @phase == :delivered { identical(self, old self) }

  // While a shadow or an outline shows, she gets her stride, and it never ends early.
  claim if old @phase is :stalking | :falling {
    @head
        == frame.slide(old @head, destination, envelope.is_in_ink(old @letter.postmarks, old @head))
      and (@phase == old @phase) == (old @ticks_left > 1)
      and (@phase != old @phase or @ticks_left >= old @ticks_left - 1)
  }

  if @phase == :delivered { return }
  @head = frame.slide(@head, destination, envelope.is_in_ink(@letter.postmarks, @head))
  if @ticks_left > 1 {
    @ticks_left -= 1
    if @phase == :falling {
      hold_outlines(edit @volley, @standing, @head, edit @ticks_left)
    } else if @standing is :target(target) {
      aim.wait_for(target, @head, edit @shadow_ticks, edit @ticks_left)
    }

    return
  }

  match @phase {
    :arriving => @stalk()
    :stalking => @show_outlines(destination)
    :falling => @land()
    :lifting => @finish_round()
    :inspecting => @finish_inspection()
    :delivered => return
  }
}

// Whether two games differ only in their commissions, and in how long they have left to wait.
pub spec fn Game.is_like(self, other: Game) -> Bool {
  identical((@head, @face, @letter, @rng), (other.head, other.face, other.letter, other.rng))
    and identical((@volley.marks, @volley.ring), (other.volley.marks, other.volley.ring))
    and (@phase, @rounds_done, @clerk_tries) == (other.phase, other.rounds_done, other.clerk_tries)
}

fn Game.stalk(edit self) {
  proved require @phase is :arriving | :lifting and not @is_clerk_here() and @has_rounds_left()

  if @standing == :open and @wanted() == :bulls_eye and @dies()[0] == :date_circle {
    @standing = commission.place_target(@head, @letter.postmarks, @prospect(), edit @collector_rng)
  }

  start_shadow(edit @phase, edit @shadow_ticks, edit @ticks_left)
  if @standing is :target(target) {
    aim.wait_for(target, @head, edit @shadow_ticks, edit @ticks_left)
  }
}

// This takes fields and not the game, since its callers are partway through a change.
fn start_shadow(edit phase: Phase, edit shadow_ticks: Int, edit ticks_left: Int) {
  phase = :stalking
  shadow_ticks = stalking_ticks
  ticks_left = stalking_ticks
}

fn Game.prospect(self) -> Prospect {
  room = aim.clean_spots(@letter.postmarks, @volley.ring)
  Prospect { room, reserve: @reserve(), tilt: aim.next_tilt(@rng) }
}

fn Game.show_outlines(edit self, destination: Spot) {
  proved require @phase == :stalking
  claim if old @standing is :target(target) and frame.gap(@head, target) <= 3 {
    (@volley.marks[0].x, @volley.marks[0].y) == (@head.x, @head.y)
  }

  prove if @standing is :target(target) and frame.gap(@head, target) <= 3 {
    @prospect().is_centered_at(@head.x, @head.y)
  }

  is_pose_due = @standing == :open and @wanted() == :pose
  @volley = aim.plan(@intent(destination), @head, @letter.postmarks, @volley.ring, edit @rng)
  @phase = :falling
  @ticks_left = @volley.warning
  if is_pose_due {
    @standing = commission.place_wreath(@volley, @letter.postmarks, edit @collector_rng)
    hold_outlines(edit @volley, @standing, @head, edit @ticks_left)
  }
}

// The outlines wait until she could reach the ring, and any wreath.
fn hold_outlines(edit volley: Volley, standing: Standing, head: Spot, edit ticks_left: Int) {
  aim.wait_for(volley.ring, head, edit volley.warning, edit ticks_left)
  if standing is :wreath(wreath) {
    aim.wait_for(wreath, head, edit volley.warning, edit ticks_left)
  }
}

// An office aims where she is. The clerk is quicker, and aims where she's going.
fn Game.intent(self, destination: Spot) -> Intent {
  if not @is_clerk_here() {
    return Intent {
      dies: @dies(),
      aim_point: @head,
      warning: route.regulations[@letter.office].warning,
      reserve: @reserve(),
    }
  }

  var ahead = @head
  for _ in 0..10 { ahead = frame.slide(ahead, destination, false) }
  Intent { dies: @dies(), aim_point: ahead, warning: route.shortest_warning, reserve: @reserve() }
}

// A mark that only grazes her can usually do so for less than this many clean spots.
const spots_per_round = 6

// The clean spots that this round should leave. After the offices' last round, she needs one for
// each of the clerk's tries, and one to end in.
pub fn Game.reserve(self) -> Reserve {
  rounds_here = max(0, route.regulations[@letter.office].rounds.size - @rounds_done - 1)
  spots_per_round * (rounds_here + route.rounds_beyond(@letter.office)) + clerk_patience + 1
}

fn Game.land(edit self) {
  proved require @phase == :falling

  is_met = @meets_commission()
  earlier = @letter.postmarks.size
  @letter.press(@volley.marks)
  @outcome = @face.endure(@head, @letter.postmarks[earlier..], @letter.postmarks[..earlier])
  @inked = percent_inked(@letter.postmarks)
  @rounds_done += 1
  @phase = :lifting
  @ticks_left = lifting_ticks
  if is_met is some(met) {
    @standing = if met and @outcome.cost == 0 { :won } else { :missed }
  }
}

// Whether this thump is what the collector asked for, if she stays clean. It's none if the thump
// isn't the one that decides his commission.
fn Game.meets_commission(self) -> Bool? {
  proved require @phase == :falling

  match @standing {
    :target(target) => commission.is_bulls_eye(@volley.marks[0], target)
    :wreath(wreath) => commission.is_posed(@head, wreath)
    :open if @wanted() == :obliterator and @is_clerk_here() => true
    else => none
  }
}

fn Game.finish_round(edit self) {
  proved require @phase == :lifting

  if not @is_clerk_here() and @has_rounds_left() {
    @stalk()
  } else {
    // With enough ink, there will be no obliterator.
    if @standing == :open and not @is_short() { @standing = :missed }
    @phase = :inspecting
    @ticks_left = inspecting_ticks
  }
}

fn Game.finish_inspection(edit self) {
  proved require @phase == :inspecting

  if @needs_clerk() {
    @clerk_tries += 1
    start_shadow(edit @phase, edit @shadow_ticks, edit @ticks_left)
  } else {
    @send_on()
  }
}

fn Game.send_on(edit self) {
  proved require @phase == :inspecting and not @needs_clerk()

  @visits.push(Visit {
    office: @letter.office,
    day: @letter.day,
    calendar: @letter.calendar(),
    inked: @inked,
    clerk_tries: @clerk_tries,
    won_commission: @standing == :won,
  })

  @rounds_done = 0
  @clerk_tries = 0
  if @letter.office == route.last_office {
    if envelope.is_in_ink(@letter.postmarks, @head) { @head = @volley.ring }
    @phase = :delivered
    return
  }

  @letter.forward(u8(@rng.between(2, 11)))
  @standing = :open
  @phase = :arriving
  @ticks_left = arriving_ticks
}
