// What a collector would pay for the finished envelope, in crowns.
import ./face { Face }
import ./game { Visit }
import ./route

pub data Appraisal {
  poise: Size,
  offices_passed: Size,
  close_shaves: Size,
  // This is how many she won, or none if the envelope is from before there were any.
  commissions: Size? = none,
  // This is the percentage that the last office measured.
  inked: Size,
}

pub const commission_fee = 200

pub fn appraise(face: Face, visits: [Visit]) -> Appraisal {
  claim if every visit in visits { visit.won_commission is not none } {
    result.commissions == visits.count(visit => visit.won_commission == true)
  }

  last_visit = visits.last() else panic("the letter wasn't delivered")
  Appraisal {
    poise: face.poise,
    offices_passed: visits.count(visit => visit.clerk_tries == 0),
    close_shaves: face.close_shaves,
    commissions: if last_visit.won_commission is none {
      none
    } else {
      visits.count(visit => visit.has_seal())
    },
    inked: last_visit.inked,
  }
}

const enough_ink = route.quota(route.last_office)

pub fn Appraisal.for_poise(self) -> Int { 10 * @poise }
pub fn Appraisal.for_offices(self) -> Int { 100 * @offices_passed }
pub fn Appraisal.for_daring(self) -> Int { 20 * @close_shaves }
pub fn Appraisal.for_commissions(self) -> Int { commission_fee * (@commissions else 0) }

fn Appraisal.usual_sum(self) -> Int {
  @for_poise() + @for_offices() + @for_daring() + @for_commissions()
}

pub fn Appraisal.is_short(self) -> Bool { @inked < enough_ink }
pub fn Appraisal.taken_off(self) -> Int { @usual_sum() - @total() }

pub fn Appraisal.total(self) -> Int {
  spec usual =
    10 * @poise + 100 * @offices_passed + 20 * @close_shaves + 200 * (@commissions else 0)
  claim result == if @inked < 50 { usual * @inked / 50 } else { usual }

  if @is_short() { @usual_sum() * @inked / enough_ink } else { @usual_sum() }
}

pub proof fn less_ink_never_fetches_more(worth: Appraisal, more_ink: Size) {
  require more_ink >= worth.inked
  claim 0 <= worth.total() <= Appraisal { ..worth, inked: more_ink }.total()
}

expect Appraisal { poise: 85, offices_passed: 4, close_shaves: 3, inked: 50 }.total() == 1310

test "short ink lowers the offer in proportion, and it's rounded down" {
  (inked, taken_off, total) = each((0, 1760, 0), (49, 36, 1724), (50, 0, 1760), (56, 0, 1760))
  worth = Appraisal { poise: 100, offices_passed: 5, close_shaves: 13, inked }
  expect (worth.taken_off(), worth.total()) == (taken_off, total)
}

test "commissions are part of the usual sum, so short ink lowers them too" {
  (inked, taken_off, total) = each((50, 0, 2520), (47, 152, 2368))
  worth = Appraisal { poise: 90, offices_passed: 4, close_shaves: 11, commissions: 5, inked }
  expect (worth.for_commissions(), worth.taken_off(), worth.total()) == (1000, taken_off, total)
}

test "an office counts only if the clerk never came, and the ink is what the last one measured" {
  visits = [(9, 0), (17, 1), (26, 0), (30, 3)].map(((inked, clerk_tries)) => Visit {
    office: 0,
    day: 0,
    inked,
    clerk_tries,
  })

  expect appraise(Face(), visits)
    == Appraisal { poise: 100, offices_passed: 2, close_shaves: 0, inked: 30 }
}
