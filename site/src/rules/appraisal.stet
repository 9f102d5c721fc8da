// What a collector would pay for the finished envelope, in crowns.
import ./face { Face }
import ./game { Visit }

pub data Appraisal { poise: Int, offices_passed: Int, close_shaves: Int }

pub fn appraise(face: Face, visits: [Visit]) -> Appraisal {
  Appraisal {
    poise: face.poise,
    offices_passed: visits.count(visit => visit.clerk_tries == 0),
    close_shaves: face.close_shaves,
  }
}

pub fn Appraisal.for_poise(self) -> Int { 10 * @poise }
pub fn Appraisal.for_offices(self) -> Int { 100 * @offices_passed }
pub fn Appraisal.for_daring(self) -> Int { 20 * @close_shaves }
pub fn Appraisal.total(self) -> Int { @for_poise() + @for_offices() + @for_daring() }

expect Appraisal { poise: 85, offices_passed: 4, close_shaves: 3 }.total() == 1310

test "an office counts only if the clerk never came" {
  visits = [0, 1, 0, 3].map(tries => Visit { office: 0, day: 0, inked: 9, clerk_tries: tries })
  expect appraise(Face(), visits) == Appraisal { poise: 100, offices_passed: 2, close_shaves: 0 }
}
