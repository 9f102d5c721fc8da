// What's kept of a journey once the letter is delivered.
import json { Json }
import ./envelope { Envelope }
import ./face { Face }
import ./frame { Spot }
import ./game { Game, Visit }

pub data Keepsake { letter: Envelope, visits: List<Visit>, face: Face, head: Spot }
pub Keepsake is Json

pub fn Keepsake.new(journey: Game) -> Keepsake {
  Keepsake {
    letter: journey.letter,
    visits: journey.visits,
    face: journey.face,
    head: journey.head,
  }
}
