// What the ink does to her face, and how she takes it.
import json { Json }
import ./envelope { Postmark }
import ./frame { Spot }

// How a volley turned out for her, and how much of her poise that costs.
pub table Outcome | cost: u8 {
  dodged          | 0
  close_shave     | 0
  splashed        | 5
  grazed          | 10
  struck          | 20
}

// A mark that misses her by no more than this is a close shave.
const whisker = 14

// A stain remembers where her head was, so that the same part of the mark stays on her face.
pub data Stain { postmark: Postmark, head: Spot }
pub Stain is Json

pub type Face {
  pub readonly stains: List<Stain> = [],
  pub readonly splashes: List<Postmark> = [],
  pub readonly poise: Int where 0 <= it <= 100 = 100,
  pub readonly close_shaves: Int = 0,
}
  claim (@poise == 100) == (@stains.is_empty() and @splashes.is_empty())

pub Face is Json

pub fn Face.new() -> Face { Face {} }

pub spec fn Face.is_as_clean_as(self, other: Face) -> Bool {
  @stains == other.stains and @splashes == other.splashes and @poise == other.poise
}

// `fresh` marks have just landed. If they miss her, the thump still splashes up any `earlier` ink
// that she's touching.
pub fn Face.endure(edit self, head: Spot, fresh: [Postmark], earlier: [Postmark]) -> Outcome {
  spec is_clear = not envelope.is_in_ink(fresh, head) and not envelope.is_in_ink(earlier, head)
  claim @is_as_clean_as(old self) == is_clear and (result.cost == 0) == is_clear
  claim @poise == max(0, old @poise - result.cost)

  // Nothing ever comes off her face.
  claim every i in 0..old @stains.size { @stains.get(i) == (old @stains)[i] }
  claim every i in 0..old @splashes.size { @splashes.get(i) == (old @splashes)[i] }

  hits = fresh.filter(postmark => postmark.mark.touches(head))
  var outcome = Outcome.dodged
  if not hits.is_empty() {
    @stains.append(hits.map(postmark => Stain { postmark, head }))
    outcome = if hits.any(hit => hit.mark.covers(head.x, head.y)) { :struck } else { :grazed }
  } else if earlier.last_where(postmark => postmark.mark.touches(head)) is some(puddle) {
    @splashes.push(puddle)
    outcome = :splashed
  } else if fresh.any(it => it.mark.comes_within(frame.head_radius + whisker, head.x, head.y)) {
    @close_shaves += 1
    outcome = :close_shave
  }

  @poise = max(0, @poise - outcome.cost)
  outcome
}

pub type Mood = radiant | haughty | miffed | furious | inconsolable

// Her mood sinks by one step at each threshold that her poise falls below.
pub fn Face.mood(self) -> Mood {
  claim (result == :radiant) == (@stains.is_empty() and @splashes.is_empty())
  claim Int(result) == [100, 75, 45, 15].count(threshold => @poise < threshold)

  match @poise {
    100 => :radiant
    75..=99 => :haughty
    45..=74 => :miffed
    15..=44 => :furious
    else => :inconsolable
  }
}
