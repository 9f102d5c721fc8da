// What the collector wants at each office.
import random { Rng }

pub type Kind = bulls_eye | pose | obliterator

// This has a commission for each office on the route.
pub type Order = List<Kind> where it.size == 6

pub fn draw_order(edit rng: Rng) -> Order {
  claim result.count(kind => kind == :obliterator) == 1 and result[..3].has(:obliterator)
  claim result.count(kind => kind == :bulls_eye) >= 2 and result.count(kind => kind == :pose) >= 2

  fifth: Kind = if rng.below(2) == 0 { :bulls_eye } else { :pose }
  var kinds: List<Kind> = [:bulls_eye, :bulls_eye, :pose, :pose, fifth]
  rng.shuffle(edit kinds)
  kinds.insert(rng.below(3), :obliterator)
  kinds
}

// How the present office's commission stands.
pub type Standing = open | won | missed

test "every order that the rule allows is drawn, and no other" {
  var rng = random.new(1), orders = Set<List<Kind>>()
  for _ in 0..2000 {
    order = draw_order(edit rng)
    expect order[..3].has(:obliterator)
    expect Kind.all.map(kind => order.count(it => it == kind)) is [2, 3, 1] | [3, 2, 1]
    orders.add(order)
  }

  // The obliterator has 3 places, and the rest can go in 10 ways for each of the two mixes.
  expect orders.size == 60
}
