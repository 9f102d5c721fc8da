import ./envelope { Postmark, percent_inked }
import ./marks { Die }

const head = Spot { x: 230, y: 288 }

fn on_her(die: Die) -> Mark { Mark { die, x: head.x, y: head.y, tilt: 20 } }

test "a mark can graze her and spare the next spot, on any side" {
  (across, down) = (each(-14, 0, 14), each(-14, 0, 14))
  next = Spot { x: head.x + across, y: head.y + down }
  moved = threaten(on_her(each(Die.all)), head, [], [head, next], 4)
  if next == head {
    expect moved is none
  } else {
    expect moved is some(mark) and mark.touches(head) and mark.leaves_room_at(next)
  }
}

test "it finds the place even if only a few would do" {
  // A cork touches her from 71 away, and leaves room from beyond 79. So it has to be at x = 159.
  next = Spot { x: head.x + 9, y: head.y }
  mark = threaten(on_her(:cork), head, [], [next], 1) else panic("it gave up")
  expect mark.touches(head) and mark.leaves_room_at(next)
  expect threaten(on_her(:cork), head, [], [Spot { x: head.x + 7, y: head.y }], 1) is none
}

test "a mark doesn't leave the stamp to graze her" {
  // It could spare the spot on her right only from x = -30.
  edge = Spot { x: 62, y: 288 }
  circle = Mark { die: :date_circle, x: edge.x, y: edge.y }
  expect threaten(circle, edge, [], [edge, Spot { x: 71, y: 288 }], 4) is none
}

test "of two ways to graze her, it takes the one that's on bare paper" {
  side = each(-1, 1)
  room = [Spot { x: 216, y: 288 }, head, Spot { x: 244, y: 288 }]
  pile = [-60, 0, 60].map(down => Mark { die: :date_circle, x: 230 + 100 * side, y: 288 + down })
  mark = threaten(on_her(:date_circle), head, pile, room, 1) else panic("it gave up")
  expect (mark.x - head.x).sign() == -side
}

fn percent(list: [Mark]) -> Int {
  percent_inked(list.map(mark => Postmark { mark, office: 0, day: 0 }))
}

test "a mark that gives way finds the bare paper, and takes none of her reserve" {
  // There's ink everywhere but around her, and around one other place.
  (x, y) = each((90, 80), (370, 480))
  gap = Spot.nearest(x, y)
  ink = patches
    .map(it => Mark { die: :cork, x: it.x, y: it.y })
    .filter(cork => cork.leaves_room_at(head) and not cork.comes_within(70, x, y))
  moved = seek_bare_paper(on_her(:obliterator), ink, [head], 4)
  expect moved.leaves_room_at(head) and percent(ink + [moved]) - percent(ink) >= 4
  expect seek_bare_paper(on_her(:obliterator), ink, [head, gap], 4).leaves_room_at(gap)
}

test "on a clean stamp, a mark gives way no further than the nearest patch that leaves her room" {
  // A date circle leaves room from beyond 100, and the patches are at 10, 30 and so on.
  moved = seek_bare_paper(Mark { die: :date_circle, x: 250, y: 290 }, [], [head], 4)
  expect (moved.x, moved.y) == (330, 290)
}
