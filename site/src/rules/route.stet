// The post offices that the letter passes through, in order, and what each does to the stamp.
import ./calendar { Calendar }
import ./marks { Die }

pub const last_office = 5

// An office is known by its place on the route.
pub type Office = Int where 0 <= it <= last_office

pub const island = 4

pub fn calendar_at(office: Office) -> Calendar {
  if office == island { :sulk_time } else { :mainland }
}

pub const shortest_warning = 36

// This is long enough for her to notice an outline, and then wade across the whole stamp.
pub const longest_warning = 144

pub const most_rounds = 4

// The dies of one round come down together, and the first of them is aimed at her. Only the clerk
// has an obliterator.
pub type Round = List<Die> where it.size > 0 and not it.has(:obliterator)

pub data Regulations {
  // The percentage of the stamp that has to be inked by the time it leaves.
  quota: u8,
  // The least number of ticks for which a mark's outline shows.
  warning: u8 where shortest_warning <= it <= longest_warning,
  rounds: List<Round> where 1 <= it.size <= most_rounds,
}

pub const regulations: List<Regulations> = [
  Regulations { quota: 8, warning: 85, rounds: [[:date_circle], [:wavy_lines], [:hand_stamp]] },
  Regulations { quota: 16, warning: 66, rounds: [[:date_circle], [:cork], [:wavy_lines]] },
  Regulations { quota: 24, warning: 56, rounds: [[:date_circle], [:cork], [:hand_stamp, :cork]] },
  Regulations { quota: 32, warning: 50, rounds: [[:cork, :cork], [:date_circle], [:hand_stamp]] },
  Regulations {
    quota: 41,
    warning: 45,
    rounds: [[:hand_stamp], [:cork], [:date_circle, :wavy_lines]],
  },
  Regulations {
    quota: 50,
    warning: 41,
    rounds: [[:cork, :cork, :cork], [:hand_stamp], [:cork], [:date_circle, :wavy_lines]],
  },
]

pub fn quota(office: Office) -> u8 { regulations[office].quota }

// How many rounds the offices after this one have.
pub fn rounds_beyond(office: Office) -> Int {
  claim result >= 0

  regulations[office + 1..].sum(it => it.rounds.size)
}

// The round in which an office's date circle is aimed at her.
pub spec fn dating_round(office: Office) -> Int {
  claim 0 <= result < regulations[office].rounds.size
  claim every i, dies in regulations[office].rounds { (dies[0] == :date_circle) == (i == result) }

  [0, 0, 0, 1, 2, 3][office]
}

expect rounds_beyond(0) == 16 and rounds_beyond(4) == 4 and rounds_beyond(last_office) == 0
expect regulations.size == last_office + 1
expect quota(0) == 8 and quota(last_office) == 50

test "each office dates the letter, and wants more ink than the one before" {
  for office, rules in regulations {
    expect rules.rounds.count(dies => dies.has(:date_circle)) == 1
    expect office == 0 or rules.quota > regulations[office - 1].quota
  }
}
