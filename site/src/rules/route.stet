// The post offices that the letter passes through, in order, and what each does to the stamp.
import ./marks { Die }

pub const last_office = 5

// An office is known by its place on the route.
pub type Office = Int where 0 <= it <= last_office

pub data Regulations {
  // The percentage of the stamp that has to be inked by the time it leaves.
  quota: u8,
  // The least number of ticks for which a mark's outline shows.
  warning: u8,
  // The dies of one round come down together, and the first of them is aimed at her.
  rounds: List<List<Die>>,
}

pub const regulations: List<Regulations> = [
  Regulations { quota: 8, warning: 85, rounds: [[:date_circle], [:wavy_lines], [:hand_stamp]] },
  Regulations {
    quota: 17,
    warning: 68,
    rounds: [[:date_circle], [:hand_stamp, :cork], [:wavy_lines]],
  },
  Regulations {
    quota: 26,
    warning: 58,
    rounds: [[:date_circle, :wavy_lines], [:cork], [:hand_stamp, :cork]],
  },
  Regulations {
    quota: 34,
    warning: 52,
    rounds: [[:cork, :cork], [:date_circle], [:hand_stamp], [:wavy_lines]],
  },
  Regulations {
    quota: 42,
    warning: 47,
    rounds: [[:wavy_lines, :cork], [:hand_stamp], [:cork], [:date_circle, :cork]],
  },
  Regulations {
    quota: 50,
    warning: 43,
    rounds: [[:cork, :cork, :cork], [:wavy_lines], [:date_circle, :wavy_lines], [:hand_stamp]],
  },
]

pub fn quota(office: Office) -> u8 { regulations[office].quota }

expect regulations.size == last_office + 1

test "each office dates the letter, and wants more ink than the one before" {
  for office, rules in regulations {
    expect rules.rounds.count(dies => dies.has(:date_circle)) == 1
    expect office == 0 or rules.quota > regulations[office - 1].quota
  }
}
