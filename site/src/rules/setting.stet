// The numbers that the lecturer can set. Each is a whole number from `least` to 100.
must not panic

import ./course { Course }

pub table Setting | label: Str                              | unit: Str | least: Int {
  weight          | "Part of the mark that follows ratings" | "%"       | 0
  max_gain        | "Most that anyone can gain"             | "marks"   | 0
  max_loss        | "Most that anyone can lose"             | "marks"   | 0
  pair_gap        | "A pair’s lead over every other rater"  | "points"  | 1
  swing           | "One rater moves a mark by"             | "marks"   | 1
}

pub fn Setting.allows(self, amount: Int) -> Bool { @least <= amount <= 100 }

pub fn Setting.amount_in(self, course: Course) -> Int {
  match self {
    :weight => course.policy.weight
    :max_gain => course.policy.max_gain
    :max_loss => course.policy.max_loss
    :pair_gap => course.sensitivity.pair_gap
    :swing => course.sensitivity.swing
  }
}

pub fn Setting.apply(self, amount: Int, edit course: Course) {
  require @allows(amount)
  claim @amount_in(course) == amount and course.teams == old course.teams
  claim course.policy.counts_self == old course.policy.counts_self
  claim course.policy.has_whole_marks == old course.policy.has_whole_marks
  claim every other: Setting {
    other == self or other.amount_in(course) == other.amount_in(old course)
  }

  // Changing when to flag leaves alone everything that a mark is made from.
  claim if self is :pair_gap | :swing { course.policy == old course.policy }

  match self {
    :weight => course.policy.weight = amount
    :max_gain => course.policy.max_gain = amount
    :max_loss => course.policy.max_loss = amount
    :pair_gap => course.sensitivity.pair_gap = amount
    :swing => course.sensitivity.swing = amount
  }
}
