// How numbers and lists are written on the page.
import ../rules/grid { Rating }
import ../rules/marks { Contribution, Mark, Tenths }
import ../store

// Writes 4.50 as "4.5", and a blank as nothing.
pub fn rating(value: Rating?) -> Text {
  number = value else return ""
  if number.units % 100 == 0 { return "{number.units / 100}" }
  if number.units % 10 == 0 { "{Tenths.units(number.units / 10)}" } else { "{number}" }
}

pub fn contribution(value: Contribution?) -> Text { value.map(it => "{it}%") else "Unrated" }

// A student's mark. A team's is written in the same way whether or not marks are whole.
pub fn mark(value: Mark) -> Text { store.course.policy.written(value) }

pub fn change(marks: Tenths) -> Text {
  amount = store.course.policy.written(marks.abs())
  if marks > 0 { "+{amount}" } else if marks < 0 { "−{amount}" } else { "±0" }
}

pub fn direction(marks: Tenths) -> Literal {
  if marks > 0 { "up" } else if marks < 0 { "down" } else { "level" }
}

// Writes "Ana, Bo and Cy".
pub fn listed(items: [Text]) -> Text {
  if items.size < 2 { return items.join("") }
  "{items[..items.size - 1].join(", ")} and {items[items.size - 1]}"
}
