import ./helpers { grid_of }

fn explanations_of(ratings: Str, team_mark: Mark, policy: Policy = Policy {}) -> List<Text> {
  explanations(Team("Ana's team", team_mark, ["Ana", "Ben", "Cy"], grid_of(ratings)), policy)
}

const uneven = "- 3 1 / 50 - 50 / 9 3 -"

test "each student is told their mark, and why" {
  expect explanations_of(uneven, 60) == [
    "Your mark is 67.5. Your team's mark was 60. Taken together, the peer ratings put your contribution well above the team's average. That adds 7.5 marks.",
    "Your mark is 60. Your team's mark was 60. Taken together, the peer ratings put your contribution level with the team's average. You keep the team mark.",
    "Your mark is 52.5. Your team's mark was 60. Taken together, the peer ratings put your contribution well below the team's average. That takes off 7.5 marks.",
  ]
}

test "a student whose mark met a limit is told so" {
  held = explanations_of(uneven, 60, policy: Policy { max_gain: 1, max_loss: 2 })
  expect held[0].ends_with("That adds 1 mark, which is the most that anyone can gain.")
  expect held[2].ends_with("That takes off 2 marks, which is the most that anyone can lose.")
  expect explanations_of(uneven, 96)[0]
    .ends_with("That adds 4 marks, which brings you to full marks.")
}

test "with whole marks, the change follows from the rounded mark" {
  told = explanations_of(uneven, 60, policy: Policy { has_whole_marks: true })
  expect told[0].starts_with("Your mark is 68. ") and told[0].ends_with("That adds 8 marks.")
  expect told[2].starts_with("Your mark is 53. ") and told[2].ends_with("That takes off 7 marks.")
}

test "a whole mark that stops short of a limit isn't called the most for the whole class" {
  policy = Policy { max_gain: 1, max_loss: 2, has_whole_marks: true }
  held = explanations_of(uneven, 60.5, policy: policy)
  expect held[0].ends_with(
    "That adds 0.5 marks, which is the most that anyone in your team can gain."
  )
  expect held[1].starts_with("Your mark is 60.5.") and held[1].ends_with("You keep the team mark.")
  expect held[2].ends_with(
    "That takes off 1.5 marks, which is the most that anyone in your team can lose."
  )
  expect explanations_of(uneven, 60, policy: policy)[0]
    .ends_with("That adds 1 mark, which is the most that anyone can gain.")
}

test "a student whom nobody rated isn't told that they were average" {
  expect explanations_of("- 3 1 / - - - / - - -", 60)[0].ends_with("so you keep the team mark.")
}

test "the words are symmetrical about an even share" {
  levels: List<Contribution> = [85, 85.1, 95, 95.1, 99.9, 100.1, 104.9, 105, 114.9, 115]
  expect levels.map(it => standing(it).replace(" the team's average", "")) == [
    "well below", "below", "below", "slightly below", "slightly below",
    "slightly above", "slightly above", "above", "above", "well above",
  ]
}
