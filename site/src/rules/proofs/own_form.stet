part of marks

// If self-ratings are off and a student's teammates all have complete forms in use, it doesn't
// matter what's on the student's own form, or whether it's there or in use. Only rounding can move
// their contribution, and by a tenth of a point at most.
pub proof fn own_form_earns_nothing(
  one: Grid,
  other: Grid,
  student: Size,
  team_mark: Mark,
  policy: Policy,
) {
  require not policy.counts_self and student < one.forms.size == other.forms.size
  require every rater, form in one.forms {
    rater == student or (other.forms[rater] == form and method.is_complete(one, rater, false))
  }

  spec first = outcomes(one, team_mark, policy)[student].contribution
  spec second = outcomes(other, team_mark, policy)[student].contribution
  claim (first is none) == (second is none)
  claim ((first?.units else 0) - (second?.units else 0)).abs() <= 1
}
