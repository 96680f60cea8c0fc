// Tells the lecturer of marks that keep a decimal, so that none reaches her records unnoticed.
import ../store
import ./words

pub view DecimalNotice(teams: List<Text>) {
  if not store.course.policy.has_whole_marks or teams.is_empty() { return }

  <p class="alert warning decimals">
    "Some marks in {words.listed(teams)} aren’t whole. The team mark has a decimal, and a student whom the ratings don’t move keeps it exactly. Enter a whole team mark to make them whole."
  </p>
}
