// The method in plain words, with the lecturer's own limits filled in.
import widgets/dialog
import ../rules/marks { plain }
import ../store

pub view HowItWorks(on.close) {
  live policy = store.course.policy
  live sensitivity = store.course.sensitivity
  live example: marks.Tenths = 60 + marks.earned_change(60, 110, @policy.weight)

  <dialog.Dialog class="how-it-works" aria-label="How it works" on.close={on.close()}>
    <h2 tabindex="-1" autofocus>"How a mark is made"</h2>
    <ol>
      <li>
        <b>"Raters are put on the same footing. "</b>
        "Each rating is divided by its rater’s own average, so 9, 6, 3 says just what 3, 2, 1 does. "
        if @policy.counts_self { "Self-ratings count." } else { "Self-ratings don’t count." }
      </li>
      <li>
        <b>"Gaps are filled, once. "</b>
        "A teammate who’s left blank gets their average share from the forms that count. "
        "Those who were rated divide the sum of their average shares, in the proportions that the form gave them. "
        "A form that’s missing, set aside or has just one rating is all blanks. "
        "Each filled form with at least two entries is then divided by its own average. "
        "What’s filled in isn’t saved or shown as a rating."
      </li>
      <li>
        <b>"Contribution is a student’s average share on the filled forms, "</b>
        "scaled so that the team averages 100%, and rounded to a tenth. A student whom nobody rated keeps the team mark. "
        "There’s no penalty for a missing form, though it can move teammates’ marks."
      </li>
      <li>
        <b>"{@policy.weight}% of the team mark follows contribution. "</b>
        "With a team mark of 60, a contribution of 110% gives "
        <span class="sum">"60 + 60 × {@policy.weight}% × 10% = {plain(@example)}"</span> "."
      </li>
      <li>
        <b>"Your limits come last. "</b>
        "Nobody gains more than {@policy.max_gain}, loses more than {@policy.max_loss} or goes above 100."
      </li>
    </ol>
    <h2>"Whole marks"</h2>
    <ul>
      <li>
        <b>"This switch is {if @policy.has_whole_marks { "on" } else { "off" }}. "</b>
        "While it’s on, each mark is worked out to one decimal as above, and then rounded to the nearest whole number. "
        "A half goes up, so 57.4 becomes 57 and 57.5 becomes 58. "
        "The feedback, the marks with one rater removed and the flags all go by the rounded marks."
      </li>
      <li>
        <b>"If a team mark has a decimal, "</b>
        "a mark is rounded the other way where it would pass your limits or cross the team mark. "
        "A student keeps that team mark exactly if they’re at 100% or unrated, or if your limits let nothing move their mark."
      </li>
    </ul>
    <h2>"When a flag is raised"</h2>
    <ul>
      <li>
        <b>"A friendly pair. "</b>
        "Each puts the other above their own average, and at least {@sensitivity.pair_gap} percentage points above where every other rater does. "
        "Two forms are compared only on the people whom both rated, so these figures can differ from the grid’s."
      </li>
      <li>
        <b>"One rater driving the result. "</b>
        "Leaving out their form moves someone’s mark by {@sensitivity.swing} or more, and of the raters who do that, they have the most pull on that person."
      </li>
    </ul>
    <p>
      "A flag is a reason to ask, and not proof: two students may just have seen more of each other’s work. It changes no mark unless you set a form aside."
    </p>
    <footer><button on.click={on.close()}>"Close"</button></footer>
  </dialog.Dialog>
}
