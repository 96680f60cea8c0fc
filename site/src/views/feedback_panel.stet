// What each student will be told, ready to copy.
import icons { Icon }
import widgets/toasts
import ../rules/feedback
import ../rules/team { Team }
import ../store

pub view FeedbackPanel(team: Team) {
  live explanations = feedback.explanations(team, store.course.policy)

  <section class="panel" aria-label="Feedback">
    <header>
      <h2>"What each student is told"</h2>
      <p class="legend">"It never names a rater, or mentions a flag or a missing form."</p>
    </header>
    <div class="feedback-cards">
      for member, text in @explanations key member {
        name = team.members[member]
        <article class="feedback">
          <header>
            <h3>{name}</h3>
            <button
              class="ghost small"
              aria-label="Copy {name}’s feedback"
              on.click={copy_feedback(name, text)}
            >
              <Icon name={icons.copy_icon}/>"Copy"
            </button>
          </header>
          <p class="explanation">{text}</p>
          if team.grid.teammates_rating(member, store.course.policy.counts_self) == 1 {
            <p class="caution">
              "For you only: just one teammate’s rating of {name} counts, so {name} may be able to guess whose."
            </p>
          }
        </article>
      }
    </div>
  </section>
}

action copy_feedback(name: Text, text: Text) {
  queue if running

  if await Clipboard.write(text) {
    toasts.show("Copied {name}’s feedback.", kind: :success)
  } else {
    toasts.show("This browser wouldn’t copy it. Select the text instead.", kind: :error)
  }
}
