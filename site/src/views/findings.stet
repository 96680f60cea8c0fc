// The reasons to look at a team twice. They only inform: a mark moves when a button is pressed.
import icons { Icon }
import ../rules/marks
import ../rules/pairs { Pair, points }
import ../rules/review { Driver, Review }
import ../rules/team { Team }
import ../store
import ./diagram { Diagram }
import ./words

pub view Findings(team: Team, review: Review) {
  live can_check_pairs = pairs.can_check(team.grid, store.course.policy.counts_self)
  live forms_used = review.what_ifs.size

  <section class="panel findings" aria-label="Flags">
    <header><h2>"Flags"</h2><p class="legend">"A flag alone never changes a mark."</p></header>
    <Diagram team={team} review={review}/>
    for pair in review.pairs key (pair.first, pair.second) {
      <PairFlag team={team} review={review} pair={pair}/>
    }
    for driver in review.unpaired_drivers() key driver.rater {
      <DriverFlag team={team} review={review} driver={driver}/>
    }
    if @forms_used == 0 {
      <p class="note">"There are no ratings to compare, so everyone has the team mark."</p>
    } else {
      if review.flag_count() == 0 {
        <p class="clear">
          <Icon name={icons.circle_check}/>
          if @can_check_pairs {
            "No pair or single rater is driving these marks."
          } else {
            "No single rater is driving these marks."
          }
        </p>
      }
      if not @can_check_pairs {
        <p class="note">
          "There are too few ratings to check every pair. That usually takes a team of four, or three if self-ratings count."
        </p>
      }
    }
  </section>
}

view PairFlag(team: Team, review: Review, pair: Pair) {
  live first = team.members[pair.first]
  live second = team.members[pair.second]
  live is_set_aside =
    team.grid.forms[pair.first].is_set_aside and team.grid.forms[pair.second].is_set_aside
  live without = marks.outcomes(
    team.grid.without(pair.first).without(pair.second),
    team.mark,
    store.course.policy,
  )

  <article class="flag" class.settled={@is_set_aside}>
    <h3><Icon name={icons.heart_handshake}/>"{@first} and {@second} favor each other"</h3>
    <p>{evidence(@first, @second, pair)}</p>
    if @is_set_aside {
      <p>"You’ve set both forms aside."</p>
    } else {
      <p>
        "Without their forms, {@first} would get " <b>{words.mark(@without[pair.first].mark)}</b>
        " and {@second} " <b>{words.mark(@without[pair.second].mark)}</b>
        ", not {words.mark(review.outcomes[pair.first].mark)} and {words.mark(review.outcomes[pair.second].mark)}."
      </p>
    }
    <SetAsideButton team={team} raters={[pair.first, pair.second]} sets_aside={not @is_set_aside}>
      if @is_set_aside { "Use both forms again" } else { "Set both forms aside" }
    </SetAsideButton>
  </article>
}

fn evidence(first: Str, second: Str, pair: Pair) -> Text {
  (there, back) = (pair.to_second, pair.to_first)
  "Like for like, {first} gives {second} {points(there.own)}% of an even share, where the nearest other rater gives {points(there.other)}%. "
    + "{second} gives {first} {points(back.own)}%, against {points(back.other)}%."
}

view DriverFlag(team: Team, review: Review, driver: Driver) {
  live rater = team.members[driver.rater]
  live mark = review.outcomes[driver.member].mark
  live whose = if driver.member == driver.rater {
    "their own"
  } else {
    "{team.members[driver.member]}’s"
  }

  <article class="flag">
    <h3>
      <Icon name={icons.scale}/>
      "{@rater} is {if driver.mark_without > @mark { "lowering" } else { "raising" }} {@whose} mark"
    </h3>
    <p>
      "Without {@rater}’s form, {team.members[driver.member]} would get "
      <b>{words.mark(driver.mark_without)}</b>
      ", not {words.mark(@mark)}."
    </p>
    <SetAsideButton team={team} raters={[driver.rater]} sets_aside={true}>
      "Set {@rater}’s form aside"
    </SetAsideButton>
  </article>
}

// This is a view of its own so that app.stet can let it set a form aside, and not a whole flag.
view SetAsideButton(team: Team, raters: List<Size>, sets_aside: Bool, children: view()) {
  <button class="small" on.click={store.set_aside(team, raters, sets_aside)}>children()</button>
}
