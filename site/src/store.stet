// The page's state. Every change to the class goes through here, and is saved at once.
import storage
import ./rules/course { Course }
import ./rules/examples { example_course }
import ./rules/grid { Rating }
import ./rules/marks { Mark, Policy }
import ./rules/review { Review, Sensitivity }
import ./rules/team { Team }

live saved = storage.slot("course", example_course)
pub live course: Course = @saved.value

var chosen_id = 0

// The first team stands in until one is chosen, and whenever the chosen one has gone.
pub live team: Team? = @course.teams.get(@course.teams.find_where(it => it.id == @chosen_id) else 0)

pub live reviews: List<Review> = @course.teams.map(it => @course.review_of(it))

pub fn show_team(id: Int) { @chosen_id = id }

pub fn set_policy(policy: Policy) { change(it => it.policy = policy) }

pub fn set_sensitivity(sensitivity: Sensitivity) { change(it => it.sensitivity = sensitivity) }

pub fn add_team(added: Team) { @chosen_id = @saved.change(it => it.add(added)) }

pub fn replace_team(id: Int, replacement: Team) {
  change_team(id, it => {
    var next = copy replacement
    next.id = id
    next.keep_decisions_of(it)
    it = next
  })
}

pub fn set_team_mark(id: Int, mark: Mark) { change_team(id, it => it.mark = mark) }

pub fn rate(id: Int, rater: Size, member: Size, rating: Rating?) {
  change_team(id, it => it.rate(rater, member, rating))
}

pub fn set_aside(id: Int, raters: [Size], is_set_aside: Bool) {
  change_team(id, it => for rater in raters { it.set_aside(rater, is_set_aside) })
}

fn change_team(id: Int, make_change: pure fn(edit Team)) {
  change(
    it => for edit each_team in it.teams {
      if each_team.id == id { make_change(edit each_team) }
    }
  )
}

fn change(make_change: pure fn(edit Course)) { @saved.change(it => make_change(edit it)) }
