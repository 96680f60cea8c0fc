// Everything that the page saves: a class's teams, and the rules that apply to them all.
must not panic

import json { Json }
import unicode
import ./marks { Policy }
import ./names { is_roster, is_same_name, roster_problem }
import ./review { Review, Sensitivity }
import ./team { Team, is_same_id }

pub data Course {
  teams: List<Team>,
  policy: Policy = Policy {},
  sensitivity: Sensitivity = Sensitivity {},
}

pub Course is Json

// A backup may have been edited, so each team's students have to be ones that the page would
// accept.
pub fn read_backup(text: Str) -> Course? {
  claim terminates
  claim if result is some(course) {
    every it in course.teams { is_roster(it.members) } and are_distinct(course.ids())
  }

  course = try json.try_decode<Course>(text)
  if course.teams.any(it => roster_problem(it.members) is not none) { return none }
  if repeated_id(course.ids()) is none { course } else { none }
}

pub fn Course.own_teams(self) -> List<Team> { @teams.filter(it => not it.is_example) }

// Returns each student's ID, blank or not.
pub fn Course.ids(self) -> List<Text> { @teams.flat_map(it => it.ids()) }

pub fn Course.has_ids(self) -> Bool { @ids().any(id => not id.is_empty()) }

spec fn are_distinct(ids: [Text]) -> Bool {
  every later, id in ids {
    every earlier in 0..later {
      id == "" or ids[earlier] == "" or unicode.name_key(ids[earlier]) != unicode.name_key(id)
    }
  }
}

fn repeated_id(ids: [Text]) -> Text? {
  claim (result is none) == are_distinct(ids)

  var seen = Set<Text>()
  for done, id in ids {
    invariant every earlier in ids[..done] {
      earlier.is_empty() or seen.has(unicode.name_key(earlier))
    }

    invariant every name in seen {
      any earlier in ids[..done] { not earlier.is_empty() and unicode.name_key(earlier) == name }
    }

    if not id.is_empty() and not seen.add(unicode.name_key(id)) { return id }
  }

  none
}

// Returns the key that the team is given.
pub fn Course.add(edit self, take team: Team) -> Int {
  claim every other in old @teams { other.key != result }
  claim @teams.size == old @teams.size + 1 and (old @teams).is_prefix_of(@teams)
  claim @teams.last() is some(added)
    and added.key == result
    and added.name == team.name
    and added.is_example == team.is_example
    and added.mark == team.mark
    and added.members == team.members
    and added.ids() == team.ids()
    and added.grid == team.grid

  key = @unused_key()
  team.key = key
  @teams.push(team)
  key
}

// The highest key only has no next if what's saved has been edited by hand.
fn Course.unused_key(self) -> Int {
  claim every it in @teams { it.key != result }

  keys = @teams.map(it => it.key)
  if (keys.max() else 0).checked_add(1) is some(next) { return next }
  sorted = keys.sorted()
  var lowest = 1
  for done, key in sorted {
    invariant 1 <= lowest <= done + 1 and every earlier in sorted[..done] { earlier != lowest }

    if key == lowest { lowest += 1 }
  }

  lowest
}

// `seen` is a team as the lecturer saw it. A change knows students by their positions, so the team
// isn't found if another tab has just moved them.
pub fn Course.place_of(self, seen: Team) -> Size? {
  claim match result {
    some(place) =>
      @teams.get(place) is some(it) and it.key == seen.key and it.members == seen.members
    none => every it in @teams { it.key != seen.key or it.members != seen.members }
  }

  @teams.find_where(it => it.key == seen.key and it.members == seen.members)
}

pub fn Course.review_of(self, team: Team) -> Review {
  claim terminates
  claim result.outcomes == marks.outcomes(team.grid, team.mark, @policy)
  claim result == review.review(team.grid, team.mark, @policy, @sensitivity)

  review.review(team.grid, team.mark, @policy, @sensitivity)
}

// `key` is that of the team that wants the name, or none for a new one.
pub fn Course.name_problem(self, name: Str, key: Int?) -> Str? {
  if name.is_blank() { return "Give the team a name." }
  if @teams.any(it => it.key != key and is_same_name(it.name, name)) {
    return "Another team has that name."
  }

  none
}

// Returns why a team's students can't have these IDs, if they can't.
pub fn Course.id_problem(self, ids: [Text], team_key: Int) -> Text? {
  claim (result is none)
    == (are_distinct(ids) and every other in @teams {
      other.key == team_key or every theirs in other.ids() {
        every id in ids { not is_same_id(id, theirs) }
      }
    })

  if repeated_id(ids) is some(id) { return "Two students have the ID “{id}”." }
  for other in @teams {
    if other.key == team_key { continue }
    for member, theirs in other.ids() {
      if ids.any(id => is_same_id(id, theirs)) {
        return "{other.members[member]} of {other.name} already has the ID “{theirs}”."
      }
    }
  }

  none
}

pub fn Course.unused_name(self) -> Text {
  var number = @teams.count(it => not it.is_example) + 1

  // Each team can have taken only one name.
  for _ in 0..@teams.size {
    if @name_problem("Team {number}", none) is none { break }
    number += 1
  }

  "Team {number}"
}
