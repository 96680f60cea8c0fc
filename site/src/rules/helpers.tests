import ./grid { Grid, Rating, read_rating }
import ./team { Seat, Team }

// Reads a grid such as "- 4 2 / 3 - 3 / - - -", which has a row for each rater.
pub fn grid_of(text: Str) -> Grid {
  rows = text.split('/').list().map(row => row.words().list().map(cell => read_rating(cell)))
  Grid.of(rows) else panic("the grid isn't square")
}

pub type Small = Int where 0 <= it <= 9
pub type TeamSize = Int where 2 <= it <= 6

// Deals generated ratings into a square, going round them as often as it takes.
pub fn dealt(size: TeamSize, ratings: [Small?]) -> List<List<Rating?>> {
  List.filled_by(size, rater => List.filled_by(size, member => {
    rating = try try ratings.get((rater * size + member) % max(ratings.size, 1))
    read_rating("{rating}")
  }))
}

pub fn square(rows: [List<Rating?>]) -> Grid { Grid.of(rows) else panic("the grid isn't square") }

// Makes a team that's marked 50. Its students are written as in "Ana=007 Bo", where Bo has no ID.
pub fn team_of(name: Str, students: Str, ratings: Str) -> Team {
  var seats = List<Seat>()
  for was, student in students.words().list() {
    (member, id) = student.cut('=')
    seats.push(Seat { name: member, id: id else "", was })
  }

  var made = Team(name, 50, seats.map(seat => seat.name), grid_of(ratings))
  made.regroup(seats)
  made
}
