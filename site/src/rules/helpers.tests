import ./grid { Grid, Rating, read_rating }

// Reads a grid such as "- 4 2 / 3 - 3 / - - -", which has a row for each rater.
pub fn grid_of(text: Str) -> Grid {
  rows = text.split('/').list().map(row => row.words().list().map(cell => read_rating(cell)))
  Grid.of(rows) else panic("the grid isn't square")
}

pub type Small = Int where 0 <= it <= 9
pub type TeamSize = Int where 2 <= it <= 6

// Deals generated ratings into a square, going round them as often as it takes.
pub fn dealt(size: TeamSize, ratings: [Small?]) -> List<List<Rating?>> {
  List.filled_by(size, rater => List.filled_by(size, member => {
    rating = try try ratings.get((rater * size + member) % max(ratings.size, 1))
    read_rating("{rating}")
  }))
}

pub fn square(rows: [List<Rating?>]) -> Grid { Grid.of(rows) else panic("the grid isn't square") }
