// Who rated whom in one team. A grid has no names, so nothing that's worked out from it alone can
// give one away. Members are known by their positions.
import json { Json }
import ./footing { Amount, max_members }
import ./method

part proofs/grid

pub type Hundredths = Decimal(2)
pub type Rating = Hundredths where 0 <= it <= 1_000_000, "must be from 0 to 1,000,000"

// A comma may stand for the point. "1,000" or "1.000" could be either of two numbers, so it's
// refused.
pub fn read_rating(text: Str) -> Rating? {
  number = text.trim().replace(",", ".")
  if number.cut('.') is (_, some(fraction)) and fraction.size > 2 { return none }
  Rating.of(try Hundredths.read(number))
}

// One student's ratings of each member. A form that's missing is all blanks.
pub data Form { ratings: List<Rating?>, is_set_aside: Bool = false }

pub type Grid { pub readonly forms: List<Form> }
  claim @forms.size <= max_members
  claim every form in @forms { form.ratings.size == @forms.size }

pub Grid is Json

// Returns none unless there's a row and a column for each member of a team that isn't too large.
pub fn Grid.of(rows: [List<Rating?>]) -> Grid? {
  claim (result is not none)
    == (rows.size <= max_members and every row in rows { row.size == rows.size })
  claim if result is some(made) {
    made.uses_every_form() and made.forms.map(it => it.ratings) == rows
  }

  if rows.size > max_members or rows.any(row => row.size != rows.size) { return none }
  Grid { forms: rows.map(ratings => Form { ratings }) }
}

pub fn Grid.size(self) -> Size { @forms.size }

// Returns the grid as it would be if the lecturer set this form aside.
pub fn Grid.without(self, rater: Size) -> Grid {
  require rater < @forms.size
  claim result.forms.size == @forms.size
  claim every other, form in @forms {
    result.forms[other] == if other == rater { Form { ..form, is_set_aside: true } } else { form }
  }

  var rest = copy self
  rest.set_aside(rater, true)
  rest
}

// Returns the grid of a changed team. `sources` has each member's position in this grid, or none
// for a newcomer.
pub fn Grid.regrouped(self, sources: [Size?]) -> Grid {
  require sources.size <= max_members and sources.all(source => @is_source(source))
  claim result.forms.size == sources.size
  claim every place, rater in sources { @is_regrouped(result.forms[place], rater, sources) }

  Grid { forms: sources.map(rater => @regrouped_form(rater, sources)) }
}

pub fn Grid.is_source(self, source: Size?) -> Bool {
  if source is some(place) { place < @forms.size } else { true }
}

fn Grid.regrouped_form(self, rater: Size?, sources: [Size?]) -> Form {
  require @is_source(rater) and sources.all(source => @is_source(source))
  claim @is_regrouped(result, rater, sources)

  form = @forms[rater else return Form { ratings: List.filled(sources.size, none) }]
  Form { ..form, ratings: sources.map(member => form.ratings[try member]) }
}

spec fn Grid.is_regrouped(self, form: Form, rater: Size?, sources: [Size?]) -> Bool {
  form.is_set_aside == @is_aside(rater)
    and form.ratings.size == sources.size
    and every place, member in sources { form.ratings[place] == @written(rater, member) }
}

// In these two, none is a newcomer, who has no ratings and isn't set aside.
pub spec fn Grid.written(self, rater: Size?, member: Size?) -> Rating? {
  try (try @forms.get(try rater)).ratings.get(try member)
}

pub spec fn Grid.is_aside(self, rater: Size?) -> Bool {
  rater is some(place) and (@forms.get(place)?.is_set_aside else false)
}

// Replaces a rater's ratings of the members from `left` on.
pub fn Grid.rate(edit self, rater: Size, left: Size, ratings: [Rating?]) {
  require rater < @forms.size and left + ratings.size <= @forms.size
  spec before = old @forms
  claim @forms.size == before.size
  claim every other, form in @forms {
    form.is_set_aside == before[other].is_set_aside and every member, rating in form.ratings {
      is_replaced = other == rater and left <= member < left + ratings.size
      rating == if is_replaced { ratings[member - left] } else { before[other].ratings[member] }
    }
  }

  edit row = @forms[rater].ratings
  for across, rating in ratings { row[left + across] = rating }
}

pub fn Grid.set_aside(edit self, rater: Size, is_set_aside: Bool) {
  require rater < @forms.size
  claim @forms.size == old @forms.size
  claim every other, form in old @forms {
    @forms[other] == if other == rater { Form { ..form, is_set_aside } } else { form }
  }

  @forms[rater].is_set_aside = is_set_aside
}

// Returns a rating in hundredths, or none if it's blank or is a self-rating that doesn't count.
pub fn Grid.given(self, rater: Size, member: Size, counts_self: Bool) -> Amount? {
  require rater < @forms.size and member < @forms.size

  if rater == member and not counts_self { return none }
  (try @forms[rater].ratings[member]).units
}

// The same, but none too if the lecturer has set the form aside.
pub fn Grid.counted(self, rater: Size, member: Size, counts_self: Bool) -> Amount? {
  require rater < @forms.size and member < @forms.size

  if @forms[rater].is_set_aside { none } else { @given(rater, member, counts_self) }
}

// Returns the rater's ratings as shares of their own average. A lone rating is left out, since it
// compares its member with nobody.
pub fn Grid.shares_from(self, rater: Size, counts_self: Bool) -> List<Amount?> {
  require rater < @forms.size
  claim result.size == @forms.size
  claim result == method.shares(self, rater, counts_self)

  amounts = @amounts_from(rater, counts_self)
  if footing.count_given(amounts) < 2 {
    List.filled(@size(), none)
  } else {
    footing.shares(amounts)
  }
}

fn Grid.amounts_from(self, rater: Size, counts_self: Bool) -> List<Amount?> {
  require rater < @forms.size
  claim result.size == @forms.size
  claim every member in 0..@forms.size { result[member] == @counted(rater, member, counts_self) }

  List.filled_by(@size(), member => @counted(rater, member, counts_self))
}

// Returns a row of shares for each rater.
pub fn Grid.shares(self, counts_self: Bool) -> List<List<Amount?>> {
  claim result.size == @forms.size
  claim every row in result { row.size == @forms.size }
  claim every rater in 0..@forms.size { result[rater] == @shares_from(rater, counts_self) }

  List.filled_by(@size(), rater => @shares_from(rater, counts_self))
}

// Returns how many other members' ratings of this one are counted.
pub fn Grid.teammates_rating(self, member: Size, counts_self: Bool) -> Int {
  require member < @forms.size

  var count = 0
  for rater, row in @shares(counts_self) {
    if rater != member and row[member] is not none { count += 1 }
  }

  count
}

// A student has a form if any cell of their row is filled, even if it's set aside or can't count.
pub fn Grid.has_form(self, rater: Size) -> Bool {
  require rater < @forms.size

  @forms[rater].ratings.any(rating => rating is not none)
}

pub type Status = complete | partial | too_few | missing | set_aside

pub fn Grid.status(self, rater: Size, counts_self: Bool) -> Status {
  require rater < @forms.size

  count = footing.count_given(@amounts_from(rater, counts_self))
  if @forms[rater].is_set_aside { return :set_aside }
  if not @has_form(rater) { return :missing }
  if count < 2 { return :too_few }
  if count < (if counts_self { @size() } else { @size() - 1 }) { :partial } else { :complete }
}

pub fn Status.is_counted(self) -> Bool { self is :complete | :partial }

pub spec fn Grid.uses_every_form(self) -> Bool {
  every form in @forms { not form.is_set_aside }
}
