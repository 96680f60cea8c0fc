import ./helpers { grid_of }

test "a rating is a number from zero up, with a point or a comma" {
  expect read_rating("4") == 4 and read_rating(" 3.25 ") == 3.25 and read_rating("3,5") == 3.5
  expect read_rating(each("", "four", "-1", "1,000", "1.005", "1000001", "4 5")) is none
}

test "a thousand that's written with a point isn't read as one" {
  expect read_rating("1.000") is none
}

type Tens = Int where 0 <= it <= 100_000

test "a number whose thousands are marked off is read as itself, or refused" (tens: Tens) {
  number = tens * each(1, 10)
  text = number.with_commas().replace(",", each(",", ".", " ", "'"))
  expect (read_rating(text)?.units else (number * 100)) == number * 100
}

test "a grid has to be square, and no larger than a team may be" {
  expect Grid.of([[1, 2], [3, none]]) is not none
  expect Grid.of([[1, 2], [3]]) is none
  expect Grid.of(List.filled(17, List<Rating?>.filled(17, 1))) is none
}

test "a form is complete, partial, too short to use, missing or set aside" {
  ratings = grid_of("- 3 3 3 3 / 3 3 3 - - / - 3 3 - - / - - - - - / 3 3 3 3 3").without(4)
  expect List.filled_by(5, rater => ratings.status(rater, false))
    == [:complete, :partial, :too_few, :missing, :set_aside]
  expect List.filled_by(3, rater => ratings.status(rater, true)) == [:partial, :partial, :partial]
}
