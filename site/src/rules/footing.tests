test "a generous and a stingy rater who agree give the same shares" {
  expect shares([90, 60, 30]) == [even * 3 / 2, even, even / 2]
  expect shares([3, 2, 1]) == [even * 3 / 2, even, even / 2]
}

test "a blank is left out, but a zero counts" {
  expect shares([4, none, 4]) == [even, none, even]
  expect shares([4, 0, 4]) == [even * 3 / 2, 0, even * 3 / 2]
  expect average([4, none, 2]) == 3
  expect average([4, 0, 2]) == 2
}

test "all zeros are even shares, and all blanks are nothing" {
  expect shares([0, 0, none]) == [even, even, none]
  expect shares([none, none]) == [none, none]
  expect average([none, none]) is none
}
