expect planted(10, [1, 2, 5], 0) == [10, 20, 50]
expect planted(10, [1, 2, 5], 2) == [0, 0, 10, 20, 50]

expect delayed([10, 20, 50], 2) == [10, 10, 10, 20, 50]
expect delayed([0, 10, 20], 2) == [0, 0, 0, 10, 20]

test "a plan may fill a week exactly, and no more" {
  expect first_overflow(100, [60, 50], [40, 50, 100]) is none
  expect first_overflow(100, [60, 50], [40, 51, 101]) == Overflow { week: 1, needed: 101 }
  expect first_overflow(100, [], [0, 0, 101]) == Overflow { week: 2, needed: 101 }
  expect first_overflow(0, [], [1]) == Overflow { week: 0, needed: 1 }
}

test "only the weeks of a batch's life have to fit" {
  expect first_overflow(100, [120, 0, 120], [0, 100]) is none
  expect first_overflow(100, [120], []) is none
}

test "the tightest weeks are the fullest, and a tie goes to the sooner" {
  expect tightest([5, 0, 9, 5, 9], 9) == [2, 4, 0, 3]
  expect tightest([5, 0, 9, 5, 9], 3) == [2, 4, 0]
  expect tightest([0, 0], 3).is_empty() and tightest([], 3).is_empty()
}
