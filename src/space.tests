fn in_zone(zone_id: Int, areas: [Int]) -> List<Place> { areas.map(area => Place { zone_id, area }) }

expect planted(10, [1, 2, 5], 0, 7) == in_zone(7, [10, 20, 50])
expect planted(10, [1, 2, 5], 2, 7) == in_zone(7, [0, 0, 10, 20, 50])

expect delayed(in_zone(1, [10, 20, 50]), 2) == in_zone(1, [10, 10, 10, 20, 50])
expect delayed(in_zone(1, [0, 10, 20]), 2) == in_zone(1, [0, 0, 0, 10, 20])
expect delayed(in_zone(1, [10]) + in_zone(2, [20]), 1) == in_zone(1, [10, 10]) + in_zone(2, [20])

// Returns the week and the area needed, of a plan that stays in one zone.
fn overflow_of(capacity: Int, others: [Int], areas: [Int]) -> (Int, Int)? {
  found = try first_overflow(Map.of_pairs([(1, Room { capacity, others })]), in_zone(1, areas))
  (found.week, found.needed)
}

test "a plan may fill a week exactly, and no more" {
  expect overflow_of(100, [60, 50], [40, 50, 100]) is none
  expect overflow_of(100, [60, 50], [40, 51, 101]) == (1, 101)
  expect overflow_of(100, [], [0, 0, 101]) == (2, 101)
  expect overflow_of(0, [], [1]) == (0, 1)
}

test "only the weeks of a batch's life have to fit" {
  expect overflow_of(100, [120, 0, 120], [0, 100]) is none
  expect overflow_of(100, [120], []) is none
}

test "each week has to fit its own zone, and the earliest that doesn't is found" {
  rooms = Map.of_pairs([
    (1, Room { capacity: 10, others: [10, 4] }),
    (2, Room { capacity: 50, others: [20, 50] }),
  ])
  expect first_overflow(rooms, in_zone(2, [30]) + in_zone(1, [6])) is none
  expect first_overflow(rooms, in_zone(2, [30]) + in_zone(1, [7]))
    == Overflow { week: 1, zone_id: 1, capacity: 10, needed: 11 }
  expect first_overflow(rooms, in_zone(2, [31]) + in_zone(1, [7]))
    == Overflow { week: 0, zone_id: 2, capacity: 50, needed: 51 }
}

test "the tightest weeks are the fullest, and a tie goes to the sooner" {
  expect tightest([5, 0, 9, 5, 9], 9) == [2, 4, 0, 3]
  expect tightest([5, 0, 9, 5, 9], 3) == [2, 4, 0]
  expect tightest([0, 0], 3).is_empty() and tightest([], 3).is_empty()
}
