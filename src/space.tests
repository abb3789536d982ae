fn in_zone(zone_id: Int, areas: [Int]) -> List<Place> { areas.map(area => Place { zone_id, area }) }

expect planted(10, [1, 2, 5], 0, 0, 7) == in_zone(7, [10, 20, 50])
expect planted(10, [1, 2, 5], 0, 2, 7) == in_zone(7, [0, 0, 10, 20, 50])
expect planted(10, [1, 2, 5], 1, 2, 7) == in_zone(7, [0, 0, 20, 50])

expect delayed(in_zone(1, [10, 20, 50]), 2) == in_zone(1, [10, 10, 10, 20, 50])
expect delayed(in_zone(1, [0, 10, 20]), 2) == in_zone(1, [0, 0, 0, 10, 20])
expect delayed(in_zone(1, [10]) + in_zone(2, [20]), 1) == in_zone(1, [10, 10]) + in_zone(2, [20])

// Returns the week and the area needed, of a plan that stays in one zone.
fn overflow_of(total: Int, others: [Int], areas: [Int]) -> (Int, Int)? {
  room = Room { capacity: Capacity { total }, others }
  found = try first_overflow(Map.of_pairs([(1, room)]), in_zone(1, areas))
  (found.week, found.needed)
}

test "a plan may fill a week exactly, and no more" {
  expect overflow_of(100, [60, 50], [40, 50, 100]) is none
  expect overflow_of(100, [60, 50], [40, 51, 101]) == (1, 101)
  expect overflow_of(100, [], [0, 0, 101]) == (2, 101)
  expect overflow_of(0, [], [1]) == (0, 1)
}

test "only the weeks of a batch's life have to fit" {
  expect overflow_of(100, [120, 0, 120], [0, 100]) is none
  expect overflow_of(100, [120], []) is none
}

test "each week has to fit its own zone, and the earliest that doesn't is found" {
  rooms = Map.of_pairs([
    (1, Room { capacity: Capacity { total: 10 }, others: [10, 4] }),
    (2, Room { capacity: Capacity { total: 50 }, others: [20, 50] }),
  ])
  expect first_overflow(rooms, in_zone(2, [30]) + in_zone(1, [6])) is none
  expect first_overflow(rooms, in_zone(2, [30]) + in_zone(1, [7]))
    == Overflow { week: 1, zone_id: 1, capacity: 10, needed: 11 }
  expect first_overflow(rooms, in_zone(2, [31]) + in_zone(1, [7]))
    == Overflow { week: 0, zone_id: 2, capacity: 50, needed: 51 }
}

test "the tightest weeks are the fullest, and a tie goes to the sooner" {
  open = Capacity { total: 10 }
  expect tightest(open, [5, 0, 9, 5, 9], none, 9) == [2, 4, 0, 3]
  expect tightest(open, [5, 0, 9, 5, 9], none, 3) == [2, 4, 0]
  expect tightest(open, [0, 0], none, 3).is_empty() and tightest(open, [], none, 3).is_empty()
}

const in_repair = Capacity {
  total: 100,
  closed: [
    ClosedBench { id: 1, area: 10, from: -3, to: 1 },
    ClosedBench { id: 2, area: 30, from: 1, to: 2 },
  ],
}

fn Capacity.four_weeks(self) -> List<Int> { List.filled_by(4, week => @open_in(week)) }

test "closures add up where they overlap, and no bench's area is taken twice" {
  expect in_repair.four_weeks() == [90, 60, 70, 100]
  expect in_repair.after(:removal(3, 60)).four_weeks() == [30, 0, 10, 40]
  expect in_repair.after(:removal(2, 30)).four_weeks() == [60, 60, 70, 70]

  later = ClosedBench { id: 2, area: 30, from: 2, to: 3 }
  expect in_repair.after(:closure(later)).four_weeks() == [90, 90, 70, 70]
}

test "a plan has to fit what's open in each week" {
  rooms = Map.of_pairs([(1, Room { capacity: in_repair, others: [0, 0, 20] })])
  expect first_overflow(rooms, in_zone(1, [90, 60, 50, 100])) is none
  expect first_overflow(rooms, in_zone(1, [90, 60, 51, 101]))
    == Overflow { week: 2, zone_id: 1, capacity: 70, needed: 71 }
}

test "a closure can make a week tighter than a fuller one" {
  expect tightest(in_repair, [30, 5, 10, 40], none, 3) == [1, 0, 2]
}

test "a closed week is ranked with nothing reserved, from this week to the last one asked for" {
  expect tightest(in_repair, [], none, 9) == [1, 2, 0]
  expect tightest(in_repair, [0, 0, 0, 0, 35], none, 9) == [1, 4, 2, 0]
  expect tightest(in_repair, [0, 0, 0, 0, 35], 1, 9) == [1, 0]
}
