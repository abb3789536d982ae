// The arithmetic of bench space. Nothing here touches the database or the clock.
//
// A plan is a list of areas, one for each week: item 0 is this week's, item 1 is next week's, and
// so on. It needs nothing after its end. What a whole zone has reserved is a plan too.

// Every area is a whole number of square centimeters. These limits are far beyond any greenhouse's.
pub type BenchArea = Int where 1 <= it <= 1_000_000_000
pub type PotArea = Int where 1 <= it <= 1_000_000
pub type Pots = Int where 1 <= it <= 10_000_000

// A crop's area per pot, for each week of its age. Its size is the crop's life.
pub type Schedule = List<PotArea> where 1 <= it.size <= 260, "must have 1 to 260 weeks"

spec fn area_in(plan: [Int], week: Int) -> Int { plan.get(week) else 0 }

// Returns the plan of a new batch.
pub fn planted(pots: Pots, schedule: Schedule, weeks_to_start: Size) -> List<Int> {
  claim result.size == weeks_to_start + schedule.size
  claim every week in 0..weeks_to_start { result[week] == 0 }
  claim every age in 0..schedule.size { result[weeks_to_start + age] == pots * schedule[age] }

  List.filled(weeks_to_start, 0) + schedule.map(per_pot => pots * per_pot)
}

// Returns the plan of a batch whose remaining weeks come `weeks` later. Until then it stays as it
// is now: plants that are on a bench keep their area, and a batch that hasn't started needs none.
pub fn delayed(plan: [Int], weeks: Size) -> List<Int> {
  require not plan.is_empty()
  claim result.size == weeks + plan.size
  claim every week in 0..weeks { result[week] == plan[0] }
  claim every week in 0..plan.size { result[weeks + week] == plan[week] }

  // The harm: plants that have a place in every week of their life are never left without one.
  claim if plan.all(area => area > 0) { result.all(area => area > 0) }

  List.filled(weeks, plan[0]) + plan
}

pub data Overflow { week: Size, needed: Int }

spec fn fits(capacity: Int, others: [Int], plan: [Int], week: Int) -> Bool {
  area_in(plan, week) == 0 or area_in(others, week) + area_in(plan, week) <= capacity
}

// Returns the first week in which the plan needs more than the other batches have left.
pub fn first_overflow(capacity: Int, others: [Int], plan: [Int]) -> Overflow? {
  claim if result is none {
    every week: Int { fits(capacity, others, plan, week) }
  }

  claim if result is some(found) {
    not fits(capacity, others, plan, found.week)
      and found.needed == area_in(others, found.week) + area_in(plan, found.week)
      and every week in 0..found.week { fits(capacity, others, plan, week) }
  }

  // The harm: a plan that's accepted never overfills a week that wasn't overfull before.
  claim every week: Int {
    if result is none and area_in(others, week) <= capacity {
      area_in(others, week) + area_in(plan, week) <= capacity
    }
  }

  for week, area in plan {
    needed = area + (others.get(week) else 0)
    if area != 0 and needed > capacity { return Overflow { week, needed } }
  }

  none
}

// A zone's capacity is the same in every week to come, so the fuller week is the tighter one. Of
// two that are equally full, it's the sooner.
spec fn is_tighter(reserved: [Int], week: Int, other: Int) -> Bool {
  area_in(reserved, week) > area_in(reserved, other)
    or (area_in(reserved, week) == area_in(reserved, other) and week < other)
}

// Returns up to `most` of the weeks that have something reserved, with the tightest first.
pub fn tightest(reserved: [Int], most: Size) -> List<Int> {
  claim result.size <= most
  claim every week in result { 0 <= week < reserved.size and reserved[week] > 0 }
  claim every at in 1..result.size { is_tighter(reserved, result[at - 1], result[at]) }

  // The harm: a week is only left out when the list is full of tighter ones.
  claim every week in 0..reserved.size {
    if reserved[week] > 0 and not result.has(week) {
      result.size == most and every shown in result { is_tighter(reserved, shown, week) }
    }
  }

  var weeks = List.filled_by(reserved.size, week => week).filter(week => reserved[week] > 0)
  weeks.sort_by(week => (-reserved[week], week))
  weeks.truncate(most)
  weeks
}
