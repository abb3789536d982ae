// The arithmetic of bench space. Nothing here touches the database or the clock.
//
// A plan is a list of places, one for each week: item 0 is this week's, item 1 is next week's, and
// so on. It needs nothing after its end. A zone's totals are a list of areas, in the same order.

// Every area is a whole number of square centimeters. These limits are far beyond any greenhouse's.
pub type BenchArea = Int where 1 <= it <= 1_000_000_000
pub type PotArea = Int where 1 <= it <= 1_000_000
pub type Pots = Int where 1 <= it <= 10_000_000

// A crop's area per pot, for each week of its age. Its size is the crop's life.
pub type Schedule = List<PotArea> where 1 <= it.size <= 260, "must have 1 to 260 weeks"

// In whole weeks, so it's 0 in the first week of a schedule.
pub type Age = Int where it >= 0

// Where a batch is in one week, and how much it needs there. Before it starts, its area is 0.
pub data Place { zone_id: Int, area: Int }

spec fn area_in(totals: [Int], week: Int) -> Int { totals.get(week) else 0 }

// Returns the plan of a new batch that stays in one zone. Its plants are `start_age` weeks old in
// its first week.
pub fn planted(
  pots: Pots,
  schedule: Schedule,
  start_age: Age,
  weeks_to_start: Size,
  zone_id: Int,
) -> List<Place> {
  require start_age < schedule.size
  claim result.size == weeks_to_start + schedule.size - start_age
  claim every week in 0..weeks_to_start { result[week].area == 0 }
  claim every age in start_age..schedule.size {
    result[weeks_to_start + age - start_age].area == pots * schedule[age]
  }

  claim every place in result { place.zone_id == zone_id }

  List.filled(weeks_to_start, Place { zone_id, area: 0 })
    + schedule[start_age..].map(per_pot => Place { zone_id, area: pots * per_pot })
}

// Returns the plan of a batch whose remaining weeks come `weeks` later. Until then it stays as it
// is now: plants that are on a bench keep their place, and a batch that hasn't started needs none.
pub fn delayed(plan: [Place], weeks: Size) -> List<Place> {
  require not plan.is_empty()
  claim result.size == weeks + plan.size
  claim every week in 0..weeks { result[week] == plan[0] }
  claim every week in 0..plan.size { result[weeks + week] == plan[week] }

  // The harm: plants that have a place in every week of their life are never left without one.
  claim if plan.all(place => place.area > 0) { result.all(place => place.area > 0) }

  List.filled(weeks, plan[0]) + plan
}

// A bench that's out of use in these weeks, both included. They count as a plan's do, so `from` is
// negative if it began before this week.
pub data ClosedBench { id: Int, area: BenchArea, from: Int, to: Int }

// `total` is the area of all of a zone's benches, closed or not.
pub data Capacity { total: Int, closed: List<ClosedBench> = [] }

pub spec fn open_area(capacity: Capacity, week: Int) -> Int {
  capacity.total
    - capacity.closed.sum(bench => if bench.from <= week <= bench.to { bench.area } else { 0 })
}

pub fn Capacity.open_in(self, week: Int) -> Int {
  claim result == open_area(self, week)

  var open = @total
  for bench in @closed {
    if bench.from <= week <= bench.to { open -= bench.area }
  }

  open
}

// The ways in which a zone can lose one of its benches.
pub type Loss = removal(id: Int, area: Int) | closure(ClosedBench)

// What would be open in that week if this bench had no closure.
spec fn open_if_reopened(capacity: Capacity, id: Int, week: Int) -> Int {
  capacity.total - capacity.closed.sum(bench => {
    if bench.id != id and bench.from <= week <= bench.to { bench.area } else { 0 }
  })
}

// Either kind of loss ends any closure that the bench had, so its area is never taken twice.
pub fn Capacity.after(self, loss: Loss) -> Capacity {
  // A closure takes just that bench's area, in just its weeks. A removal takes it in every week.
  claim every week: Int {
    open_area(result, week) == match loss {
      :removal(id, area) => open_if_reopened(self, id, week) - area
      :closure(bench) if bench.from <= week <= bench.to =>
        open_if_reopened(self, bench.id, week) - bench.area
      :closure(bench) => open_if_reopened(self, bench.id, week)
    }
  }

  match loss {
    :removal(id, area) => Capacity { total: @total - area, closed: @closed_apart_from(id) }
    :closure(bench) => Capacity { total: @total, closed: @closed_apart_from(bench.id) + [bench] }
  }
}

fn Capacity.closed_apart_from(self, id: Int) -> List<ClosedBench> {
  @closed.filter(bench => bench.id != id)
}

// A zone's bench area, and the totals of its other batches.
pub data Room { capacity: Capacity, others: List<Int> }

pub data Overflow { week: Size, zone_id: Int, capacity: Int, needed: Int }

spec fn fits(rooms: Map<Int, Room>, place: Place, week: Int) -> Bool {
  place.area == 0
    or (rooms.get(place.zone_id) is some(room)
      and area_in(room.others, week) + place.area <= open_area(room.capacity, week))
}

// Returns the first week in which the plan needs more than the other batches have left in that
// week's zone. `rooms` has each of the plan's zones, by its id.
pub fn first_overflow(rooms: Map<Int, Room>, plan: [Place]) -> Overflow? {
  claim if result is none {
    every week in 0..plan.size { fits(rooms, plan[week], week) }
  }

  claim if result is some(found) {
    plan.get(found.week) is some(place)
      and not fits(rooms, place, found.week)
      and found.zone_id == place.zone_id
      and rooms.get(place.zone_id) is some(room)
      and found.capacity == open_area(room.capacity, found.week)
      and found.needed == area_in(room.others, found.week) + place.area
      and every week in 0..found.week { fits(rooms, plan[week], week) }
  }

  // The harm: a plan that's accepted never overfills any zone's week that wasn't overfull before.
  claim every zone_id, room in rooms {
    every week in 0..plan.size {
      if result is none
          and plan[week].zone_id == zone_id
          and area_in(room.others, week) <= open_area(room.capacity, week) {
        area_in(room.others, week) + plan[week].area <= open_area(room.capacity, week)
      }
    }
  }

  for week, place in plan {
    if place.area == 0 { continue }
    room = rooms.get(place.zone_id) else panic("each of a plan's zones has a room")
    needed = place.area + (room.others.get(week) else 0)
    capacity = room.capacity.open_in(week)
    if needed > capacity {
      return Overflow { week, zone_id: place.zone_id, capacity, needed }
    }
  }

  none
}

spec fn free_area(capacity: Capacity, reserved: [Int], week: Int) -> Int {
  open_area(capacity, week) - area_in(reserved, week)
}

// The tighter week is the one with less free area. Of two that have the same, it's the sooner.
spec fn is_tighter(capacity: Capacity, reserved: [Int], week: Int, other: Int) -> Bool {
  (free, other_free) = (free_area(capacity, reserved, week), free_area(capacity, reserved, other))
  free < other_free or (free == other_free and week < other)
}

spec fn is_in_range(week: Int, last: Int?) -> Bool { 0 <= week <= (last else week) }

spec fn is_ranked(capacity: Capacity, reserved: [Int], week: Int) -> Bool {
  area_in(reserved, week) > 0 or any bench in capacity.closed { bench.from <= week <= bench.to }
}

// Returns up to `most` of the weeks that have something reserved or a closed bench, with the
// tightest first. None is after `last`.
pub fn tightest(capacity: Capacity, reserved: [Int], last: Int?, most: Size) -> List<Int> {
  require reserved.all(area => area >= 0)
  claim result.size <= most
  claim every week in result {
    is_in_range(week, last) and is_ranked(capacity, reserved, week)
  }

  claim every at in 1..result.size { is_tighter(capacity, reserved, result[at - 1], result[at]) }

  // Such a week is only left out when the list is full.
  claim every week: Int {
    if is_in_range(week, last) and is_ranked(capacity, reserved, week) {
      result.has(week) or result.size == most
    }
  }

  // The harm: no week that's left out is tighter than one that's shown, whatever is in it.
  claim every week: Int {
    if is_in_range(week, last) and not result.has(week) {
      every shown in result { is_tighter(capacity, reserved, shown, week) }
    }
  }

  all_free_from = max(reserved.size, capacity.closed.map(bench => bench.to + 1).max() else 0)
  end = if last is some(week) { min(all_free_from, week + 1) } else { all_free_from }

  // Every batch and every closed bench takes some area, so a week has one exactly when less than
  // the total is free. Testing for that saves going through the closed benches again for each week.
  prove every week: Int {
    is_ranked(capacity, reserved, week) == (free_area(capacity, reserved, week) < capacity.total)
  }

  free = List.filled_by(end, week => capacity.open_in(week) - (reserved.get(week) else 0))
  var weeks = List.filled_by(end, week => week).filter(week => free[week] < capacity.total)
  weeks.sort_by(week => (free[week], week))
  weeks.truncate(most)
  weeks
}
