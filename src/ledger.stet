// What each batch has reserved in each week. Only this module writes that.
//
// Changes to one zone take turns: each locks the zone's row, and only then reads what's reserved.
// So what it has checked is still true when it commits, whichever copy of the server it's on.
import error
import json { Json }
import sql { Row }
import server/db { Tx }
import server/row_ids
import ./access { Reservations }
import ./calendar { Week }
import ./refusals { ZoneFull }
import ./space { Capacity, Loss, Place, Room }
import ./zones

data WeekArea is Row { week: Week, area_cm2: Int }

// Returns the totals that these rows make, where `first` is the week of item 0.
fn totals_from(first: Week, rows: [WeekArea]) -> List<Int> {
  // No row's area is lost, or put in another week.
  claim every row in rows { 0 <= row.week.weeks_after(first) < result.size }
  claim every at in 0..result.size {
    result[at] == rows.sum(row => if row.week.weeks_after(first) == at { row.area_cm2 } else { 0 })
  }

  var areas = List<Int>()
  for row in rows {
    at = row.week.weeks_after(first)
    areas.grow_to(at + 1, 0)
    areas[at] += row.area_cm2
  }

  areas
}

// Which reservations to add up. A claim can name one of these, though it can't see into SQL.
pub type Whose = zone(Int) | zone_without(zone_id: Int, batch_id: Int)

// Returns what these reservations add up to in each week, from `first` on.
pub fn totals(edit tx: Tx, whose: Whose, first: Week, last: Week?) -> List<Int> {
  claim if succeeds {
    any Tx.all<WeekArea> returned sums { result == totals_from(first, sums) }
  }

  var rows = access.reservations().where(match whose {
    :zone(id) => "zone_id = {id}"
    :zone_without(zone_id, batch_id) => "zone_id = {zone_id} and batch_id <> {batch_id}"
  })

  if last is some(week) { rows = rows.where("week <= {week}") }
  totals_from(first, tx.all<WeekArea>("""
    select week, sum(area_cm2)::bigint as area_cm2 from {rows} where week >= {first} group by week
    """))
}

// Whether `areas` was read as all that these reservations hold, from that week on.
spec fn was_read(areas: [Int], whose: Whose, first: Week) -> Bool {
  any totals(_, summed, from, to) returned found {
    summed == whose and from == first and to is none and found == areas
  }
}

// One week of a batch's life.
pub data BatchWeek is Json, Row { week: Week, zone_id: Int, area_cm2: Int }
pub BatchWeek is row_ids.Searchable { skip week }  // A week is text, but it's nobody's own.

// Returns all of a batch's weeks in order, including those that have passed.
pub fn weeks_of(edit tx: Tx, batch_id: Int) -> List<BatchWeek> {
  tx.all<BatchWeek>("""
    select week, zone_id, area_cm2 from {access.reservations()}
    where batch_id = {batch_id} order by week
    """)
}

// Returns what a batch with these weeks has from this one on, which is empty once it's over.
pub fn plan_from(this_week: Week, weeks: [BatchWeek]) -> List<Place> {
  // No week to come is lost, or given another zone or area. A batch has each week only once.
  claim every at, held in weeks {
    if held.week >= this_week
        and (every later in at + 1..weeks.size { weeks[later].week != held.week }) {
      result.get(held.week.weeks_after(this_week))
        == Place { zone_id: held.zone_id, area: held.area_cm2 }
    }
  }

  // It needs no area in any other week.
  claim every ahead in 0..result.size {
    result[ahead].area == 0 or any held in weeks { held.week.weeks_after(this_week) == ahead }
  }

  var plan = List<Place>()
  for held in weeks {
    if held.week < this_week { continue }
    ahead = held.week.weeks_after(this_week)
    plan.grow_to(ahead + 1, Place { zone_id: held.zone_id, area: 0 })
    plan[ahead] = Place { zone_id: held.zone_id, area: held.area_cm2 }
  }

  plan
}

// Zones that nobody else can change until the transaction ends. `capacities` is by their ids.
pub type LockedZones { pub readonly this_week: Week, capacities: Map<Int, Capacity> }

data ZoneKey is Row { id: Int }

fn wait_for_turn(edit tx: Tx, zone_id: Int) {
  claim if succeeds {
    Tx.find_for_update<ZoneKey, access.Zones, sql.Everyone, Int>(_, _, zone_id) returned some(_)
  }

  _ = tx.find_for_update<ZoneKey>(access.zones_to_lock(), zone_id)
    else fail error.not_found("no zone has that id")
}

fn ascending(ids: [Int]) -> List<Int> {
  claim every id in ids { result.has(id) }
  claim every at in 0..result.size {
    every earlier in 0..at { result[earlier] < result[at] }
  }

  var in_order = ids.sorted()
  in_order.dedup()
  in_order
}

// A change locks all of its zones in one call, since a second could take them out of order.
pub fn lock(edit tx: Tx, zone_ids: [Int]) -> LockedZones {
  // Zones are locked in order of id, so changes that cross them in opposite ways can't deadlock.
  claim before wait_for_turn(_, next) {
    every wait_for_turn(_, earlier) returned _ { earlier < next }
  }

  // The wait for the locks may have been long, so the benches and the clock are read after it.
  claim before zones.capacities {
    every id in zone_ids { wait_for_turn(_, id) returned _ }
  }

  claim before calendar.this_week {
    every id in zone_ids { wait_for_turn(_, id) returned _ }
  }

  claim if succeeds {
    calendar.this_week returned result.this_week
      and any zones.capacities(_, ids, first) returned found {
        ids == zone_ids and first == result.this_week and found == result.capacities
      }
  }

  in_order = ascending(zone_ids)
  for at, id in in_order {
    invariant every done in 0..at { wait_for_turn(_, in_order[done]) returned _ }

    wait_for_turn(edit tx, id)
  }

  this_week = calendar.this_week()
  LockedZones { this_week, capacities: zones.capacities(edit tx, zone_ids, this_week) }
}

// Makes `plan` all that the batch has from this week on, or refuses it. Past weeks are left alone.
pub fn LockedZones.replace_plan(self, edit tx: Tx, batch_id: Int, plan: [Place]) {
  // The only check is of this plan, beside each zone's other batches and against its capacity.
  claim before check_fits(this_week, rooms, checked) {
    this_week == @this_week and checked == plan and every id, room in rooms {
      @capacities.get(id) == room.capacity
        and was_read(room.others, :zone_without(id, batch_id), @this_week)
    }
  }

  // What's written is the plan that was checked, and one that passes is written.
  claim before LockedZones.write(locked, _, written_id, written) {
    locked == self
      and written_id == batch_id
      and written == plan
      and check_fits(@this_week, _, written) returned _
  }

  claim after check_fits(_, _, _) returned _ { LockedZones.write called }
  claim if succeeds { LockedZones.write returned _ }

  var rooms = Map<Int, Room>()
  for id, capacity in @capacities {
    // The batch is leaving, or has left.
    if not plan.any(place => place.zone_id == id) { continue }
    others = totals(edit tx, :zone_without(id, batch_id), @this_week, last: none)
    rooms[id] = Room { capacity, others }
  }

  check_fits(@this_week, rooms, plan)
  @write(edit tx, batch_id, plan)
}

// Refuses to take a bench from a zone if what's reserved there would no longer fit.
pub fn LockedZones.check_can_spare(self, edit tx: Tx, zone_id: Int, loss: Loss) {
  // The only check is of all that the zone has reserved, against the area that would be left.
  claim before check_fits(this_week, rooms, plan) {
    this_week == @this_week
      and rooms.get(zone_id) is some(room)
      and @capacities.get(zone_id) is some(capacity)
      and room.capacity == capacity.after(loss)
      and room.others.is_empty()
      and any totals returned reserved {
        was_read(reserved, :zone(zone_id), @this_week)
          and plan == reserved.map(area => Place { zone_id, area })
      }
  }

  // The harm: area is never given up while a week to come needs it.
  claim if succeeds {
    @capacities.get(zone_id) is some(capacity) and any totals returned reserved {
      was_read(reserved, :zone(zone_id), @this_week) and every week, needed in reserved {
        needed == 0 or needed <= space.open_area(capacity.after(loss), week)
      }
    }
  }

  capacity = @capacities.get(zone_id) else panic("the bench's zone is locked")
  reserved = totals(edit tx, :zone(zone_id), @this_week, last: none)

  // The zone's batches fit what's left exactly when one batch as large as all of them would fit
  // there alone. Asking that lets a lost bench share a booking's check, and its refusal.
  var rooms = Map<Int, Room>()
  rooms[zone_id] = Room { capacity: capacity.after(loss), others: [] }
  as_one_batch = reserved.map(area => Place { zone_id, area })
  check_fits(@this_week, rooms, as_one_batch)
}

fn check_fits(this_week: Week, rooms: Map<Int, Room>, plan: [Place]) {
  claim fails == (space.first_overflow(rooms, plan) is not none)

  // The refusal names the first week that would overflow, with its zone.
  claim if fails { refusals.zone_full called }
  claim before refusals.zone_full(full) {
    space.first_overflow(rooms, plan) is some(first)
      and full.week.weeks_after(this_week) == first.week
      and full.zone_id == first.zone_id
      and (full.needed_cm2, full.capacity_cm2) == (first.needed, first.capacity)
  }

  overflow = space.first_overflow(rooms, plan) else return
  fail refusals.zone_full(ZoneFull {
    zone_id: overflow.zone_id,
    week: this_week.plus(overflow.week),
    capacity_cm2: overflow.capacity,
    needed_cm2: overflow.needed,
  })
}

data ZoneWeek is Row { zone_id: Int, week: Week }
data Reservation is Row { batch_id: Int, zone_id: Int, week: Week, area_cm2: Int }

// Whether these rows are the plan: one for each week that needs any area, and no others.
spec fn are_rows_of(
  locked: LockedZones,
  batch_id: Int,
  plan: [Place],
  rows: [Reservation],
) -> Bool {
  (every row in rows {
    row.batch_id == batch_id
      and row.area_cm2 != 0
      and plan.get(row.week.weeks_after(locked.this_week))
        == Place { zone_id: row.zone_id, area: row.area_cm2 }
  })
    and (every ahead in 0..plan.size {
      plan[ahead].area == 0 or any row in rows { row.week.weeks_after(locked.this_week) == ahead }
    })
    and (every at in 1..rows.size { rows[at].week.weeks_after(rows[at - 1].week) > 0 })
}

fn LockedZones.rows_of(self, batch_id: Int, plan: [Place]) -> List<Reservation> {
  claim are_rows_of(self, batch_id, plan, result)

  // The harm: nothing is saved for a week that has passed.
  claim every row in result { row.week >= @this_week }

  var rows = List<Reservation>()
  for ahead, place in plan {
    if place.area == 0 { continue }
    week = @this_week.plus(ahead)
    rows.push(Reservation { batch_id, zone_id: place.zone_id, week, area_cm2: place.area })
  }

  rows
}

fn LockedZones.write(self, edit tx: Tx, batch_id: Int, plan: [Place]) {
  // The batch's weeks are cleared from this one on, and then the rows of the plan are inserted.
  claim before clear(_, cleared_id, first) {
    cleared_id == batch_id and first == @this_week and Tx.insert_all never called
  }

  claim before Tx.insert_all<Reservations, sql.Everyone, Reservation>(_, _, items, _) {
    clear returned _ and are_rows_of(self, batch_id, plan, items)
  }

  claim if succeeds {
    Tx.insert_all<Reservations, sql.Everyone, Reservation> returned _
  }

  rows = @rows_of(batch_id, plan)
  clear(edit tx, batch_id, @this_week)
  weeks = rows.map(row => ZoneWeek { zone_id: row.zone_id, week: row.week })
  _ = tx.insert_all_new_and_count(access.zone_weeks_to_write(), "zone_id, week", weeks)
  _ = tx.insert_all(access.reservations_to_write(), rows)
}

fn clear(edit tx: Tx, batch_id: Int, first: Week) {
  reservations = access.reservations_to_write()
  tx.execute("delete from {reservations} where batch_id = {batch_id} and week >= {first}")
}
