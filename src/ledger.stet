// What each batch has reserved in each week. Only this module writes that.
//
// Changes to one zone take turns: each locks the zone's row, and only then reads what's reserved.
// So what it has checked is still true when it commits, whichever copy of the server it's on.
import error
import json { Json }
import sql { Row }
import server/db { Tx }
import server/row_ids
import ./access { Reservations }
import ./calendar { Week }
import ./refusals { ZoneFull }
import ./space
import ./zones

pub data WeekArea is Json, Row { week: Week, area_cm2: Int }
pub WeekArea is row_ids.Searchable { skip week }  // A week is text, but it's nobody's own.

// Returns the plan that these rows make, where `first` is the week of its item 0.
fn plan_from(first: Week, rows: [WeekArea]) -> List<Int> {
  // No row's area is lost, or put in another week.
  claim every row in rows { 0 <= row.week.weeks_after(first) < result.size }
  claim every at in 0..result.size {
    result[at] == rows.sum(row => if row.week.weeks_after(first) == at { row.area_cm2 } else { 0 })
  }

  var plan = List<Int>()
  for row in rows {
    at = row.week.weeks_after(first)
    plan.grow_to(at + 1, 0)
    plan[at] += row.area_cm2
  }

  plan
}

// Which reservations to add up. A claim can name one of these, though it can't see into SQL.
pub type Whose = zone(Int) | batch(Int) | zone_without(zone_id: Int, batch_id: Int)

// Returns what these reservations add up to in each week, from `first` on.
pub fn totals(edit tx: Tx, whose: Whose, first: Week, last: Week?) -> List<Int> {
  claim if succeeds {
    any Tx.all<WeekArea> returned sums { result == plan_from(first, sums) }
  }

  var rows = access.reservations().where(match whose {
    :zone(id) => "zone_id = {id}"
    :batch(id) => "batch_id = {id}"
    :zone_without(zone_id, batch_id) => "zone_id = {zone_id} and batch_id <> {batch_id}"
  })

  if last is some(week) { rows = rows.where("week <= {week}") }
  plan_from(first, tx.all<WeekArea>("""
    select week, sum(area_cm2)::bigint as area_cm2 from {rows} where week >= {first} group by week
    """))
}

// Whether `plan` was read as all that these reservations hold, from that week on.
pub spec fn was_read(plan: [Int], whose: Whose, first: Week) -> Bool {
  any totals(_, summed, from, to) returned found {
    summed == whose and from == first and to is none and found == plan
  }
}

// A zone that nobody else can change until the transaction ends.
pub type LockedZone { pub readonly id: Int, pub readonly this_week: Week, capacity_cm2: Int }

data ZoneKey is Row { id: Int }

fn wait_for_turn(edit tx: Tx, zone_id: Int) {
  claim if succeeds {
    Tx.find_for_update<ZoneKey, access.Zones, sql.Everyone, Int>(_, _, zone_id) returned some(_)
  }

  _ = tx.find_for_update<ZoneKey>(access.zones_to_lock(), zone_id)
    else fail error.not_found("no zone has that id")
}

pub fn lock(edit tx: Tx, zone_id: Int) -> LockedZone {
  // The wait for the lock may have been long, so the benches and the clock are read after it.
  claim before zones.find { wait_for_turn(_, zone_id) returned _ }
  claim before calendar.this_week { wait_for_turn(_, zone_id) returned _ }
  claim if succeeds {
    result.id == zone_id
      and calendar.this_week returned result.this_week
      and any zones.find(_, id) returned found {
        id == zone_id and found.capacity_cm2 == result.capacity_cm2
      }
  }

  wait_for_turn(edit tx, zone_id)
  zone = zones.find(edit tx, zone_id)
  LockedZone { id: zone_id, this_week: calendar.this_week(), capacity_cm2: zone.capacity_cm2 }
}

// Returns what the batch has from this week on, which is empty once it's over.
pub fn LockedZone.plan_of(self, edit tx: Tx, batch_id: Int) -> List<Int> {
  claim if succeeds { was_read(result, :batch(batch_id), @this_week) }

  totals(edit tx, :batch(batch_id), @this_week, last: none)
}

// Makes `plan` all that the batch has from this week on, or refuses it. Past weeks are left alone.
pub fn LockedZone.reserve(self, edit tx: Tx, batch_id: Int, plan: [Int]) {
  // The only check is of this plan, beside the zone's other batches and against its capacity.
  claim before check_fits(this_week, capacity_cm2, others, checked) {
    (this_week, capacity_cm2) == (@this_week, @capacity_cm2)
      and was_read(others, :zone_without(@id, batch_id), @this_week)
      and checked == plan
  }

  // What's written is the plan that was checked, and one that passes is written.
  claim before LockedZone.write(zone, _, written_id, written) {
    zone == self
      and written_id == batch_id
      and written == plan
      and check_fits(@this_week, @capacity_cm2, _, written) returned _
  }

  claim after check_fits(_, _, _, _) returned _ { LockedZone.write called }
  claim if succeeds { LockedZone.write returned _ }

  others = totals(edit tx, :zone_without(@id, batch_id), @this_week, last: none)
  check_fits(@this_week, @capacity_cm2, others, plan)
  @write(edit tx, batch_id, plan)
}

// Refuses to take this much bench area away if what's reserved would no longer fit.
pub fn LockedZone.check_can_spare(self, edit tx: Tx, area_cm2: Int) {
  // The only check is of all that the zone has reserved, against the area that would be left.
  claim before check_fits(this_week, capacity_cm2, others, reserved) {
    (this_week, capacity_cm2) == (@this_week, @capacity_cm2 - area_cm2)
      and others.is_empty()
      and was_read(reserved, :zone(@id), @this_week)
  }

  // The harm: area is never given up while a week to come needs it.
  claim if succeeds {
    any totals returned reserved {
      was_read(reserved, :zone(@id), @this_week)
        and every needed in reserved { needed == 0 or needed + area_cm2 <= @capacity_cm2 }
    }
  }

  reserved = totals(edit tx, :zone(@id), @this_week, last: none)
  check_fits(@this_week, @capacity_cm2 - area_cm2, [], reserved)
}

fn check_fits(this_week: Week, capacity_cm2: Int, others: [Int], plan: [Int]) {
  claim fails == (space.first_overflow(capacity_cm2, others, plan) is not none)

  // The refusal names the first week that would overflow.
  claim if fails { refusals.zone_full called }
  claim before refusals.zone_full(full) {
    space.first_overflow(capacity_cm2, others, plan) is some(first)
      and full.week.weeks_after(this_week) == first.week
      and (full.needed_cm2, full.capacity_cm2) == (first.needed, capacity_cm2)
  }

  overflow = space.first_overflow(capacity_cm2, others, plan) else return
  week = this_week.plus(overflow.week)
  fail refusals.zone_full(ZoneFull { week, capacity_cm2, needed_cm2: overflow.needed })
}

data ZoneWeek is Row { zone_id: Int, week: Week }
data Reservation is Row { batch_id: Int, zone_id: Int, week: Week, area_cm2: Int }

// Whether these rows are the plan: one for each week that needs any area, and no others.
spec fn are_rows_of(zone: LockedZone, batch_id: Int, plan: [Int], rows: [Reservation]) -> Bool {
  (every row in rows {
    row.batch_id == batch_id
      and row.zone_id == zone.id
      and row.area_cm2 != 0
      and plan.get(row.week.weeks_after(zone.this_week)) == row.area_cm2
  })
    and (every ahead in 0..plan.size {
      plan[ahead] == 0 or any row in rows { row.week.weeks_after(zone.this_week) == ahead }
    })
    and (every at in 1..rows.size { rows[at].week.weeks_after(rows[at - 1].week) > 0 })
}

fn LockedZone.rows_of(self, batch_id: Int, plan: [Int]) -> List<Reservation> {
  claim are_rows_of(self, batch_id, plan, result)

  // The harm: nothing is saved for a week that has passed.
  claim every row in result { row.week >= @this_week }

  var rows = List<Reservation>()
  for ahead, area_cm2 in plan {
    if area_cm2 == 0 { continue }
    rows.push(Reservation { batch_id, zone_id: @id, week: @this_week.plus(ahead), area_cm2 })
  }

  rows
}

fn LockedZone.write(self, edit tx: Tx, batch_id: Int, plan: [Int]) {
  // The batch's weeks are cleared from this one on, and then the rows of the plan are inserted.
  claim before clear(_, cleared_id, first) {
    cleared_id == batch_id and first == @this_week and Tx.insert_all never called
  }

  claim before Tx.insert_all<Reservations, sql.Everyone, Reservation>(_, _, items, _) {
    clear returned _ and are_rows_of(self, batch_id, plan, items)
  }

  claim if succeeds {
    Tx.insert_all<Reservations, sql.Everyone, Reservation> returned _
  }

  rows = @rows_of(batch_id, plan)
  clear(edit tx, batch_id, @this_week)
  weeks = rows.map(row => ZoneWeek { zone_id: @id, week: row.week })
  _ = tx.insert_all_new_and_count(access.zone_weeks_to_write(), "zone_id, week", weeks)
  _ = tx.insert_all(access.reservations_to_write(), rows)
}

fn clear(edit tx: Tx, batch_id: Int, first: Week) {
  reservations = access.reservations_to_write()
  tx.execute("delete from {reservations} where batch_id = {batch_id} and week >= {first}")
}
