// A batch is a grower's pots of one crop, which start together in one zone.
import error
import format
import json { Json }
import sql { Row }
import server/db { Page, Tx }
import server/http { Created, SignedIn }
import server/row
import server/row_ids { Id }
import server/verbs { Verbs }
import ./access { Batches, Bearer, Manager, Paging, Writer }
import ./calendar { Week }
import ./crops
import ./ledger { LockedZone, WeekArea }
import ./space { Pots }

pub fn add_routes(edit router: http.Router<Bearer>) {
  router.read("GET /batches", list_batches)
  router.query("GET /batches/:id", show_batch)
  router.change("POST /batches", reserve)
  router.change("POST /batches/:id/delay", delay)
  router.change("POST /batches/:id/cancel", cancel)
}

// About ten years. No batch may reach further ahead, which bounds the work of every request.
const max_weeks_ahead = 520

data Batch is Json, Row {
  id: Id<Batches>,
  grower_id: Int,
  zone_id: Int,
  crop_id: Int,
  pots: Int,
  start_week: Week,
  last_week: Week,
  is_cancelled: Bool,
}

data Filter is http.Query { zone_id: Int? = none, grower_id: Int? = none }

fn list_batches(_: SignedIn<Bearer>, filter: Filter, paging: Paging) -> Page<Batch> {
  var rows = access.batches()
  if filter.zone_id is some(id) { rows = rows.where("zone_id = {id}") }
  if filter.grower_id is some(id) { rows = rows.where("grower_id = {id}") }
  db.page<Batch>(rows, "id", paging.page())
}

data BatchWithWeeks is Json { batch: format.Flat<Batch>, weeks: List<WeekArea> }

fn with_weeks(edit tx: Tx, batch: Batch) -> BatchWithWeeks {
  weeks = tx.all<WeekArea>(
    "select week, area_cm2 from {access.reservations()} where batch_id = {batch.id} order by week"
  )
  BatchWithWeeks { batch: format.Flat(batch), weeks }
}

fn find(edit tx: Tx, id: Int) -> Batch { error.found(tx.find<Batch>(access.batches(), id)) }

fn show_batch(_: SignedIn<Bearer>, edit tx: Tx, id: Int) -> BatchWithWeeks {
  with_weeks(edit tx, find(edit tx, id))
}

fn check_reach(weeks_ahead: Int) {
  error.check(
    weeks_ahead <= max_weeks_ahead,
    "a batch has to end within {max_weeks_ahead} weeks of this one",
    code: "too_far_ahead",
  )
}

data NewBatch is Json { zone_id: Int, crop_id: Int, pots: Pots, start_week: Week }

fn reserve(grower: Writer, edit tx: Tx, new: NewBatch) -> Created<BatchWithWeeks> {
  // The batch that's added is given the plan that was asked for, in the zone that was asked for.
  claim before LockedZone.reserve(zone, _, id, plan) {
    zone.id == new.zone_id
      and (any Tx.execute_one<Batch> returned some(added) { id == added.id.value })
      and any crops.lock(_, crop_id) returned crop {
        crop_id == new.crop_id
          and Size.of(new.start_week.weeks_after(zone.this_week)) is some(weeks_to_start)
          and plan == space.planted(new.pots, crop.cm2_per_pot, weeks_to_start)
      }
  }

  claim if succeeds { LockedZone.reserve returned _ }

  // The crop comes second, so that a wait for this zone doesn't hold up its batches in others.
  zone = ledger.lock(edit tx, new.zone_id)
  crop = crops.lock(edit tx, new.crop_id)
  weeks_to_start = Size.of(new.start_week.weeks_after(zone.this_week))
    else fail error.bad_request("the start week has passed", code: "week_passed")
  weeks_to_last = weeks_to_start + crop.cm2_per_pot.size - 1
  check_reach(weeks_to_last)

  last_week = zone.this_week.plus(weeks_to_last)
  batch = row.required(tx.execute_one<Batch>("""
    insert into {access.own_batches(grower)} (zone_id, crop_id, pots, start_week, last_week)
    values ({zone.id}, {crop.id}, {new.pots}, {new.start_week}, {last_week}) returning *
    """))
  zone.reserve(edit tx, batch.id.value, space.planted(new.pots, crop.cm2_per_pot, weeks_to_start))
  Created(with_weeks(edit tx, batch))
}

// Locks the zone of a batch that has weeks left, and returns the batch as it then is.
fn lock_unfinished(edit tx: Tx, id: Int) -> (LockedZone, Batch) {
  // It's the batch's own zone, and the batch is read again once that's locked.
  claim before ledger.lock(_, zone_id) {
    any find(_, found_id) returned found { (found_id, found.zone_id) == (id, zone_id) }
  }

  claim if succeeds {
    any ledger.lock returned locked { locked == result.0 }
  }

  claim if succeeds {
    after ledger.lock(_, _) returned _ {
      any find(_, found_id) returned found { (found_id, found) == (id, result.1) }
    }
  }

  claim if succeeds {
    not result.1.is_cancelled and result.1.last_week >= result.0.this_week
  }

  zone = ledger.lock(edit tx, find(edit tx, id).zone_id)  // A batch never changes its zone.
  batch = find(edit tx, id)
  if batch.is_cancelled {
    fail error.conflict("the batch was cancelled", code: "batch_cancelled")
  }

  if batch.last_week < zone.this_week {
    fail error.conflict("the batch has finished", code: "batch_finished")
  }

  (zone, batch)
}

spec fn is_locked_for(zone: LockedZone, batch_id: Int) -> Bool {
  any lock_unfinished(_, id) returned locked { id == batch_id and locked.0 == zone }
}

type DelayWeeks = Int where 1 <= it <= max_weeks_ahead
data Delay is Json { weeks: DelayWeeks }

fn delay(manager: Manager, edit tx: Tx, id: Int, wanted: Delay) -> BatchWithWeeks {
  // What the batch holds under the lock is delayed by just the weeks that were asked for.
  claim before LockedZone.reserve(zone, _, batch_id, plan) {
    batch_id == id
      and is_locked_for(zone, id)
      and any LockedZone.plan_of(read_in, _, read_id) returned held {
        (read_in, read_id) == (zone, id)
          and not held.is_empty()
          and plan == space.delayed(held, wanted.weeks)
      }
  }

  claim if succeeds { LockedZone.reserve returned _ }

  (zone, batch) = lock_unfinished(edit tx, id)
  plan = space.delayed(zone.plan_of(edit tx, id), wanted.weeks)
  check_reach(plan.size - 1)
  zone.reserve(edit tx, id, plan)

  has_started = batch.start_week <= zone.this_week
  moved = Batch {
    ..batch,
    start_week: if has_started { batch.start_week } else { batch.start_week.plus(wanted.weeks) },
    last_week: batch.last_week.plus(wanted.weeks),
  }

  tx.save(access.managed_batches(manager), batch, moved)
  with_weeks(edit tx, moved)
}

// This frees the batch's space from this week on. Its past weeks stay, as a record.
fn cancel(writer: Writer, edit tx: Tx, id: Int) -> BatchWithWeeks {
  claim before LockedZone.reserve(zone, _, batch_id, plan) {
    batch_id == id and plan.is_empty() and is_locked_for(zone, id)
  }

  claim if succeeds { LockedZone.reserve returned _ }

  cancellable = access.cancellable_batches(writer)
  if tx.find<Batch>(cancellable, find(edit tx, id).id) is none {
    fail error.forbidden("only its grower or a manager may cancel a batch")
  }

  (zone, batch) = lock_unfinished(edit tx, id)
  zone.reserve(edit tx, id, [])
  cancelled = Batch { ..batch, is_cancelled: true }
  tx.save(cancellable, batch, cancelled)
  with_weeks(edit tx, cancelled)
}
