// A batch is a grower's pots of one crop, which start together and move between zones together.
import error
import format
import json { Json }
import sql { Row }
import server/db { Page, Tx }
import server/http { Created, SignedIn }
import server/row
import server/row_ids { Id }
import server/verbs { Verbs }
import ./access { Batches, Bearer, Manager, Paging, Writer }
import ./calendar { Week }
import ./crops
import ./inputs
import ./ledger { BatchWeek, LockedZones }
import ./moves { Move }
import ./space { Age, Place, Pots }

pub fn add_routes(edit router: http.Router<Bearer>) {
  router.read("GET /batches", list_batches)
  router.query("GET /batches/:id", show_batch)
  router.change("POST /batches", reserve)
  router.change("POST /batches/:id/move", move_batch)
  router.change("POST /batches/:id/delay", delay)
  router.change("POST /batches/:id/cancel", cancel)
}

data Batch is Json, Row {
  id: Id<Batches>,
  grower_id: Int,
  zone_id: Int,
  crop_id: Int,
  pots: Int,
  start_week: Week,
  last_week: Week,
  is_cancelled: Bool,
}

data Filter is http.Query { zone_id: Int? = none, grower_id: Int? = none }

fn list_batches(_: SignedIn<Bearer>, filter: Filter, paging: Paging) -> Page<Batch> {
  var rows = access.batches()
  if filter.zone_id is some(id) {
    rows = rows.where_any([
      "zone_id = {id}",
      "id in (select batch_id from {access.reservations()} where reservation.zone_id = {id})",
    ])
  }

  if filter.grower_id is some(id) { rows = rows.where("grower_id = {id}") }
  db.page<Batch>(rows, "id", paging.page())
}

data BatchWithWeeks is Json { batch: format.Flat<Batch>, weeks: List<BatchWeek> }

fn with_weeks(edit tx: Tx, batch: Batch) -> BatchWithWeeks {
  BatchWithWeeks { batch: format.Flat(batch), weeks: ledger.weeks_of(edit tx, batch.id.value) }
}

fn find(edit tx: Tx, id: Int) -> Batch { error.found(tx.find<Batch>(access.batches(), id)) }

fn show_batch(_: SignedIn<Bearer>, edit tx: Tx, id: Int) -> BatchWithWeeks {
  with_weeks(edit tx, find(edit tx, id))
}

fn check_reach(weeks_ahead: Int) {
  error.check(
    weeks_ahead <= calendar.max_weeks_ahead,
    "a batch has to end within {calendar.max_weeks_ahead} weeks of this one",
    code: "too_far_ahead",
  )
}

data NewBatch is Json {
  zone_id: Int,
  crop_id: Int,
  pots: Pots,
  start_week: Week,
  age_weeks: Age = 0,  // in `start_week`
  moves: List<Move> = [],
}

fn reserve(grower: Writer, edit tx: Tx, new: NewBatch) -> Created<BatchWithWeeks> {
  // The batch that's added is given the plan that was asked for, in the zones that were asked for.
  claim before LockedZones.replace_plan(locked, _, id, plan) {
    (any ledger.lock(_, ids) returned found {
      ids == [new.zone_id] + new.moves.map(move => move.zone_id) and found == locked
    })
      and (any Tx.execute_one<Batch> returned some(added) { id == added.id.value })
      and any crops.lock(_, crop_id) returned crop {
        crop_id == new.crop_id
          and Size.of(new.start_week.weeks_after(locked.this_week)) is some(weeks_to_start)
          and plan == moves.applied(
            space.planted(new.pots, crop.cm2_per_pot, new.age_weeks, weeks_to_start, new.zone_id),
            new.moves,
            locked.this_week,
          )
      }
  }

  claim if succeeds { LockedZones.replace_plan returned _ }
  claim ledger.lock.calls.size <= 1

  // The crop comes second, so that a wait for these zones doesn't hold up its batches in others.
  locked = ledger.lock(edit tx, [new.zone_id] + new.moves.map(move => move.zone_id))
  crop = crops.lock(edit tx, new.crop_id)
  weeks_to_start = Size.of(new.start_week.weeks_after(locked.this_week))
    else fail error.bad_request("the start week has passed", code: "week_passed")
  weeks_left = crop.cm2_per_pot.size - new.age_weeks
  error.check(weeks_left > 0, "the crop's schedule ends before that age", code: "bad_age")
  weeks_to_last = weeks_to_start + weeks_left - 1
  check_reach(weeks_to_last)

  last_week = locked.this_week.plus(weeks_to_last)
  moves.check_weeks(new.moves, locked.this_week, first: new.start_week.plus(1), last: last_week)

  batch = row.required(tx.execute_one<Batch>("""
    insert into {access.own_batches(grower)} (zone_id, crop_id, pots, start_week, last_week)
    values ({new.zone_id}, {crop.id}, {new.pots}, {new.start_week}, {last_week}) returning *
    """))
  plan = space.planted(new.pots, crop.cm2_per_pot, new.age_weeks, weeks_to_start, new.zone_id)
  locked.replace_plan(edit tx, batch.id.value, moves.applied(plan, new.moves, locked.this_week))
  Created(with_weeks(edit tx, batch))
}

// A batch that nobody else can change until the transaction ends, and what it has from this week
// on.
data Held { batch: Batch, locked: LockedZones, plan: List<Place> }

// Locks a batch that has weeks left, and then its zones and any that it's going to.
fn lock_unfinished(
  edit tx: Tx,
  rows: sql.Writable<Batches, sql.Everyone>,
  id: Int,
  going_to: [Int] = [],
) -> Held {
  // The batch is locked before its weeks are read, so its zones can't change while it waits for
  // them.
  claim before ledger.weeks_of {
    Tx.find_for_update<Batch, Batches, sql.Everyone, Int>(_, _, id) returned some(_)
  }

  claim if succeeds {
    Tx.find_for_update<Batch, Batches, sql.Everyone, Int>(_, _, id) returned some(result.batch)
  }

  // The plan is the batch's own, and every zone that it has a week in or is going to is locked.
  claim if succeeds {
    any ledger.weeks_of(_, read_id) returned weeks {
      read_id == id
        and result.plan == ledger.plan_from(result.locked.this_week, weeks)
        and any ledger.lock(_, zone_ids) returned locked {
          locked == result.locked
            and (every zone_id in going_to { zone_ids.has(zone_id) })
            and every week in weeks { zone_ids.has(week.zone_id) }
        }
    }
  }

  claim if succeeds {
    not result.batch.is_cancelled and result.batch.last_week >= result.locked.this_week
  }

  batch = error.found(tx.find_for_update<Batch>(rows, id))
  weeks = ledger.weeks_of(edit tx, id)
  locked = ledger.lock(edit tx, weeks.map(week => week.zone_id) + going_to)
  if batch.is_cancelled {
    fail error.conflict("the batch was cancelled", code: "batch_cancelled")
  }

  if batch.last_week < locked.this_week {
    fail error.conflict("the batch has finished", code: "batch_finished")
  }

  Held { batch, plan: ledger.plan_from(locked.this_week, weeks), locked }
}

// Returns the batches that this caller may change, and refuses them unless this is one. It takes no
// lock, since a batch never changes its grower.
fn check_may_change(
  writer: Writer,
  edit tx: Tx,
  id: Int,
  refusal: error.Sentence,
) -> sql.Writable<Batches, sql.Everyone> {
  // It looks among all of the batches first, so that a missing one gets 404 and another's gets 403.
  _ = find(edit tx, id)
  changeable = access.changeable_batches(writer)
  if tx.find<Batch>(changeable, id) is none { fail error.forbidden(refusal) }
  changeable
}

data NewMoves is Json { moves: List<Move> }

fn move_batch(writer: Writer, edit tx: Tx, id: Int, wanted: NewMoves) -> BatchWithWeeks {
  // Just the moves that were asked for are made, to what the batch holds under the lock, and only
  // if they're within its life.
  claim before LockedZones.replace_plan(locked, _, batch_id, plan) {
    batch_id == id and any lock_unfinished(id: held_id) returned held {
      held_id == id
        and held.locked == locked
        and plan == moves.applied(held.plan, wanted.moves, locked.this_week)
        and moves.check_weeks(
          wanted.moves, locked.this_week, held.batch.start_week, held.batch.last_week,
        ) returned _
    }
  }

  claim before lock_unfinished(going_to: zone_ids) {
    zone_ids == wanted.moves.map(move => move.zone_id)
  }

  claim if succeeds { LockedZones.replace_plan returned _ }
  claim ledger.lock.calls.size <= 1

  changeable =
    check_may_change(writer, edit tx, id, "only its grower or a manager may move a batch")
  going_to = wanted.moves.map(move => move.zone_id)
  Held { batch, locked, plan } = lock_unfinished(edit tx, changeable, id, going_to)
  error.check(not wanted.moves.is_empty(), "the list has no moves", code: "bad_move")
  moves.check_weeks(wanted.moves, locked.this_week, first: batch.start_week, last: batch.last_week)
  locked.replace_plan(edit tx, id, moves.applied(plan, wanted.moves, locked.this_week))

  // A batch's own `zone_id` is that of its start week.
  at_start = wanted.moves.first_where(move => move.week == batch.start_week)
  moved = Batch { ..batch, zone_id: at_start?.zone_id else batch.zone_id }
  tx.save(changeable, batch, moved)
  with_weeks(edit tx, moved)
}

type DelayWeeks = Int where 1 <= it <= calendar.max_weeks_ahead
data Delay is Json { weeks: DelayWeeks }

fn delay(manager: Manager, edit tx: Tx, id: Int, wanted: Delay) -> BatchWithWeeks {
  // What the batch holds under the lock is delayed by just the weeks that were asked for.
  claim before LockedZones.replace_plan(locked, _, batch_id, plan) {
    batch_id == id and any lock_unfinished(id: held_id) returned held {
      held_id == id
        and held.locked == locked
        and not held.plan.is_empty()
        and plan == space.delayed(held.plan, wanted.weeks)
    }
  }

  claim if succeeds { LockedZones.replace_plan returned _ }
  claim ledger.lock.calls.size <= 1

  managed = access.managed_batches(manager)
  Held { batch, locked, plan } = lock_unfinished(edit tx, managed, id)
  later = space.delayed(plan, wanted.weeks)
  check_reach(later.size - 1)
  locked.replace_plan(edit tx, id, later)

  has_started = batch.start_week <= locked.this_week
  delayed = Batch {
    ..batch,
    start_week: if has_started { batch.start_week } else { batch.start_week.plus(wanted.weeks) },
    last_week: batch.last_week.plus(wanted.weeks),
  }

  tx.save(managed, batch, delayed)
  with_weeks(edit tx, delayed)
}

// This frees the batch's space from this week on. Its past weeks stay, as a record.
fn cancel(
  writer: Writer,
  edit tx: Tx,
  id: Int,
  request: http.Request,
  body: http.Body,
) -> BatchWithWeeks {
  claim before LockedZones.replace_plan(locked, _, batch_id, plan) {
    batch_id == id
      and plan.is_empty()
      and any lock_unfinished(id: held_id) returned held { held_id == id and held.locked == locked }
  }

  claim if succeeds { LockedZones.replace_plan returned _ }
  claim ledger.lock.calls.size <= 1

  inputs.check_none(request, body)
  changeable =
    check_may_change(writer, edit tx, id, "only its grower or a manager may cancel a batch")
  Held { batch, locked, .. } = lock_unfinished(edit tx, changeable, id)
  locked.replace_plan(edit tx, id, [])
  cancelled = Batch { ..batch, is_cancelled: true }
  tx.save(changeable, batch, cancelled)
  with_weeks(edit tx, cancelled)
}
