// A zone's benches, whose areas add up to its capacity, and the weeks in which they're closed.
import error
import json { Json }
import sql { Row }
import server/db { Page, Tx }
import server/http { Created, SignedIn }
import server/row
import server/row_ids { Id }
import server/verbs { Verbs }
import ./access { Bearer, Benches, Manager, Name, Paging }
import ./calendar { Week }
import ./closures { Closure }
import ./inputs
import ./ledger { LockedZones }
import ./space { BenchArea }
import ./zones

pub fn add_routes(edit router: http.Router<Bearer>) {
  router.query("GET /zones/:zone_id/benches", list_benches)
  router.change("POST /zones/:zone_id/benches", add_bench)
  router.change("DELETE /zones/:zone_id/benches/:id", remove_bench)
  router.change("PUT /zones/:zone_id/benches/:id/closure", close_bench)
  router.change("DELETE /zones/:zone_id/benches/:id/closure", reopen_bench)
}

// A row can't hold an optional record, so its closure is two columns. `Bench.closure` joins them.
data Bench is Row {
  id: Id<Benches>,
  zone_id: Int,
  name: Text,
  area_cm2: Int,
  closed_from: Week?,
  closed_to: Week?,
}

data BenchView is Json {
  id: Id<Benches>,
  zone_id: Int,
  name: Text,
  area_cm2: Int,
  closure: Closure?,
}

fn Bench.closure(self) -> Closure? { Closure { from: try @closed_from, to: try @closed_to } }

// A closure stays in its row once it's over, but isn't shown.
fn Bench.view(self, this_week: Week) -> BenchView {
  BenchView {
    id: @id,
    zone_id: @zone_id,
    name: @name,
    area_cm2: @area_cm2,
    closure: if @closure() is some(closure) and closure.to >= this_week { closure } else { none },
  }
}

fn list_benches(_: SignedIn<Bearer>, edit tx: Tx, zone_id: Int, paging: Paging) -> Page<BenchView> {
  _ = zones.find(edit tx, zone_id)
  page = tx.page<Bench>(access.benches().where("zone_id = {zone_id}"), "id", paging.page())
  this_week = calendar.this_week()
  Page { items: page.items.map(bench => bench.view(this_week)), next: page.next }
}

data NewBench is Json { name: Name, area_cm2: BenchArea }

fn add_bench(manager: Manager, edit tx: Tx, zone_id: Int, new: NewBench) -> Created<BenchView> {
  _ = zones.find(edit tx, zone_id)
  added = tx.execute_one<Bench>("""
    insert into {access.managed_benches(manager)} (zone_id, name, area_cm2)
    values ({zone_id}, {new.name}, {new.area_cm2})
    on conflict do nothing returning *
    """)
    else fail error.conflict("a bench in this zone has that name", code: "name_taken")
  Created(added.view(calendar.this_week()))
}

// A bench that nobody else can remove, close or reopen until the transaction ends.
data LockedBench { bench: Bench, locked: LockedZones }

// A bench has no lock of its own. It takes its zone's.
fn lock_bench(edit tx: Tx, zone_id: Int, id: Int) -> LockedBench {
  // The bench is looked up under that lock, so it's found as any earlier change left it.
  claim before find(_, in_zone, _) {
    any ledger.lock(_, ids) returned _ { ids == [in_zone] }
  }

  claim if succeeds {
    find(_, zone_id, id) returned result.bench
      and any ledger.lock(_, ids) returned locked { ids == [zone_id] and locked == result.locked }
  }

  locked = ledger.lock(edit tx, [zone_id])
  LockedBench { bench: find(edit tx, zone_id, id), locked }
}

// The bench is gone from this week on, so every batch has to fit without it.
fn remove_bench(
  manager: Manager,
  edit tx: Tx,
  zone_id: Int,
  id: Int,
  request: http.Request,
  body: http.Body,
) {
  // The bench goes only once its locked zone can spare its area.
  claim before mark_removed(_, _, removed_id, week) {
    removed_id == id
      and any lock_bench(_, in_zone, found_id) returned LockedBench { bench, locked } {
        (in_zone, found_id) == (zone_id, id)
          and week == locked.this_week
          and LockedZones.check_can_spare(
            locked,
            _,
            zone_id,
            :removal(id, bench.area_cm2),
          ) returned _
      }
  }

  claim if succeeds { mark_removed called }
  claim ledger.lock.calls.size <= 1

  inputs.check_none(request, body)
  LockedBench { bench, locked } = lock_bench(edit tx, zone_id, id)
  locked.check_can_spare(edit tx, zone_id, :removal(id, bench.area_cm2))
  mark_removed(manager, edit tx, id, locked.this_week)
}

spec fn spans(from: Week?, to: Week?, week: Week) -> Bool {
  from is some(first) and to is some(last) and first <= week <= last
}

// What's reserved has to fit without the bench in those weeks.
fn close_bench(manager: Manager, edit tx: Tx, zone_id: Int, id: Int, wanted: Closure) -> BenchView {
  // What's saved is the closure that was asked for, and only once the bench's locked zone can spare
  // its area in those weeks.
  claim before set_closure(_, _, closed_id, saved) {
    any lock_bench(_, in_zone, found_id) returned LockedBench { bench, locked } {
      (in_zone, found_id, closed_id) == (zone_id, id, id)
        and saved == wanted
        and closures.check_weeks(wanted, locked.this_week) returned _
        and LockedZones.check_can_spare(
          locked,
          _,
          zone_id,
          :closure(wanted.of_bench(id, bench.area_cm2, locked.this_week)),
        ) returned _
    }
  }

  // The harm: a bench that's closed this week is still closed this week afterward.
  claim before set_closure(_, _, closed_id, saved) {
    any lock_bench(_, _, found_id) returned LockedBench { bench, locked } {
      found_id == closed_id
        and if spans(bench.closed_from, bench.closed_to, locked.this_week) {
          spans(saved?.from, saved?.to, locked.this_week)
        }
    }
  }

  claim if succeeds { set_closure returned _ }
  claim ledger.lock.calls.size <= 1
  claim LockedZones.replace_plan never called

  LockedBench { bench, locked } = lock_bench(edit tx, zone_id, id)
  closures.check_weeks(wanted, locked.this_week)
  closures.check_may_replace(bench.closure(), wanted, locked.this_week)
  closed = wanted.of_bench(id, bench.area_cm2, locked.this_week)
  locked.check_can_spare(edit tx, zone_id, :closure(closed))
  set_closure(manager, edit tx, id, wanted).view(locked.this_week)
}

// This only adds area, so it needs no check. It still takes its turn, so that a locked zone's
// closures never change.
fn reopen_bench(
  manager: Manager,
  edit tx: Tx,
  zone_id: Int,
  id: Int,
  request: http.Request,
  body: http.Body,
) {
  // It only drops a closure, of a bench that it has found in the locked zone.
  claim before set_closure(_, _, reopened_id, saved) {
    reopened_id == id and saved is none and lock_bench(_, zone_id, id) returned _
  }

  claim if succeeds { set_closure returned _ }
  claim ledger.lock.calls.size <= 1
  claim LockedZones.replace_plan never called

  inputs.check_none(request, body)
  _ = lock_bench(edit tx, zone_id, id)
  _ = set_closure(manager, edit tx, id, none)
}

fn find(edit tx: Tx, zone_id: Int, id: Int) -> Bench {
  error.found(tx.find<Bench>(access.benches().where("zone_id = {zone_id}"), id))
}

fn mark_removed(manager: Manager, edit tx: Tx, id: Int, week: Week) {
  tx.must_change(
    "update {access.managed_benches(manager)} set removed_week = {week} where id = {id}"
  )
}

fn set_closure(manager: Manager, edit tx: Tx, id: Int, closure: Closure?) -> Bench {
  row.required(tx.execute_one<Bench>("""
    update {access.managed_benches(manager)}
    set closed_from = {closure?.from}, closed_to = {closure?.to} where id = {id} returning *
    """))
}
