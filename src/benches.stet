// A zone's benches, whose areas add up to its capacity.
import error
import json { Json }
import sql { Row }
import server/db { Page, Tx }
import server/http { Created, SignedIn }
import server/row_ids { Id }
import server/verbs { Verbs }
import ./access { Bearer, Benches, Manager, Name, Paging }
import ./calendar { Week }
import ./ledger
import ./space { BenchArea }
import ./zones

pub fn add_routes(edit router: http.Router<Bearer>) {
  router.query("GET /zones/:zone_id/benches", list_benches)
  router.change("POST /zones/:zone_id/benches", add_bench)
  router.change("DELETE /zones/:zone_id/benches/:id", remove_bench)
}

data Bench is Json, Row { id: Id<Benches>, zone_id: Int, name: Text, area_cm2: Int }

fn list_benches(_: SignedIn<Bearer>, edit tx: Tx, zone_id: Int, paging: Paging) -> Page<Bench> {
  _ = zones.find(edit tx, zone_id)
  tx.page<Bench>(access.benches().where("zone_id = {zone_id}"), "id", paging.page())
}

data NewBench is Json { name: Name, area_cm2: BenchArea }

fn add_bench(manager: Manager, edit tx: Tx, zone_id: Int, new: NewBench) -> Created<Bench> {
  _ = zones.find(edit tx, zone_id)
  added = tx.execute_one<Bench>("""
    insert into {access.managed_benches(manager)} (zone_id, name, area_cm2)
    values ({zone_id}, {new.name}, {new.area_cm2})
    on conflict do nothing returning *
    """)
  Created(added else fail error.conflict("a bench in this zone has that name", code: "name_taken"))
}

// The bench is gone from this week on, so every batch has to fit without it.
fn remove_bench(manager: Manager, edit tx: Tx, zone_id: Int, id: Int) {
  // The bench is looked up under its zone's lock, and goes only once that zone can spare its area.
  claim before find(_, in_zone, _) {
    any ledger.lock(_, ids) returned _ { ids == [in_zone] }
  }

  claim before mark_removed(_, _, removed_id, week) {
    removed_id == id and any ledger.lock(_, ids) returned locked {
      ids == [zone_id]
        and week == locked.this_week
        and any find(_, in_zone, found_id) returned bench {
          (in_zone, found_id) == (zone_id, id)
            and ledger.LockedZones.check_can_spare(
              locked,
              _,
              zone_id,
              :removal(id, bench.area_cm2),
            ) returned _
        }
    }
  }

  claim if succeeds { mark_removed called }
  claim ledger.lock.calls.size <= 1

  locked = ledger.lock(edit tx, [zone_id])
  locked.check_can_spare(edit tx, zone_id, :removal(id, find(edit tx, zone_id, id).area_cm2))
  mark_removed(manager, edit tx, id, locked.this_week)
}

fn find(edit tx: Tx, zone_id: Int, id: Int) -> Bench {
  error.found(tx.find<Bench>(access.benches().where("zone_id = {zone_id}"), id))
}

fn mark_removed(manager: Manager, edit tx: Tx, id: Int, week: Week) {
  tx.must_change(
    "update {access.managed_benches(manager)} set removed_week = {week} where id = {id}"
  )
}
