// A zone's benches, whose areas add up to its capacity.
import error
import json { Json }
import sql { Row }
import server/db { Page, Tx }
import server/http { Created, SignedIn }
import server/row_ids { Id }
import server/verbs { Verbs }
import ./access { Benches, Manager, Name, Paging }
import ./ledger
import ./space { BenchArea }
import ./zones

pub fn add_routes(edit router: http.Router<Text>) {
  router.query("GET /zones/:zone_id/benches", list_benches)
  router.change("POST /zones/:zone_id/benches", add_bench)
  router.change("DELETE /zones/:zone_id/benches/:id", remove_bench)
}

data Bench is Json, Row { id: Id<Benches>, zone_id: Int, name: Text, area_cm2: Int }

fn list_benches(_: SignedIn<Text>, edit tx: Tx, zone_id: Int, paging: Paging) -> Page<Bench> {
  _ = zones.find(edit tx, zone_id)
  tx.page<Bench>(access.benches().where("zone_id = {zone_id}"), "id", paging.page())
}

data NewBench is Json { name: Name, area_cm2: BenchArea }

fn add_bench(manager: Manager, edit tx: Tx, zone_id: Int, new: NewBench) -> Created<Bench> {
  _ = zones.find(edit tx, zone_id)
  added = tx.execute_one<Bench>("""
    insert into {access.managed_benches(manager)} (zone_id, name, area_cm2)
    values ({zone_id}, {new.name}, {new.area_cm2})
    on conflict do nothing returning *
    """)
  Created(added else fail error.conflict("a bench in this zone has that name", code: "name_taken"))
}

// The bench is gone from this week on, so every batch has to fit without it.
fn remove_bench(manager: Manager, edit tx: Tx, zone_id: Int, id: Int) {
  zone = ledger.lock(edit tx, zone_id)
  bench = error.found(tx.find<Bench>(access.benches().where("zone_id = {zone_id}"), id))
  zone.check_can_spare(edit tx, bench.area_cm2)
  tx.must_change(
    "update {access.managed_benches(manager)} set removed_week = {zone.this_week} where id = {id}"
  )
}
