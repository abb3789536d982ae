import server/access_test { Customer }
import server/request_search
import server/scenarios { TestClient }
import server/test_db
import ./helpers {
  SentMove, admin, book, delete_closure, new_crop, new_person, new_zone, post_bench, post_delay,
  post_moves, put_closure, with_server,
}

with scenarios

fn first_bench(zone: Int) -> Int { admin().get("/zones/{zone}/benches").int_at("items.0.id") }

// These routes refuse a body that's made up for them, so each test needs a request to copy.
fn cancel_reopen_and_remove(grower: TestClient, zone: Int, crop: Int) {
  batch = book(grower, zone, crop, 1, "2027-W20").int_at("id")
  expect grower.post("/batches/{batch}/cancel", "").status() == 200

  bench = post_bench(admin(), zone, "spare", 1).int_at("id")
  expect put_closure(admin(), zone, bench, "2027-W09", "2027-W10").status() == 200
  expect delete_closure(admin(), zone, bench).status() == 204
  expect admin().delete("/zones/{zone}/benches/{bench}").status() == 204
}

fn set_up_grower(name: Str) -> Customer {
  (grower, zone, crop) = (new_person(name), new_zone(name, [500, 500, 500]), new_crop(name, [1, 2]))
  ids = ["2027-W10", "2027-W11", "2027-W11"].map(
    start => book(grower, zone, crop, 10, start).int_at("id")
  )
  _ = post_delay(admin(), ids[0], 1)
  _ = book(new_person("{name}'s colleague"), zone, new_crop("{name} 2", [3]), 10, "2027-W11")
  _ = new_zone("{name} 2", [])
  there_and_back = [
    SentMove { week: "2027-W11", zone_id: new_zone("{name} 3", [500]) },
    SentMove { week: "2027-W12", zone_id: zone },
  ]
  _ = book(grower, zone, new_crop("{name} 3", [1, 1, 1]), 10, "2027-W10", moves: there_and_back)
  _ = post_moves(grower, ids[1], there_and_back)
  _ = put_closure(admin(), zone, first_bench(zone), "2027-W11", "2027-W12")
  cancel_reopen_and_remove(grower, zone, crop)
  _ = grower.get("/forecast?from=2027-W10&to=2027-W12")
  for list in [
    "/accounts",
    "/crops",
    "/forecast",
    "/zones",
    "/zones/{zone}/benches",
    "/zones/{zone}/weeks/2027-W11/batches",
  ] {
    _ = grower.get("{list}?after={grower.get("{list}?limit=1").text_at("next")}")
  }

  grower_id = grower.get("/batches/{ids[0]}").int_at("grower_id")
  Customer {
    people: [grower],
    staff: [admin()],
    refused: [
      (grower, "POST PUT PATCH DELETE /* except /batches /batches/:id/move /batches/:id/cancel"),
    ],
    never_changes: [
      ([grower], "select * from batch where grower_id <> {grower_id} order by id"),
      (
        [grower],
        """
          select reservation.* from reservation join batch on batch.id = batch_id
          where grower_id <> {grower_id} order by batch_id, week
          """,
      ),
    ],
  }
}

// This finds each route by itself, including any that's added later. Everything that's read is
// shared, so what's left to test is who may sign in and who may write.
test "a grower writes nothing but their own batches" {
  set_time_limit(5m)
  access_test.run(with_server, set_up_grower, [:shared("/*")], read_rows: test_db.rows)
}

// The zone is small, so that a few requests can fill it.
fn set_up_small_zone(name: Str) -> Customer {
  (grower, zone, crop) = (new_person(name), new_zone(name, [3, 2]), new_crop(name, [1, 2]))
  id = book(grower, zone, crop, 1, "2027-W09").int_at("id")
  _ = post_delay(admin(), id, 1)
  _ = post_moves(grower, id, [SentMove { week: "2027-W11", zone_id: new_zone("{name} 2", [3]) }])
  _ = put_closure(admin(), zone, first_bench(zone), "2027-W10", "2027-W11")
  cancel_reopen_and_remove(grower, zone, crop)
  Customer { people: [grower], staff: [admin()] }
}

// The database's rules give a 500 if they're broken, so this tries those too.
test "no sequence of requests gets a 500" (seed: request_search.Seed) {
  set_time_limit(5m)
  request_search.run(with_server, seed, set_up_small_zone, requests: 50)
}
