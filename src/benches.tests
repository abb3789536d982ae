import sql
import tasks
import server/scenarios { Reply, TestClient, anonymous }
import ./helpers {
  admin, all_rows, book, delete_closure, geranium, is_refused, lock_zone, move_to, n1, n2, new_crop,
  new_person, new_zone, north_id, overflows, overflows_zone, post_bench, post_delay, post_moves,
  put_closure, s1, set_up, skip_weeks, south_id, tightest_weeks, week, while_locked,
  with_older_database, with_server,
}

with scenarios

test "a zone's capacity is the area of its own benches" {
  with_server(() => {
    (north, south, _) =
      (new_zone("North", [600, 400]), new_zone("South", [70]), new_zone("Bare", []))
    ann = new_person("ann")
    listed = ann.get("/zones")
    expect [0, 1, 2].map(at => listed.int_at("items.{at}.capacity_cm2")) == [1000, 70, 0]
    expect ann.get("/zones/{north}/benches").int_at("items.size") == 2
    expect ann.get("/zones/{south}/benches").int_at("items.size") == 1
    expect ann.get("/zones/99/benches").status() == 404
  })
}

test "only a manager adds a bench, which needs a zone, an area and a name of its own" {
  with_server(() => {
    north = new_zone("North", [600])
    expect post_bench(new_person("ann"), north, "B1", 400).status() == 403
    expect post_bench(admin(), 99, "B1", 400).status() == 404
    expect post_bench(admin(), north, "B1", 0).status() == 400
    expect is_refused(post_bench(admin(), north, "B0", 400), 409, "name_taken")
  })
}

test "only a manager removes a bench, once, through its own zone" {
  with_server(() => {
    (north, south) = (new_zone("North", [600, 400]), new_zone("South", [70]))
    expect new_person("ann").delete("/zones/{north}/benches/1").status() == 403
    expect admin().delete("/zones/{south}/benches/1").status() == 404
    expect admin().delete("/zones/{north}/benches/1").status() == 204
    expect admin().delete("/zones/{north}/benches/1").status() == 404
    expect admin().get("/zones").int_at("items.0.capacity_cm2") == 400
    expect post_bench(admin(), north, "B0", 50).status() == 201  // Its name is free again.
  })
}

test "a bench stays while this week or a later one needs it" {
  with_server(() => {
    (ann, zone) = (new_person("ann"), new_zone("North", [600, 400]))
    expect book(ann, zone, new_crop("Fern", [6, 7, 9, 6]), 100, "2027-W10").status() == 201
    before = all_rows()
    expect overflows(admin().delete("/zones/{zone}/benches/2"), "2027-W11", 700, of: 600)
    skip_weeks(3)
    expect overflows(admin().delete("/zones/{zone}/benches/2"), "2027-W12", 900, of: 600)
    expect all_rows() == before

    skip_weeks(1)
    expect admin().delete("/zones/{zone}/benches/2").status() == 204
    expect overflows(book(ann, zone, 1, 1, "2027-W13"), "2027-W13", 606, of: 600)
  })
}

test "only the batches in a bench's own zone keep it there" {
  with_server(() => {
    (north, south) = (new_zone("North", [600, 400]), new_zone("South", [900, 100]))
    (ann, crop) = (new_person("ann"), new_crop("Fern", [6]))
    expect book(ann, north, crop, 100, "2027-W10").status() == 201
    expect book(ann, south, crop, 160, "2027-W10").status() == 201

    expect overflows(admin().delete("/zones/{south}/benches/4"), "2027-W10", 960, of: 900)
    expect admin().delete("/zones/{north}/benches/2").status() == 204
    listed = ann.get("/zones")
    expect [0, 1].map(at => listed.int_at("items.{at}.capacity_cm2")) == [600, 1000]
  })
}

test "a bench can't be removed and booked at the same time" {
  with_server(() => {
    (ann, zone, crop) = (new_person("ann"), new_zone("North", [600, 400]), new_crop("Fern", [7]))
    replies = simulate(only: [], () => tasks.map_index(2, i => {
      if i == 0 {
        admin().delete("/zones/{zone}/benches/2")
      } else {
        book(ann, zone, crop, 100, "2027-W10")
      }
    }))

    expect replies.count(reply => reply.status() < 300) == 1
    expect replies.any(reply => overflows(reply, "2027-W10", 700, of: 600))
  })
}

test "two benches that can each be spared aren't both removed at once" {
  with_server(() => {
    (ann, zone) = (new_person("ann"), new_zone("North", [400, 400]))
    expect book(ann, zone, new_crop("Fern", [3]), 100, "2027-W10").status() == 201
    replies = simulate(
      only: [],
      () => tasks.map_index(2, i => admin().delete("/zones/{zone}/benches/{i + 1}")),
    )
    expect replies.count(reply => reply.status() == 204) == 1
    expect replies.any(reply => overflows(reply, "2027-W10", 300, of: 0))
  })
}

// ## Closures

fn close(bench_id: Int, from: Int, to: Int) -> Reply {
  put_closure(admin(), north_id, bench_id, week(from), week(to))
}

fn reopen(bench_id: Int) -> Reply { delete_closure(admin(), north_id, bench_id) }
fn remove(bench_id: Int) -> Reply { admin().delete("/zones/{north_id}/benches/{bench_id}") }

fn listed(bench_id: Int) -> Text {
  admin().get("/zones/{north_id}/benches").json_at("items.{bench_id - 1}")
}

const n1_open: Str = `{"id":1,"zone_id":1,"name":"B0","area_cm2":60000}`
const n2_open: Str = `{"id":2,"zone_id":1,"name":"B1","area_cm2":40000}`

fn n2_closed(from: Int, to: Int) -> Text {
  closure = json.object().put("from", week(from)).put("to", week(to)).finish()
  n2_open.trim_suffix("}") + `,"closure":` + closure + "}"
}

test "a closed bench shows its closure, and stays in its zone's list and capacity" {
  with_server(() => {
    ann = set_up()
    closed = put_closure(new_person("meg", "manager"), north_id, n2, week(3), week(4))
    expect closed.status() == 200 and closed.body == n2_closed(3, 4)
    expect ann.get("/zones/1/benches").json_at("items") == "[{n1_open},{n2_closed(3, 4)}]"
    expect ann.get("/zones").int_at("items.0.capacity_cm2") == 100_000

    skip_weeks(3)
    expect ann.get("/zones").int_at("items.0.capacity_cm2") == 100_000
    expect ann.get("/forecast").int_at("items.0.zone.capacity_cm2") == 100_000
  })
}

test "a booking has to fit what's open in each of its weeks" {
  with_server(() => {
    ann = set_up()
    expect close(n2, 3, 4).status() == 200
    too_soon = book(ann, north_id, geranium, 200, week(1))
    expect overflows_zone(too_soon, north_id, week(4), 80_000, of: 60_000)
    expect book(ann, north_id, geranium, 200, week(2)).status() == 201
  })
}

test "the forecast gives each week's open area, and ranks weeks by what's left of it" {
  with_server(() => {
    ann = set_up()
    expect close(n2, 3, 4).status() == 200
    expect tightest_weeks() == [(week(3), 60_000, 60_000), (week(4), 60_000, 60_000)]
    expect book(ann, north_id, geranium, 100, week(1)).status() == 201
    expect tightest_weeks() == [
      (week(4), 60_000, 20_000),
      (week(3), 60_000, 37_500),
      (week(1), 100_000, 90_000),
      (week(2), 100_000, 90_000),
    ]

    expect close(n2, 2, 2).status() == 200
    expect tightest_weeks("top=2") == [(week(2), 60_000, 50_000), (week(4), 100_000, 60_000)]
  })
}

test "a move and a delay go by the latest closure, until it's dropped" {
  with_server(() => {
    ann = set_up()
    expect close(n2, 3, 4).status() == 200
    expect book(ann, south_id, geranium, 200, week(1)).status() == 201
    moves = [move_to(north_id, 3)]
    expect overflows_zone(post_moves(ann, 1, moves), north_id, week(4), 80_000, of: 60_000)
    expect close(n2, 6, 6).status() == 200
    expect post_moves(ann, 1, moves).status() == 200

    expect overflows_zone(post_delay(admin(), 1, 2), north_id, week(6), 80_000, of: 60_000)
    for _ in 0..2 { expect reopen(n2).status() == 204 and listed(n2) == n2_open }
    expect post_delay(admin(), 1, 2).status() == 200
  })
}

test "only a manager closes or reopens a bench, through its own zone and until it's removed" {
  with_server(() => {
    (ann, meg) = (set_up(), new_person("meg", "manager"))
    expect admin().delete("/accounts/3/token").status() == 204
    for (client, status) in [(ann, 403), (meg, 401), (anonymous(), 401)] {
      expect put_closure(client, north_id, n2, week(3), week(4)).status() == status
      expect delete_closure(client, north_id, n2).status() == status
    }

    expect close(n2, 0, 520).status() == 200 and remove(n2).status() == 204
    for (zone_id, bench_id) in [(north_id, s1), (north_id, n2), (north_id, 99), (99, n1)] {
      for from in [3, -1] {
        expect put_closure(admin(), zone_id, bench_id, week(from), week(4)).status() == 404
      }

      expect delete_closure(admin(), zone_id, bench_id).status() == 404
    }
  })
}

test "a closure runs forward, from this week at the soonest to 520 weeks on" {
  with_server(() => {
    _ = set_up()
    for to in [1, -2, 521] { expect is_refused(close(n2, -1, to), 400, "week_passed") }
    expect is_refused(close(n2, 3, 2), 400, "bad_closure")
    expect is_refused(close(n2, 522, 521), 400, "bad_closure")
    expect is_refused(close(n2, 0, 521), 400, "too_far_ahead")
    expect is_refused(
      put_closure(admin(), north_id, n2, "9999-W51", "9999-W51"),
      400,
      "too_far_ahead",
    )
    expect put_closure(admin(), north_id, n2, week(0), "soon").status() == 400
    expect listed(n2) == n2_open

    expect close(n2, 0, 520).body == n2_closed(0, 520)
  })
}

test "a closure that's under way is extended from this week, and ends by itself" {
  with_server(() => {
    ann = set_up()
    expect close(n2, 1, 2).status() == 200
    skip_weeks(2)
    expect listed(n2) == n2_closed(1, 2)
    expect overflows(book(ann, north_id, geranium, 601, week(2)), week(2), 60_100, of: 60_000)
    expect is_refused(close(n2, 1, 3), 400, "week_passed")
    expect close(n2, 2, 3).status() == 200

    skip_weeks(2)
    expect listed(n2) == n2_open
    expect book(ann, north_id, geranium, 250, week(4)).status() == 201
    expect tightest_weeks().has((week(4), 100_000, 75_000))
  })
}

fn close_s1(from: Int, to: Int) -> Reply {
  put_closure(admin(), south_id, s1, week(from), week(to))
}

test "a later closure doesn't replace one that's under way, until that's over" {
  with_server(() => {
    ann = set_up()
    expect close_s1(0, 3).status() == 200
    expect book(ann, south_id, geranium, 100, week(10)).status() == 201
    before = all_rows()
    for (from, to) in [(30, 31), (1, 3), (10, 11)] {
      expect is_refused(close_s1(from, to), 409, "closure_under_way")
    }

    expect is_refused(close_s1(30, 521), 400, "too_far_ahead")
    expect all_rows() == before
    expect ann.get("/zones/{south_id}/benches").text_at("items.0.closure.to") == week(3)
    expect overflows(book(ann, south_id, geranium, 1, week(0)), week(0), 100, of: 0)

    expect close_s1(0, 1).status() == 200
    skip_weeks(1)
    expect is_refused(close_s1(30, 31), 409, "closure_under_way")
    skip_weeks(1)
    expect close_s1(30, 31).status() == 200 and close_s1(40, 41).status() == 200
  })
}

test "a closure is refused if a week needs its bench, and neither route changes a batch" {
  with_server(() => {
    ann = set_up()
    booked = book(ann, north_id, geranium, 200, week(1))
    expect close(n2, 2, 3).status() == 200
    before = all_rows()
    expect overflows_zone(close(n2, 3, 9), north_id, week(4), 80_000, of: 60_000)
    expect overflows_zone(close(n1, 0, 9), north_id, week(2), 20_000, of: 0)
    expect all_rows() == before

    expect close(n1, 0, 1).status() == 200 and close(n2, 3, 3).status() == 200
    expect reopen(n2).status() == 204
    expect ann.get("/batches/1").body == booked.body
  })
}

test "a removal allows for other benches' closures, and takes a closed bench's area only once" {
  with_server(() => {
    ann = set_up()
    expect book(ann, north_id, geranium, 100, week(1)).status() == 201
    expect close(n2, 3, 4).status() == 200
    expect overflows(remove(n1), week(3), 22_500, of: 0)
    expect remove(n2).status() == 204
    expect book(ann, north_id, geranium, 50, week(1)).status() == 201
    expect tightest_weeks("top=1") == [(week(4), 60_000, 0)]
  })
}

test "a reopening or a removal that's sent a week is refused, and isn't made now instead" {
  with_server(() => {
    _ = set_up()
    expect close(n2, 0, 5).status() == 200
    for (path, from) in [("/zones/1/benches/2/closure", 3), ("/zones/1/benches/1", 10)] {
      body = json.object().put("from", week(from)).finish()
      expect admin().call("DELETE", path, body).status() == 400
      expect admin().delete("{path}?from={week(from)}").status() == 400
    }

    expect listed(n1) == n1_open and listed(n2) == n2_closed(0, 5)
    expect reopen(n2).status() == 204 and remove(n1).status() == 204
  })
}

test "a closure or a reopening that's sent again with its key doesn't undo a later one" {
  with_server(() => {
    _ = set_up()
    closer = admin().with_header("idempotency-key", "first")
    opener = admin().with_header("idempotency-key", "second")
    expect put_closure(closer, north_id, n2, week(1), week(2)).status() == 200
    expect delete_closure(opener, north_id, n2).status() == 204
    expect close(n2, 5, 6).status() == 200

    expect put_closure(closer, north_id, n2, week(1), week(2)).body == n2_closed(1, 2)
    expect delete_closure(opener, north_id, n2).status() == 204
    expect listed(n2) == n2_closed(5, 6)
  })
}

// A batch needs both benches this week.
const rows_before_closures: Sql = """
  insert into zone (name) values ('North');
  insert into bench (zone_id, name, area_cm2) values (1, 'B0', 60000), (1, 'B1', 40000);
  insert into crop (name, cm2_per_pot) values ('Fern', array[400]);
  insert into zone_week values (1, '2027-W09');
  with booked as (insert into batch (grower_id, zone_id, crop_id, pots, start_week, last_week)
    values (1, 1, 1, 200, '2027-W09', '2027-W09'))
  insert into reservation values (1, 1, '2027-W09', 80000)
  """

test "a bench from before there were closures has none, and can be closed" {
  with_older_database(:before_closures, rows_before_closures, () => {
    expect listed(n2) == n2_open and tightest_weeks() == [(week(0), 100_000, 20_000)]
    expect overflows(close(n2, 0, 1), week(0), 80_000, of: 60_000)
    expect close(n2, 1, 1).body == n2_closed(1, 1)
  })
}

// ## Closures that race other changes
// test/closures.py races two real servers too.

test "of a closure and a booking that need the same bench at once, the second is refused" {
  is_closed_first = each(true, false)
  with_server(() => {
    ann = set_up()
    (first, second) = if is_closed_first {
      while_locked(
        lock_zone(north_id),
        () => close(n2, 3, 4),
        () => book(ann, north_id, geranium, 200, week(1)),
      )
    } else {
      while_locked(
        lock_zone(north_id),
        () => book(ann, north_id, geranium, 200, week(1)),
        () => close(n2, 3, 4),
      )
    }

    expect first.status() < 300 and overflows(second, week(4), 80_000, of: 60_000)
  })
}

test "a later closure that waits behind one from this week doesn't reopen the bench" {
  with_server(() => {
    _ = set_up()
    (repair, cleaning) =
      while_locked(lock_zone(north_id), () => close(n2, 0, 3), () => close(n2, 30, 31))
    expect repair.status() == 200 and is_refused(cleaning, 409, "closure_under_way")
    expect listed(n2) == n2_closed(0, 3)
  })
}

test "two benches that can each be spared aren't both closed at once" {
  with_server(() => {
    expect book(set_up(), north_id, geranium, 100, week(1)).status() == 201
    replies = simulate(only: [], () => tasks.map_index(2, i => close([n1, n2][i], 3, 4)))
    expect replies.count(reply => reply.status() == 200) == 1
    expect replies.any(reply => overflows(reply, week(3), 22_500, of: 0))
  })
}

test "a booking that waits behind a reopening gets the bench" {
  with_server(() => {
    ann = set_up()
    expect close(n2, 3, 4).status() == 200
    (reopened, booked) = while_locked(
      lock_zone(north_id),
      () => reopen(n2),
      () => book(ann, north_id, geranium, 200, week(1)),
    )
    expect (reopened.status(), booked.status()) == (204, 201)
  })
}

test "a closure or a reopening that waits behind a removal finds no bench" {
  is_closing = each(true, false)
  with_server(() => {
    _ = set_up()
    (removed, late) = while_locked(
      lock_zone(north_id),
      () => remove(n2),
      () => if is_closing { close(n2, 3, 4) } else { reopen(n2) },
    )

    expect (removed.status(), late.status()) == (204, 404)
  })
}
