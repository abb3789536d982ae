import sql
import tasks
import server/scenarios { Reply, TestClient }
import ./helpers {
  SentMove, add_geranium, admin, all_rows, book, geranium, has_areas, is_refused, lock_zone,
  move_to, new_person, new_zone, overflows_zone, post_delay, post_moves, skip_weeks, tightest_weeks,
  week, while_locked, with_older_database, with_server, zones_of,
}

with scenarios

const warm = 1
const cool = 2

// This greenhouse has a zone that a batch soon outgrows, unlike the one that `helpers.set_up`
// builds. Each zone's bench has the zone's id. Returns the growers ann and bob.
fn set_up_warm_and_cool() -> (TestClient, TestClient) {
  _ = (new_zone("Warm", [30_000]), new_zone("Cool", [100_000]))
  add_geranium()
  (new_person("ann"), new_person("bob"))
}

fn plant_warm_then_cool(grower: TestClient, pots: Int) -> Reply {
  book(grower, warm, geranium, pots, week(1), moves: [move_to(cool, 3)])
}

fn listed_in(zone_id: Int) -> Int {
  admin().get("/batches?zone_id={zone_id}").int_at("items.size")
}

// ## Booking with moves

test "a batch that outgrows one zone is booked with a move, and counts in each for its weeks there" {
  with_server(() => {
    (ann, _) = set_up_warm_and_cool()
    staying = book(ann, warm, geranium, 200, week(1))
    expect overflows_zone(staying, warm, week(3), 45_000, of: 30_000)

    booked = plant_warm_then_cool(ann, 200)
    expect booked.status() == 201 and booked.int_at("zone_id") == warm
    expect has_areas(booked, 1, [20_000, 20_000, 45_000, 80_000])
    expect zones_of(booked) == [warm, warm, cool, cool]
    expect tightest_weeks("zone_id={warm}")
      == [(week(1), 30_000, 10_000), (week(2), 30_000, 10_000)]
    expect tightest_weeks("zone_id={cool}")
      == [(week(4), 100_000, 20_000), (week(3), 100_000, 55_000)]
    expect (listed_in(warm), listed_in(cool)) == (1, 1)
    expect ann.get("/zones/{warm}/weeks/{week(3)}/batches").int_at("items.size") == 0
    expect ann.get("/zones/{cool}/weeks/{week(3)}/batches").int_at("items.size") == 1
  })
}

test "a booking is refused for its earliest overflow, in whichever zone" {
  with_server(() => {
    (ann, bob) = set_up_warm_and_cool()
    expect plant_warm_then_cool(ann, 200).status() == 201

    before = (all_rows(), [warm, cool].map(zone => tightest_weeks("zone_id={zone}")))
    expect overflows_zone(plant_warm_then_cool(bob, 101), warm, week(1), 30_100, of: 30_000)
    expect overflows_zone(plant_warm_then_cool(bob, 100), cool, week(4), 120_000, of: 100_000)
    expect (all_rows(), [warm, cool].map(zone => tightest_weeks("zone_id={zone}"))) == before

    expect plant_warm_then_cool(bob, 50).status() == 201
    expect tightest_weeks("zone_id={cool}")[0] == (week(4), 100_000, 0)
  })
}

test "a delay takes each week's zone along, and the batch waits in this week's" {
  with_server(() => {
    (ann, bob) = set_up_warm_and_cool()
    id = plant_warm_then_cool(ann, 200).int_at("id")
    skip_weeks(2)
    other = book(bob, warm, geranium, 150, week(3), moves: [move_to(cool, 5)]).int_at("id")
    expect overflows_zone(post_delay(admin(), id, 1), warm, week(3), 35_000, of: 30_000)

    expect bob.post("/batches/{other}/cancel", "").status() == 200
    once = post_delay(admin(), id, 1)
    expect has_areas(once, 1, [20_000, 20_000, 20_000, 45_000, 80_000])
    expect zones_of(once) == [warm, warm, warm, cool, cool]

    skip_weeks(2)
    twice = post_delay(admin(), id, 1)
    expect has_areas(twice, 1, [20_000, 20_000, 20_000, 45_000, 45_000, 80_000])
    expect zones_of(twice) == [warm, warm, warm, cool, cool, cool]
  })
}

test "a batch keeps a bench only where it has weeks left, and a cancelled one keeps its past" {
  with_server(() => {
    (ann, _) = set_up_warm_and_cool()
    id = plant_warm_then_cool(ann, 200).int_at("id")
    skip_weeks(3)
    expect is_refused(post_moves(ann, id, [move_to(cool, 2)]), 400, "week_passed")
    expect admin().delete("/zones/{warm}/benches/1").status() == 204
    expect overflows_zone(admin().delete("/zones/{cool}/benches/2"), cool, week(3), 45_000, of: 0)

    cancelled = ann.post("/batches/{id}/cancel", "")
    expect has_areas(cancelled, 1, [20_000, 20_000])
    expect zones_of(cancelled) == [warm, warm]
    expect (listed_in(warm), listed_in(cool)) == (1, 0)
    expect is_refused(post_moves(ann, id, [move_to(cool, 4)]), 409, "batch_cancelled")
    expect admin().delete("/zones/{cool}/benches/2").status() == 204
  })
}

test "a booking's moves ascend through its life after its start, and may name any real zone" {
  with_server(() => {
    (ann, _) = set_up_warm_and_cool()
    bad: List<List<SentMove>> = [
      [move_to(cool, 0)],
      [move_to(cool, 1)],
      [move_to(cool, 5)],
      [move_to(cool, 3), move_to(warm, 3)],
      [move_to(cool, 4), move_to(warm, 3)],
      [SentMove { week: "9999-W51", zone_id: cool }],
    ]
    for moves in bad {
      expect is_refused(book(ann, warm, geranium, 200, week(1), moves: moves), 400, "bad_move")
    }

    backdated =
      book(ann, warm, geranium, 200, week(1), moves: [move_to(cool, 5), move_to(cool, -1)])
    expect is_refused(backdated, 400, "week_passed")
    expect book(ann, warm, geranium, 200, week(1), moves: [move_to(99, 3)]).status() == 404
    expect ann.get("/batches").int_at("items.size") == 0

    booked = book(ann, warm, geranium, 10, week(1), moves: [
      move_to(cool, 2),
      move_to(cool, 3),
      move_to(warm, 4),
    ])
    expect booked.status() == 201 and zones_of(booked) == [warm, cool, cool, warm]
    expect listed_in(warm) == 1
  })
}

test "a zone's list has each batch once across its pages, even one that only was to start there" {
  with_server(() => {
    (ann, bob) = set_up_warm_and_cool()
    expect plant_warm_then_cool(ann, 1).int_at("id") == 1
    expect book(ann, warm, geranium, 1, week(1)).int_at("id") == 2
    for id in [3, 4] {
      expect book(bob, cool, geranium, 1, week(1)).int_at("id") == id
    }

    expect plant_warm_then_cool(bob, 1).int_at("id") == 5
    expect bob.post("/batches/4/cancel", "").status() == 200

    first = ann.get("/batches?zone_id={cool}&limit=2")
    second = ann.get("/batches?zone_id={cool}&after={first.text_at("next")}")
    expect [0, 1].map(at => first.int_at("items.{at}.id")) == [1, 3]
    expect [0, 1].map(at => second.int_at("items.{at}.id")) == [4, 5]
    expect second.int_at("items.size") == 2
    expect ann.get("/batches?zone_id={cool}&grower_id=2").int_at("items.size") == 1
  })
}

// ## Moving a batch that's booked

test "its grower or a manager moves a batch, which keeps its areas" {
  with_server(() => {
    (ann, bob) = set_up_warm_and_cool()
    id = plant_warm_then_cool(ann, 100).int_at("id")
    expect admin().put("/crops/1/schedule", `{"cm2_per_pot":[1,1]}`).status() == 200
    before = all_rows()
    expect overflows_zone(
      post_moves(ann, id, [move_to(warm, 3)]),
      warm,
      week(4),
      40_000,
      of: 30_000,
    )
    (postponed, areas) = ([move_to(warm, 3), move_to(cool, 4)], [10_000, 10_000, 22_500, 40_000])
    expect post_moves(bob, id, postponed).status() == 403
    expect all_rows() == before

    moved = post_moves(ann, id, postponed)
    expect moved.status() == 200 and has_areas(moved, 1, areas)
    expect zones_of(moved) == [warm, warm, warm, cool]

    whole = post_moves(new_person("meg", "manager"), id, [move_to(cool, 1)])
    expect whole.int_at("zone_id") == cool and has_areas(whole, 1, areas)
    expect zones_of(whole) == [cool, cool, cool, cool]
    expect listed_in(warm) == 0 and bob.get("/batches/{id}").body == whole.body
  })
}

test "a move needs a real batch and zone, and ascending weeks that the batch has left" {
  with_server(() => {
    (ann, _) = set_up_warm_and_cool()
    id = plant_warm_then_cool(ann, 10).int_at("id")
    before = all_rows()
    bad: List<List<SentMove>> = [
      [],
      [move_to(cool, 0)],
      [move_to(cool, 5)],
      [move_to(cool, 2), move_to(warm, 2)],
      [move_to(cool, 4), move_to(warm, 3)],
    ]
    for moves in bad {
      expect is_refused(post_moves(ann, id, moves), 400, "bad_move")
    }

    expect is_refused(
      post_moves(ann, id, [move_to(cool, 5), move_to(cool, -1)]),
      400,
      "week_passed",
    )
    expect post_moves(ann, id, [move_to(cool, 2), move_to(99, 3)]).status() == 404
    expect post_moves(ann, 99, [move_to(cool, 2)]).status() == 404
    expect all_rows() == before

    skip_weeks(4)
    expect zones_of(post_moves(ann, id, [move_to(warm, 4)])) == [warm, warm, cool, warm]
    skip_weeks(1)
    expect is_refused(post_moves(ann, id, [move_to(cool, 5)]), 409, "batch_finished")
  })
}

test "a move that's sent again with its key doesn't undo a later one, and a revoked token makes none" {
  with_server(() => {
    (ann, _) = set_up_warm_and_cool()
    id = plant_warm_then_cool(ann, 10).int_at("id")
    keyed = ann.with_header("idempotency-key", "first")
    first = post_moves(keyed, id, [move_to(cool, 1)])
    expect first.status() == 200 and post_moves(ann, id, [move_to(warm, 1)]).status() == 200
    expect post_moves(keyed, id, [move_to(cool, 1)]).body == first.body

    expect admin().delete("/accounts/2/token").status() == 204
    expect post_moves(ann, id, [move_to(cool, 1)]).status() == 401
    expect zones_of(admin().get("/batches/{id}")) == [warm, warm, warm, warm]
  })
}

// ann's 50 pots started in Cool last week.
const rows_before_moves: Sql = """
  insert into account (name, role) values ('ann', 'grower');
  insert into zone (name) values ('Warm'), ('Cool');
  insert into bench (zone_id, name, area_cm2) values (1, 'B0', 30000), (2, 'B0', 100000);
  insert into crop (name, cm2_per_pot) values ('Geranium', array[100, 100, 225, 400]);
  insert into zone_week values (2, '2027-W08'), (2, '2027-W09'), (2, '2027-W10'), (2, '2027-W11');
  with booked as (insert into batch (grower_id, zone_id, crop_id, pots, start_week, last_week)
    values (2, 2, 1, 50, '2027-W08', '2027-W11'))
  insert into reservation values (1, 2, '2027-W08', 5000), (1, 2, '2027-W09', 5000),
    (1, 2, '2027-W10', 11250), (1, 2, '2027-W11', 20000)
  """

test "a batch from before there were moves keeps its zone, and can be moved" {
  with_older_database(:before_moves, rows_before_moves, () => {
    ann = helpers.with_token("ann", admin().post("/accounts/2/token", "").text_at("token"))
    (found, areas) = (ann.get("/batches/1"), [5000, 5000, 11_250, 20_000])
    expect has_areas(found, -1, areas)
    expect zones_of(found) == [cool, cool, cool, cool]
    expect tightest_weeks("zone_id={cool}")
      == [(week(2), 100_000, 80_000), (week(1), 100_000, 88_750), (week(0), 100_000, 95_000)]

    moved = post_moves(ann, 1, [move_to(warm, 0)])
    expect moved.int_at("zone_id") == cool and has_areas(moved, -1, areas)
    expect zones_of(moved) == [cool, warm, warm, warm]
  })
}

// ## Changes that are made at once
// test/moves.py races two real servers too.

test "when two batches are moved to the last of the space at once, one stays where it was" {
  with_server(() => {
    (ann, bob) = set_up_warm_and_cool()
    growers = [ann, bob]
    ids = growers.map(grower => book(grower, cool, geranium, 50, week(1)).int_at("id"))
    replies = simulate(only: [], () => tasks.map_index(2, i => post_moves(growers[i], ids[i], [
      move_to(warm, 1),
    ])))

    expect replies.count(reply => reply.status() == 200) == 1
    for i, reply in replies {
      zone = if reply.status() == 200 { warm } else { cool }
      expect zone == warm or overflows_zone(reply, warm, week(4), 40_000, of: 30_000)
      expect zones_of(admin().get("/batches/{ids[i]}")) == [zone, zone, zone, zone]
    }
  })
}

test "two batches cross the same zones in opposite ways" {
  with_server(() => {
    (ann, bob) = set_up_warm_and_cool()
    _ = (book(ann, warm, geranium, 10, week(1)), book(bob, cool, geranium, 10, week(1)))
    zones = while_locked(
      lock_zone(warm),
      () => zones_of(post_moves(ann, 1, [move_to(cool, 3)])),
      () => zones_of(post_moves(bob, 2, [move_to(warm, 3)])),
    )

    expect zones.0 == [warm, warm, cool, cool] and zones.1 == [cool, cool, warm, warm]
  })
}

test "a delay that waits for a move finds the batch in its new zone" {
  with_server(() => {
    (ann, _) = set_up_warm_and_cool()
    id = book(ann, warm, geranium, 10, week(1)).int_at("id")
    (moved, delayed) = while_locked(
      lock_zone(warm),
      () => post_moves(ann, id, [move_to(cool, 1)]),
      () => post_delay(admin(), id, 1),
    )

    expect moved.status() == 200 and delayed.int_at("zone_id") == cool
    expect has_areas(delayed, 2, [1000, 1000, 2250, 4000])
    expect zones_of(delayed) == [cool, cool, cool, cool]
  })
}

test "a move that waits for a cancellation doesn't bring the batch back" {
  with_server(() => {
    (ann, _) = set_up_warm_and_cool()
    id = book(ann, warm, geranium, 10, week(1)).int_at("id")
    (cancelled, moved) = while_locked(
      lock_zone(warm),
      () => admin().post("/batches/{id}/cancel", ""),
      () => post_moves(ann, id, [move_to(cool, 1)]),
    )

    expect cancelled.status() == 200 and is_refused(moved, 409, "batch_cancelled")
    expect listed_in(cool) == 0
  })
}

test "a move that waits for one zone finds that the other has lost its bench" {
  with_server(() => {
    (ann, _) = set_up_warm_and_cool()
    id = book(ann, warm, geranium, 10, week(1)).int_at("id")
    (moved, removed) = while_locked(
      lock_zone(warm),
      () => post_moves(ann, id, [move_to(cool, 2)]),
      () => admin().delete("/zones/{cool}/benches/2"),
    )

    expect removed.status() == 204 and overflows_zone(moved, cool, week(2), 1000, of: 0)
  })
}

test "whatever fails, a move happens whole or not at all" {
  set_time_limit(5m)
  with_server(() => {
    (ann, _) = set_up_warm_and_cool()
    id = plant_warm_then_cool(ann, 10).int_at("id")
    reply = simulate(() => post_moves(ann, id, [move_to(cool, 1), move_to(warm, 3)]))

    batch = ann.get("/batches/{id}")
    zones = zones_of(batch)
    expect batch.int_at("zone_id") == zones[0]
    expect zones == [cool, cool, warm, warm]
      or (zones == [warm, warm, cool, cool] and reply.end is not :status(200))
  })
}
