import tasks
import server/scenarios { Reply, TestClient, day, move_clock }
import ./helpers {
  admin, all_rows, book, geranium, has_areas, is_refused, move_to, new_crop, new_person, new_zone,
  north_id, overflows, overflows_zone, post_delay, post_moves, set_up, skip_weeks, south_id,
  tightest_weeks, week, weeks_of, with_server, zones_of,
}

with scenarios

test "a batch reserves more area as it ages, across the turn of the year" {
  with_server(() => {
    (ann, zone, crop) = (new_person("ann"), new_zone("North", [500]), new_crop("Fern", [1, 2, 5]))
    booked = book(ann, zone, crop, 100, "2027-W51")
    expect booked.status() == 201 and booked.int_at("grower_id") == 2
    expect booked.text_at("start_week") == "2027-W51" and booked.text_at("last_week") == "2028-W01"
    expect weeks_of(booked) == "2027-W51=100 2027-W52=200 2028-W01=500"
    expect new_person("bo").get("/batches/{booked.int_at("id")}").body == booked.body
  })
}

test "a batch that fits at first but not later is refused, and nothing changes" {
  with_server(() => {
    (ann, crop) = (new_person("ann"), new_crop("Fern", [1, 2, 5, 5]))
    (north, south) = (new_zone("North", [600, 400]), new_zone("South", [1000]))
    expect book(ann, north, crop, 100, "2027-W10").status() == 201

    before = all_rows()
    expect overflows(book(ann, north, crop, 101, "2027-W10"), "2027-W12", 1005, of: 1000)
    expect overflows(book(ann, north, crop, 201, "2027-W20"), "2027-W22", 1005, of: 1000)
    expect all_rows() == before

    expect book(ann, north, crop, 100, "2027-W10").status() == 201  // This fills it exactly.
    expect book(ann, north, crop, 200, "2027-W14").status() == 201  // The others have left.
    expect book(ann, south, crop, 200, "2027-W10").status() == 201
  })
}

test "a reservation needs a real zone and crop, some pots, and a week within reach" {
  with_server(() => {
    (ann, zone, crop) = (new_person("ann"), new_zone("North", [500]), new_crop("Fern", [1, 2]))
    (no_zone, no_crop) = (book(ann, 99, crop, 1, "2027-W10"), book(ann, zone, 99, 1, "2027-W10"))
    expect no_zone.status() == 404 and no_zone.text_at("error") == "no zone has that id"
    expect no_crop.status() == 404 and no_crop.text_at("error") == "no crop has that id"
    for pots in [0, -1, 10_000_001] {
      expect book(ann, zone, crop, pots, "2027-W10").status() == 400
    }

    expect book(ann, zone, crop, 1, "2027-W53").status() == 400
    expect is_refused(book(ann, zone, crop, 1, "2027-W08"), 400, "week_passed")
    expect is_refused(book(ann, zone, crop, 1, "2037-W08"), 400, "too_far_ahead")
    expect is_refused(book(ann, zone, crop, 1, "9999-W51"), 400, "too_far_ahead")
    expect book(ann, zone, crop, 1, "2027-W09").status() == 201
    expect book(ann, zone, crop, 1, "2037-W07").status() == 201
  })
}

test "the week turns on Monday at 00:00 UTC" {
  with_server(() => {
    (ann, zone, crop) = (new_person("ann"), new_zone("North", [500]), new_crop("Fern", [1]))
    move_clock(day * 6 + 14h + 58m)  // to Sunday, just after 23:58
    expect book(ann, zone, crop, 1, "2027-W09").int_at("id") == 1

    move_clock(2m)
    expect is_refused(book(ann, zone, crop, 1, "2027-W09"), 400, "week_passed")
    expect is_refused(post_delay(admin(), 1, 1), 409, "batch_finished")
  })
}

test "batches are listed by zone and by grower" {
  with_server(() => {
    (ann, bo, crop) = (new_person("ann"), new_person("bo"), new_crop("Fern", [1]))
    (north, south) = (new_zone("North", [500]), new_zone("South", [500]))
    expect book(ann, north, crop, 1, "2027-W10").status() == 201
    for zone in [north, south] { expect book(bo, zone, crop, 1, "2027-W10").status() == 201 }

    expect ann.get("/batches").int_at("items.size") == 3
    expect ann.get("/batches?grower_id=3").int_at("items.size") == 2
    expect ann.get("/batches?grower_id=2").int_at("items.size") == 1
    expect ann.get("/batches?zone_id={south}").int_at("items.size") == 1
    found = ann.get("/batches?grower_id=3&zone_id={north}")
    expect found.int_at("items.size") == 1 and found.int_at("items.0.id") == 2
  })
}

test "when two growers want the last of the space at once, one gets it and one is told the week" {
  with_server(() => {
    (zone, crop) = (new_zone("North", [500]), new_crop("Fern", [1, 5]))
    growers = [new_person("ann"), new_person("bo")]
    replies = simulate(
      only: [],
      () => tasks.map_index(2, i => book(growers[i], zone, crop, 60, "2027-W10")),
    )
    expect replies.count(reply => reply.status() == 201) == 1
    expect replies.any(reply => overflows(reply, "2027-W11", 600, of: 500))
  })
}

// ## Plants that are already growing

test "a growing batch that's booked again at its age gets the rest of a corrected schedule" {
  with_server(() => {
    (ann, bob) = (set_up(), new_person("bob"))
    expect book(ann, south_id, geranium, 200, week(0)).status() == 201
    skip_weeks(2)
    expect admin().put("/crops/1/schedule", `{"cm2_per_pot":[100,100,225,450]}`).status() == 200
    expect has_areas(ann.post("/batches/1/cancel", ""), 0, [20_000, 20_000])

    again = book(ann, south_id, geranium, 200, week(2), age_weeks: 2)
    expect again.status() == 201 and has_areas(again, 2, [45_000, 90_000])
    expect (again.text_at("start_week"), again.text_at("last_week")) == (week(2), week(3))
    expect not again.contains("age_weeks") and ann.get("/batches/2").body == again.body

    crowded = book(bob, south_id, geranium, 200, week(3))
    expect overflows_zone(crowded, south_id, week(3), 110_000, of: 100_000)
    expect has_areas(post_delay(admin(), 2, 1), 2, [45_000, 45_000, 90_000])
  })
}

test "an age has to leave a week of the schedule, and only the weeks left have to be in reach" {
  with_server(() => {
    ann = set_up()
    for (start, age_weeks, code) in [
      (1, 4, "bad_age"),
      (1, 5, "bad_age"),
      (1, Int.max_value(), "bad_age"),
      (-1, 4, "week_passed"),
      (600, 4, "bad_age"),
      (520, 2, "too_far_ahead"),
    ] {
      expect is_refused(book(ann, south_id, geranium, 100, week(start), age_weeks), 400, code)
    }

    expect book(ann, south_id, geranium, 100, week(1), age_weeks: -1).status() == 400
    expect has_areas(book(ann, south_id, geranium, 100, week(520), age_weeks: 3), 520, [40_000])

    for age_weeks in [some(0), none] {
      new = book(ann, south_id, geranium, 100, week(10), age_weeks)
      expect has_areas(new, 10, [10_000, 10_000, 22_500, 40_000])
    }
  })
}

test "a batch that's booked at an age moves only in the weeks that it has left" {
  with_server(() => {
    ann = set_up()
    too_late =
      book(ann, south_id, geranium, 100, week(1), age_weeks: 1, moves: [move_to(north_id, 4)])
    expect is_refused(too_late, 400, "bad_move")

    booked =
      book(ann, south_id, geranium, 100, week(1), age_weeks: 1, moves: [move_to(north_id, 3)])
    expect has_areas(booked, 1, [10_000, 22_500, 40_000])
    expect zones_of(booked) == [south_id, south_id, north_id]
  })
}

test "a batch that's booked at an age with a move is delayed whole, before it starts" {
  with_server(() => {
    moves = [move_to(north_id, 2)]
    expect book(set_up(), south_id, geranium, 100, week(1), age_weeks: 2, moves: moves).status()
      == 201

    delayed = post_delay(admin(), 1, 2)
    expect (delayed.text_at("start_week"), delayed.text_at("last_week")) == (week(3), week(4))
    expect has_areas(delayed, 3, [22_500, 40_000]) and zones_of(delayed) == [south_id, north_id]
    expect tightest_weeks("zone_id={south_id}") == [(week(3), 100_000, 77_500)]
    expect tightest_weeks("zone_id={north_id}") == [(week(4), 100_000, 60_000)]
  })
}

// ## Delays

// Gives ann a batch that needs 100, 200 and 500 in weeks 11 to 13, in a zone that has 600. The
// zone, the crop and the batch all have the id 1.
fn ann_with_batch() -> TestClient {
  (ann, zone, crop) = (new_person("ann"), new_zone("North", [600]), new_crop("Fern", [1, 2, 5]))
  expect book(ann, zone, crop, 100, "2027-W11").int_at("id") == 1
  ann
}

test "only a manager delays a batch, and one that hasn't started moves whole" {
  with_server(() => {
    ann = ann_with_batch()
    expect post_delay(ann, 1, 1).status() == 403

    // Its old weeks don't count against it: week 13 couldn't hold both 500 and 200.
    moved = post_delay(new_person("meg", "manager"), 1, 1)
    expect weeks_of(moved) == "2027-W12=100 2027-W13=200 2027-W14=500"
    expect moved.text_at("start_week") == "2027-W12" and moved.text_at("last_week") == "2027-W14"
    expect moved.int_at("grower_id") == 2 and ann.get("/batches/1").body == moved.body
  })
}

test "a batch that has started keeps its past, and holds this week's area while it waits" {
  with_server(() => {
    _ = ann_with_batch()
    skip_weeks(2)
    first = post_delay(admin(), 1, 1)
    expect weeks_of(first) == "2027-W11=100 2027-W12=100 2027-W13=200 2027-W14=500"

    skip_weeks(2)
    second = post_delay(admin(), 1, 2)
    expect weeks_of(second)
      == "2027-W11=100 2027-W12=100 2027-W13=200 2027-W14=200 2027-W15=200 2027-W16=500"
    expect second.text_at("start_week") == "2027-W11" and second.text_at("last_week") == "2027-W16"

    skip_weeks(3)
    expect weeks_of(post_delay(admin(), 1, 1)).ends_with("2027-W16=500 2027-W17=500")
    skip_weeks(2)
    expect is_refused(post_delay(admin(), 1, 1), 409, "batch_finished")
  })
}

test "a delay that would overflow names the first such week, and changes nothing" {
  with_server(() => {
    ann = ann_with_batch()
    expect book(ann, 1, new_crop("Ivy", [1, 1]), 450, "2027-W14").status() == 201
    before = all_rows()
    expect overflows(post_delay(admin(), 1, 2), "2027-W14", 650, of: 600)
    expect overflows(post_delay(admin(), 1, 3), "2027-W15", 650, of: 600)

    // Now it's on the benches, so the weeks that it would wait through have to fit too.
    skip_weeks(3)
    expect overflows(post_delay(admin(), 1, 10), "2027-W14", 650, of: 600)
    expect all_rows() == before
  })
}

test "a delay is a positive number of weeks, within reach, of a real batch" {
  with_server(() => {
    _ = ann_with_batch()
    for weeks in [0, -1, 521] { expect post_delay(admin(), 1, weeks).status() == 400 }
    expect post_delay(admin(), 99, 1).status() == 404
    expect is_refused(post_delay(admin(), 1, 517), 400, "too_far_ahead")
    expect post_delay(admin(), 1, 516).text_at("last_week") == "2037-W08"
  })
}

test "a new schedule is for new batches, and doesn't reach a delayed one" {
  with_server(() => {
    ann = ann_with_batch()
    expect admin().put("/crops/1/schedule", `{"cm2_per_pot":[9]}`).status() == 200
    expect weeks_of(post_delay(admin(), 1, 1)) == "2027-W12=100 2027-W13=200 2027-W14=500"
    expect weeks_of(book(ann, 1, 1, 10, "2027-W20")) == "2027-W20=90"
  })
}

test "two delays at once add up" {
  with_server(() => {
    ann = ann_with_batch()
    statuses =
      simulate(only: [], () => tasks.map_index(2, i => post_delay(admin(), 1, i + 1).status()))
    batch = ann.get("/batches/1")
    expect statuses == [200, 200] and batch.text_at("start_week") == "2027-W14"
    expect weeks_of(batch) == "2027-W14=100 2027-W15=200 2027-W16=500"
  })
}

test "a delay and a reservation can't both take the same space" {
  with_server(() => {
    (ann, ivy) = (ann_with_batch(), new_crop("Ivy", [1]))
    replies = simulate(only: [], () => tasks.map_index(2, i => {
      if i == 0 { post_delay(admin(), 1, 1) } else { book(ann, 1, ivy, 101, "2027-W14") }
    }))

    expect replies.count(reply => reply.status() < 300) == 1
    expect replies.any(reply => overflows(reply, "2027-W14", 601, of: 600))
  })
}

// ## Cancellations

test "a batch is cancelled by its grower or a manager, which frees its space" {
  with_server(() => {
    (ann, bo) = (ann_with_batch(), new_person("bo"))
    expect bo.post("/batches/1/cancel", "").status() == 403
    expect bo.post("/batches/99/cancel", "").status() == 404
    expect overflows(book(bo, 1, 1, 120, "2027-W11"), "2027-W13", 1100, of: 600)

    cancelled = ann.post("/batches/1/cancel", "")
    expect cancelled.json_at("is_cancelled") == "true" and weeks_of(cancelled) == ""
    expect is_refused(ann.post("/batches/1/cancel", ""), 409, "batch_cancelled")
    expect is_refused(post_delay(admin(), 1, 1), 409, "batch_cancelled")

    id = book(bo, 1, 1, 120, "2027-W11").int_at("id")
    expect admin().post("/batches/{id}/cancel", "").status() == 200
  })
}

test "cancelling keeps a batch's past weeks, and is too late once it has finished" {
  with_server(() => {
    ann = ann_with_batch()
    expect book(ann, 1, 1, 10, "2027-W09").int_at("id") == 2
    skip_weeks(3)
    expect weeks_of(ann.post("/batches/1/cancel", "")) == "2027-W11=100"
    expect is_refused(ann.post("/batches/2/cancel", ""), 409, "batch_finished")
  })
}

test "a cancellation that's sent pots, a week or junk is refused, and the batch stays" {
  with_server(() => {
    ann = set_up()
    booked = book(ann, south_id, geranium, 200, week(0))
    for body in [`{"pots": 50}`, `{"from": "2027-W11"}`, "junk"] {
      expect ann.post("/batches/1/cancel", body).status() == 400
    }

    expect ann.post("/batches/1/cancel?from={week(2)}", "").status() == 400
    expect ann.get("/batches/1").body == booked.body

    expect ann.post("/batches/1/cancel", `{}`).json_at("is_cancelled") == "true"
    other = book(ann, south_id, geranium, 200, week(0)).int_at("id")
    expect ann.post("/batches/{other}/cancel", "").json_at("is_cancelled") == "true"
  })
}

test "a delay doesn't bring back a batch that's cancelled at the same time" {
  with_server(() => {
    ann = ann_with_batch()
    replies = simulate(only: [], () => tasks.map_index(2, i => {
      if i == 0 { post_delay(admin(), 1, 1) } else { ann.post("/batches/1/cancel", "") }
    }))

    expect replies[0].status() == 200 or is_refused(replies[0], 409, "batch_cancelled")
    expect replies[1].status() == 200 and weeks_of(ann.get("/batches/1")) == ""
  })
}

// ## Requests that are wrong in several ways

fn says(reply: Reply, status: Int, sentence: Str) -> Bool {
  reply.status() == status and reply.text_at("error") == sentence
}

test "a booking is refused for its zones, its crop, its age or its reach before its moves' weeks" {
  with_server(() => {
    ann = set_up()
    nowhere = book(ann, south_id, 99, 100, week(-1), moves: [move_to(99, 2)])
    expect says(nowhere, 404, "no zone has that id")
    expect says(book(ann, south_id, 99, 100, week(-1)), 404, "no crop has that id")

    backdated = [move_to(north_id, -1)]
    too_old = book(ann, south_id, geranium, 100, week(1), age_weeks: 4, moves: backdated)
    expect is_refused(too_old, 400, "bad_age")
    too_late = book(ann, south_id, geranium, 100, week(518), moves: backdated)
    expect is_refused(too_late, 400, "too_far_ahead")
    expect ann.get("/batches").int_at("items.size") == 0
  })
}

test "a move is refused for whose batch it is, then its zones, a cancellation and its weeks" {
  with_server(() => {
    (ann, bob) = (set_up(), new_person("bob"))
    expect book(ann, south_id, geranium, 100, week(1)).status() == 201
    expect post_moves(bob, 1, [move_to(99, -1)]).status() == 403
    for is_cancelled in [false, true] {
      if is_cancelled { expect ann.post("/batches/1/cancel", "").status() == 200 }
      moved = post_moves(bob, 1, [move_to(north_id, 2)])
      expect says(moved, 403, "only its grower or a manager may move a batch")
      cancelled = bob.post("/batches/1/cancel", "")
      expect says(cancelled, 403, "only its grower or a manager may cancel a batch")
    }

    expect post_moves(ann, 1, [move_to(99, 2)]).status() == 404
    expect is_refused(post_moves(ann, 1, [move_to(north_id, -1)]), 409, "batch_cancelled")
    expect is_refused(post_moves(ann, 1, []), 409, "batch_cancelled")
  })
}
