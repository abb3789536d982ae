import server/scenarios { Reply, TestClient }
import ./helpers {
  SentMove, admin, all_rows, book_moving, is_refused, new_crop, new_person, new_zone,
  overflows_zone, post_delay, skip_weeks, with_server, zones_of,
}

with scenarios

const warm = 1
const cool = 2

// Each scene begins in week 0.
fn week(number: Int) -> Text { "2027-W{(9 + number).zero_pad(2)}" }

// Returns the growers ann and bob. Each zone's bench has the zone's id.
fn set_up() -> (TestClient, TestClient) {
  _ = (new_zone("Warm", [30_000]), new_zone("Cool", [100_000]))
  _ = new_crop("Geranium", [100, 100, 225, 400])
  (new_person("ann"), new_person("bob"))
}

fn to(zone_id: Int, in_week: Int) -> SentMove { SentMove { week: week(in_week), zone_id } }

fn plant(grower: TestClient, pots: Int, zone_id: Int, start: Int, moves: [SentMove]) -> Reply {
  book_moving(grower, zone_id, 1, pots, week(start), moves)
}

fn plant_warm_then_cool(grower: TestClient, pots: Int) -> Reply {
  plant(grower, pots, warm, 1, [to(cool, 3)])
}

// Whether the batch has just these weeks, which run from `first`.
fn has_weeks(batch: Reply, first: Int, zones: [Int], areas: [Int]) -> Bool {
  weeks = List.filled_by(areas.size, at => "{week(first + at)}={areas[at]}")
  zones_of(batch) == zones and helpers.weeks_of(batch) == weeks.join(" ")
}

fn listed_in(zone_id: Int) -> Int {
  admin().get("/batches?zone_id={zone_id}").int_at("items.size")
}

// Returns the zone's tightest weeks, each with its free area.
fn forecast(zone_id: Int) -> List<(Text, Int)> {
  (seen, weeks) = (admin().get("/forecast?zone_id={zone_id}"), "items.0.tightest_weeks")
  List.filled_by(seen.int_at("{weeks}.size"), at => {
    (seen.text_at("{weeks}.{at}.week"), seen.int_at("{weeks}.{at}.free_cm2"))
  })
}

// ## Booking with moves

test "a batch that outgrows one zone is booked with a move, and counts in each for its weeks there" {
  with_server(() => {
    (ann, _) = set_up()
    expect overflows_zone(plant(ann, 200, warm, 1, []), warm, week(3), 45_000, of: 30_000)

    booked = plant_warm_then_cool(ann, 200)
    expect booked.status() == 201 and booked.int_at("zone_id") == warm
    expect has_weeks(booked, 1, [warm, warm, cool, cool], [20_000, 20_000, 45_000, 80_000])
    expect forecast(warm) == [(week(1), 10_000), (week(2), 10_000)]
    expect forecast(cool) == [(week(4), 20_000), (week(3), 55_000)]
    expect (listed_in(warm), listed_in(cool)) == (1, 1)
    expect ann.get("/zones/{warm}/weeks/{week(3)}/batches").int_at("items.size") == 0
    expect ann.get("/zones/{cool}/weeks/{week(3)}/batches").int_at("items.size") == 1
  })
}

test "a booking is refused for its earliest overflow, in whichever zone" {
  with_server(() => {
    (ann, bob) = set_up()
    expect plant_warm_then_cool(ann, 200).status() == 201

    before = (all_rows(), forecast(warm), forecast(cool))
    expect overflows_zone(plant_warm_then_cool(bob, 101), warm, week(1), 30_100, of: 30_000)
    expect overflows_zone(plant_warm_then_cool(bob, 100), cool, week(4), 120_000, of: 100_000)
    expect (all_rows(), forecast(warm), forecast(cool)) == before

    expect plant_warm_then_cool(bob, 50).status() == 201
    expect forecast(cool)[0] == (week(4), 0)
  })
}

test "a delay takes each week's zone along, and the batch waits in this week's" {
  with_server(() => {
    (ann, bob) = set_up()
    id = plant_warm_then_cool(ann, 200).int_at("id")
    skip_weeks(2)
    other = plant(bob, 150, warm, 3, [to(cool, 5)]).int_at("id")
    expect overflows_zone(post_delay(admin(), id, 1), warm, week(3), 35_000, of: 30_000)

    expect bob.post("/batches/{other}/cancel", "").status() == 200
    once = post_delay(admin(), id, 1)
    expect has_weeks(
      once,
      1,
      [warm, warm, warm, cool, cool],
      [20_000, 20_000, 20_000, 45_000, 80_000],
    )

    skip_weeks(2)
    twice = post_delay(admin(), id, 1)
    expect has_weeks(
      twice,
      1,
      [warm, warm, warm, cool, cool, cool],
      [20_000, 20_000, 20_000, 45_000, 45_000, 80_000],
    )
  })
}

test "a batch keeps a bench only where it has weeks left, and a cancelled one keeps its past" {
  with_server(() => {
    (ann, _) = set_up()
    id = plant_warm_then_cool(ann, 200).int_at("id")
    skip_weeks(3)
    expect admin().delete("/zones/{warm}/benches/1").status() == 204
    expect overflows_zone(admin().delete("/zones/{cool}/benches/2"), cool, week(3), 45_000, of: 0)

    expect has_weeks(ann.post("/batches/{id}/cancel", ""), 1, [warm, warm], [20_000, 20_000])
    expect (listed_in(warm), listed_in(cool)) == (1, 0)
    expect admin().delete("/zones/{cool}/benches/2").status() == 204
  })
}

test "a booking's moves ascend through its life after its start, and may name any real zone" {
  with_server(() => {
    (ann, _) = set_up()
    bad: List<List<SentMove>> = [
      [to(cool, 0)],
      [to(cool, 1)],
      [to(cool, 5)],
      [to(cool, 3), to(warm, 3)],
      [to(cool, 4), to(warm, 3)],
      [SentMove { week: "9999-W51", zone_id: cool }],
    ]
    for moves in bad {
      expect is_refused(plant(ann, 200, warm, 1, moves), 400, "bad_move")
    }

    expect is_refused(plant(ann, 200, warm, 1, [to(cool, 5), to(cool, -1)]), 400, "week_passed")
    expect plant(ann, 200, warm, 1, [to(99, 3)]).status() == 404
    expect ann.get("/batches").int_at("items.size") == 0

    booked = plant(ann, 10, warm, 1, [to(cool, 2), to(cool, 3), to(warm, 4)])
    expect booked.status() == 201 and zones_of(booked) == [warm, cool, cool, warm]
    expect listed_in(warm) == 1
  })
}

test "a zone's list has each batch once across its pages, even one that only was to start there" {
  with_server(() => {
    (ann, bob) = set_up()
    expect plant_warm_then_cool(ann, 1).int_at("id") == 1
    expect plant(ann, 1, warm, 1, []).int_at("id") == 2
    for id in [3, 4] { expect plant(bob, 1, cool, 1, []).int_at("id") == id }
    expect plant_warm_then_cool(bob, 1).int_at("id") == 5
    expect bob.post("/batches/4/cancel", "").status() == 200

    first = ann.get("/batches?zone_id={cool}&limit=2")
    second = ann.get("/batches?zone_id={cool}&after={first.text_at("next")}")
    expect [0, 1].map(at => first.int_at("items.{at}.id")) == [1, 3]
    expect [0, 1].map(at => second.int_at("items.{at}.id")) == [4, 5]
    expect second.int_at("items.size") == 2
    expect ann.get("/batches?zone_id={cool}&grower_id=2").int_at("items.size") == 1
  })
}
