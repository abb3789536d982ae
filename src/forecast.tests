import server/scenarios
import ./helpers {
  admin, book, geranium, n1, n2, new_crop, new_person, new_zone, north_id, put_closure, s1, set_up,
  skip_weeks, south_id, tightest_weeks, week, with_server,
}

with scenarios

// North has 100, 600, 900 and 100 reserved in weeks 10 to 13, of 1000. South has 10 to 50, of 50.
fn fill_greenhouse() {
  (north, south) = (new_zone("North", [1000]), new_zone("South", [50]))
  (fern, ivy) = (new_crop("Fern", [1, 2, 5]), new_crop("Ivy", [4, 4, 1]))
  (ann, bo) = (new_person("ann"), new_person("bo"))
  expect book(ann, north, fern, 100, "2027-W10").status() == 201
  expect book(bo, north, ivy, 100, "2027-W11").status() == 201
  expect book(bo, south, fern, 10, "2027-W10").status() == 201
}

test "a grower or a manager sees each zone's tightest weeks, and whose batches fill them" {
  with_server(() => {
    fill_greenhouse()
    _ = new_zone("Bare", [])
    seen = new_person("cy").get("/forecast")
    expect seen.body == admin().get("/forecast").body
    expect tightest_weeks() == [
      ("2027-W12", 1000, 100),
      ("2027-W11", 1000, 400),
      ("2027-W10", 1000, 900),
      ("2027-W13", 1000, 900),
    ]
    expect seen.int_at("items.0.tightest_weeks.0.reserved_cm2") == 900
    expect seen.json_at("items.0.tightest_weeks.0.batches.items")
      == `[{"batch_id":1,"grower_id":2,"grower":"ann","crop":"Fern","pots":100,"area_cm2":500},`
        + `{"batch_id":2,"grower_id":3,"grower":"bo","crop":"Ivy","pots":100,"area_cm2":400}]`
    expect seen.text_at("items.1.zone.name") == "South"
    expect seen.int_at("items.1.tightest_weeks.0.free_cm2") == 0
    expect seen.int_at("items.2.tightest_weeks.size") == 0
  })
}

test "a forecast can be narrowed, and leaves out the past" {
  with_server(() => {
    fill_greenhouse()
    expect tightest_weeks("top=1") == [("2027-W12", 1000, 100)]
    expect tightest_weeks("zone_id=2&top=2") == [("2027-W12", 50, 0), ("2027-W11", 50, 30)]
    expect tightest_weeks("from=2027-W11&to=2027-W11") == [("2027-W11", 1000, 400)]
    expect tightest_weeks("from=9999-W51").is_empty()
    next = admin().get("/forecast?limit=1").text_at("next")
    expect admin().get("/forecast?after={next}").text_at("items.0.zone.name") == "South"

    expect admin().get("/forecast?zone_id=99").status() == 404
    for query in ["top=0", "top=53", "from=2027-W08", "to=2027-W08", "from=soon"] {
      expect admin().get("/forecast?{query}").status() == 400
    }

    skip_weeks(4)
    expect tightest_weeks() == [("2027-W13", 1000, 900)]
  })
}

test "a forecast shows five weeks unless it's asked for more" {
  with_server(() => {
    (zone, crop) = (new_zone("North", [10]), new_crop("Fern", [1, 2, 3, 4, 5, 6]))
    expect book(admin(), zone, crop, 1, "2027-W10").status() == 201
    expect tightest_weeks() == [
      ("2027-W15", 10, 4),
      ("2027-W14", 10, 5),
      ("2027-W13", 10, 6),
      ("2027-W12", 10, 7),
      ("2027-W11", 10, 8),
    ]
    expect tightest_weeks("top=52")[4..] == [("2027-W11", 10, 8), ("2027-W10", 10, 9)]
  })
}

test "a crowded week shows its largest batches, and where to find the rest" {
  with_server(() => {
    (ann, zone, crop) = (new_person("ann"), new_zone("North", [1000]), new_crop("Fern", [1]))
    for pots in 1..=22 {
      expect book(ann, zone, crop, pots, "2027-W10").status() == 201
    }

    (seen, tightest) = (ann.get("/forecast"), "items.0.tightest_weeks.0")
    expect seen.int_at("{tightest}.reserved_cm2") == 253
      and seen.int_at("{tightest}.batches.items.size") == 20

    rest = ann.get(
      "/zones/{zone}/weeks/2027-W10/batches?after={seen.text_at("{tightest}.batches.next")}"
    )
    expect rest.int_at("items.size") == 2 and rest.int_at("items.0.pots") == 2
    expect ann.get("/zones/99/weeks/2027-W10/batches").status() == 404
  })
}

// ## Closed weeks

test "a closed week is ranked though it has no batch, and a range applies to it" {
  with_server(() => {
    (ann, south) = (set_up(), "zone_id={south_id}")
    expect put_closure(admin(), south_id, s1, week(5), week(6)).status() == 200
    expect book(ann, south_id, geranium, 100, week(1)).status() == 201
    closed = [(week(5), 0, 0), (week(6), 0, 0)]
    booked = [
      (week(4), 100_000, 60_000),
      (week(3), 100_000, 77_500),
      (week(1), 100_000, 90_000),
      (week(2), 100_000, 90_000),
    ]
    expect tightest_weeks(south) == closed + booked[..3]
    for rank in 0..2 {
      (seen, at) = (ann.get("/forecast?{south}"), "items.0.tightest_weeks.{rank}")
      expect (seen.int_at("{at}.capacity_cm2"), seen.int_at("{at}.reserved_cm2")) == (0, 0)
      expect seen.json_at("{at}.batches.items") == "[]"
    }

    expect tightest_weeks("{south}&from={week(5)}&to={week(8)}") == closed
    expect tightest_weeks("{south}&from={week(6)}") == [closed[1]]
    expect tightest_weeks("{south}&from={week(7)}").is_empty()
    expect tightest_weeks("{south}&to={week(4)}") == booked
    expect tightest_weeks("{south}&to={week(5)}&top=2") == [closed[0], booked[0]]
  })
}

test "a partly closed week is ranked among those with batches, until its bench is removed" {
  with_server(() => {
    (ann, north) = (set_up(), "zone_id={north_id}")
    expect put_closure(admin(), north_id, n2, week(6), week(7)).status() == 200
    expect tightest_weeks(north) == [(week(6), 60_000, 60_000), (week(7), 60_000, 60_000)]
    expect ann.get("/forecast").int_at("items.0.tightest_weeks.0.capacity_cm2") == 60_000

    expect book(ann, north_id, geranium, 100, week(1)).status() == 201
    expect tightest_weeks(north) == [
      (week(4), 100_000, 60_000),
      (week(6), 60_000, 60_000),
      (week(7), 60_000, 60_000),
      (week(3), 100_000, 77_500),
      (week(1), 100_000, 90_000),
    ]

    expect admin().delete("/zones/{north_id}/benches/{n2}").status() == 204
    expect tightest_weeks(north) == [
      (week(4), 60_000, 20_000),
      (week(3), 60_000, 37_500),
      (week(1), 60_000, 50_000),
      (week(2), 60_000, 50_000),
    ]
  })
}

test "a long closure fills the forecast, until one from this week replaces it" {
  with_server(() => {
    expect book(set_up(), north_id, geranium, 100, week(1)).status() == 201
    expect put_closure(admin(), north_id, n1, week(10), week(19)).status() == 200
    expect tightest_weeks() == List.filled_by(5, n => (week(10 + n), 40_000, 40_000))
    expect tightest_weeks("top=11")[10..] == [(week(4), 100_000, 60_000)]

    expect put_closure(admin(), north_id, n1, week(0), week(1)).status() == 200
    expect tightest_weeks() == [
      (week(1), 40_000, 30_000),
      (week(0), 40_000, 40_000),
      (week(4), 100_000, 60_000),
      (week(3), 100_000, 77_500),
      (week(2), 100_000, 90_000),
    ]
  })
}
