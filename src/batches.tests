import tasks
import server/scenarios
import ./helpers {
  admin, all_rows, book, is_refused, new_crop, new_person, new_zone, overflows, weeks_of,
  with_server,
}

with scenarios

test "a batch reserves more area as it ages, across the turn of the year" {
  with_server(() => {
    (ann, zone, crop) = (new_person("ann"), new_zone("North", [500]), new_crop("Fern", [1, 2, 5]))
    booked = book(ann, zone, crop, 100, "2027-W51")
    expect booked.status() == 201 and booked.int_at("grower_id") == 2
    expect booked.text_at("start_week") == "2027-W51" and booked.text_at("last_week") == "2028-W01"
    expect weeks_of(booked) == "2027-W51=100 2027-W52=200 2028-W01=500"
    expect new_person("bo").get("/batches/{booked.int_at("id")}").body == booked.body
  })
}

test "a batch that fits at first but not later is refused, and nothing changes" {
  with_server(() => {
    (ann, crop) = (new_person("ann"), new_crop("Fern", [1, 2, 5, 5]))
    (north, south) = (new_zone("North", [600, 400]), new_zone("South", [1000]))
    expect book(ann, north, crop, 100, "2027-W10").status() == 201

    before = all_rows()
    expect overflows(book(ann, north, crop, 101, "2027-W10"), "2027-W12", 1005, of: 1000)
    expect overflows(book(ann, north, crop, 201, "2027-W20"), "2027-W22", 1005, of: 1000)
    expect all_rows() == before

    expect book(ann, north, crop, 100, "2027-W10").status() == 201  // This fills it exactly.
    expect book(ann, north, crop, 200, "2027-W14").status() == 201  // The others have left.
    expect book(ann, south, crop, 200, "2027-W10").status() == 201
  })
}

test "a reservation needs a real zone and crop, some pots, and a week within reach" {
  with_server(() => {
    (ann, zone, crop) = (new_person("ann"), new_zone("North", [500]), new_crop("Fern", [1, 2]))
    expect book(ann, 99, crop, 1, "2027-W10").status() == 404
    expect book(ann, zone, 99, 1, "2027-W10").status() == 404
    for pots in [0, -1, 10_000_001] {
      expect book(ann, zone, crop, pots, "2027-W10").status() == 400
    }

    expect book(ann, zone, crop, 1, "2027-W53").status() == 400
    expect is_refused(book(ann, zone, crop, 1, "2027-W08"), 400, "week_passed")
    expect is_refused(book(ann, zone, crop, 1, "2037-W08"), 400, "too_far_ahead")
    expect is_refused(book(ann, zone, crop, 1, "9999-W51"), 400, "too_far_ahead")
    expect book(ann, zone, crop, 1, "2027-W09").status() == 201
    expect book(ann, zone, crop, 1, "2037-W07").status() == 201
  })
}

test "when two growers want the last of the space at once, one gets it and one is told the week" {
  with_server(() => {
    (zone, crop) = (new_zone("North", [500]), new_crop("Fern", [1, 5]))
    growers = [new_person("ann"), new_person("bo")]
    replies = simulate(
      only: [],
      () => tasks.map_index(2, i => book(growers[i], zone, crop, 60, "2027-W10")),
    )
    expect replies.count(reply => reply.status() == 201) == 1
    expect replies.any(reply => overflows(reply, "2027-W11", 600, of: 500))
  })
}
