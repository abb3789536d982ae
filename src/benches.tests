import tasks
import server/scenarios
import ./helpers {
  admin, all_rows, book, is_refused, new_crop, new_person, new_zone, overflows, post_bench,
  skip_weeks, with_server,
}

with scenarios

test "a zone's capacity is the area of its own benches" {
  with_server(() => {
    (north, south, _) =
      (new_zone("North", [600, 400]), new_zone("South", [70]), new_zone("Bare", []))
    ann = new_person("ann")
    listed = ann.get("/zones")
    expect [0, 1, 2].map(at => listed.int_at("items.{at}.capacity_cm2")) == [1000, 70, 0]
    expect ann.get("/zones/{north}/benches").int_at("items.size") == 2
    expect ann.get("/zones/{south}/benches").int_at("items.size") == 1
    expect ann.get("/zones/99/benches").status() == 404
  })
}

test "only a manager adds a bench, which needs a zone, an area and a name of its own" {
  with_server(() => {
    north = new_zone("North", [600])
    expect post_bench(new_person("ann"), north, "B1", 400).status() == 403
    expect post_bench(admin(), 99, "B1", 400).status() == 404
    expect post_bench(admin(), north, "B1", 0).status() == 400
    expect is_refused(post_bench(admin(), north, "B0", 400), 409, "name_taken")
  })
}

test "only a manager removes a bench, once, through its own zone" {
  with_server(() => {
    (north, south) = (new_zone("North", [600, 400]), new_zone("South", [70]))
    expect new_person("ann").delete("/zones/{north}/benches/1").status() == 403
    expect admin().delete("/zones/{south}/benches/1").status() == 404
    expect admin().delete("/zones/{north}/benches/1").status() == 204
    expect admin().delete("/zones/{north}/benches/1").status() == 404
    expect admin().get("/zones").int_at("items.0.capacity_cm2") == 400
    expect post_bench(admin(), north, "B0", 50).status() == 201  // Its name is free again.
  })
}

test "a bench stays while this week or a later one needs it" {
  with_server(() => {
    (ann, zone) = (new_person("ann"), new_zone("North", [600, 400]))
    expect book(ann, zone, new_crop("Fern", [6, 7, 9, 6]), 100, "2027-W10").status() == 201
    before = all_rows()
    expect overflows(admin().delete("/zones/{zone}/benches/2"), "2027-W11", 700, of: 600)
    skip_weeks(3)
    expect overflows(admin().delete("/zones/{zone}/benches/2"), "2027-W12", 900, of: 600)
    expect all_rows() == before

    skip_weeks(1)
    expect admin().delete("/zones/{zone}/benches/2").status() == 204
    expect overflows(book(ann, zone, 1, 1, "2027-W13"), "2027-W13", 606, of: 600)
  })
}

test "only the batches in a bench's own zone keep it there" {
  with_server(() => {
    (north, south) = (new_zone("North", [600, 400]), new_zone("South", [900, 100]))
    (ann, crop) = (new_person("ann"), new_crop("Fern", [6]))
    expect book(ann, north, crop, 100, "2027-W10").status() == 201
    expect book(ann, south, crop, 160, "2027-W10").status() == 201

    expect overflows(admin().delete("/zones/{south}/benches/4"), "2027-W10", 960, of: 900)
    expect admin().delete("/zones/{north}/benches/2").status() == 204
    listed = ann.get("/zones")
    expect [0, 1].map(at => listed.int_at("items.{at}.capacity_cm2")) == [600, 1000]
  })
}

test "a bench can't be removed and booked at the same time" {
  with_server(() => {
    (ann, zone, crop) = (new_person("ann"), new_zone("North", [600, 400]), new_crop("Fern", [7]))
    replies = simulate(only: [], () => tasks.map_index(2, i => {
      if i == 0 {
        admin().delete("/zones/{zone}/benches/2")
      } else {
        book(ann, zone, crop, 100, "2027-W10")
      }
    }))

    expect replies.count(reply => reply.status() < 300) == 1
    expect replies.any(reply => overflows(reply, "2027-W10", 700, of: 600))
  })
}

test "two benches that can each be spared aren't both removed at once" {
  with_server(() => {
    (ann, zone) = (new_person("ann"), new_zone("North", [400, 400]))
    expect book(ann, zone, new_crop("Fern", [3]), 100, "2027-W10").status() == 201
    replies = simulate(
      only: [],
      () => tasks.map_index(2, i => admin().delete("/zones/{zone}/benches/{i + 1}")),
    )
    expect replies.count(reply => reply.status() == 204) == 1
    expect replies.any(reply => overflows(reply, "2027-W10", 300, of: 0))
  })
}
