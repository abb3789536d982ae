// Requests that are sent again with their keys. A test that calls `simulate` runs many times, with
// another crash, outage or lost reply inside that call.
import server/scenarios { move_clock }
import ./helpers { admin, book, new_crop, new_person, new_zone, post_delay, weeks_of, with_server }

with scenarios

test "whatever fails, a reservation that's sent again with its key is made once, and whole" {
  set_time_limit(5m)
  with_server(() => {
    (zone, crop) = (new_zone("North", [1000]), new_crop("Fern", [1, 2, 5]))
    ann = new_person("ann").with_header("idempotency-key", "first")
    _ = simulate(() => book(ann, zone, crop, 100, "2027-W10"))

    id = book(ann, zone, crop, 100, "2027-W10").int_at("id")
    expect ann.get("/batches").int_at("items.size") == 1
    expect weeks_of(ann.get("/batches/{id}")) == "2027-W10=100 2027-W11=200 2027-W12=500"
  })
}

test "whatever fails, a delay happens whole or not at all, and once if it's sent again" {
  set_time_limit(5m)
  with_server(() => {
    (zone, crop) = (new_zone("North", [1000]), new_crop("Fern", [1, 5]))
    id = book(new_person("ann"), zone, crop, 100, "2027-W10").int_at("id")
    manager = admin().with_header("idempotency-key", "first")
    reply = simulate(() => post_delay(manager, id, 2))

    (before, after) = ("2027-W10=100 2027-W11=500", "2027-W12=100 2027-W13=500")
    found = weeks_of(admin().get("/batches/{id}"))
    expect found == after or (found == before and reply.end is not :status(200))

    expect post_delay(manager, id, 2).status() == 200
    batch = admin().get("/batches/{id}")
    expect weeks_of(batch) == after and batch.text_at("last_week") == "2027-W13"
  })
}

test "a key keeps a reservation from being made twice for a day, and no longer" {
  with_server(() => {
    (zone, crop) = (new_zone("North", [1000]), new_crop("Fern", [1]))
    ann = new_person("ann").with_header("idempotency-key", "first")
    expect book(ann, zone, crop, 100, "2027-W10").int_at("id") == 1

    move_clock(23h)
    expect book(ann, zone, crop, 100, "2027-W10").int_at("id") == 1
    move_clock(2h)
    expect book(ann, zone, crop, 100, "2027-W10").int_at("id") == 2
  })
}
