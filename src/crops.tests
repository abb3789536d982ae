import tasks
import server/scenarios
import ./helpers { admin, book, is_refused, new_crop, new_person, new_zone, with_server }

with scenarios

test "a manager enters a crop's spacing, and a grower only reads it" {
  with_server(() => {
    (ann, id) = (new_person("ann"), new_crop("Poinsettia", [144, 144, 400]))
    expect ann.get("/crops/{id}").json_at("cm2_per_pot") == "[144,144,400]"

    (basil, wider) = (`{"name":"Basil","cm2_per_pot":[81]}`, `{"cm2_per_pot":[144,625]}`)
    expect ann.post("/crops", basil).status() == 403
    expect ann.put("/crops/{id}/schedule", wider).status() == 403
    expect admin().post("/crops", basil).status() == 201
    expect is_refused(admin().post("/crops", basil), 409, "name_taken")
    expect admin().put("/crops/{id}/schedule", wider).status() == 200
    expect admin().put("/crops/99/schedule", wider).status() == 404

    listed = ann.get("/crops")
    expect listed.json_at("items.0.cm2_per_pot") == "[144,625]"
    expect listed.json_at("items.1.cm2_per_pot") == "[81]"
  })
}

test "a schedule needs a whole, positive area for each of its weeks" {
  with_server(() => {
    too_long = json.encode(List.filled(261, 1))
    for areas in ["[]", "[0]", "[100,-1]", "[1.5]", "[1000001]", "[1,null]", too_long[..]] {
      expect admin().post("/crops", `{"name":"Basil","cm2_per_pot":` + areas + "}").status() == 400
    }

    expect admin().get("/crops").int_at("items.size") == 0
  })
}

test "no batch is accepted on a schedule after its replacement is answered" {
  set_time_limit(5m)
  with_server(() => {
    (zone, crop) = (new_zone("North", [1000]), new_crop("Fern", [1]))
    growers = List.filled_by(6, n => new_person("grower {n}"))

    // These fit on the old schedule, and not on the new one.
    (statuses, listed) = simulate(
      only: [],
      () => tasks.all(
        () => tasks.map_index(6, i => book(growers[i], zone, crop, 100, "2027-W10").status()),
        () => {
          while admin().get("/batches").int_at("items.size") == 0 {}  // The rest wait for the zone.
          expect admin().put("/crops/{crop}/schedule", `{"cm2_per_pot":[50]}`).status() == 200
          admin().get("/batches").int_at("items.size")
        },
      ),
    )

    expect (statuses.count(status => status == 201), statuses.count(status => status == 409))
      == (listed, 6 - listed)
  })
}
