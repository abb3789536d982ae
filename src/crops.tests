import server/scenarios
import ./helpers { new_crop, new_person, admin, is_refused, with_server }

with scenarios

test "a manager enters a crop's spacing, and a grower only reads it" {
  with_server(() => {
    (ann, id) = (new_person("ann"), new_crop("Poinsettia", [144, 144, 400]))
    expect ann.get("/crops/{id}").json_at("cm2_per_pot") == "[144,144,400]"

    (basil, wider) = (`{"name":"Basil","cm2_per_pot":[81]}`, `{"cm2_per_pot":[144,625]}`)
    expect ann.post("/crops", basil).status() == 403
    expect ann.put("/crops/{id}/schedule", wider).status() == 403
    expect admin().post("/crops", basil).status() == 201
    expect is_refused(admin().post("/crops", basil), 409, "name_taken")
    expect admin().put("/crops/{id}/schedule", wider).status() == 200
    expect admin().put("/crops/99/schedule", wider).status() == 404

    listed = ann.get("/crops")
    expect listed.json_at("items.0.cm2_per_pot") == "[144,625]"
    expect listed.json_at("items.1.cm2_per_pot") == "[81]"
  })
}

test "a schedule needs a whole, positive area for each of its weeks" {
  with_server(() => {
    too_long = json.encode(List.filled(261, 1))
    for areas in ["[]", "[0]", "[100,-1]", "[1.5]", "[1000001]", "[1,null]", too_long[..]] {
      expect admin().post("/crops", `{"name":"Basil","cm2_per_pot":` + areas + "}").status() == 400
    }

    expect admin().get("/crops").int_at("items.size") == 0
  })
}
