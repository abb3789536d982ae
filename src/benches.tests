import server/scenarios
import ./helpers { admin, is_refused, new_person, new_zone, post_bench, with_server }

with scenarios

test "a zone's capacity is the area of its own benches" {
  with_server(() => {
    (north, _, _) = (new_zone("North", [600, 400]), new_zone("South", [70]), new_zone("Bare", []))
    ann = new_person("ann")
    listed = ann.get("/zones")
    expect [0, 1, 2].map(at => listed.int_at("items.{at}.capacity_cm2")) == [1000, 70, 0]
    expect ann.get("/zones/{north}/benches").int_at("items.size") == 2
    expect ann.get("/zones/99/benches").status() == 404
  })
}

test "only a manager adds a bench, which needs a zone, an area and a name of its own" {
  with_server(() => {
    north = new_zone("North", [600])
    expect post_bench(new_person("ann"), north, "B1", 400).status() == 403
    expect post_bench(admin(), 99, "B1", 400).status() == 404
    expect post_bench(admin(), north, "B1", 0).status() == 400
    expect is_refused(post_bench(admin(), north, "B0", 400), 409, "name_taken")
  })
}
