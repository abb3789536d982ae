import server/scenarios { anonymous }
import ./helpers {
  admin, is_refused, new_person, north_id, post_bench, set_up, south_id, with_server,
}

with scenarios

test "only a manager adds a zone, and each has its own name" {
  with_server(() => {
    north = `{"name":"North"}`
    expect anonymous().post("/zones", north).status() == 401
    expect new_person("ann").post("/zones", north).status() == 403
    expect new_person("meg", "manager").post("/zones", north).text_at("name") == "North"
    expect is_refused(admin().post("/zones", north), 409, "name_taken")
    expect admin().post("/zones", `{"name":" "}`).status() == 400
  })
}

test "names are compared exactly, have up to 100 characters, and a bench's is its zone's alone" {
  with_server(() => {
    _ = set_up()
    for (name, status) in [
      ("north", 201),
      ("North ", 201),
      ("\u{e9}".repeat(100), 201),
      ("\u{e9}".repeat(101), 400),
    ] {
      expect admin().post("/zones", json.object().put("name", name).finish()).status() == status
    }

    for zone_id in [north_id, south_id] {
      expect post_bench(admin(), zone_id, "N1", 1).status() == 201
    }
  })
}
