import server/scenarios { anonymous }
import ./helpers { new_person, admin, is_refused, with_server }

with scenarios

test "only a manager adds a zone, and each has its own name" {
  with_server(() => {
    north = `{"name":"North"}`
    expect anonymous().post("/zones", north).status() == 401
    expect new_person("ann").post("/zones", north).status() == 403
    expect new_person("meg", "manager").post("/zones", north).text_at("name") == "North"
    expect is_refused(admin().post("/zones", north), 409, "name_taken")
    expect admin().post("/zones", `{"name":" "}`).status() == 400
  })
}
