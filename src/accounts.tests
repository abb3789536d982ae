import server/scenarios
import ./helpers { new_person, admin, is_refused, with_server }

with scenarios

test "only managers hand out tokens, and a new token ends the last one" {
  with_server(() => {
    ann = new_person("ann")
    expect ann.post("/accounts", `{"name":"eve","role":"manager"}`).status() == 403
    expect ann.post("/accounts/2/token", "").status() == 403
    expect admin().post("/accounts/2/token", "").status() == 201
    expect ann.post("/accounts/2/token", "").status() == 401
    expect admin().post("/accounts/99/token", "").status() == 404
  })
}

test "each account has its own name" {
  with_server(() => {
    _ = new_person("ann")
    expect is_refused(
      admin().post("/accounts", `{"name":"ann","role":"grower"}`),
      409,
      "name_taken",
    )
  })
}

test "the list of accounts has names and roles, and nothing of their tokens" {
  with_server(() => {
    expect new_person("ann").get("/accounts").json_at("items")
      == `[{"id":1,"name":"admin","role":"manager"},{"id":2,"name":"ann","role":"grower"}]`
  })
}

test "a manager revokes a token" {
  with_server(() => {
    ann = new_person("ann")
    expect ann.delete("/accounts/2/token").status() == 403
    expect admin().delete("/accounts/2/token").status() == 204
    expect ann.get("/zones").status() == 401
  })
}
