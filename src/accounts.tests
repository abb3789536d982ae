import codec
import tasks
import server/scenarios { anonymous }
import server/test_db
import server/two_worlds
import ./helpers {
  admin, book, is_refused, new_crop, new_person, new_zone, with_server, with_token,
}
import ./main

with scenarios

test "only managers hand out tokens, and a new token ends the last one" {
  with_server(() => {
    ann = new_person("ann")
    expect ann.post("/accounts", `{"name":"eve","role":"manager"}`).status() == 403
    expect ann.post("/accounts/2/token", "").status() == 403
    expect admin().post("/accounts/2/token", "").status() == 201
    expect ann.post("/accounts/2/token", "").status() == 401
    expect admin().post("/accounts/99/token", "").status() == 404
  })
}

test "each account has its own name" {
  with_server(() => {
    _ = new_person("ann")
    expect is_refused(
      admin().post("/accounts", `{"name":"ann","role":"grower"}`),
      409,
      "name_taken",
    )
  })
}

test "the list of accounts has names and roles, and nothing of their tokens" {
  with_server(() => {
    expect new_person("ann").get("/accounts").json_at("items")
      == `[{"id":1,"name":"admin","role":"manager"},{"id":2,"name":"ann","role":"grower"}]`
  })
}

test "a manager revokes a token" {
  with_server(() => {
    ann = new_person("ann")
    expect ann.delete("/accounts/2/token").status() == 403
    expect admin().delete("/accounts/2/token").status() == 204
    expect ann.get("/zones").status() == 401
  })
}

test "revoking a token leaves everyone else's, and that person's batches" {
  with_server(() => {
    people = ["ann", "bo", "cy"].map(name => new_person(name))
    (zone, crop) = (new_zone("North", [100]), new_crop("Fern", [1]))
    booked = book(people[1], zone, crop, 10, "2027-W10")
    expect admin().delete("/accounts/3/token").status() == 204
    expect people.map(person => person.get("/zones").status()) == [200, 401, 200]
    expect people[0].get("/batches/{booked.int_at("id")}").body == booked.body
  })
}

test "a new token for one person leaves everyone else's" {
  with_server(() => {
    people = ["ann", "bo", "cy"].map(name => new_person(name))
    expect admin().post("/accounts/3/token", "").status() == 201
    expect people.map(person => person.get("/zones").status()) == [200, 401, 200]
  })
}

test "the server doesn't start with an ADMIN_TOKEN that could be guessed" {
  scenarios.run(main.main, autostart: false, settings: ["ADMIN_TOKEN=fifteen-letters"], () => {
    ran = scenarios.run_command("")
    expect ran.exit_code == 2 and ran.stderr.contains("under 16 bytes")
  })
}

test "ADMIN_TOKEN outlasts the revoking of the admin's stored token" {
  with_server(() => {
    issued = with_token("issued", admin().post("/accounts/1/token", "").text_at("token"))
    expect issued.delete("/accounts/1/token").status() == 204
    expect (issued.get("/zones").status(), admin().get("/zones").status()) == (401, 200)
  })
}

test "a token isn't stored in its account, and a retry with the same key gets a new one" {
  with_server(() => {
    _ = new_person("ann")
    manager = admin().with_header("idempotency-key", "first")
    tokens = [0, 1].map(_ => manager.post("/accounts/2/token", "").text_at("token"))
    expect tokens.map(token => with_token("ann", token).get("/zones").status()) == [401, 200]

    stored = test_db.rows("select account::text from account")
    for token in tokens {
      expect not stored.any(
        row => row[0]?.contains(token) == true or row[0]?.contains(codec.hex(token)) == true
      )
    }
  })
}

test "no reply to a grower or a stranger depends on someone else's token" {
  two_worlds.run(with_server, worlds => {
    (ann, bo) = (new_person("ann"), new_person("bo"))
    (zone, crop) = (new_zone("North", [100]), new_crop("Fern", [1]))
    expect book(ann, zone, crop, 10, "2027-W10").status() == 201
    _ = worlds.secretly(
      owner: ann,
      outsiders: [bo, anonymous()],
      () => admin().delete("/accounts/2/token"),
    )
    worlds.also_get(["/zones/{zone}/weeks/2027-W10/batches"])
  })
}

test "a manager can't undo their own revocation with a request that they began before it" {
  with_server(() => {
    meg = new_person("meg", "manager")
    statuses = tasks.map_index(2, i => {
      if i == 0 {
        return meg.with_slow_body(1s).post("/accounts/2/token", "\{}").status()
      }

      scenarios.wait(300ms)
      admin().delete("/accounts/2/token").status()
    })

    expect statuses == [401, 204]
  })
}
