import json
import server/scenarios { anonymous }
import ./helpers {
  admin, all_rows, book, geranium, n2, new_person, north_id, put_closure, set_up, south_id, week,
  with_server,
}

with scenarios

// The routes that take nothing.
table Bare | method: Str | path: Str                    | status: Int {
  cancel   | "POST"      | "/batches/1/cancel"          | 200
  remove   | "DELETE"    | "/zones/1/benches/1"         | 204
  reopen   | "DELETE"    | "/zones/1/benches/2/closure" | 204
}

// Gives each of those something to change.
fn with_batch_and_closure(scene: fn()) {
  with_server(() => {
    expect book(set_up(), south_id, geranium, 200, week(0)).status() == 201
    expect put_closure(admin(), north_id, n2, week(0), week(5)).status() == 200
    scene()
  })
}

fn expect_refused(target_end: Str, body: Str, body_type: scenarios.BodyType = :json) {
  before = all_rows()
  for route in Bare.all {
    expect admin().call(route.method, route.path + target_end, body, body_type).status() == 400
  }

  expect all_rows() == before
}

test "a route that takes nothing refuses any parameter, field or other value" (
  name: Text,
  text: Text,
  value: json.Sample,
) {
  with_batch_and_closure(() => {
    parameter = "?{name.percent_encode()}={text.percent_encode()}"
    for body in ["", `{}`] { expect_refused(parameter, body) }
    expect_refused("", json.object().put(name, value.tree()).finish())
    if json.encode(value.tree()) != `{}` { expect_refused("", json.encode(value.tree())) }
  })
}

test "a route that takes nothing refuses what only looks like nothing" {
  with_batch_and_closure(() => {
    for query in ["?from", "?from=", "?=", "?&from"] { expect_refused(query, "") }
    for body in [" ", "null", "[]", `""`, `{`, `{}{}`, `{} x`, `{"pots":null}`, "pots=50"] {
      for body_type in [scenarios.BodyType.json, :form, :text] {
        expect_refused("", body, body_type)
      }
    }
  })
}

test "a route that takes nothing may be sent an empty object, or a query with no parameter" {
  (query, body) = each(("", `{}`), ("", " \{\n}\n"), ("?", ""), ("?&", ""))
  body_type = each(scenarios.BodyType.json, :form)
  with_batch_and_closure(() => {
    for route in Bare.all {
      expect admin().call(route.method, route.path + query, body, body_type).status()
        == route.status
    }
  })
}

test "a route that takes nothing refuses what it's sent after the token and role, and before the rest" {
  with_server(() => {
    (ann, bob) = (set_up(), new_person("bob"))
    expect book(ann, south_id, geranium, 100, week(1)).status() == 201
    for id in [1, 99] {
      expect bob.post("/batches/{id}/cancel", `{"pots": 50}`).status() == 400
    }

    expect anonymous().post("/batches/1/cancel", `{"pots": 50}`).status() == 401

    for path in ["/zones/1/benches/99", "/zones/1/benches/99/closure"] {
      expect ann.delete("{path}?from={week(3)}").status() == 403
      expect admin().delete("{path}?from={week(3)}").status() == 400
    }
  })
}
