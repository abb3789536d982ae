// What the scenes share. Each runs the real server beside an empty database, on a simulated network
// and clock. The clock starts on Monday 2027-03-01, which is in week 2027-W09.
import json
import server/db { Schema }
import server/scenarios { Reply, TestClient, as_user }
import server/test_db
import ./database
import ./main

const admin_token: Str = "the admin's token for tests"

pub fn with_server(scene: fn()) {
  test_db.run(main.main, database.Migrations.steps, settings: ["ADMIN_TOKEN={admin_token}"], scene)
}

pub fn with_token(name: Str, token: Str) -> TestClient {
  as_user(name).with_header("authorization", "Bearer {token}")
}

pub fn admin() -> TestClient { with_token("admin", admin_token) }

pub fn new_person(name: Str, role: Str = "grower") -> TestClient {
  body = json.object().put("name", name).put("role", role).finish()
  id = admin().post("/accounts", body).int_at("id")
  with_token(name, admin().post("/accounts/{id}/token", "").text_at("token"))
}

pub fn is_refused(reply: Reply, status: Int, code: Str) -> Bool {
  reply.status() == status and reply.text_at("code") == code
}

pub fn new_crop(name: Str, cm2_per_pot: [Int]) -> Int {
  body = json.object().put("name", name).put("cm2_per_pot", cm2_per_pot).finish()
  admin().post("/crops", body).int_at("id")
}

pub fn post_bench(client: TestClient, zone_id: Int, name: Str, area_cm2: Int) -> Reply {
  body = json.object().put("name", name).put("area_cm2", area_cm2).finish()
  client.post("/zones/{zone_id}/benches", body)
}

// Adds a zone that has a bench of each area.
pub fn new_zone(name: Str, benches_cm2: [Int]) -> Int {
  id = admin().post("/zones", json.object().put("name", name).finish()).int_at("id")
  for index, area in benches_cm2 {
    expect post_bench(admin(), id, "B{index}", area).status() == 201
  }

  id
}
