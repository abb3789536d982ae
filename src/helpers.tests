// What the scenes share. Each runs the real server beside an empty database, on a simulated network
// and clock. The clock starts on Monday 2027-03-01, which is in week 2027-W09.
import json { Json }
import sql
import tasks
import time { Date }
import server/db { Schema }
import server/scenarios { Reply, TestClient, as_user, day, move_clock, wait }
import server/test_db
import ./database
import ./main

const admin_token: Str = "the admin's token for tests"

pub fn with_server(scene: fn()) {
  test_db.run(main.main, database.Migrations.steps, settings: ["ADMIN_TOKEN={admin_token}"], scene)
}

// Each older version has the migrations that come before the one that's named beside it. New ones
// only go at the end, so these counts never change.
pub table OlderVersion    | migrations: Size {
  before_batch_weeks_rule | 12  // batch_has_its_weeks
  before_token_issuers    | 13  // admin_has_no_token
  before_moves            | 16  // let_batches_move
  before_closures         | 18  // add_bench_closure
}

// The database is as that version left it, with these rows. The server runs the later migrations.
pub fn with_older_database(version: OlderVersion, rows: Sql, scene: fn()) {
  test_db.run(
    main.main,
    database.Migrations.steps[..version.migrations],
    settings: ["ADMIN_TOKEN={admin_token}"],
    inserts: [rows],
    scene,
  )
}

pub fn with_token(name: Str, token: Str) -> TestClient {
  as_user(name).with_header("authorization", "Bearer {token}")
}

pub fn admin() -> TestClient { with_token("admin", admin_token) }

pub fn new_account(name: Str, role: Str) -> Int {
  admin().post("/accounts", json.object().put("name", name).put("role", role).finish()).int_at("id")
}

pub fn new_person(name: Str, role: Str = "grower") -> TestClient {
  id = new_account(name, role)
  with_token(name, admin().post("/accounts/{id}/token", "").text_at("token"))
}

pub fn is_refused(reply: Reply, status: Int, code: Str) -> Bool {
  reply.status() == status and reply.text_at("code") == code
}

pub fn new_crop(name: Str, cm2_per_pot: [Int]) -> Int {
  body = json.object().put("name", name).put("cm2_per_pot", cm2_per_pot).finish()
  admin().post("/crops", body).int_at("id")
}

pub fn post_bench(client: TestClient, zone_id: Int, name: Str, area_cm2: Int) -> Reply {
  body = json.object().put("name", name).put("area_cm2", area_cm2).finish()
  client.post("/zones/{zone_id}/benches", body)
}

pub fn put_closure(client: TestClient, zone_id: Int, bench_id: Int, from: Str, to: Str) -> Reply {
  body = json.object().put("from", from).put("to", to).finish()
  client.put("/zones/{zone_id}/benches/{bench_id}/closure", body)
}

pub fn delete_closure(client: TestClient, zone_id: Int, bench_id: Int) -> Reply {
  client.delete("/zones/{zone_id}/benches/{bench_id}/closure")
}

// Adds a zone that has a bench of each area.
pub fn new_zone(name: Str, benches_cm2: [Int]) -> Int {
  id = admin().post("/zones", json.object().put("name", name).finish()).int_at("id")
  for index, area in benches_cm2 {
    expect post_bench(admin(), id, "B{index}", area).status() == 201
  }

  id
}

pub data SentMove is Json { week: Text, zone_id: Int }

data SentBooking is Json {
  zone_id: Int,
  crop_id: Int,
  pots: Int,
  start_week: Text,
  age_weeks: Int?,
  moves: List<SentMove>?,
}

// The request has an age or a list of moves only if it's given one.
pub fn book(
  client: TestClient,
  zone_id: Int,
  crop_id: Int,
  pots: Int,
  start_week: Str,
  age_weeks: Int? = none,
  moves: [SentMove]? = none,
) -> Reply {
  booking = SentBooking { zone_id, crop_id, pots, start_week, age_weeks, moves }
  client.post("/batches", json.encode(booking))
}

pub fn post_moves(client: TestClient, batch_id: Int, moves: [SentMove]) -> Reply {
  client.post("/batches/{batch_id}/move", json.object().put("moves", moves).finish())
}

pub fn post_delay(client: TestClient, batch_id: Int, weeks: Int) -> Reply {
  client.post("/batches/{batch_id}/delay", json.object().put("weeks", weeks).finish())
}

pub fn skip_weeks(weeks: Int) { move_clock(day * 7 * weeks) }

// Returns a batch's weeks, as in "2027-W10=100 2027-W11=200".
pub fn weeks_of(batch: Reply) -> Text {
  List
    .filled_by(batch.int_at("weeks.size"), at => {
      "{batch.text_at("weeks.{at}.week")}={batch.int_at("weeks.{at}.area_cm2")}"
    })
    .join(" ")
}

// Whether the batch has just these areas, in the weeks from `week(first)`.
pub fn has_areas(batch: Reply, first: Int, areas: [Int]) -> Bool {
  weeks_of(batch) == List.filled_by(areas.size, at => "{week(first + at)}={areas[at]}").join(" ")
}

// Returns the zone of each of a batch's weeks.
pub fn zones_of(batch: Reply) -> List<Int> {
  List.filled_by(batch.int_at("weeks.size"), at => batch.int_at("weeks.{at}.zone_id"))
}

// Asks for a forecast, and returns its first zone's tightest weeks. Each is a week, the area that's
// open in it, and what's free of that.
pub fn tightest_weeks(query: Str = "") -> List<(Text, Int, Int)> {
  (seen, weeks) = (admin().get("/forecast?{query}"), "items.0.tightest_weeks")
  List.filled_by(seen.int_at("{weeks}.size"), rank => {
    at = "{weeks}.{rank}"
    (seen.text_at("{at}.week"), seen.int_at("{at}.capacity_cm2"), seen.int_at("{at}.free_cm2"))
  })
}

pub fn overflows(reply: Reply, in_week: Str, needed_cm2: Int, of: Int) -> Bool {
  is_refused(reply, 409, "zone_full")
    and reply.text_at("week") == in_week
    and reply.int_at("needed_cm2") == needed_cm2
    and reply.int_at("capacity_cm2") == of
}

pub fn overflows_zone(reply: Reply, zone_id: Int, in_week: Str, needed_cm2: Int, of: Int) -> Bool {
  overflows(reply, in_week, needed_cm2, of) and reply.int_at("zone_id") == zone_id
}

// Every row that a change to a zone's space may touch.
pub fn all_rows() -> List<List<Text?>> {
  test_db.rows("""
    select batch::text from batch union all select reservation::text from reservation
    union all select bench::text from bench union all select zone_week::text from zone_week
    order by 1
    """)
}

// The statement with which `while_locked` holds a zone.
pub fn lock_zone(id: Int) -> Sql { "update zone set name = name where id = {id}" }

// A simulation tries few orders, so this forces one. It locks a row for a second, in which `first`
// gets as far as it can, and then so does `second`.
pub fn while_locked<A: Owned, B: Owned>(
  row: Sql,
  first: concurrent fn() -> A,
  second: concurrent fn() -> B,
) -> (A, B) {
  (_, a, b) = tasks.all(
    () => {
      with db.Pool = db.new_pool(), db.Db = test_db.of_scene() {
        db.transaction_no_retry(tx => {
          _ = tx.execute_and_count(db.unchecked(row))
          wait(1s)
        })
      }
    },
    () => {
      wait(300ms)
      first()
    },
    () => {
      wait(600ms)
      second()
    },
  )

  (a, b)
}

// ## A small greenhouse

pub const north_id = 1
pub const south_id = 2

// The benches' ids.
pub const n1 = 1
pub const n2 = 2
pub const s1 = 3

// The crop's id.
pub const geranium = 1

// Each scene begins in week 0.
pub fn week(number: Int) -> Text {
  monday = Date.of(2027, 3, 1)?.plus_days(7 * number) else panic("the week is in the calendar")
  (year, in_year) = monday.iso_week()
  "{year}-W{in_year.zero_pad(2)}"
}

pub fn move_to(zone_id: Int, in_week: Int) -> SentMove { SentMove { week: week(in_week), zone_id } }

pub fn add_geranium() {
  expect new_crop("Geranium", [100, 100, 225, 400]) == geranium
}

// Adds those zones and benches, and the crop. Returns the grower ann.
pub fn set_up() -> TestClient {
  _ = (new_zone("North", [60_000, 40_000]), new_zone("South", [100_000]))
  add_geranium()
  new_person("ann")
}
