// Tests of the whole service.
import server/scenarios { Reply, TestClient }
import ./helpers {
  admin, book, new_crop, new_person, new_zone, overflows, post_bench, post_delay, skip_weeks,
  weeks_of, with_server,
}

with scenarios

// ## A model
// It makes each change to a copy of the zone, and then adds up every week. It shares no code with
// the service. Its weeks count from the start of 2027, and no list of actions reaches week 100.

data Stay { batch_id: Int, week: Int, area: Int }
data Model { now: Int = 9, benches: List<Int>, stays: List<Stay> = [] }

fn name_of(week: Int) -> Text {
  if week <= 52 { "2027-W{week.zero_pad(2)}" } else { "2028-W{(week - 52).zero_pad(2)}" }
}

fn Model.used(self, week: Int) -> Int {
  @stays.filter(stay => stay.week == week).sum(stay => stay.area)
}

fn Model.weeks_ahead(self) -> List<Int> { List.filled_by(100 - @now, ahead => @now + ahead) }

// Takes on a change if it fits, and expects the service to have done the same.
fn Model.settle(edit self, take changed: Model, reply: Reply) -> Bool {
  capacity = changed.benches.sum()
  if changed.weeks_ahead().first_where(week => changed.used(week) > capacity) is some(week) {
    expect overflows(reply, name_of(week), changed.used(week), of: capacity)
    return false
  }

  expect reply.status() < 300
  self = changed
  true
}

fn Model.is_over(self, id: Int) -> Bool {
  not @stays.any(stay => stay.batch_id == id and stay.week >= @now)
}

fn Model.delayed(self, id: Int, weeks: Int) -> Model {
  stays = @stays.flat_map(stay => {
    if stay.batch_id != id or stay.week < @now { return [stay] }
    first = if stay.week == @now { stay.week } else { stay.week + weeks }
    List.filled_by(stay.week + weeks + 1 - first, n => Stay { ..stay, week: first + n })
  })

  Model { ..self, stays }
}

fn Model.expect_forecast(self, client: TestClient) {
  weeks = @weeks_ahead().filter(week => @used(week) > 0).sorted_by(week => -@used(week))
  seen = client.get("/forecast?top=3")
  expect seen.int_at("items.0.tightest_weeks.size") == min(weeks.size, 3)
  for rank, week in weeks.first_items(3) {
    at = "items.0.tightest_weeks.{rank}"
    expect seen.text_at("{at}.week") == name_of(week)
    expect seen.int_at("{at}.free_cm2") == @benches.sum() - @used(week)
    stays = @stays.filter(stay => stay.week == week).sorted_by(stay => (-stay.area, -stay.batch_id))
    expect seen.int_at("{at}.batches.items.size") == stays.size
    for n, stay in stays {
      expect seen.int_at("{at}.batches.items.{n}.batch_id") == stay.batch_id
      expect seen.int_at("{at}.batches.items.{n}.area_cm2") == stay.area
    }
  }
}

const schedules: List<List<Int>> = [[1, 2, 4], [3], [2, 3, 1, 1]]

type Few = Int where 0 <= it <= 2

type Action =
  | reserve(crop: Few, pots: Few, wait: Few)
  | delay(batch: Few, weeks: Few)
  | cancel(batch: Few)
  | add_bench
  | remove_bench
  | next_week

type Actions = List<Action> where it.size <= 20

fn follow(actions: [Action]) {
  (ann, zone) = (new_person("ann"), new_zone("North", [8, 4, 4]))
  crop_ids = schedules.map(schedule => new_crop("{schedule}", schedule))
  var model = Model { benches: [8, 4, 4] }
  var bench_ids: List<Int> = [1, 2, 3]
  var batch_ids = List<Int>()
  for step, action in actions {
    match action {
      :reserve(crop, few, wait) => {
        (pots, first) = (few + 1, model.now + wait)
        reply = book(ann, zone, crop_ids[crop], pots, name_of(first))
        batch_id = if reply.status() == 201 { reply.int_at("id") } else { 0 }
        var changed = copy model
        for age, area in schedules[crop] {
          changed.stays.push(Stay { batch_id, week: first + age, area: pots * area })
        }

        if model.settle(changed, reply) { batch_ids.push(batch_id) }
      }
      :delay(back, few) => {
        id = batch_ids.reversed().get(back) else continue
        reply = post_delay(admin(), id, few + 1)
        if model.is_over(id) {
          expect reply.status() == 409
        } else {
          _ = model.settle(model.delayed(id, few + 1), reply)
        }
      }
      :cancel(back) => {
        id = batch_ids.reversed().get(back) else continue
        expect ann.post("/batches/{id}/cancel", "").status()
          == if model.is_over(id) { 409 } else { 200 }
        now = model.now
        model.stays.retain(stay => stay.batch_id != id or stay.week < now)
      }
      :add_bench => {
        bench_ids.push(post_bench(admin(), zone, "added {step}", 4).int_at("id"))
        model.benches.push(4)
      }
      :remove_bench => {
        id = bench_ids.last() else continue
        changed = Model { ..model, benches: model.benches[..model.benches.size - 1] }
        if model.settle(changed, admin().delete("/zones/{zone}/benches/{id}")) {
          _ = bench_ids.pop()
        }
      }
      :next_week => {
        skip_weeks(1)
        model.now += 1
      }
    }

    model.expect_forecast(ann)
  }

  for id in batch_ids {
    stays = model.stays.filter(stay => stay.batch_id == id)
    expect weeks_of(ann.get("/batches/{id}"))
      == stays.map(stay => "{name_of(stay.week)}={stay.area}").join(" ")
  }
}

test "the service agrees with a plain model" (actions: Actions) {
  set_time_limit(5m)

  // Two batches are there from the start, so that few actions have nothing to act on.
  with_server(() => follow([Action.reserve(0, 1, 0), :reserve(2, 1, 2)] + actions))
}

// ## Failures
// Each of these runs many times, with another crash, outage or lost reply inside `simulate`.

test "whatever fails, a reservation that's sent again with its key is made once, and whole" {
  set_time_limit(5m)
  with_server(() => {
    (zone, crop) = (new_zone("North", [1000]), new_crop("Fern", [1, 2, 5]))
    ann = new_person("ann").with_header("idempotency-key", "first")
    _ = simulate(() => book(ann, zone, crop, 100, "2027-W10"))

    id = book(ann, zone, crop, 100, "2027-W10").int_at("id")
    expect ann.get("/batches").int_at("items.size") == 1
    expect weeks_of(ann.get("/batches/{id}")) == "2027-W10=100 2027-W11=200 2027-W12=500"
  })
}

test "whatever fails, a delay happens whole or not at all, and once if it's sent again" {
  set_time_limit(5m)
  with_server(() => {
    (zone, crop) = (new_zone("North", [1000]), new_crop("Fern", [1, 5]))
    id = book(new_person("ann"), zone, crop, 100, "2027-W10").int_at("id")
    manager = admin().with_header("idempotency-key", "first")
    reply = simulate(() => post_delay(manager, id, 2))

    (before, after) = ("2027-W10=100 2027-W11=500", "2027-W12=100 2027-W13=500")
    found = weeks_of(admin().get("/batches/{id}"))
    expect found == after or (found == before and reply.end is not :status(200))

    expect post_delay(manager, id, 2).status() == 200
    batch = admin().get("/batches/{id}")
    expect weeks_of(batch) == after and batch.text_at("last_week") == "2027-W13"
  })
}
