// A plain model of the whole service. It makes each change to a copy of the greenhouse, and then
// adds up every week. It shares no code with the service. Its weeks count from the start of 2027,
// and no list of actions reaches week 100.
import json
import server/scenarios { Reply, TestClient }
import ./helpers {
  SentMove, all_rows, book, delete_closure, is_refused, new_crop, new_person, new_zone,
  overflows_zone, post_bench, post_delay, post_moves, put_closure, skip_weeks, weeks_of,
  with_server, zones_of,
}

with scenarios

// Each of these is added to the service in this order, after the admin, which gives it its id.
// meg is a manager.
table Person | id: Int {
  ann        | 2
  bo         | 3
  meg        | 4
}

table Zone | id: Int {
  north    | 1
  south    | 2
}

table Crop | id: Int {
  fern     | 1
  ivy      | 2
  sage     | 3
}

const schedules: List<List<Int>> = [[1, 2, 4], [3], [2, 3, 1, 1]]

data Bench { id: Int, zone: Zone, area: Int, closed_weeks: List<Int> = [] }
data Stay { week: Int, zone: Zone, area: Int }

// `life` is every week that was planned for it, including any that a cancellation has freed.
data Batch { id: Int, grower: Person, life: List<Stay>, cancelled_in: Int? = none }

data Model {
  clients: List<TestClient>,
  now: Int = 9,
  schedules: List<List<Int>>,
  benches: List<Bench>,
  batches: List<Batch> = [],
}

fn name_of(week: Int) -> Text {
  if week <= 52 { "2027-W{week.zero_pad(2)}" } else { "2028-W{(week - 52).zero_pad(2)}" }
}

fn Batch.stays(self) -> List<Stay> { @life.filter(stay => stay.week < (@cancelled_in else 100)) }

fn Batch.area_in(self, zone: Zone, week: Int) -> Int {
  @stays().filter(s => (s.zone, s.week) == (zone, week)).sum(s => s.area)
}

fn Batch.last_week(self) -> Int { @life[@life.size - 1].week }

fn Batch.delayed(self, now: Int, weeks: Int) -> Batch {
  life = @life.flat_map(stay => {
    if stay.week < now { return [stay] }
    first = if stay.week == now { stay.week } else { stay.week + weeks }
    List.filled_by(stay.week + weeks + 1 - first, n => Stay { ..stay, week: first + n })
  })

  Batch { ..self, life }
}

fn Batch.is_listed_in(self, zone: Zone) -> Bool {
  @life[0].zone == zone or @stays().any(stay => stay.zone == zone)
}

data Move { week: Int, zone: Zone }

fn sent(moves: [Move]) -> List<SentMove> {
  moves.map(move => SentMove { week: name_of(move.week), zone_id: move.zone.id })
}

// Makes the moves one at a time, or returns the code with which they're refused.
fn Batch.make_moves(edit self, now: Int, moves: [Move]) -> Text? {
  if moves.any(move => move.week < now) { return "week_passed" }
  var previous = 0
  for move in moves {
    if move.week <= previous or not @life.any(stay => stay.week == move.week) { return "bad_move" }
    previous = move.week
    for edit stay in @life {
      if stay.week >= move.week { stay.zone = move.zone }
    }
  }

  none
}

// Returns the code with which a move, a delay or a cancellation is refused, if it's too late for
// one.
fn Batch.why_over(self, now: Int) -> Text? {
  if @cancelled_in is not none { return "batch_cancelled" }
  if @last_week() < now { "batch_finished" } else { none }
}

fn Model.client(self, person: Person) -> TestClient { @clients[Int(person)] }

fn Model.capacity(self, zone: Zone, week: Int) -> Int {
  @benches
    .filter(bench => bench.zone == zone and not bench.closed_weeks.has(week))
    .sum(bench => bench.area)
}

fn Model.benches_in(self, zone: Zone) -> List<Bench> {
  @benches.filter(bench => bench.zone == zone)
}

fn Model.with_closed_weeks(self, id: Int, weeks: [Int]) -> Model {
  var changed = copy self
  for edit bench in changed.benches {
    if bench.id == id { bench.closed_weeks = weeks }
  }

  changed
}

fn Model.used(self, zone: Zone, week: Int) -> Int {
  @batches.sum(batch => batch.area_in(zone, week))
}

fn Model.weeks_from(self, first: Int) -> List<Int> {
  List.filled_by(100 - first, ahead => first + ahead)
}

// Takes on a change if it fits, and expects the service to have done the same. Returns its reply.
fn Model.settle(edit self, take changed: Model, reply: Reply) -> Reply {
  for week in changed.weeks_from(@now) {
    for zone in Zone.all {
      (needed, capacity) = (changed.used(zone, week), changed.capacity(zone, week))
      if needed > capacity {
        expect overflows_zone(reply, zone.id, name_of(week), needed, of: capacity)
        return reply
      }
    }
  }

  expect reply.status() < 300
  self = changed
  reply
}

// These two expect the service to have refused a change, which the model then doesn't make.
fn refused(reply: Reply, status: Int, code: Str) -> Reply {
  expect is_refused(reply, status, code)
  reply
}

fn forbidden(reply: Reply) -> Reply {
  expect reply.status() == 403
  reply
}

type ZeroToTwo = Int where 0 <= it <= 2
type OneToThree = Int where 1 <= it <= 3

// Each move's week is a step on from the one before. Most lists ascend, and some don't.
table Step     | weeks: Int {
  one_week_on  | 1
  two_weeks_on | 2
  same_week    | 0
}

type Route = List<(Step, Zone)> where it.size <= 3

fn moves_along(route: Route, from: Int) -> List<Move> {
  List.filled_by(route.size, at => Move {
    week: from + route[..at + 1].sum(leg => leg.0.weeks),
    zone: route[at].1,
  })
}

// The week that a move's route counts its steps from. A booking's counts from its start.
table From  | weeks_ahead: Int {
  last_week | -1
  this_week | 0
  next_week | 1
}

// A batch, among those that have been accepted.
type WhichBatch = newest | second_newest | third_newest

// A bench, by its place in its zone's list.
type WhichBench = first | second | third

// `starts_in` is a number of weeks from now. A crop's new schedule is the one that `like` began
// with. No field has a default, since generated values would then stay too close to it.
type Action =
  | reserve(
    by: Person,
    zone: Zone,
    crop: Crop,
    pots: OneToThree,
    starts_in: ZeroToTwo,
    age: ZeroToTwo,
    route: Route,
  )
  | move(by: Person, batch: WhichBatch, from: From, route: Route)
  | delay(batch: WhichBatch, weeks: OneToThree)
  | cancel(by: Person, batch: WhichBatch)
  | add_bench(Zone)
  | remove_last_bench(Zone)
  | close_bench(zone: Zone, bench: WhichBench, starts_in: ZeroToTwo, weeks: OneToThree)
  | reopen_bench(zone: Zone, bench: WhichBench)
  | replace_schedule(crop: Crop, like: Crop)
  | next_week

// Takes an action in both the service and the model. It returns the reply, if it made a request.
fn Model.act(edit self, step: Int, action: Action) -> Reply? {
  match action {
    :reserve(by, zone, crop, pots, starts_in, age, route) =>
      @reserve(by, zone, crop, pots, @now + starts_in, age, route)
    :move(by, batch, from, route) => @move(by, batch, moves_along(route, @now + from.weeks_ahead))
    :delay(batch, weeks) => @delay(batch, weeks)
    :cancel(by, batch) => @cancel(by, batch)
    :add_bench(zone) => @add_bench(zone, name: "added {step}")
    :remove_last_bench(zone) => @remove_last_bench(zone)
    :close_bench(zone, bench, starts_in, weeks) =>
      @close_bench(zone, bench, @now + starts_in, weeks)
    :reopen_bench(zone, bench) => @reopen_bench(zone, bench)
    :replace_schedule(crop, like) => @replace_schedule(crop, schedules[Int(like)])
    :next_week => {
      skip_weeks(1)
      @now += 1
      none
    }
  }
}

fn Model.batch(self, which: WhichBatch) -> edit Batch? {
  @batches.get(@batches.size - 1 - Int(which))
}

fn Model.reserve(
  edit self,
  by: Person,
  zone: Zone,
  crop: Crop,
  pots: Int,
  first: Int,
  age: Int,
  route: Route,
) -> Reply {
  (schedule, moves) = (@schedules[Int(crop)], moves_along(route, first))
  reply = book(@client(by), zone.id, crop.id, pots, name_of(first), age, sent(moves))

  // The plants live out their whole schedule, which began `age` weeks before the booking does.
  whole_life = List.filled_by(schedule.size, weeks_old => Stay {
    week: first - age + weeks_old,
    zone,
    area: pots * schedule[weeks_old],
  })

  var batch = Batch {
    id: if reply.status() == 201 { reply.int_at("id") } else { 0 },
    grower: by,
    life: whole_life.filter(stay => stay.week >= first),
  }

  if batch.life.is_empty() { return refused(reply, 400, "bad_age") }
  if moves.any(move => move.week == first) or batch.make_moves(@now, moves) is not none {
    return refused(reply, 400, "bad_move")
  }

  @settle(Model { ..self, batches: @batches + [batch] }, reply)
}

fn Model.move(edit self, by: Person, which: WhichBatch, moves: [Move]) -> Reply? {
  var changed = copy self
  edit batch = changed.batch(which) else return none
  reply = post_moves(@client(by), batch.id, sent(moves))
  if by != batch.grower and by != :meg { return forbidden(reply) }
  if batch.why_over(@now) is some(code) { return refused(reply, 409, code) }
  if moves.is_empty() { return refused(reply, 400, "bad_move") }
  if batch.make_moves(@now, moves) is some(code) { return refused(reply, 400, code) }
  @settle(changed, reply)
}

fn Model.delay(edit self, which: WhichBatch, weeks: Int) -> Reply? {
  var changed = copy self
  edit batch = changed.batch(which) else return none
  reply = post_delay(@client(:meg), batch.id, weeks)
  if batch.why_over(@now) is some(code) { return refused(reply, 409, code) }
  batch = batch.delayed(@now, weeks)
  @settle(changed, reply)
}

fn Model.cancel(edit self, by: Person, which: WhichBatch) -> Reply? {
  var changed = copy self
  edit batch = changed.batch(which) else return none
  reply = @client(by).post("/batches/{batch.id}/cancel", "")
  if by != batch.grower and by != :meg { return forbidden(reply) }
  if batch.why_over(@now) is some(code) { return refused(reply, 409, code) }
  batch.cancelled_in = @now
  @settle(changed, reply)
}

fn Model.add_bench(edit self, zone: Zone, name: Str) -> Reply {
  reply = post_bench(@client(:meg), zone.id, name, 4)
  added = Bench { id: reply.int_at("id"), zone, area: 4 }
  @settle(Model { ..self, benches: @benches + [added] }, reply)
}

fn Model.remove_last_bench(edit self, zone: Zone) -> Reply? {
  var changed = copy self
  removed = changed.benches.remove(try @benches.find_last_where(bench => bench.zone == zone))
  @settle(changed, @client(:meg).delete("/zones/{zone.id}/benches/{removed.id}"))
}

fn Model.close_bench(edit self, zone: Zone, which: WhichBench, first: Int, weeks: Int) -> Reply? {
  bench = try @benches_in(zone).get(Int(which))
  reply = put_closure(@client(:meg), zone.id, bench.id, name_of(first), name_of(first + weeks - 1))
  if bench.closed_weeks.has(@now) and first > @now {
    return refused(reply, 409, "closure_under_way")
  }

  @settle(@with_closed_weeks(bench.id, List.filled_by(weeks, n => first + n)), reply)
}

fn Model.reopen_bench(edit self, zone: Zone, which: WhichBench) -> Reply? {
  id = (try @benches_in(zone).get(Int(which))).id
  @settle(@with_closed_weeks(id, []), delete_closure(@client(:meg), zone.id, id))
}

fn Model.replace_schedule(edit self, crop: Crop, schedule: [Int]) -> Reply {
  var changed = copy self
  changed.schedules[Int(crop)] = schedule
  body = json.object().put("cm2_per_pot", schedule).finish()
  @settle(changed, @client(:meg).put("/crops/{crop.id}/schedule", body))
}

fn Model.has_closed_bench(self, zone: Zone, week: Int) -> Bool {
  @benches_in(zone).any(bench => bench.closed_weeks.has(week))
}

fn Model.expect_forecast(self, seen: Reply, first: Int, last: Int = 99) {
  for zone in Zone.all {
    weeks = @weeks_from(first)
      .filter(week => week <= last and (@used(zone, week) > 0 or @has_closed_bench(zone, week)))
      .sorted_by(week => @capacity(zone, week) - @used(zone, week))
    tightest = "items.{Int(zone)}.tightest_weeks"
    expect seen.int_at("{tightest}.size") == min(weeks.size, 3)
    for rank, week in weeks.first_items(3) {
      at = "{tightest}.{rank}"
      expect seen.text_at("{at}.week") == name_of(week)
      expect seen.int_at("{at}.capacity_cm2") == @capacity(zone, week)
      expect seen.int_at("{at}.free_cm2") == @capacity(zone, week) - @used(zone, week)
      expect seen.int_at("{at}.reserved_cm2") == @used(zone, week)
      holders = @batches
        .filter(batch => batch.area_in(zone, week) > 0)
        .sorted_by(batch => (-batch.area_in(zone, week), -batch.id))
      expect seen.int_at("{at}.batches.items.size") == holders.size
      for n, batch in holders {
        expect seen.int_at("{at}.batches.items.{n}.batch_id") == batch.id
        expect seen.text_at("{at}.batches.items.{n}.grower") == batch.grower.name
        expect seen.int_at("{at}.batches.items.{n}.area_cm2") == batch.area_in(zone, week)
      }
    }
  }
}

fn Model.expect_benches(self, seen: Reply, zone: Zone) {
  for at, bench in @benches_in(zone) {
    if bench.closed_weeks.last() is some(last) and last >= @now {
      expect seen.text_at("items.{at}.closure.from") == name_of(bench.closed_weeks[0])
      expect seen.text_at("items.{at}.closure.to") == name_of(last)
    } else {
      expect not seen.json_at("items.{at}").contains("closure")
    }
  }
}

fn Batch.expect_shown(self, seen: Reply) {
  expect (seen.int_at("grower_id"), seen.int_at("zone_id")) == (@grower.id, @life[0].zone.id)
  expect weeks_of(seen) == @stays().map(stay => "{name_of(stay.week)}={stay.area}").join(" ")
  expect zones_of(seen) == @stays().map(stay => stay.zone.id)
  expect seen.text_at("start_week") == name_of(@life[0].week)
  expect seen.text_at("last_week") == name_of(@last_week())
  expect seen.json_at("is_cancelled") == "{@cancelled_in is not none}"
}

// Returns the status of each action's request, if it made one.
fn follow(actions: [Action]) -> List<Int?> {
  clients = [new_person("ann"), new_person("bo"), new_person("meg", "manager")]
  _ = (new_zone("North", [8, 4, 4]), new_zone("South", [6, 4]))
  for crop in Crop.all { _ = new_crop(crop.name, schedules[Int(crop)]) }
  var model = Model {
    clients,
    schedules,
    benches: [
      Bench { id: 1, zone: :north, area: 8 },
      Bench { id: 2, zone: :north, area: 4 },
      Bench { id: 3, zone: :north, area: 4 },
      Bench { id: 4, zone: :south, area: 6 },
      Bench { id: 5, zone: :south, area: 4 },
    ],
  }

  var statuses = List<Int?>()
  for step, action in actions {
    (rows_before, batches_before) = (all_rows(), copy model.batches)
    status = model.act(step, action)?.status()
    if status is some(400..=599) { expect all_rows() == rows_before }
    statuses.push(status)

    model.expect_forecast(clients[0].get("/forecast?top=3"), model.now)
    for batch in model.batches.filter(batch => not batches_before.has(batch)) {
      batch.expect_shown(clients[0].get("/batches/{batch.id}"))
    }
  }

  for batch in model.batches { batch.expect_shown(clients[1].get("/batches/{batch.id}")) }
  for zone in Zone.all {
    model.expect_benches(clients[1].get("/zones/{zone.id}/benches"), zone)
    listed = clients[1].get("/batches?zone_id={zone.id}&limit=100")
    expect List.filled_by(listed.int_at("items.size"), at => listed.int_at("items.{at}.id"))
      == model.batches.filter(batch => batch.is_listed_in(zone)).map(batch => batch.id)
  }

  later = model.now + 1
  model.expect_forecast(clients[1].get("/forecast?top=3&from={name_of(later)}"), later)
  model.expect_forecast(clients[1].get("/forecast?top=3&to={name_of(later)}"), model.now, later)
  statuses
}

type Actions = List<Action> where it.size <= 20

test "the service agrees with a plain model" (actions: Actions) {
  set_time_limit(5m)

  // Three batches are there from the start, so that few actions have nothing to act on.
  first: List<Action> = [
    :reserve(:ann, :north, :fern, pots: 2, starts_in: 0, age: 0, route: []),
    :reserve(:bo, :south, :fern, pots: 2, starts_in: 1, age: 0, route: []),
    :reserve(:bo, :north, :sage, pots: 2, starts_in: 2, age: 0, route: [(:two_weeks_on, :south)]),
  ]
  with_server(() => { _ = follow(first + actions) })
}

// Each row has the status that its action should get, or none if that makes no request.
fn expect_season(rows: [(Int?, Action)]) {
  with_server(() => {
    expect follow(rows.map(row => row.1)) == rows.map(row => row.0)
  })
}

// Generated lists are mostly short, so this one takes batches through their whole lives, and meets
// each kind of refusal.
test "the service agrees with the model through a season" {
  expect_season([
    (201, :reserve(:ann, :north, :fern, pots: 3, starts_in: 0, age: 0, route: [])),
    (201, :reserve(:bo, :south, :fern, pots: 2, starts_in: 0, age: 0, route: [])),
    (409, :reserve(:meg, :south, :ivy, pots: 1, starts_in: 2, age: 0, route: [])),
    (201, :reserve(:meg, :north, :ivy, pots: 1, starts_in: 2, age: 0, route: [])),
    (409, :remove_last_bench(:north)),
    (403, :cancel(:ann, :second_newest)),
    (403, :cancel(:bo, :third_newest)),
    (200, :replace_schedule(:fern, like: :sage)),
    (none, :next_week),
    (200, :delay(:third_newest, weeks: 1)),
    (204, :remove_last_bench(:north)),
    (409, :delay(:newest, weeks: 1)),
    (201, :add_bench(:north)),
    (200, :delay(:newest, weeks: 1)),
    (200, :delay(:second_newest, weeks: 2)),
    (201, :reserve(:bo, :north, :fern, pots: 1, starts_in: 0, age: 0, route: [])),
    (none, :next_week),
    (200, :cancel(:meg, :third_newest)),
    (409, :cancel(:bo, :third_newest)),
    (204, :remove_last_bench(:south)),
    (204, :remove_last_bench(:south)),
    (409, :reserve(:ann, :south, :ivy, pots: 1, starts_in: 0, age: 0, route: [])),
    (none, :next_week),
    (none, :next_week),
    (409, :delay(:second_newest, weeks: 1)),
    (200, :cancel(:bo, :newest)),
  ])
}

test "the service agrees with the model through a season of moves" {
  expect_season([
    (409, :reserve(:ann, :south, :fern, pots: 3, starts_in: 1, age: 0, route: [])),
    (
      400,
      :reserve(:ann, :south, :fern, pots: 3, starts_in: 1, age: 0, route: [(:same_week, :north)]),
    ),
    (
      201,
      :reserve(:ann, :south, :fern, pots: 3, starts_in: 1, age: 0, route: [
        (:two_weeks_on, :north),
      ]),
    ),
    (
      409,
      :reserve(:bo, :south, :fern, pots: 3, starts_in: 1, age: 0, route: [(:two_weeks_on, :north)]),
    ),
    (
      201,
      :reserve(:bo, :north, :sage, pots: 2, starts_in: 0, age: 0, route: [
        (:one_week_on, :south),
        (:two_weeks_on, :north),
      ]),
    ),
    (403, :move(:ann, :newest, from: :last_week, route: [(:one_week_on, :south)])),
    (400, :move(:bo, :newest, from: :last_week, route: [(:same_week, :south)])),
    (200, :move(:bo, :newest, from: :last_week, route: [(:one_week_on, :south)])),
    (409, :move(:ann, :second_newest, from: :next_week, route: [(:two_weeks_on, :south)])),
    (409, :delay(:newest, weeks: 1)),
    (200, :delay(:second_newest, weeks: 1)),
    (400, :move(:ann, :second_newest, from: :this_week, route: [(:one_week_on, :north)])),
    (
      200,
      :move(:meg, :second_newest, from: :next_week, route: [
        (:one_week_on, :north),
        (:one_week_on, :south),
        (:one_week_on, :north),
      ]),
    ),
    (none, :next_week),
    (200, :delay(:newest, weeks: 1)),
    (
      200,
      :move(:bo, :newest, from: :last_week, route: [
        (:one_week_on, :north),
        (:two_weeks_on, :south),
      ]),
    ),
    (none, :next_week),
    (409, :remove_last_bench(:south)),
    (200, :cancel(:ann, :second_newest)),
    (409, :move(:ann, :second_newest, from: :last_week, route: [(:one_week_on, :south)])),
    (204, :remove_last_bench(:south)),
  ])
}

test "the service agrees with the model through a season of closures" {
  expect_season([
    (201, :reserve(:ann, :north, :fern, pots: 3, starts_in: 0, age: 0, route: [])),
    (409, :close_bench(:north, :first, starts_in: 0, weeks: 3)),
    (200, :close_bench(:north, :first, starts_in: 0, weeks: 2)),
    (409, :close_bench(:north, :second, starts_in: 1, weeks: 1)),
    (200, :close_bench(:north, :second, starts_in: 0, weeks: 1)),
    (409, :close_bench(:north, :first, starts_in: 1, weeks: 1)),
    (200, :close_bench(:north, :third, starts_in: 2, weeks: 3)),
    (200, :close_bench(:south, :first, starts_in: 1, weeks: 2)),
    (
      409,
      :move(:ann, :newest, from: :this_week, route: [
        (:one_week_on, :south),
        (:one_week_on, :north),
      ]),
    ),
    (409, :reserve(:bo, :north, :ivy, pots: 1, starts_in: 2, age: 0, route: [])),
    (409, :remove_last_bench(:north)),
    (none, :next_week),
    (200, :delay(:newest, weeks: 1)),
    (409, :close_bench(:north, :first, starts_in: 0, weeks: 2)),
    (204, :reopen_bench(:north, :third)),
    (200, :close_bench(:north, :first, starts_in: 0, weeks: 2)),
    (201, :add_bench(:north)),
    (200, :close_bench(:north, :third, starts_in: 0, weeks: 3)),
    (409, :remove_last_bench(:north)),
    (none, :next_week),
    (none, :next_week),
    (204, :remove_last_bench(:north)),
    (204, :remove_last_bench(:north)),
    (200, :close_bench(:south, :second, starts_in: 0, weeks: 1)),
  ])
}
