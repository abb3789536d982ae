import codec
import json
import sql
import tasks
import server/scenarios { Reply, TestClient, anonymous, wait }
import server/test_db
import server/two_worlds
import ./helpers {
  admin, all_rows, book, geranium, is_refused, lock_zone, n2, new_account, new_crop, new_person,
  new_zone, north_id, put_closure, set_up, south_id, week, while_locked, with_older_database,
  with_server, with_token,
}

with scenarios

test "only managers hand out tokens, and a new token ends the last one" {
  with_server(() => {
    ann = new_person("ann")
    expect ann.post("/accounts", `{"name":"eve","role":"manager"}`).status() == 403
    expect ann.post("/accounts/2/token", "").status() == 403
    expect admin().post("/accounts/2/token", "").status() == 201
    expect ann.post("/accounts/2/token", "").status() == 401
    expect admin().post("/accounts/99/token", "").status() == 404
  })
}

test "each account has its own name" {
  with_server(() => {
    _ = new_person("ann")
    expect is_refused(
      admin().post("/accounts", `{"name":"ann","role":"grower"}`),
      409,
      "name_taken",
    )
  })
}

test "a grower's list of accounts has names and roles, and nothing of their tokens" {
  with_server(() => {
    expect new_person("ann").get("/accounts").json_at("items")
      == `[{"id":1,"name":"admin","role":"manager"},{"id":2,"name":"ann","role":"grower"}]`
  })
}

test "a manager revokes a token" {
  with_server(() => {
    ann = new_person("ann")
    expect ann.delete("/accounts/2/token").status() == 403
    expect admin().delete("/accounts/2/token").status() == 204
    expect ann.get("/zones").status() == 401
  })
}

test "revoking a token leaves everyone else's, and that person's batches" {
  with_server(() => {
    people = ["ann", "bo", "cy"].map(name => new_person(name))
    (zone, crop) = (new_zone("North", [100]), new_crop("Fern", [1]))
    booked = book(people[1], zone, crop, 10, "2027-W10")
    expect admin().delete("/accounts/3/token").status() == 204
    expect people.map(person => person.get("/zones").status()) == [200, 401, 200]
    expect people[0].get("/batches/{booked.int_at("id")}").body == booked.body
  })
}

test "a new token for one person leaves everyone else's" {
  with_server(() => {
    people = ["ann", "bo", "cy"].map(name => new_person(name))
    expect admin().post("/accounts/3/token", "").status() == 201
    expect people.map(person => person.get("/zones").status()) == [200, 401, 200]
  })
}

test "a token isn't stored in its account, and a retry with the same key gets a new one" {
  with_server(() => {
    _ = new_person("ann")
    manager = admin().with_header("idempotency-key", "first")
    tokens = [0, 1].map(_ => manager.post("/accounts/2/token", "").text_at("token"))
    expect tokens.map(token => with_token("ann", token).get("/zones").status()) == [401, 200]

    stored = test_db.rows("select account::text from account")
    for token in tokens {
      expect not stored.any(
        row => row[0]?.contains(token) == true or row[0]?.contains(codec.hex(token)) == true
      )
    }
  })
}

test "no reply to a grower or a stranger depends on someone else's token" {
  two_worlds.run(with_server, worlds => {
    (ann, bo) = (new_person("ann"), new_person("bo"))
    (zone, crop) = (new_zone("North", [100]), new_crop("Fern", [1]))
    expect book(ann, zone, crop, 10, "2027-W10").status() == 201
    _ = worlds.secretly(
      owner: ann,
      outsiders: [bo, anonymous()],
      () => admin().delete("/accounts/2/token"),
    )
    expect bo.post("/batches/1/cancel", "").status() == 403
    expect anonymous().post("/batches/1/cancel", "").status() == 401
    worlds.also_get(["/zones/{zone}/weeks/2027-W10/batches"])
  })
}

// ## Who may issue a token
// Adds the managers meg (account 2) and max (3), who have tokens from ADMIN_TOKEN, and the growers
// ann (4), bob (5) and cy (6), who have none. Returns the managers.
fn new_team() -> (TestClient, TestClient) {
  managers = (new_person("meg", "manager"), new_person("max", "manager"))
  for name in ["ann", "bob", "cy"] { _ = new_account(name, "grower") }
  managers
}

fn ask_for_token(issuer: TestClient, id: Int) -> Reply { issuer.post("/accounts/{id}/token", "") }

fn issue(issuer: TestClient, id: Int) -> TestClient {
  with_token("account {id}", ask_for_token(issuer, id).text_at("token"))
}

fn sign_ins(clients: [TestClient]) -> List<Int> {
  clients.map(client => client.get("/zones").status())
}

test "only ADMIN_TOKEN issues a manager's token, and nobody issues admin's" {
  with_server(() => {
    (meg, max) = new_team()
    added = meg.post("/accounts", `{"name":"eve","role":"manager"}`).int_at("id")
    for id in [1, 2, 3, added] { expect (id, ask_for_token(meg, id).status()) == (id, 403) }
    expect sign_ins([meg, max]) == [200, 200]
    expect ask_for_token(meg, 99).status() == 404

    expect ask_for_token(admin(), 1).status() == 403
    expect ask_for_token(admin(), 3).status() == 201
  })
}

test "revoking admin's token ends nothing" {
  with_server(() => {
    (meg, max) = new_team()
    ann = issue(admin(), 4)
    expect meg.delete("/accounts/1/token").status() == 204
    expect sign_ins([admin(), meg, max, ann]) == [200, 200, 200, 200]
  })
}

// Before issuers were recorded, admin and each of these was issued a token, which is their name
// twice.
const rows_before_issuers: Sql = """
  insert into account (name, role) values ('meg', 'manager'), ('max', 'manager'), ('ann', 'grower');
  update account set token_hash = sha256(convert_to(name || name, 'UTF8'))
  """

fn with_older_token(name: Str) -> TestClient { with_token(name, name.repeat(2)) }

test "admin's token from before issuers were recorded stops working, and the others go on" {
  with_older_database(:before_token_issuers, rows_before_issuers, () => {
    expect sign_ins(["admin", "meg", "max", "ann"].map(name => with_older_token(name)))
      == [401, 200, 200, 200]
  })
}

// ## A manager who leaves
test "a manager who has left can do nothing with the tokens that they kept" {
  with_server(() => {
    (meg, _) = new_team()
    expect ask_for_token(meg, 1).status() == 403
    kept = issue(meg, 4)
    (zone, crop) = (new_zone("North", [100]), new_crop("Fern", [1]))
    expect book(kept, zone, crop, 10, "2027-W10").status() == 201

    expect admin().delete("/accounts/2/token").status() == 204
    expect kept.post("/batches/1/cancel", "").status() == 401
    expect ask_for_token(kept, 2).status() == 401
  })
}

test "revoking a manager ends the tokens that they issued, and leaves the batches" {
  with_server(() => {
    (meg, max) = new_team()
    (ann, bob, cy) = (issue(meg, 4), issue(max, 5), issue(admin(), 6))
    (zone, crop) = (new_zone("North", [100]), new_crop("Fern", [1]))
    booked = book(ann, zone, crop, 10, "2027-W10")

    expect max.delete("/accounts/2/token").status() == 204
    expect sign_ins([meg, ann, max, bob, cy]) == [401, 401, 200, 200, 200]
    expect max.get("/batches/1").body == booked.body
    expect issue(max, 4).post("/batches/1/cancel", "").status() == 200
  })
}

test "a manager's new token signs no grower out, and a revocation reaches back past it" {
  with_server(() => {
    (meg, max) = new_team()
    (ann, _) = (issue(meg, 4), issue(meg, 5))
    bob = issue(max, 5)
    renewed = issue(admin(), 2)
    expect sign_ins([meg, ann]) == [401, 200]

    cy = issue(renewed, 6)
    expect admin().delete("/accounts/2/token").status() == 204
    expect sign_ins([ann, cy, bob]) == [401, 401, 200]
  })
}

// ## Who needs a new token
// Returns what a manager's list says of each account's token: its issuer's id, "unknown" or "none".
fn listed_issuers(manager: TestClient) -> List<Text> {
  json.parse(manager.get("/accounts").body).at("items").items().map(account => {
    match (account.at("has_token").bool(), account.at("token_issued_by").opt_int()) {
      (true, some(id)) => "{id}"
      (true, none) => "unknown"
      (false, none) => "none"
      (false, some(_)) => panic("an issuer with no token")
    }
  })
}

test "a manager's list says who has a token and who issued it, and a grower's doesn't" {
  with_server(() => {
    (meg, max) = new_team()
    (_, bob, _) = (issue(meg, 4), issue(max, 5), issue(admin(), 6))
    expect listed_issuers(max) == ["none", "1", "1", "2", "3", "1"]
    before = bob.get("/accounts")

    expect max.delete("/accounts/2/token").status() == 204
    expect listed_issuers(max) == ["none", "none", "1", "none", "3", "1"]
    expect max.get("/accounts").json_at("items.3")
      == `{"id":4,"name":"ann","role":"grower","has_token":false}`
    expect max.get("/accounts").json_at("items.4")
      == `{"id":5,"name":"bob","role":"grower","has_token":true,"token_issued_by":3}`
    expect before.json_at("items.4") == `{"id":5,"name":"bob","role":"grower"}`
    expect bob.get("/accounts").body == before.body
  })
}

test "a manager's list comes in pages" {
  with_server(() => {
    (meg, _) = new_team()
    last = meg.get("/accounts?after={meg.get("/accounts?limit=5").text_at("next")}")
    expect last.body == `{"items":[{"id":6,"name":"cy","role":"grower","has_token":false}]}`
  })
}

test "a token from before issuers were recorded shows no issuer, and outlasts a manager's revocation" {
  with_older_database(:before_token_issuers, rows_before_issuers, () => {
    expect listed_issuers(admin()) == ["none", "unknown", "unknown", "unknown"]
    expect admin().delete("/accounts/2/token").status() == 204
    expect sign_ins([with_older_token("meg"), with_older_token("ann")]) == [401, 200]
    expect listed_issuers(admin()) == ["none", "none", "unknown", "unknown"]
  })
}

// ## A model of tokens
// It remembers every token that there has been, since whoever saw one may have kept it. It begins
// with `rows_before_issuers`, and bob, who has no token.
table Who | id: Int | is_manager: Bool {
  admin   | 1       | true
  meg     | 2       | true
  max     | 3       | true
  ann     | 4       | false
  bob     | 5       | false
}

// ADMIN_TOKEN and the tokens from before issuers were recorded have no issuer.
data Token { client: TestClient, owner: Who, issuer: Who? = none, works: Bool = true }

// `by` uses the last token that they were given, even if it has ended.
type Step = issue(by: Who, owner: Who) | revoke(by: Who, owner: Who)

// Takes a step in both the service and the model.
fn take_step(edit tokens: List<Token>, step: Step) {
  (:issue(by, owner) | :revoke(by, owner)) = step
  used = copy (tokens.last_where(token => token.owner == by) else return)
  is_issue = step is :issue(_, _)
  reply =
    used.client.call(if is_issue { "POST" } else { "DELETE" }, "/accounts/{owner.id}/token", "")

  if not used.works {
    expect reply.status() == 401
  } else if not by.is_manager {
    expect reply.status() == 403
  } else if not is_issue {
    expect reply.status() == 204
    for edit token in tokens {
      if owner != :admin and (token.owner == owner or token.issuer == owner) { token.works = false }
    }
  } else if owner == :admin or (owner.is_manager and by != :admin) {
    expect reply.status() == 403
  } else {
    expect reply.status() == 201
    for edit token in tokens {
      if token.owner == owner { token.works = false }
    }

    tokens.push(Token { client: with_token(owner.name, reply.text_at("token")), owner, issuer: by })
  }
}

fn listed_issuer(tokens: [Token], who: Who) -> Text {
  if who == :admin { return "none" }
  token = tokens.first_where(token => token.owner == who and token.works) else return "none"
  if token.issuer is some(issuer) { "{issuer.id}" } else { "unknown" }
}

type Steps = List<Step> where it.size <= 12

test "just the tokens that a plain model expects sign in" (steps: Steps) {
  set_time_limit(5m)
  with_older_database(:before_token_issuers, rows_before_issuers, () => {
    _ = new_account("bob", "grower")
    var tokens: List<Token> = [Token { client: admin(), owner: :admin }]
    for owner in [Who.meg, Who.max, Who.ann] {
      tokens.push(Token { client: with_older_token(owner.name), owner })
    }

    // meg has issued a token from the start, and is revoked in the end, whatever comes between.
    for step in [Step.issue(:meg, :bob)] + steps + [Step.revoke(:admin, :meg)] {
      take_step(edit tokens, step)
      expect sign_ins(tokens.map(token => token.client))
        == tokens.map(token => if token.works { 200 } else { 401 })
      expect listed_issuers(admin()) == Who.all.map(who => listed_issuer(tokens, who))
    }
  })
}

// ## A token that ends during a request
// Sends a request whose body takes a second to arrive, and calls `meanwhile` before it has.
fn send_slowly(client: TestClient, request: Str, meanwhile: concurrent fn()) -> Int {
  [method, path, body] = request.words().list() else panic("a method, a path and a body")
  (reply, _) = tasks.all(
    () => client.with_slow_body(1s).call(method, path, body),
    () => {
      wait(300ms)
      meanwhile()
    },
  )

  reply.status()
}

test "a manager can't undo their own revocation with a request that they began before it" {
  with_server(() => {
    status = send_slowly(new_person("meg", "manager"), `POST /accounts/2/token {}`, () => {
      expect admin().delete("/accounts/2/token").status() == 204
    })

    expect status == 401
  })
}

// A request to each route that writes. Each is accepted in the greenhouse of the test below.
const every_change: List<Text> = [
  `POST /accounts {"name":"eve","role":"manager"}`,
  `POST /accounts/2/token {}`,
  `DELETE /accounts/2/token {}`,
  `POST /zones {"name":"East"}`,
  `POST /zones/1/benches {"name":"B9","area_cm2":5}`,
  `DELETE /zones/1/benches/1 {}`,
  `PUT /zones/1/benches/2/closure {"from":"2027-W14","to":"2027-W15"}`,
  `DELETE /zones/1/benches/2/closure {}`,
  `POST /crops {"name":"Ivy","cm2_per_pot":[1]}`,
  `PUT /crops/1/schedule {"cm2_per_pot":[2]}`,
  `POST /batches {"zone_id":1,"crop_id":1,"pots":1,"start_week":"2027-W10"}`,
  `POST /batches/1/move {"moves":[{"week":"2027-W11","zone_id":1}]}`,
  `POST /batches/1/delay {"weeks":1}`,
  `POST /batches/1/cancel {}`,
]

test "no change is made once its token has been revoked or replaced" {
  set_time_limit(5m)
  (request, ending) = (each(every_change), each("DELETE", "POST"))
  with_server(() => {
    expect book(set_up(), south_id, geranium, 100, week(1)).status() == 201
    expect put_closure(admin(), north_id, n2, week(3), week(4)).status() == 200
    meg_id = new_account("meg", "manager")
    before = all_rows()
    status = send_slowly(issue(admin(), meg_id), request, () => {
      expect admin().call(ending, "/accounts/{meg_id}/token", "").status() < 300
    })

    expect status == 401 and all_rows() == before

    // The same request is accepted if the token lasts.
    expect send_slowly(issue(admin(), meg_id), request, () => {}) < 300
  })
}

test "no change that was waiting for its zone is saved after its token's revocation is answered" {
  set_time_limit(5m)
  with_server(() => {
    (ann, zone, crop) = (new_person("ann"), new_zone("North", [100]), new_crop("Fern", [1]))
    (statuses, listed) = simulate(
      only: [],
      () => tasks.all(
        () => tasks.map_index(6, _ => book(ann, zone, crop, 1, "2027-W10").status()),
        () => {
          expect admin().delete("/accounts/2/token").status() == 204
          admin().get("/batches").int_at("items.size")
        },
      ),
    )

    expect (statuses.count(status => status == 201), statuses.count(status => status == 401))
      == (listed, 6 - listed)
    expect admin().get("/batches").int_at("items.size") == listed
  })
}

test "when two managers revoke each other at once, one of them is left" {
  set_time_limit(5m)
  with_server(() => {
    managers = [new_person("meg", "manager"), new_person("max", "manager")]

    // The slow bodies let both sign in before either change begins.
    statuses = simulate(only: [], () => tasks.map_index(2, i => {
      managers[i].with_slow_body(1s).call("DELETE", "/accounts/{3 - i}/token", `{}`).status()
    }))

    expect statuses.sorted() == [204, 401]
    expect managers.map(manager => manager.get("/zones").status())
      == statuses.map(status => if status == 204 { 200 } else { 401 })
  })
}

// ## A manager who leaves during a request
// Revokes meg, and returns how many batches there are once that has been answered.
fn revoke_meg() -> Int {
  expect admin().delete("/accounts/2/token").status() == 204
  admin().get("/batches").int_at("items.size")
}

// Returns the status of a sign-in with the token that a reply gave.
fn sign_in_with(issued: Reply) -> Int {
  with_token("issued", issued.text_at("token")).get("/zones").status()
}

test "nothing that a manager issued outlasts their revocation, when all act at once" {
  set_time_limit(5m)
  with_server(() => {
    (meg, _) = new_team()
    (ann, zone, crop) = (issue(meg, 4), new_zone("North", [100]), new_crop("Fern", [1]))
    (bookings, for_bob, listed) = simulate(
      only: [],
      () => tasks.all(
        () => tasks.map_index(6, _ => book(ann, zone, crop, 1, "2027-W10")),
        () => ask_for_token(meg, 5),
        () => revoke_meg(),
      ),
    )

    booked = bookings.filter(reply => reply.status() != 401)
    expect booked.size == listed and admin().get("/batches").int_at("items.size") == listed
    for reply in booked {
      expect reply.status() == 201
        and admin().get("/batches/{reply.int_at("id")}").body == reply.body
    }

    expect for_bob.status() == 401 or sign_in_with(for_bob) == 401
    expect sign_ins([meg, ann]) == [401, 401]
  })
}

const lock_bob: Sql = "update account set name = name where id = 5"

test "a manager's revocation ends a token that they're in the middle of issuing" {
  with_server(() => {
    (meg, _) = new_team()
    (for_bob, _) = while_locked(lock_bob, () => ask_for_token(meg, 5), () => revoke_meg())
    expect sign_in_with(for_bob) == 401
  })
}

test "a manager's revocation waits for a change that's using a token that they issued" {
  with_server(() => {
    (meg, _) = new_team()
    (ann, zone, crop) = (issue(meg, 4), new_zone("North", [100]), new_crop("Fern", [1]))
    (status, listed) = while_locked(
      lock_zone(zone),
      () => book(ann, zone, crop, 1, "2027-W10").status(),
      () => revoke_meg(),
    )

    expect (status, listed) == (201, 1)
  })
}

test "a manager's revocation leaves a token that someone else issues at that moment" {
  is_issued_first = each(true, false)
  with_server(() => {
    (meg, max) = new_team()
    from_meg = issue(meg, 5)
    from_max = if is_issued_first {
      while_locked(lock_bob, () => ask_for_token(max, 5), () => revoke_meg()).0
    } else {
      while_locked(lock_bob, () => revoke_meg(), () => ask_for_token(max, 5)).1
    }

    expect sign_in_with(from_max) == 200 and sign_ins([meg, from_meg]) == [401, 401]
  })
}
