// A service where greenhouse growers reserve bench space for crops that spread as they grow. Any
// number of copies can share the database. NOTES.md lists the rules that must always hold.

import cores
import settings
import sql
import system
import server/config
import server/db { Db, Tx }
import server/http
import ./access { Bearer, Role }
import ./accounts
import ./batches
import ./benches
import ./crops
import ./database
import ./forecast
import ./ledger
import ./refusals
import ./space
import ./zones

fn add_routes(edit router: http.Router<Bearer>) {
  // Every route that writes is for managers alone, apart from these three.
  claim before http.Router.adds(_, route, _) {
    not route.writes
      or route.entry is :staff
      or route.text == "POST /batches"
      or route.text == "POST /batches/:id/move"
      or route.text == "POST /batches/:id/cancel"
  }

  // Only the health check needs no token.
  claim before http.Router.adds(_, route, _) {
    route.entry is :credential | :maybe_staff | :staff or route.text == "GET /healthz"
  }

  accounts.add_routes(edit router)
  zones.add_routes(edit router)
  benches.add_routes(edit router)
  crops.add_routes(edit router)
  batches.add_routes(edit router)
  forecast.add_routes(edit router)
  router.health("/healthz", () => true)
}

// Nothing is written until its transaction has made sure of the caller's token.
claim before Db.write inside db.change { access.hold_token returned _ }

// Only these write an account, and the one that issues a token claims who may have whose.
claim never uses access.managed_accounts except [
  accounts.add_account,
  accounts.replace_token,
  accounts.revoke_token,
]

// Every route that changes a reservation goes through the ledger's check.
claim never uses ledger.LockedZones.write except [ledger.LockedZones.replace_plan]
claim never uses access.reservations_to_write except [ledger.LockedZones.write]

claim never uses ledger.LockedZones.replace_plan except [
  batches.reserve,
  batches.move_batch,
  batches.delay,
  batches.cancel,
]

// A bench is only added or reopened, or else removed or closed after its check.
claim never uses access.managed_benches except [
  benches.add_bench,
  benches.mark_removed,
  benches.set_closure,
]

claim never uses benches.find except [benches.lock_bench]
claim never uses benches.mark_removed except [benches.remove_bench]
claim never uses benches.set_closure except [benches.close_bench, benches.reopen_bench]

// A zone is checked and written in the transaction that locked it.
claim before ledger.LockedZones.replace_plan(locked, _, _, _) inside db.change {
  ledger.lock returned locked
}

claim before ledger.LockedZones.check_can_spare(locked, _, _, _) inside db.change {
  ledger.lock returned locked
}

// A batch is planned from a schedule that can't be replaced until its transaction ends.
claim before space.planted(_, schedule, _, _, _) inside db.change {
  any Tx.find_for_update<crops.Crop, access.Crops, sql.Everyone, Int> returned some(crop) {
    crop.cm2_per_pot == schedule
  }
}

claim never uses access.crops_to_lock except [crops.lock]

// Nothing else says that a zone is full.
claim never uses refusals.zone_full except [ledger.check_fits]

claim never uses ledger.check_fits except [
  ledger.LockedZones.replace_plan,
  ledger.LockedZones.check_can_spare,
]

// Fails if the token is short, or no request could send it. No message has its text.
//
// The setting is read twice. These checks need its text, which only a secret gives. Signing in
// needs a `config.Tokens`, which holds just a hash, and which the library won't make from a text.
fn read_admin_token() -> config.Tokens {
  secret = settings.secret("ADMIN_TOKEN") else fail config.invalid("ADMIN_TOKEN", "it isn't set")
  token: Str = secret.expose()
  if token.size < 16 {
    fail config.invalid("ADMIN_TOKEN", "it's under 16 bytes, so it could be guessed")
  }

  if token.starts_with(" ") or token.ends_with(" ") {
    fail config.invalid("ADMIN_TOKEN", "it begins or ends with a space, which no request can send")
  }

  if token.char_list().any(c => c is '\u{0}'..='\u{1f}' | '\u{7f}'..='\u{9f}') {
    fail config.invalid(
      "ADMIN_TOKEN",
      "it has a control character, such as a newline, which no request can send",
    )
  }

  config.token_from_env("ADMIN_TOKEN", owner: "ADMIN_TOKEN")
}

// HOSTS lists the names that the server answers to, and DATABASE_URL names the database.
pub fn main() {
  // The routes that are for staff need a manager's rank.
  claim before http.serve(config: given) { given.staff_role == Int(Role.manager) }

  system.private_file_modes()  // so that this machine's other users can't read what it saves
  host = settings.host("HOST") else "127.0.0.1"
  port = settings.port("PORT") else 8080
  admin_token = read_admin_token()
  http_config = http.Config { max_body: 65_536, staff_role: Int(Role.manager) }

  // Check the settings first, since a migration can't be undone.
  http_config.validate(host)

  // Everyone who books a zone reads and writes the same weeks, so serializable transactions would
  // keep undoing each other. They wait for the zone's lock instead (ledger.stet).
  var opened = db.open_from_settings(db.all_read_committed())
  opened.migrate<database.Migrations>()

  // Up to four cores serve requests. They share what's created above, and the database's
  // connections. Each has its own copy of anything that's created inside this call
  // (`stet doc SERVICE.cores`).
  cores.each(config.core_count(port), _ => {
    with Db = opened {
      http.serve(
        host,
        port,
        http_config,
        request => access.sign_in(request, admin_token),
        refusals.respond,
        add_routes,
      )
    }
  })
}
