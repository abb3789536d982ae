// Who is calling, and which rows they may reach. A statement can only take a table from one of
// these functions, so a handler can't write to one without the caller that the function asks for.

import error
import json { Json }
import sql { Row }
import server/auth
import server/config
import server/db { Tx }
import server/http { MaybeStaff, Staff }
import server/owned
import server/row_ids { Id }
import server/tables
import server/verbs

// ## Callers
// A handler's first parameter is `SignedIn` or `MaybeStaff` if it only reads, and otherwise a
// Writer or a Manager.

// Whose token a request has. ADMIN_TOKEN isn't stored, so it has no hash.
pub type Bearer { account_id: Int, token_hash: [u8; 32]? }

// In order of rank, since the library knows a role by its number.
pub type Role = grower | manager
pub Role is Json
pub Role is Row

// The first migration adds this account, which is a manager. Only ADMIN_TOKEN signs in as it.
pub const admin_id = 1

data TokenOwner is Row { id: Int, role: Role }

// The admin's token is a setting. Every other is stored, as its hash.
pub fn sign_in(request: http.SignInRequest, admin_token: config.Tokens) -> auth.SignIn<Bearer> {
  proof = auth.verify_token(request.bearer(), admin_token)
  if proof is not none {
    admin = Bearer { account_id: admin_id, token_hash: none }
    return auth.by_proof_lookup_with_id(proof, _ => :found(copy admin, Int(Role.manager)), id_of)
  }

  auth.by_hash_with_id(request.bearer(), find_bearer, id_of)
}

fn id_of(bearer: Bearer) -> Text { "{bearer.account_id}" }

fn find_bearer(take hash: [u8; 32]) -> auth.LookupResult<Bearer> {
  owner = Accounts.whole().find_by_token<TokenOwner>("token_hash", hash) else return :unknown
  :found(Bearer { account_id: owner.id, token_hash: hash }, Int(owner.role))
}

// A grower or a manager, whose token can't be revoked until their change is over.
pub check Writer { user: MaybeStaff<Bearer> }

pub Writer is verbs.Caller<Bearer> {
  checks = ["token"]
  fn admit(take by: MaybeStaff<Bearer>, _: (), edit tx: Tx) -> Writer {
    hold_token(edit tx, by.caller.id)
    Writer { user: by }
  }
}

// The same, for a manager alone.
pub check Manager { staff: Staff<Bearer> }

pub Manager is verbs.Caller<Bearer> {
  checks = ["token"]
  fn admit(take by: Staff<Bearer>, _: (), edit tx: Tx) -> Manager {
    hold_token(edit tx, by.id)
    Manager { staff: by }
  }
}

pub fn Manager.account_id(self) -> Int { @staff.id.account_id }
pub fn Manager.has_admin_token(self) -> Bool { @staff.id.token_hash is none }

// A token may have ended since its request signed in. So this looks again, and locks the account:
// a revocation waits for a change that got here first, and any later change is refused. The lock
// isn't a shared one, since a stream of those could keep a revocation waiting.
pub fn hold_token(edit tx: Tx, bearer: Bearer) {
  claim if succeeds and bearer.token_hash is not none { Tx.one<Int> returned some(_) }

  hash = bearer.token_hash else return
  accounts = Accounts.whole().shared()
  _ = tx.one<Int>("select id from {accounts} where token_hash = {hash} for no key update")
    else fail error.new(401, "sign in to do this")
}

// ## Tables
// Everyone works in one greenhouse, so anyone who is signed in may read all of its plans.

pub type Name = Text
  where 1 <= it.char_count() <= 100 and not it.is_blank(),
    "must have 1 to 100 characters, and not be blank"

// Reads a list's `after` and `limit` from the query string.
pub type Paging = owned.Wanted<100>

pub type Accounts {}
pub data Account is Json, Row { id: Id<Accounts>, name: Text, role: Role }

Accounts is tables.Unowned {
  name = "account"
  Public = Account
}

// This allows an `Id<Accounts>`. A change that replies with a row's text needs one, so that the
// reply isn't repeated after the row has been deleted.
pub Accounts is row_ids.Table {
  Key = Int
  fn column() -> row_ids.Column { Accounts.whole().ids_in("id") }
}

pub fn accounts() -> sql.Rows<Account> { Accounts.readable() }

// `token_issued_by` is none if there's no token, or it's from before issuers were recorded.
pub data AccountForManager is Json, Row {
  id: Id<Accounts>,
  name: Text,
  role: Role,
  has_token: Bool,
  token_issued_by: Int?,
}

// Only a manager is told who has a token, so this is none for a grower.
pub fn accounts_for_manager(user: MaybeStaff<Bearer>) -> sql.Rows<AccountForManager>? {
  claim (result is none) == (user.staff is none)

  all = Accounts.whole().for_staff(try user.staff)
  rows: sql.Rows<AccountForManager> =
    "select id, name, role, token_hash is not null as has_token, token_issued_by from {all}"
  rows
}

pub fn managed_accounts(manager: Manager) -> sql.Writable<Accounts, sql.Everyone> {
  Accounts.whole().for_staff(manager.staff)
}

// An account never changes its role, so this needs no lock.
pub fn check_may_issue(edit tx: Tx, manager: Manager, account_id: Int) {
  owner = error.found(tx.find<Account>(accounts(), account_id))
  if account_id == admin_id { fail error.forbidden("admin only signs in with ADMIN_TOKEN") }
  if owner.role == :manager and not manager.has_admin_token() {
    fail error.forbidden("only ADMIN_TOKEN issues a manager's token")
  }
}

pub type Zones {}
Zones is tables.Shared { name = "zone" }

pub Zones is row_ids.Table {
  Key = Int
  fn column() -> row_ids.Column { Zones.whole().ids_in("id") }
}

pub fn zones() -> sql.Rows<Zones> { Zones.rows().read_only() }
pub fn zones_to_lock() -> sql.Writable<Zones, sql.Everyone> { Zones.rows() }
pub fn managed_zones(_: Manager) -> sql.Writable<Zones, sql.Everyone> { Zones.rows() }

pub type Crops {}
Crops is tables.Shared { name = "crop" }

pub Crops is row_ids.Table {
  Key = Int
  fn column() -> row_ids.Column { Crops.whole().ids_in("id") }
}

pub fn crops() -> sql.Rows<Crops> { Crops.rows().read_only() }
pub fn crops_to_lock() -> sql.Writable<Crops, sql.Everyone> { Crops.rows() }
pub fn managed_crops(_: Manager) -> sql.Writable<Crops, sql.Everyone> { Crops.rows() }

pub type Benches {}

Benches is tables.Shared {
  name = "bench"
  fixed = ["zone_id", "area_cm2"]
}

pub Benches is row_ids.Table {
  Key = Int
  fn column() -> row_ids.Column { Benches.whole().ids_in("id") }
}

pub fn benches() -> sql.Rows<Benches> { Benches.rows().where("removed_week is null").read_only() }
pub fn managed_benches(_: Manager) -> sql.Writable<Benches, sql.Everyone> { Benches.rows() }

pub type Batches {}

Batches is tables.OfMember {
  name = "batch"
  member_column = "grower_id"
}

pub Batches is row_ids.Table {
  Key = Int
  fn column() -> row_ids.Column { Batches.whole().ids_in("id") }
}

pub fn batches() -> sql.Rows<Batches> { Batches.whole().shared().read_only() }

pub fn own_batches(grower: Writer) -> sql.Writable<Batches> {
  Batches.writable(grower.user.caller.owner())
}

pub fn managed_batches(manager: Manager) -> sql.Writable<Batches, sql.Everyone> {
  Batches.whole().for_staff(manager.staff)
}

// A manager may move or cancel anyone's batch, and a grower only their own.
pub fn changeable_batches(writer: Writer) -> sql.Writable<Batches, sql.Everyone> {
  if writer.user.staff is some(staff) { return Batches.whole().for_staff(staff) }
  Batches.whole().shared().where("grower_id = {writer.user.caller.id.account_id}")
}

// package.stet lets only ledger.stet write to these two.
pub type Reservations {}
Reservations is tables.Shared { name = "reservation" }

pub type ZoneWeeks {}
ZoneWeeks is tables.Shared { name = "zone_week" }

pub fn reservations() -> sql.Rows<Reservations> { Reservations.rows().read_only() }
pub fn reservations_to_write() -> sql.Writable<Reservations, sql.Everyone> { Reservations.rows() }
pub fn zone_weeks_to_write() -> sql.Writable<ZoneWeeks, sql.Everyone> { ZoneWeeks.rows() }
