// Managers add accounts, and hand out their tokens.
import error
import json { Json }
import sql
import server/auth
import server/db { Tx }
import server/http { Created, MaybeStaff }
import server/verbs { Verbs }
import ./access { Account, AccountForManager, Bearer, Manager, Name, Paging, Role }

pub fn add_routes(edit router: http.Router<Bearer>) {
  router.read("GET /accounts", list_accounts)
  router.change("POST /accounts", add_account)

  // A token is never stored, so a retry can't be sent the same one. It gets a new one.
  router.change("POST /accounts/:id/token", replace_token, key: :ignored)
  router.change("DELETE /accounts/:id/token", revoke_token)
}

fn list_accounts(user: MaybeStaff<Bearer>, paging: Paging) -> http.Response {
  if access.accounts_for_manager(user) is some(rows) {
    return http.json(200, json.encode(db.page<AccountForManager>(rows, "id", paging.page())))
  }

  http.json(200, json.encode(db.page<Account>(access.accounts(), "id", paging.page())))
}

data NewAccount is Json { name: Name, role: Role }

fn add_account(manager: Manager, edit tx: Tx, new: NewAccount) -> Created<Account> {
  added = tx.execute_one<Account>("""
    insert into {access.managed_accounts(manager)} (name, role) values ({new.name}, {new.role})
    on conflict (name) do nothing returning id, name, role
    """)
  Created(added else fail error.conflict("an account has that name", code: "name_taken"))
}

// The account's last token stops working. Any that its owner issued go on.
fn replace_token(manager: Manager, edit tx: Tx, id: Int) -> http.Response {
  // Whoever issues a token has seen it. So only ADMIN_TOKEN gets a manager's, and nobody admin's.
  claim before auth.new_token {
    id != 1
      and any Tx.find<Account, sql.Rows<Account>, Int>(_, _, found_id) returned some(owner) {
        found_id == id and (owner.role == :grower or manager.has_admin_token())
      }
  }

  access.check_may_issue(edit tx, manager, id)
  token = auth.new_token()
  tx.must_change("""
    update {access.managed_accounts(manager)}
    set token_hash = {token.hash}, token_issued_by = {manager.account_id()} where id = {id}
    """)
  http.json_with_token(201, "token", token)
}

// This is for someone who has left, and may have kept any token that they issued. So those end too.
// Everyone's batches stay, since the plants do.
fn revoke_token(manager: Manager, edit tx: Tx, id: Int) {
  if id == access.admin_id { return }  // It has no token, and what ADMIN_TOKEN issued stays.

  // These can't be one statement. The first waits for a token that they're issuing, and only a
  // statement that begins after that wait can see it.
  accounts = access.managed_accounts(manager)
  tx.must_change("update {accounts} set token_hash = null, token_issued_by = null where id = {id}")
  tx.execute(
    "update {accounts} set token_hash = null, token_issued_by = null where token_issued_by = {id}"
  )
}
