// Stewards add accounts, and hand out their tokens. Their owners can then replace those.
import error
import json { Json }
import sql { Row }
import server/auth
import server/db { Page, Tx }
import server/http { Staff }
import server/owned
import server/verbs { Verbs }
import ./access { Login, Role, Steward, TokenHolder }
import ./names { Name }

pub fn add_routes(edit router: http.Router<Login>) {
  // A token is never stored, so a retry can't be sent the same one.
  router.change("POST /accounts", add_account, key: :ignored)
  router.change("POST /accounts/:id/token", replace_token, key: :ignored)
  router.change("POST /token", replace_own_token, key: :ignored)
  router.read("GET /accounts", list_accounts)
}

data NewAccount is Json { name: Name, role: Role = :member }

fn add_account(steward: Steward, edit tx: Tx, new: NewAccount) -> http.Response {
  token = auth.new_token()
  id = tx.execute_one<Int>("""
    insert into {access.accounts_for_steward(steward)} (name, name_key, role, token_hash)
    values ({new.name}, {names.key(new.name)}, {new.role}, {token.hash})
    on conflict (name_key) do nothing returning id
    """)
    else fail error.conflict("That name is taken.", code: "name_taken")

  http.json(201, json.object().put("id", id).finish()).with_token("token", token)
}

// An older build's keys told more names apart, so a new name could be the twin of one of its
// accounts. This isn't a migration, because SQL can't work out the same keys.
pub fn refresh_name_keys() {
  stored = db.all<access.KeyedName>("select * from {access.keyed_names()} keyed order by id")
  for account in stored {
    key = names.key(account.name)
    if key != account.name_key { _ = db.execute(access.set_name_key_if_free(account.id, key)) }
  }
}

// The account's last token stops working, and the new one doesn't show its hidden picks.
fn replace_token(steward: Steward, edit tx: Tx, id: Int) -> http.Response {
  check_has_stored_token(id)
  token = auth.new_token()
  tx.must_change(
    "update {access.accounts_for_steward(steward)} set token_hash = {token.hash} where id = {id}"
  )
  access.seal_hidden_play(steward, edit tx, id)
  http.json_with_token(201, "token", token)
}

// Nobody else has seen the new token, and it shows just what the last one did. So this seals
// nothing, and mustn't unseal anything, since the caller may be a steward with a member's token.
fn replace_own_token(holder: TokenHolder, edit tx: Tx) -> http.Response {
  check_has_stored_token(holder.account_id)
  token = auth.new_token()
  tx.must_change(access.set_own_token(holder, token.hash))
  http.json_with_token(201, "token", token)
}

fn check_has_stored_token(account_id: Int) {
  if account_id == access.admin_id {
    fail error.conflict("The admin's token is the ADMIN_TOKEN setting.", code: "admin_token")
  }
}

data Account is Json, Row { id: Int, name: Text, role: Role }

fn list_accounts(staff: Staff<Login>, paging: owned.Wanted<500>) -> Page<Account> {
  db.page<Account>(access.accounts(staff), "id", paging.page())
}
