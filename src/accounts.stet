// Stewards add accounts, and hand out their tokens.
import error
import json { Json }
import unicode
import server/auth
import server/db { Tx }
import server/http { Staff }
import server/verbs { Verbs }
import ./access { Role }
import ./names { Name }

pub fn add_routes(edit router: http.Router<Text>) {
  // A token is never stored, so a retry can't be sent the same one.
  router.change("POST /accounts", add_account, key: :ignored)
}

data NewAccount is Json { name: Name, role: Role = :member }

fn add_account(steward: Staff<Text>, edit tx: Tx, new: NewAccount) -> http.Response {
  token = auth.new_token()
  id = tx.execute_one<Int>("""
    insert into {access.accounts_for_steward(steward)} (name, name_key, role, token_hash)
    values ({new.name}, {unicode.name_key(new.name)}, {new.role}, {token.hash})
    on conflict (name_key) do nothing returning id
    """)
    else fail error.conflict("That name is taken.", code: "name_taken")

  http.json(201, json.object().put("id", id).finish()).with_token("token", token)
}
