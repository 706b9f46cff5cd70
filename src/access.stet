// Who is calling, and which rows they may reach. A statement takes each table from one of these
// functions, so a handler can't forget whose rows it may see.

import json { Json }
import keys
import sql { Row }
import server/auth
import server/http { Staff }
import server/row_ids
import server/tables

// ## Callers

// In order of rank, since the library knows a role by its number. Its `Staff` are the stewards.
pub type Role = member | steward
pub Role is Json
pub Role is Row

// The first migration adds this account, which is a steward's.
const admin_id: Str = "1"

data TokenOwner is Row { id: Int, role: Role }

// The admin's token is a setting. Every other is stored, as its hash.
pub fn sign_in(request: http.SignInRequest, admin_token: keys.Key) -> auth.SignIn<Text> {
  proof = auth.verify_key("ADMIN_TOKEN", request.bearer(), admin_token) catch e {
    return auth.key_unavailable(e)
  }

  if proof is not none {
    return auth.by_proof_lookup(proof, _ => :found(copy admin_id, Int(Role.steward)))
  }

  auth.by_hash(request.bearer(), hash => {
    owner = Accounts.whole().find_by_token<TokenOwner>("token_hash", hash) else return :unknown
    :found("{owner.id}", Int(owner.role))
  })
}

// ## Accounts

pub type Accounts {}

Accounts is tables.OfMember {
  name = "account"
  member_column = "id"
}

pub fn accounts_for_steward(steward: Staff<Text>) -> sql.Writable<Accounts, sql.Everyone> {
  Accounts.whole().for_staff(steward)
}

// ## Matches

pub type Fixtures {}
Fixtures is tables.Shared { name = "fixture" }

pub Fixtures is row_ids.Table {
  Key = Int
  fn column() -> row_ids.Column { Fixtures.whole().ids_in("id") }
}

pub fn fixtures() -> sql.Rows<Fixtures> { Fixtures.rows().read_only() }

pub fn fixtures_for_steward(_: Staff<Text>) -> sql.Writable<Fixtures, sql.Everyone> {
  Fixtures.rows()
}
