// Who is calling, and which rows they may reach. A statement takes each table from one of these
// functions, so a handler can't forget whose rows it may see. This file has the accounts and the
// matches, and its parts have the callers, the picks and the doubles.

import error
import json { Json }
import keys
import sql { Row }
import time { Date }
import server/auth
import server/db { Tx }
import server/http { SignedIn, Staff }
import server/row_ids
import server/tables
import server/verbs
import ./score { Score }
import ./standings { Member }

part access/callers, access/picks, access/doubles

// ## Accounts

pub type Accounts {}

Accounts is tables.OfMember {
  name = "account"
  member_column = "id"
}

pub fn accounts_for_steward(steward: Steward) -> sql.Writable<Accounts, sql.Everyone> {
  Accounts.whole().for_staff(steward.staff)
}

pub fn accounts(staff: Staff<Login>) -> sql.Rows<Accounts> {
  Accounts.whole().for_staff(staff).read_only()
}

// This is a whole statement, since the caller mustn't set their own name or role.
pub fn set_own_token(holder: TokenHolder, token_hash: [u8; 32]) -> sql.Statement {
  "update {Accounts.writable(holder.owner)} set token_hash = {token_hash}"
}

// Everyone in the contest.
pub fn members() -> sql.Rows<Member> { Accounts.whole().any_owner_read<Member>("role = 'member'") }

pub data KeyedName is Row { id: Int, name: Text, name_key: Text }

// This and the next are for startup, when there's no caller.
pub fn keyed_names() -> sql.Rows<KeyedName> { Accounts.whole().any_owner_read<KeyedName>("true") }

// If an older build let twins in, one of them holding the key is enough to keep a third out.
pub fn set_name_key_if_free(account_id: Int, key: Str) -> sql.Statement {
  """
    update {Accounts.whole().shared()} set name_key = {key}
    where id = {account_id}
      and not exists (select 1 from {keyed_names()} twin where twin.name_key = {key})
    """
}

// ## Matches

pub type Fixtures {}
Fixtures is tables.Shared { name = "fixture" }

pub Fixtures is row_ids.Table {
  Key = Int
  fn column() -> row_ids.Column { Fixtures.whole().ids_in("id") }
}

pub fn fixtures() -> sql.Rows<Fixtures> { Fixtures.rows().read_only() }

// True of a match whose picks are shown and fixed. It's a condition and not a set of rows, since
// each narrowing of rows adds a subquery, and planning those made a card slower to read.
pub const kicked_off: Sql = "fixture.kickoff <= now()"

pub fn fixtures_for_steward(_: Steward) -> sql.Writable<Fixtures, sql.Everyone> { Fixtures.rows() }
