// Who is calling, and which rows they may reach. A statement takes each table from one of these
// functions, so a handler can't forget whose rows it may see.

import error
import json { Json }
import keys
import sql { Row }
import time { Date }
import server/auth
import server/db { Tx }
import server/http { SignedIn, Staff }
import server/row_ids
import server/tables
import server/verbs
import ./score { Score }
import ./standings { Member }

// ## Callers

// In order of rank, since the library knows a role by its number. Its `Staff` are the stewards.
pub type Role = member | steward
pub Role is Json
pub Role is Row

// The first migration adds this account, which is a steward's.
pub const admin_id = 1

// The admin's token is a setting, so it has no hash. Every other is stored as one.
pub type Login { pub readonly account_id: Int, role: Role, token_hash: [u8; 32]? }

// This is none for a steward.
pub fn Login.member_id(self) -> Int? {
  if @role is :member { @account_id } else { none }
}

data TokenOwner is Row { id: Int, role: Role }

pub fn sign_in(request: http.SignInRequest, admin_token: keys.Key) -> auth.SignIn<Login> {
  proof = auth.verify_key("ADMIN_TOKEN", request.bearer(), admin_token) catch e {
    return auth.key_unavailable(e)
  }

  if proof is not none {
    admin = Login { account_id: admin_id, role: :steward, token_hash: none }
    return auth.by_proof_lookup_with_id(proof, _ => :found(admin, Int(Role.steward)), account_of)
  }

  auth.by_hash_with_id(request.bearer(), find_login, account_of)
}

fn find_login(token_hash: [u8; 32]) -> auth.LookupResult<Login> {
  owner = Accounts.whole().find_by_token<TokenOwner>("token_hash", token_hash) else return :unknown
  :found(Login { account_id: owner.id, role: owner.role, token_hash }, Int(owner.role))
}

fn account_of(login: Login) -> Text { "{login.account_id}" }

// Stewards set the scores, so they don't play.
pub fn check_plays(caller: SignedIn<Login>) {
  if caller.role != Int(Role.member) { fail error.forbidden("Stewards aren't in the contest.") }
}

// Signing in comes before a request's transaction, and its token may be replaced in between.
fn check_token(edit tx: Tx, rows: sql.Rows<Accounts>, login: Login) {
  token_hash = login.token_hash else return
  if tx.one<Int>("select id from {rows} where token_hash = {token_hash}") is none {
    fail error.new(401, code: "token_replaced")
  }
}

// The account stays locked until the change ends, so nothing that its token began is saved after a
// replacement has been answered.
fn hold_token(edit tx: Tx, rows: sql.Writable<Accounts, any sql.Ownership>, login: Login) {
  if login.token_hash is not none {
    _ = tx.one<Int>("select id from {rows} where id = {login.account_id} for no key update")
  }

  check_token(edit tx, rows.read_only(), login)
}

// A member whose token works in the handler's snapshot, so it can't show a later token's picks.
pub check Viewer { owner: auth.Owner }

pub Viewer is verbs.Caller<Login> {
  checks = ["member", "current token"]
  may_write = false
  fn admit(take by: SignedIn<Login>, _: (), edit tx: Tx) -> Viewer {
    check_plays(by)
    check_token(edit tx, Accounts.readable(by.owner()), by.id)
    Viewer { owner: by.owner() }
  }
}

// A member whose token works until the change ends. So a pick can't be saved just after its token
// was replaced, and miss being sealed.
pub check Player { pub readonly viewer: Viewer }

pub Player is verbs.Caller<Login> {
  checks = ["member", "current token"]
  fn admit(take by: SignedIn<Login>, _: (), edit tx: Tx) -> Player {
    check_plays(by)
    hold_token(edit tx, Accounts.writable(by.owner()), by.id)
    Player { viewer: Viewer { owner: by.owner() } }
  }
}

// A steward whose token works until the change ends.
pub check Steward { staff: Staff<Login> }

pub Steward is verbs.Caller<Login> {
  checks = ["steward", "current token"]
  fn admit(take by: Staff<Login>, _: (), edit tx: Tx) -> Steward {
    hold_token(edit tx, Accounts.whole().for_staff(by), by.id)
    Steward { staff: by }
  }
}

// Anyone whose token works until the change ends. This gives no way to reach a pick.
pub check TokenHolder { pub readonly account_id: Int, owner: auth.Owner }

pub TokenHolder is verbs.Caller<Login> {
  checks = ["current token"]
  fn admit(take by: SignedIn<Login>, _: (), edit tx: Tx) -> TokenHolder {
    hold_token(edit tx, Accounts.writable(by.owner()), by.id)
    TokenHolder { account_id: by.id.account_id, owner: by.owner() }
  }
}

// ## Accounts

pub type Accounts {}

Accounts is tables.OfMember {
  name = "account"
  member_column = "id"
}

pub fn accounts_for_steward(steward: Steward) -> sql.Writable<Accounts, sql.Everyone> {
  Accounts.whole().for_staff(steward.staff)
}

pub fn accounts(staff: Staff<Login>) -> sql.Rows<Accounts> {
  Accounts.whole().for_staff(staff).read_only()
}

// This is a whole statement, since the caller mustn't set their own name or role.
pub fn set_own_token(holder: TokenHolder, token_hash: [u8; 32]) -> sql.Statement {
  "update {Accounts.writable(holder.owner)} set token_hash = {token_hash}"
}

// Everyone in the contest.
pub fn members() -> sql.Rows<Member> { Accounts.whole().any_owner_read<Member>("role = 'member'") }

pub data KeyedName is Row { id: Int, name: Text, name_key: Text }

// This and the next are for startup, when there's no caller.
pub fn keyed_names() -> sql.Rows<KeyedName> { Accounts.whole().any_owner_read<KeyedName>("true") }

// If an older build let twins in, one of them holding the key is enough to keep a third out.
pub fn set_name_key_if_free(account_id: Int, key: Str) -> sql.Statement {
  """
    update {Accounts.whole().shared()} set name_key = {key}
    where id = {account_id}
      and not exists (select 1 from {keyed_names()} twin where twin.name_key = {key})
    """
}

// ## Matches

pub type Fixtures {}
Fixtures is tables.Shared { name = "fixture" }

pub Fixtures is row_ids.Table {
  Key = Int
  fn column() -> row_ids.Column { Fixtures.whole().ids_in("id") }
}

pub fn fixtures() -> sql.Rows<Fixtures> { Fixtures.rows().read_only() }

pub fn fixtures_for_steward(_: Steward) -> sql.Writable<Fixtures, sql.Everyone> { Fixtures.rows() }

// ## Picks
// These are the only ways to read a pick, so a steward sees no more of them than a member does.

pub type Picks {}

Picks is tables.OfMember {
  name = "pick"
  member_column = "member_id"
}

fn all_picks_of(player: Player) -> sql.Writable<Picks> { Picks.writable(player.viewer.owner) }

pub data OwnPick is Json { match_id: Int, score: Score, is_double: Bool }
pub OwnPick is Row { match_id as "fixture_id" }

// A steward who replaces a member's token could use the new one. So that seals the member's hidden
// picks and doubles, which still count, but are left out of these rows until kickoff.
pub fn own_picks(viewer: Viewer) -> sql.Rows<OwnPick> {
  """
    select fixture_id, home_goals, away_goals,
      is_double and (
        not is_double_sealed
        or fixture_id in (select fixture.id from {fixtures()} where fixture.kickoff <= now())
      ) as is_double
    from {Picks.readable(viewer.owner)}
    where not is_sealed
      or fixture_id in (select fixture.id from {fixtures()} where fixture.kickoff <= now())
    """
}

pub fn own_revealed_picks(player: Player) -> sql.Rows<Picks> {
  all_picks_of(player)
    .where("fixture_id in (select fixture.id from {fixtures()} where fixture.kickoff <= now())")
    .read_only()
}

pub data RevealedPick is Row { fixture_id: Int, member_id: Int, score: Score, is_double: Bool }

// Everyone's, for the matches that have kicked off.
pub fn revealed_picks() -> sql.Rows<RevealedPick> {
  Picks.whole().any_owner_read<RevealedPick>(
    "fixture_id in (select fixture.id from {fixtures()} where fixture.kickoff <= now())"
  )
}

// The rest change picks that the caller may not see. So they're whole statements, and not rows,
// which could also be read.

// A new score has nothing to hide, but a double that was sealed with the last one stays so.
pub fn save_pick(
  player: Player,
  fixture_id: Int,
  score: Score,
) -> sql.Statement<sql.Returning<OwnPick>> {
  """
    insert into {all_picks_of(player)} (fixture_id, home_goals, away_goals)
    values ({fixture_id}, {score.home}, {score.away})
    on conflict (fixture_id, member_id) do update
    set home_goals = excluded.home_goals, away_goals = excluded.away_goals,
      is_sealed = false, is_double_sealed = pick.is_sealed or pick.is_double_sealed
    returning fixture_id, home_goals, away_goals, is_double and not is_double_sealed as is_double
    """
}

pub fn drop_unsealed_pick(player: Player, fixture_id: Int) -> sql.Statement {
  "delete from {all_picks_of(player)} where fixture_id = {fixture_id} and not is_sealed"
}

pub fn put_on_double(player: Player, fixture_id: Int, round: Date) -> sql.Statement {
  """
    update {all_picks_of(player)} set double_round = {round}, is_double_sealed = false
    where fixture_id = {fixture_id} and not is_sealed
    """
}

pub fn take_off_unsealed_double(player: Player, fixture_id: Int) -> sql.Statement {
  """
    update {all_picks_of(player)} set double_round = null
    where fixture_id = {fixture_id} and is_double and not is_sealed and not is_double_sealed
    """
}

pub fn take_off_double(player: Player, round: Date) -> sql.Statement {
  "update {all_picks_of(player)} set double_round = null where double_round = {round}"
}

pub fn seal_picks(steward: Steward, account_id: Int) -> sql.Statement {
  """
    update {Picks.whole().for_staff(steward.staff)} set is_sealed = true
    where member_id = {account_id}
      and fixture_id in (select fixture.id from {fixtures()} where fixture.kickoff > now())
    """
}

pub fn hand_back_doubles(steward: Steward, fixture_id: Int) -> sql.Statement {
  "update {Picks.whole().for_staff(steward.staff)} set double_round = null where fixture_id = {fixture_id} and is_double"
}

pub fn drop_picks(steward: Steward, fixture_id: Int) -> sql.Statement {
  "delete from {Picks.whole().for_staff(steward.staff)} where fixture_id = {fixture_id}"
}

// ## Doubles that wait for their match to return to their week
// Nobody may read these, so there are only whole statements.

pub type WaitingDoubles {}

WaitingDoubles is tables.OfMember {
  name = "waiting_double"
  member_column = "member_id"
}

fn waiting_doubles(steward: Steward) -> sql.Writable<WaitingDoubles, sql.Everyone> {
  WaitingDoubles.whole().for_staff(steward.staff)
}

pub fn add_waiting_doubles(steward: Steward, fixture_id: Int) -> sql.Statement {
  """
    insert into {waiting_doubles(steward)} (member_id, round, fixture_id, is_sealed)
    select member_id, double_round, fixture_id, is_sealed or is_double_sealed
    from {Picks.whole().for_staff(steward.staff)} where fixture_id = {fixture_id} and is_double
    """
}

pub fn put_on_waiting_doubles(steward: Steward, fixture_id: Int, round: Date) -> sql.Statement {
  due = waiting_doubles(steward).where("fixture_id = {fixture_id} and round = {round}").read_only()
  """
    update {Picks.whole().for_staff(steward.staff)}
    set double_round = {round},
      is_double_sealed = pick.member_id in (select member_id from {due} where waiting_double.is_sealed)
    where fixture_id = {fixture_id} and member_id in (select waiting_double.member_id from {due})
    """
}

pub fn drop_waiting_doubles(steward: Steward, fixture_id: Int, round: Date) -> sql.Statement {
  "delete from {waiting_doubles(steward)} where fixture_id = {fixture_id} and round = {round}"
}

pub fn drop_own_waiting_double(player: Player, round: Date) -> sql.Statement {
  "delete from {WaitingDoubles.writable(player.viewer.owner)} where round = {round}"
}

pub fn seal_waiting_doubles(steward: Steward, account_id: Int) -> sql.Statement {
  "update {waiting_doubles(steward)} set is_sealed = true where member_id = {account_id}"
}
