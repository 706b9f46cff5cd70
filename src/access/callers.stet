// Signing in, and the kinds of caller that a handler can ask for.
part of access

// In order of rank, since the library knows a role by its number. Its `Staff` are the stewards.
pub type Role = member | steward
pub Role is Json
pub Role is Row

// The first migration adds this account, which is a steward's.
pub const admin_id = 1

// The admin's token is a setting, so it has no hash. Every other is stored as one.
pub type Login { pub readonly account_id: Int, role: Role, token_hash: [u8; 32]? }

// This is none for a steward.
pub fn Login.member_id(self) -> Int? {
  if @role is :member { @account_id } else { none }
}

data TokenOwner is Row { id: Int, role: Role }

pub fn sign_in(request: http.SignInRequest, admin_token: keys.Key) -> auth.SignIn<Login> {
  proof = auth.verify_key("ADMIN_TOKEN", request.bearer(), admin_token) catch e {
    return auth.key_unavailable(e)
  }

  if proof is not none {
    admin = Login { account_id: admin_id, role: :steward, token_hash: none }
    return auth.by_proof_lookup_with_id(proof, _ => :found(admin, Int(Role.steward)), account_of)
  }

  auth.by_hash_with_id(request.bearer(), find_login, account_of)
}

fn find_login(token_hash: [u8; 32]) -> auth.LookupResult<Login> {
  owner = Accounts.whole().find_by_token<TokenOwner>("token_hash", token_hash) else return :unknown
  :found(Login { account_id: owner.id, role: owner.role, token_hash }, Int(owner.role))
}

fn account_of(login: Login) -> Text { "{login.account_id}" }

// Stewards set the scores, so they don't play.
pub fn check_plays(caller: SignedIn<Login>) {
  if caller.role != Int(Role.member) { fail error.forbidden("Stewards aren't in the contest.") }
}

// Signing in comes before a request's transaction, and its token may be replaced in between.
fn check_token(edit tx: Tx, rows: sql.Rows<Accounts>, login: Login) {
  token_hash = login.token_hash else return
  if tx.one<Int>("select id from {rows} where token_hash = {token_hash}") is none {
    fail error.new(401, code: "token_replaced")
  }
}

// The account stays locked until the change ends, so nothing that its token began is saved after a
// replacement has been answered.
fn hold_token(edit tx: Tx, rows: sql.Writable<Accounts, any sql.Ownership>, login: Login) {
  if login.token_hash is not none {
    _ = tx.one<Int>("select id from {rows} where id = {login.account_id} for no key update")
  }

  check_token(edit tx, rows.read_only(), login)
}

// A member whose token works in the handler's snapshot, so it can't show a later token's picks.
pub check Viewer { owner: auth.Owner }

pub Viewer is verbs.Caller<Login> {
  checks = ["member", "current token"]
  may_write = false
  fn admit(take by: SignedIn<Login>, _: (), edit tx: Tx) -> Viewer {
    check_plays(by)
    check_token(edit tx, Accounts.readable(by.owner()), by.id)
    Viewer { owner: by.owner() }
  }
}

// A member whose token works until the change ends. So a pick can't be saved just after its token
// was replaced, and miss being sealed.
pub check Player { pub readonly viewer: Viewer }

pub Player is verbs.Caller<Login> {
  checks = ["member", "current token"]
  fn admit(take by: SignedIn<Login>, _: (), edit tx: Tx) -> Player {
    check_plays(by)
    hold_token(edit tx, Accounts.writable(by.owner()), by.id)
    Player { viewer: Viewer { owner: by.owner() } }
  }
}

// A steward whose token works until the change ends.
pub check Steward { staff: Staff<Login> }

pub Steward is verbs.Caller<Login> {
  checks = ["steward", "current token"]
  fn admit(take by: Staff<Login>, _: (), edit tx: Tx) -> Steward {
    hold_token(edit tx, Accounts.whole().for_staff(by), by.id)
    Steward { staff: by }
  }
}

// Anyone whose token works until the change ends. This gives no way to reach a pick.
pub check TokenHolder { pub readonly account_id: Int, owner: auth.Owner }

pub TokenHolder is verbs.Caller<Login> {
  checks = ["current token"]
  fn admit(take by: SignedIn<Login>, _: (), edit tx: Tx) -> TokenHolder {
    hold_token(edit tx, Accounts.writable(by.owner()), by.id)
    TokenHolder { account_id: by.id.account_id, owner: by.owner() }
  }
}
