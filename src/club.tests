// Helpers for scenes, which run the real server beside an empty database, on a simulated network
// and clock. The clock starts on Monday 2027-03-01, just after 09:00 UTC.
import json
import sql
import time
import server/db { Schema }
import server/scenarios { Reply, TestClient, as_user, checkpoint, move_clock }
import server/test_db
import ./database
import ./main
import ./standings { Standing }

const admin_token: Str = "the admin's token for tests"

pub fn with_server(time_zone: Str = "UTC", scene: fn()) {
  test_db.run(
    main.main,
    database.Migrations.steps,
    settings: ["ADMIN_TOKEN={admin_token}", "TIME_ZONE={time_zone}"],
    scene,
  )
}

pub fn with_token(name: Str, token: Str) -> TestClient {
  as_user(name).with_header("authorization", "Bearer {token}")
}

pub fn steward() -> TestClient { with_token("admin", admin_token) }

pub fn add_member(name: Str) -> TestClient {
  added = steward().post("/accounts", json.object().put("name", name).finish())
  with_token(name, added.text_at("token"))
}

pub fn add_steward(name: Str) -> TestClient {
  body = json.object().put("name", name).put("role", "steward").finish()
  with_token(name, steward().post("/accounts", body).text_at("token"))
}

// Returns a client with the account's new token.
pub fn renew_token(name: Str, account_id: Int) -> TestClient {
  with_token(name, steward().post("/accounts/{account_id}/token", "").text_at("token"))
}

// The same, where the account's holder asks for it.
pub fn renew_own_token(name: Str, holder: TestClient) -> TestClient {
  renewed = holder.post("/token", "")
  expect renewed.status() == 201
  with_token(name, renewed.text_at("token"))
}

pub fn new_match(kickoff: Str, pot: Int = 100) -> Reply {
  teams = json.object().put("home_team", "Rovers").put("away_team", "City")
  steward().post("/matches", teams.put("kickoff", kickoff).put("pot", pot).finish())
}

pub fn add_match(kickoff: Str, pot: Int = 100) -> Int { new_match(kickoff, pot).int_at("id") }

pub fn skip_to(when: Str) {
  moment = time.parse(when) else panic("that isn't a time")
  move_clock(moment - Moment.from_ms(checkpoint().at))
}

pub fn score_json(home: Int, away: Int) -> Text {
  json.object().put("home", home).put("away", away).finish()
}

pub fn goal(id: Int, side: Str) -> Reply {
  steward().post("/matches/{id}/goals", json.object().put("side", side).finish())
}

pub fn enter_score(id: Int, home: Int, away: Int) -> Reply {
  steward().put("/matches/{id}/score", score_json(home, away))
}

pub fn enter_status(id: Int, status: Str) -> Reply {
  steward().put("/matches/{id}/status", json.object().put("status", status).finish())
}

pub fn pick(member: TestClient, id: Int, home: Int, away: Int) -> Reply {
  member.put("/matches/{id}/pick", score_json(home, away))
}

pub fn double(member: TestClient, id: Int) -> Reply { member.put("/matches/{id}/double", "") }

pub fn doubled_matches(member: TestClient) -> List<Int> {
  own = json.parse(member.get("/picks").body)
  var ids = List<Int>()
  for item in own.at("items").items() {
    if item.at("is_double").bool() { ids.push(item.at("match_id").int()) }
  }

  ids
}

// Sends a statement straight to the database, as a faulty route might, and returns its error's
// status.
pub fn refusal_of(statement: sql.Statement) -> u16? {
  with db.Pool = db.new_pool(), db.Db = test_db.of_scene() {
    _ = db.execute(statement) catch e { return e.status }
  }

  none
}

pub fn move_match(id: Int, kickoff: Str) -> Reply {
  steward().patch("/matches/{id}", json.object().put("kickoff", kickoff).finish())
}

// Each row is a rank, a name, points and exact scores.
pub fn rows_text(rows_json: Str) -> Text {
  json.decode<List<Standing>>(rows_json)
    .map(row => "{row.rank} {row.name} {row.points} {row.exact_scores}")
    .join(", ")
}

pub fn table_text() -> Text { rows_text(steward().get("/standings").json_at("standings")) }
