// Helpers for scenes, which run the real server beside an empty database, on a simulated network
// and clock. The clock starts on Monday 2027-03-01, just after 09:00 UTC.
import json
import time
import server/db { Schema }
import server/scenarios { Reply, TestClient, as_user, checkpoint, move_clock }
import server/test_db
import ./database
import ./main
import ./standings { Standing }

// Most scenes are played over these two weekends. A round is known by its Monday.
pub const first_round: Str = "2030-03-04"
pub const saturday: Str = "2030-03-09T15:00:00Z"
pub const sunday: Str = "2030-03-10T15:00:00Z"
pub const second_round: Str = "2030-03-11"
pub const next_saturday: Str = "2030-03-16T15:00:00Z"
pub const next_sunday: Str = "2030-03-17T15:00:00Z"

// One second before `saturday`.
pub const last_second: Str = "2030-03-09T14:59:59Z"

// The admin's account is the first, and scenes add their members in this order.
pub const ann_id = 2
pub const bo_id = 3
pub const cy_id = 4

const admin_token: Str = "the admin's token for tests"

pub fn with_server(time_zone: Str = "UTC", scene: fn()) {
  test_db.run(
    main.main,
    database.Migrations.steps,
    settings: ["ADMIN_TOKEN={admin_token}", "TIME_ZONE={time_zone}"],
    scene,
  )
}

pub fn with_token(name: Str, token: Str) -> TestClient {
  as_user(name).with_header("authorization", "Bearer {token}")
}

pub fn steward() -> TestClient { with_token("admin", admin_token) }

pub fn add_member(name: Str) -> TestClient {
  added = steward().post("/accounts", json.object().put("name", name).finish())
  with_token(name, added.text_at("token"))
}

pub fn add_steward(name: Str) -> TestClient {
  body = json.object().put("name", name).put("role", "steward").finish()
  with_token(name, steward().post("/accounts", body).text_at("token"))
}

// Returns a client with the account's new token.
pub fn renew_token(name: Str, account_id: Int) -> TestClient {
  with_token(name, steward().post("/accounts/{account_id}/token", "").text_at("token"))
}

// The same, where the account's holder asks for it.
pub fn renew_own_token(name: Str, holder: TestClient) -> TestClient {
  renewed = holder.post("/token", "")
  expect renewed.status() == 201
  with_token(name, renewed.text_at("token"))
}

pub fn match_json(home_team: Str, away_team: Str, kickoff: Str, pot: Int = 100) -> Text {
  teams = json.object().put("home_team", home_team).put("away_team", away_team)
  teams.put("kickoff", kickoff).put("pot", pot).finish()
}

// Each has an away team of its own, so that any can share a kickoff.
pub fn new_match(kickoff: Str, pot: Int = 100) -> Reply {
  last_id = test_db.rows("select max(id) from fixture")[0][0] else "0"
  steward().post("/matches", match_json("Rovers", "City {last_id}", kickoff, pot))
}

pub fn add_match(kickoff: Str, pot: Int = 100) -> Int { new_match(kickoff, pot).int_at("id") }

pub fn skip_to(when: Str) {
  moment = time.parse(when) else panic("that isn't a time")
  move_clock(moment - Moment.from_ms(checkpoint().at))
}

pub fn score_json(home: Int, away: Int) -> Text {
  json.object().put("home", home).put("away", away).finish()
}

pub fn goal(id: Int, side: Str) -> Reply {
  steward().post("/matches/{id}/goals", json.object().put("side", side).finish())
}

pub fn enter_score(id: Int, home: Int, away: Int) -> Reply {
  steward().put("/matches/{id}/score", score_json(home, away))
}

pub fn enter_status(id: Int, status: Str) -> Reply {
  steward().put("/matches/{id}/status", json.object().put("status", status).finish())
}

pub fn pick(member: TestClient, id: Int, home: Int, away: Int) -> Reply {
  member.put("/matches/{id}/pick", score_json(home, away))
}

pub fn double(member: TestClient, id: Int) -> Reply { member.put("/matches/{id}/double", "") }

pub fn doubled_matches(member: TestClient) -> List<Int> {
  own = json.parse(member.get("/picks").body)
  var ids = List<Int>()
  for item in own.at("items").items() {
    if item.at("is_double").bool() { ids.push(item.at("match_id").int()) }
  }

  ids
}

pub fn move_match(id: Int, kickoff: Str) -> Reply {
  steward().patch("/matches/{id}", json.object().put("kickoff", kickoff).finish())
}

// Each row is a rank, a name, points and exact scores.
pub fn rows_text(rows_json: Str) -> Text {
  json.decode<List<Standing>>(rows_json)
    .map(row => "{row.rank} {row.name} {row.points} {row.exact_scores}")
    .join(", ")
}

pub fn table_text() -> Text { rows_text(steward().get("/standings").json_at("standings")) }

pub fn round_table_text(day: Str) -> Text {
  rows_text(steward().get("/rounds/{day}/standings").json_at("standings"))
}

// Each pick is a match's id, and the home and away goals.
pub fn send_card(
  member: TestClient,
  picks: [(Int, Int, Int)],
  doubled: Int? = none,
  day: Str = first_round,
) -> Reply {
  items = picks.map(((id, home, away)) => {
    json.object().put("match_id", id).raw("score", score_json(home, away)).finish()
  })

  var body = json.object().raw("picks", "[{items.join(",")}]")
  if doubled is some(id) { body = body.put("double", id) }
  member.put("/rounds/{day}/card", body.finish())
}

// A card's 409 names a match at fault.
pub fn expect_refused(reply: Reply, code: Str, match_id: Int) {
  expect reply.status() == 409 and reply.text_at("code") == code
  expect reply.text_at("error").starts_with("Match {match_id} ")
}

pub fn card_text(member: TestClient, day: Str) -> Text {
  describe_card(member.get("/rounds/{day}/card"))
}

pub fn member_card_text(reader: TestClient, day: Str, member_id: Int) -> Text {
  describe_card(reader.get("/rounds/{day}/cards/{member_id}"))
}

// Its points and any `to_pick`, and then each match, as in "1 2-0 double 66 exact".
fn describe_card(reply: Reply) -> Text {
  card = json.parse(reply.body)
  var parts: List<Text> = ["{card.at("points").int()} points"]
  if card.at("to_pick").opt_int() is some(count) { parts[0].add(", {count} to pick") }
  for line in card.at("matches").items() {
    var part = "{line.at("id").int()}"
    if line.at("pick").at("home").opt_int() is some(home) {
      part.add(" {home}-{line.at("pick").at("away").int()}")
    }

    if line.at("is_double").bool() { part.add(" double") }
    if line.at("points").opt_int() is some(points) {
      part.add(" {points}{if line.at("is_exact").bool() { " exact" } else { "" }}")
    }

    parts.push(part)
  }

  parts.join("; ")
}

// Adds Ann and match 1, which is on `saturday`. She picks 1-0, and doubles it.
pub fn ann_with_double() -> TestClient {
  (ann, id) = (add_member("ann"), add_match(saturday))
  expect pick(ann, id, 1, 0).status() == 200 and double(ann, id).status() == 204
  ann
}

// ## Two rounds
// Matches 1 and 2 are on `saturday` and `sunday`, and match 3 is on `next_saturday`.

// Returns Ann, Bo and Cy, who have picked nothing.
pub fn add_two_rounds() -> (TestClient, TestClient, TestClient) {
  for kickoff in [saturday, sunday, next_saturday] { _ = add_match(kickoff) }
  (add_member("ann"), add_member("bo"), add_member("cy"))
}

// Match 1 ends 2-0, match 2 ends 0-2, and match 3 is live at 0-1.
pub fn play_two_rounds() -> (TestClient, TestClient, TestClient) {
  (ann, bo, cy) = add_two_rounds()
  _ = [pick(ann, 1, 2, 0), double(ann, 1), pick(ann, 2, 1, 1), pick(ann, 3, 0, 1)]
  _ = [pick(bo, 1, 1, 0), pick(bo, 2, 0, 1), pick(bo, 3, 1, 0), double(bo, 3)]
  _ = [pick(cy, 1, 3, 1), pick(cy, 2, 0, 2)]

  skip_to(next_saturday)
  _ = [enter_score(1, 2, 0), enter_score(2, 0, 2), goal(3, "away")]
  for id in [1, 2] { _ = enter_status(id, "finished") }
  (ann, bo, cy)
}
