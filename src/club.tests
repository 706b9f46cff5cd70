// Helpers for scenes, which run the real server beside an empty database, on a simulated network
// and clock. The clock starts on Monday 2027-03-01, just after 09:00 UTC.
import json
import server/db { Schema }
import server/scenarios { Reply, TestClient, as_user }
import server/test_db
import ./database
import ./main

const admin_token: Str = "the admin's token for tests"

pub fn with_server(time_zone: Str = "UTC", scene: fn()) {
  test_db.run(
    main.main,
    database.Migrations.steps,
    settings: ["ADMIN_TOKEN={admin_token}", "TIME_ZONE={time_zone}"],
    scene,
  )
}

pub fn with_token(name: Str, token: Str) -> TestClient {
  as_user(name).with_header("authorization", "Bearer {token}")
}

pub fn steward() -> TestClient { with_token("admin", admin_token) }

pub fn add_member(name: Str) -> TestClient {
  added = steward().post("/accounts", json.object().put("name", name).finish())
  with_token(name, added.text_at("token"))
}

pub fn new_match(kickoff: Str, pot: Int = 100) -> Reply {
  teams = json.object().put("home_team", "Rovers").put("away_team", "City")
  steward().post("/matches", teams.put("kickoff", kickoff).put("pot", pot).finish())
}

pub fn add_match(kickoff: Str, pot: Int = 100) -> Int { new_match(kickoff, pot).int_at("id") }
