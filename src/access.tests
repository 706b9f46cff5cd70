import server/access_test { Customer }
import server/db
import server/scenarios
import server/test_db
import ./club {
  add_match, add_member, double, goal, pick, send_card, skip_to, steward, with_server,
}

with scenarios

// Match 1 is live, and the others are months away.
fn with_season(scene: fn()) {
  with_server(() => {
    _ = [
      add_match("2027-03-06T15:00:00Z"),
      add_match("2027-09-04T15:00:00Z"),
      add_match("2027-09-05T15:00:00Z"),
    ]
    skip_to("2027-03-06T15:00:00Z")
    _ = goal(1, "home")
    scene()
  })
}

fn set_up_member(name: Str) -> Customer {
  member = add_member(name)
  _ = [pick(member, 2, 1, 0), pick(member, 3, 2, 2), double(member, 2)]
  _ = send_card(member, [(2, 1, 0), (3, 3, 3)], 2, "2027-09-04")
  _ = member.get("/rounds/2027-09-04/card")
  _ = member.get("/picks?after={member.get("/picks?limit=1").text_at("next")}")
  Customer {
    people: [member],
    staff: [steward()],
    staff_only: [
      "/accounts/*",
      "POST /matches",
      "PATCH DELETE /matches/:id",
      "/matches/:id/goals",
      "/matches/:id/score",
      "/matches/:id/status",
    ],
    never_changes: [
      ([member], "select * from fixture"),
      ([member], "select id, name, role from account"),
      ([member], "select id, token_hash::text from account where name <> {name}"),
    ],
  }
}

// This finds each route by itself, including any that's added later.
test "no route lets a member see or change another's picks, or do a steward's work" {
  set_time_limit(5m)
  access_test.run(
    with_season,
    set_up_member,
    [:shared("/standings"), :shared("/rounds/:day/standings"), :shared("/rounds/:day/cards/:id")],
    read_rows: test_db.rows,
  )
}

test "only a steward changes a match, and nothing is shown without a token" {
  with_season(() => {
    ann = add_member("ann")
    for (method, path, body) in [
      ("POST", "/matches/1/goals", `{"side":"home"}`),
      ("PUT", "/matches/1/score", `{"home":9,"away":0}`),
      ("PUT", "/matches/1/status", `{"status":"finished"}`),
      ("PATCH", "/matches/2", `{"pot":5}`),
      ("DELETE", "/matches/2", ""),
    ] {
      expect ann.call(method, path, body).status() == 403
      expect steward().call(method, path, body).status() < 300
    }

    for path in ["/standings", "/months", "/matches", "/matches/1/picks", "/matches/1/payout"] {
      expect scenarios.anonymous().get(path).status() == 401
    }

    for path in ["/rounds", "/rounds/2027-03-06/card", "/rounds/2027-03-06/standings"] {
      expect scenarios.anonymous().get(path).status() == 401
    }
  })
}

// The routes also refuse an upcoming match, so none of them would show a slip here.
test "the rows of other members' picks leave a match out until its kickoff" {
  with_season(() => {
    ann = add_member("ann")
    _ = [pick(ann, 2, 1, 0), pick(ann, 3, 2, 2)]
    with db.Pool = db.new_pool(), db.Db = test_db.of_scene() {
      skip_to("2027-09-04T14:59:59Z")
      expect db.all<Int>("select fixture_id from {revealed_picks()} revealed").is_empty()
      skip_to("2027-09-04T15:00:00Z")
      expect db.all<Int>("select fixture_id from {revealed_picks()} revealed") == [2]
    }
  })
}
