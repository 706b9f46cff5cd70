// Hands out tokens by every way that there is, and tries what the old and the new ones can do.
import tasks
import server/db
import server/scenarios { TestClient }
import server/test_db
import ./club {
  add_match, add_member, add_steward, double, pick, renew_token, steward, with_server, with_token,
}

with scenarios

// The admin, a steward and a member, in the order of their ids.
type Who = Int where 0 <= it <= 2
type WhichSteward = Int where 0 <= it <= 1
type Step = replace_token(WhichSteward, Who) | change_admin_setting
type Steps = List<Step> where it.size <= 6

test "each account has just one token that works, and it's the last that was handed out" (
  steps: Steps,
) {
  set_time_limit(2m)
  with_server(() => {
    var current: List<TestClient> = [steward(), add_steward("sam"), add_member("ann")]
    var ended = List<TestClient>()
    for at, step in steps {
      (who, token) = match step {
        :replace_token(sender, owner) => {
          reply = current[sender].post("/accounts/{owner + 1}/token", "")
          if owner == 0 and reply.status() == 409 { continue }
          (owner, reply.text_at("token"))
        }
        :change_admin_setting => {
          setting = "the admin's token from step {at}"
          scenarios.start(["ADMIN_TOKEN={setting}"])
          (0, setting)
        }
      }

      ended.push(replace(edit current[who], with_token("step {at}", token)))
      for client in current { expect client.get("/matches").status() == 200 }
      for client in ended { expect client.get("/matches").status() == 401 }
    }
  })
}

// Makes anyone who changes a pick wait.
fn hold_picks(duration: Duration) {
  with db.Pool = db.new_pool(), db.Db = test_db.of_scene() {
    db.transaction_no_retry(tx => {
      _ = tx.all<Int>("select fixture_id from pick for update")
      scenarios.wait(duration)
    })
  }
}

fn stored_picks() -> List<List<Text?>> {
  test_db.rows("select fixture_id, home_goals, is_double from pick order by fixture_id")
}

test "a member's change that was held up isn't saved after their token's replacement is answered" {
  (method, path, body) = each(
    ("PUT", "/matches/1/pick", `{"home":9,"away":9}`),
    ("DELETE", "/matches/1/pick", ""),
    ("PUT", "/matches/2/double", ""),
    ("DELETE", "/matches/1/double", ""),
  )
  with_server(() => {
    ann = add_member("ann")
    for _ in 0..2 { _ = pick(ann, add_match("2027-03-06T15:00:00Z"), 1, 0) }
    _ = double(ann, 1)
    before = stored_picks()
    (_, status, when_answered) = tasks.all(
      () => hold_picks(800ms),
      () => {
        scenarios.wait(200ms)
        ann.call(method, path, body).status()
      },
      () => {
        scenarios.wait(400ms)
        _ = renew_token("successor", 2)
        stored_picks()
      },
    )

    expect stored_picks() == when_answered
    expect (status, when_answered == before) is (200 | 204, false) | (401, true)
  })
}
