// Hands out tokens by every way that there is, and tries what the old and the new ones can do.
import tasks
import server/db
import server/scenarios { TestClient, anonymous }
import server/test_db
import ./club {
  add_match, add_member, add_steward, double, goal, pick, renew_own_token, renew_token, skip_to,
  steward, table_text, with_server, with_token,
}

with scenarios

const kickoff: Str = "2027-03-06T15:00:00Z"

// She has picked 1-0 on match 1, and doubled it.
fn add_ann() -> TestClient {
  (ann, id) = (add_member("ann"), add_match(kickoff))
  _ = [pick(ann, id, 1, 0), double(ann, id)]
  ann
}

test "a member replaces their own token, and only the new one shows their pick" {
  with_server(() => {
    ann = add_ann()
    renewed = renew_own_token("ann", ann)
    expect ann.get("/picks").status() == 401
    expect renewed.get("/picks").json_at("items")
      == `[{"match_id":1,"score":{"home":1,"away":0},"is_double":true}]`
  })
}

test "a steward can't unseal a member's pick by replacing the token again as that member" {
  with_server(() => {
    _ = add_ann()
    impostor = renew_own_token("impostor", renew_token("impostor", 2))
    expect impostor.get("/picks").int_at("items.size") == 0

    skip_to(kickoff)
    _ = goal(1, "home")
    expect table_text() == "1 ann 200 1"
  })
}

test "a steward replaces their own token, but the admin and a stranger can't" {
  with_server(() => {
    sue = add_steward("sue")
    renewed = renew_own_token("sue", sue)
    expect sue.get("/accounts").status() == 401 and renewed.get("/accounts").status() == 200
    for stranger in [sue, anonymous()] { expect stranger.post("/token", "").status() == 401 }

    refused = steward().post("/token", "")
    expect refused.status() == 409 and refused.text_at("code") == "admin_token"
  })
}

test "a new token is never shown again, even for the same idempotency key" {
  with_server(() => {
    first = add_member("ann").with_header("idempotency-key", "1")
    token = first.post("/token", "").text_at("token")
    repeat = first.post("/token", "")
    expect repeat.status() == 401 and not repeat.contains(token)

    next = with_token("ann", token).with_header("idempotency-key", "1").post("/token", "")
    expect next.status() == 201 and not next.contains(token)
  })
}

test "of two calls at once to replace the same token, just one succeeds" {
  is_steward = each(false, true)
  with_server(() => {
    holder = if is_steward { add_steward("sue") } else { add_member("ann") }
    replies = simulate(only: [], () => tasks.map_index(2, _ => holder.post("/token", "")))
    expect replies.map(reply => reply.status()).sorted() == [201, 401]
    for reply in replies {
      if reply.status() == 201 {
        expect with_token("winner", reply.text_at("token")).get("/matches").status() == 200
      }
    }

    expect holder.get("/matches").status() == 401
  })
}

test "whoever has a lost token can't keep the account by replacing it as a steward does" {
  with_server(() => {
    finder = add_ann()
    (renewal, ann) = simulate(only: [], () => {
      tasks.all(() => finder.post("/token", ""), () => renew_token("ann", 2))
    })

    expect ann.get("/picks").int_at("items.size") == 0
    expect renewal.status() is 201 | 401
    if renewal.status() == 201 {
      expect with_token("finder", renewal.text_at("token")).get("/picks").status() == 401
    }
  })
}

// The admin, a steward and a member, in the order of their ids.
type Who = Int where 0 <= it <= 2
type WhichSteward = Int where 0 <= it <= 1
type Step = replace_token(WhichSteward, Who) | change_admin_setting
type Steps = List<Step> where it.size <= 6

test "each account has just one token that works, and it's the last that was handed out" (
  steps: Steps,
) {
  set_time_limit(2m)
  with_server(() => {
    var current: List<TestClient> = [steward(), add_steward("sam"), add_member("ann")]
    var ended = List<TestClient>()
    for at, step in steps {
      (who, token) = match step {
        :replace_token(sender, owner) => {
          reply = current[sender].post("/accounts/{owner + 1}/token", "")
          if owner == 0 and reply.status() == 409 { continue }
          (owner, reply.text_at("token"))
        }
        :change_admin_setting => {
          setting = "the admin's token from step {at}"
          scenarios.start(["ADMIN_TOKEN={setting}"])
          (0, setting)
        }
      }

      ended.push(replace(edit current[who], with_token("step {at}", token)))
      for client in current { expect client.get("/matches").status() == 200 }
      for client in ended { expect client.get("/matches").status() == 401 }
    }
  })
}

// Makes anyone who changes a pick wait.
fn hold_picks(duration: Duration) {
  with db.Pool = db.new_pool(), db.Db = test_db.of_scene() {
    db.transaction_no_retry(tx => {
      _ = tx.all<Int>("select fixture_id from pick for update")
      scenarios.wait(duration)
    })
  }
}

fn stored_picks() -> List<List<Text?>> {
  test_db.rows("select fixture_id, home_goals, is_double from pick order by fixture_id")
}

test "a member's change that was held up isn't saved after their token's replacement is answered" {
  (method, path, body) = each(
    ("PUT", "/matches/1/pick", `{"home":9,"away":9}`),
    ("DELETE", "/matches/1/pick", ""),
    ("PUT", "/matches/2/double", ""),
    ("DELETE", "/matches/1/double", ""),
  )
  is_own = each(false, true)
  with_server(() => {
    ann = add_ann()
    _ = pick(ann, add_match(kickoff), 1, 0)
    before = stored_picks()
    (_, status, when_answered) = tasks.all(
      () => hold_picks(800ms),
      () => {
        scenarios.wait(200ms)
        ann.call(method, path, body).status()
      },
      () => {
        scenarios.wait(400ms)
        _ = if is_own { renew_own_token("successor", ann) } else { renew_token("successor", 2) }
        stored_picks()
      },
    )

    expect stored_picks() == when_answered
    expect (status, when_answered == before) is (200 | 204, false) | (401, true)
  })
}
