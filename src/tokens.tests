// Hands out tokens by every way that there is, and tries what the old and the new ones can do.
import json
import tasks
import server/scenarios { TestClient, anonymous }
import ./club {
  add_match, add_member, add_steward, ann_id, ann_with_double, double, doubled_matches, goal,
  next_saturday, pick, renew_own_token, renew_token, saturday, skip_to, steward, sunday, table_text,
  with_server, with_token,
}
import ./plays { MatchId }
import ./stored { hold_picks, stored_picks, stored_rows }

with scenarios

test "a member replaces their own token, and only the new one shows their pick" {
  with_server(() => {
    ann = ann_with_double()
    renewed = renew_own_token("ann", ann)
    expect ann.get("/picks").status() == 401
    expect renewed.get("/picks").json_at("items")
      == `[{"match_id":1,"score":{"home":1,"away":0},"is_double":true}]`
  })
}

test "a steward can't unseal a member's pick by replacing the token again as that member" {
  with_server(() => {
    _ = ann_with_double()
    impostor = renew_own_token("impostor", renew_token("impostor", ann_id))
    expect impostor.get("/picks").int_at("items.size") == 0

    skip_to(saturday)
    _ = goal(1, "home")
    expect table_text() == "1 ann 200 1"
  })
}

fn rows_but_accounts() -> List<Text> {
  stored_rows().filter(row => not row.starts_with("account "))
}

test "replacing your own token seals and unseals nothing, whatever is sealed already" {
  with_server(() => {
    first = add_member("ann")
    ids = ["09", "16", "23", "30"].map(day => add_match("2030-03-{day}T15:00:00Z"))
    for id in ids[..3] { _ = [pick(first, id, 1, 0), double(first, id)] }

    // That leaves a sealed pick, a sealed double, a double that was marked again and a new one.
    ann = renew_token("ann", ann_id)
    for id in ids[1..] { _ = pick(ann, id, 2, 0) }
    for id in ids[2..] { _ = double(ann, id) }
    (shown, before) = (ann.get("/picks").body, rows_but_accounts())

    renewed = renew_own_token("ann", ann)
    expect renewed.get("/picks").body == shown and doubled_matches(renewed) == ids[2..]
    expect rows_but_accounts() == before
  })
}

test "a steward replaces their own token, but the admin and a stranger can't" {
  with_server(() => {
    sue = add_steward("sue")
    renewed = renew_own_token("sue", sue)
    expect sue.get("/accounts").status() == 401 and renewed.get("/accounts").status() == 200
    for stranger in [sue, anonymous()] { expect stranger.post("/token", "").status() == 401 }

    refused = steward().post("/token", "")
    expect refused.status() == 409 and refused.text_at("code") == "admin_token"
  })
}

test "a new token is never shown again, even for the same idempotency key" {
  with_server(() => {
    first = add_member("ann").with_header("idempotency-key", "1")
    token = first.post("/token", "").text_at("token")
    repeat = first.post("/token", "")
    expect repeat.status() == 401 and not repeat.contains(token)

    next = with_token("ann", token).with_header("idempotency-key", "1").post("/token", "")
    expect next.status() == 201 and not next.contains(token)
  })
}

test "of two calls at once to replace the same token, just one succeeds" {
  is_steward = each(false, true)
  with_server(() => {
    holder = if is_steward { add_steward("sue") } else { add_member("ann") }
    replies = simulate(only: [], () => tasks.map_index(2, _ => holder.post("/token", "")))
    expect replies.map(reply => reply.status()).sorted() == [201, 401]
    for reply in replies {
      if reply.status() == 201 {
        expect with_token("winner", reply.text_at("token")).get("/matches").status() == 200
      }
    }

    expect holder.get("/matches").status() == 401
  })
}

test "whoever has a lost token can't keep the account by replacing it as a steward does" {
  with_server(() => {
    finder = ann_with_double()
    (renewal, ann) = simulate(only: [], () => {
      tasks.all(() => finder.post("/token", ""), () => renew_token("ann", ann_id))
    })

    expect ann.get("/picks").int_at("items.size") == 0
    expect renewal.status() is 201 | 401
    if renewal.status() == 201 {
      expect with_token("finder", renewal.text_at("token")).get("/picks").status() == 401
    }
  })
}

// The admin, a steward and a member, in the order of their ids.
type Who = Int where 0 <= it <= 2
type WhichSteward = Int where 0 <= it <= 1
type Step = replace_token(WhichSteward, Who) | replace_own_token(Who) | change_admin_setting
type Steps = List<Step> where it.size <= 6

test "each account has just one token that works, and it's the last that was handed out" (
  steps: Steps,
) {
  set_time_limit(2m)
  with_server(() => {
    var current: List<TestClient> = [steward(), add_steward("sam"), add_member("ann")]
    var ended = List<TestClient>()
    for at, step in steps {
      (who, token) = match step {
        :replace_token(sender, owner) => {
          reply = current[sender].post("/accounts/{owner + 1}/token", "")
          if owner == 0 and reply.status() == 409 { continue }
          (owner, reply.text_at("token"))
        }
        :replace_own_token(owner) => {
          reply = current[owner].post("/token", "")
          if owner == 0 and reply.status() == 409 { continue }
          (owner, reply.text_at("token"))
        }
        :change_admin_setting => {
          setting = "the admin's token from step {at}"
          scenarios.start(["ADMIN_TOKEN={setting}"])
          (0, setting)
        }
      }

      ended.push(replace(edit current[who], with_token("step {at}", token)))
      for client in current { expect client.get("/matches").status() == 200 }
      for client in ended { expect client.get("/matches").status() == 401 }
    }
  })
}

data Picked { id: MatchId, is_double: Bool }
type Picks = List<Picked> where it.size <= 3
type Trick = pick(MatchId) | replace_as_member | replace_as_steward
type Tricks = List<Trick> where it.size <= 4

// The steward only ever picks 9-9, and marks no double. So anything else would be Ann's.
fn expect_no_secrets(copies: [TestClient]) {
  for client in copies {
    reply = client.get("/picks")
    if reply.status() == 401 { continue }
    listed = json.parse(reply.body)
    for item in listed.at("items").items() {
      expect item.at("score").at("home").int() == 9 and not item.at("is_double").bool()
    }
  }
}

// In each turn Ann is given a token, replaces it and plays. The steward then takes the account
// back.
test "once a member has replaced their token, none that a steward has or gets shows their play" (
  turns: [(Picks, Tricks); 4],
) {
  set_time_limit(2m)
  with_server(() => {
    var latest = add_member("ann"), copies = List<TestClient>()
    for kickoff in [saturday, sunday, next_saturday] { _ = add_match(kickoff) }

    for (picks, tricks) in turns {
      ann = renew_own_token("ann", latest)
      for Picked { id, is_double } in picks {
        expect pick(ann, id, 1, 0).status() == 200
        if is_double { expect double(ann, id).status() == 204 }
      }

      expect_no_secrets([latest])
      copies.push(replace(edit latest, renew_token("steward", ann_id)))
      for trick in tricks {
        expect_no_secrets([latest])
        match trick {
          :pick(id) => expect pick(latest, id, 9, 9).status() == 200
          :replace_as_member =>
            copies.push(replace(edit latest, renew_own_token("steward", latest)))
          :replace_as_steward => copies.push(replace(edit latest, renew_token("steward", ann_id)))
        }
      }

      expect_no_secrets(copies + [latest])
    }
  })
}

test "a member's change that was held up isn't saved after their token's replacement is answered" {
  (method, path, body) = each(
    ("PUT", "/matches/1/pick", `{"home":9,"away":9}`),
    ("DELETE", "/matches/1/pick", ""),
    ("PUT", "/matches/2/double", ""),
    ("DELETE", "/matches/1/double", ""),
    ("PUT", "/rounds/2030-03-09/card", `{"picks":[{"match_id":1,"score":{"home":9,"away":9}}]}`),
  )
  is_own = each(false, true)
  with_server(() => {
    ann = ann_with_double()
    _ = pick(ann, add_match(saturday), 1, 0)
    before = stored_picks()
    (_, status, when_answered) = tasks.all(
      () => hold_picks(800ms),
      () => {
        scenarios.wait(200ms)
        ann.call(method, path, body).status()
      },
      () => {
        scenarios.wait(400ms)
        _ = if is_own {
          renew_own_token("successor", ann)
        } else {
          renew_token("successor", ann_id)
        }

        stored_picks()
      },
    )

    expect stored_picks() == when_answered
    expect (status, when_answered == before) is (200 | 204, false) | (401, true)
  })
}
