// Hands out tokens by every way that there is, and tries what the old and the new ones can do.
import json
import tasks
import server/scenarios { Reply, TestClient, anonymous }
import ./club {
  add_match, add_member, add_steward, add_two_rounds, ann_id, ann_with_double, double,
  doubled_matches, first_round, goal, next_saturday, pick, renew_own_token, renew_token, saturday,
  score_json, skip_to, steward, sunday, table_text, with_server, with_token,
}
import ./plays { MatchId }
import ./stored { hold_name, hold_picks, refusal_of, run_sql, stored_picks, stored_rows }

with scenarios

// Sam is a steward, in scenes that have no members.
const sam_id = 2

// ## Each account has one token that works

test "a steward replaces a member's token, which ends the last one" {
  with_server(() => {
    ann = add_member("ann")
    expect ann.post("/accounts/{ann_id}/token", "").status() == 403
    expect steward().post("/accounts/{ann_id + 1}/token", "").status() == 404

    renewed = with_token("ann", steward().post("/accounts/{ann_id}/token", "").text_at("token"))
    expect ann.get("/accounts").status() == 401
    expect renewed.get("/accounts").status() == 403
  })
}

test "a member replaces their own token, and only the new one shows their pick" {
  with_server(() => {
    ann = ann_with_double()
    renewed = renew_own_token("ann", ann)
    expect ann.get("/picks").status() == 401
    expect renewed.get("/picks").json_at("items")
      == `[{"match_id":1,"score":{"home":1,"away":0},"is_double":true}]`
  })
}

test "a steward replaces their own token, but the admin and a stranger can't" {
  with_server(() => {
    sue = add_steward("sue")
    renewed = renew_own_token("sue", sue)
    expect sue.get("/accounts").status() == 401 and renewed.get("/accounts").status() == 200
    for stranger in [sue, anonymous()] { expect stranger.post("/token", "").status() == 401 }

    refused = steward().post("/token", "")
    expect refused.status() == 409 and refused.text_at("code") == "admin_token"
  })
}

test "no route and no statement can give the admin's account a second token" {
  with_server(() => {
    refused = add_steward("sam").post("/accounts/1/token", "")
    expect refused.status() == 409 and refused.text_at("code") == "admin_token"
    expect refusal_of("update account set token_hash = 'spare' where id = 1") is not none
    expect steward().get("/accounts").status() == 200
  })
}

test "a new token is never shown again, even for the same idempotency key" {
  with_server(() => {
    first = add_member("ann").with_header("idempotency-key", "1")
    token = first.post("/token", "").text_at("token")
    repeat = first.post("/token", "")
    expect repeat.status() == 401 and not repeat.contains(token)

    next = with_token("ann", token).with_header("idempotency-key", "1").post("/token", "")
    expect next.status() == 201 and not next.contains(token)
  })
}

test "of two calls at once to replace the same token, just one succeeds" {
  is_steward = each(false, true)
  with_server(() => {
    holder = if is_steward { add_steward("sue") } else { add_member("ann") }
    replies = simulate(only: [], () => tasks.map_index(2, _ => holder.post("/token", "")))
    expect replies.map(reply => reply.status()).sorted() == [201, 401]
    for reply in replies {
      if reply.status() == 201 {
        expect with_token("winner", reply.text_at("token")).get("/matches").status() == 200
      }
    }

    expect holder.get("/matches").status() == 401
  })
}

test "whoever has a token can't keep the account by renewing it as the admin replaces it" {
  (is_steward, path) = each((true, "/accounts/{sam_id}/token"), (true, "/token"), (false, "/token"))
  with_server(() => {
    (holder, id, own_list) = if is_steward {
      (add_steward("sam"), sam_id, "/accounts")
    } else {
      (ann_with_double(), ann_id, "/picks")
    }

    (renewal, successor) = simulate(only: [], () => {
      tasks.all(() => holder.post(path, ""), () => renew_token("successor", id))
    })

    // A steward sees both accounts, and Ann's pick is sealed.
    expect successor.get(own_list).int_at("items.size") == if is_steward { 2 } else { 0 }
    expect renewal.status() is 201 | 401
    if renewal.status() == 201 {
      expect with_token("holder", renewal.text_at("token")).get(own_list).status() == 401
    }
  })
}

// The admin, a steward and a member, in the order of their ids.
type Who = Int where 0 <= it <= 2
type WhichSteward = Int where 0 <= it <= 1
type Step = replace_token(WhichSteward, Who) | replace_own_token(Who) | change_admin_setting
type Steps = List<Step> where it.size <= 6

test "each account has just one token that works, and it's the last that was handed out" (
  steps: Steps,
) {
  set_time_limit(2m)
  with_server(() => {
    var current: List<TestClient> = [steward(), add_steward("sam"), add_member("ann")]
    var ended = List<TestClient>()
    for at, step in steps {
      (who, token) = match step {
        :replace_token(sender, owner) => {
          reply = current[sender].post("/accounts/{owner + 1}/token", "")
          if owner == 0 and reply.status() == 409 { continue }
          (owner, reply.text_at("token"))
        }
        :replace_own_token(owner) => {
          reply = current[owner].post("/token", "")
          if owner == 0 and reply.status() == 409 { continue }
          (owner, reply.text_at("token"))
        }
        :change_admin_setting => {
          setting = "the admin's token from step {at}"
          scenarios.start(["ADMIN_TOKEN={setting}"])
          (0, setting)
        }
      }

      ended.push(replace(edit current[who], with_token("step {at}", token)))
      for client in current { expect client.get("/matches").status() == 200 }
      for client in ended { expect client.get("/matches").status() == 401 }
    }
  })
}

// ## A token that has been replaced changes nothing more

// The library itself refuses this one, with a 503 that says nothing was done.
test "a pick is refused if its token is replaced while its body is arriving" {
  with_server(() => {
    (ann, id) = (add_member("ann"), add_match(saturday))
    (status, impostor) = tasks.all(
      () => pick(ann.with_slow_body(10s), id, 3, 2).status(),
      () => {
        scenarios.wait(5s)
        renew_token("impostor", ann_id)
      },
    )

    expect status == 503 and impostor.get("/picks").int_at("items.size") == 0
  })
}

test "a steward can't add an account once their token is replaced, by finishing a request late" {
  with_server(() => {
    sam = add_steward("sam").with_slow_body(1s)
    (status, _) = tasks.all(
      () => sam.post("/accounts", `{"name":"sam again","role":"steward"}`).status(),
      () => {
        scenarios.wait(500ms)
        renew_token("successor", sam_id)
      },
    )

    expect status == 401 and steward().get("/accounts").int_at("items.size") == 2
  })
}

// What the changes below would alter.
fn picks_and_account_count() -> (Text, Size) {
  (stored_picks(), stored_rows().count(row => row.starts_with("account ")))
}

// The holder's change waits for the lock that `hold` takes. Meanwhile their token is replaced, by a
// steward or by themselves. `saved_status` is what the change gets if it's saved.
fn expect_saved_first_or_refused(
  holder: TestClient,
  account_id: Int,
  is_own: Bool,
  saved_status: u16,
  hold: concurrent fn(Duration),
  change: concurrent fn() -> Reply,
) {
  before = picks_and_account_count()
  (_, status, when_answered) = tasks.all(
    () => hold(800ms),
    () => {
      scenarios.wait(200ms)
      change().status()
    },
    () => {
      scenarios.wait(400ms)
      _ = if is_own { renew_own_token("next", holder) } else { renew_token("next", account_id) }
      picks_and_account_count()
    },
  )

  expect picks_and_account_count() == when_answered
  expect status == if when_answered == before { 401 } else { saved_status }
}

test "a member's change that was held up isn't saved after their token's replacement is answered" {
  card = `{"picks":[{"match_id":1,"score":{"home":9,"away":9}}]}`
  (method, path, body, status) = each(
    ("PUT", "/matches/1/pick", `{"home":9,"away":9}`, 200),
    ("DELETE", "/matches/1/pick", "", 204),
    ("PUT", "/matches/2/double", "", 204),
    ("DELETE", "/matches/1/double", "", 204),
    ("PUT", "/rounds/2030-03-09/card", card, 200),
  )
  is_own = each(false, true)
  with_server(() => {
    ann = ann_with_double()
    _ = pick(ann, add_match(saturday), 1, 0)
    expect_saved_first_or_refused(
      ann,
      ann_id,
      is_own,
      u16(status),
      duration => hold_picks(duration),
      () => ann.call(method, path, body),
    )
  })
}

test "a steward's change that was held up isn't saved after their token's replacement is answered" {
  is_own = each(false, true)
  with_server(() => {
    sam = add_steward("sam")

    // In a small table the two would share an index page, and Postgres would see a conflict.
    run_sql("""
      insert into account (name, name_key, role) select n, n, 'member' from generate_series(1, 2000) n
      """)
    expect_saved_first_or_refused(
      sam,
      sam_id,
      is_own,
      201,
      duration => hold_name("sam again", duration),
      () => sam.post("/accounts", `{"name":"sam again","role":"steward"}`),
    )
  })
}

// ## A token shows no pick that was hidden from it
// src/secrecy.tests also has a steward try every route with a member's new token.

test "picks that a new token can't see still count, and show from kickoff" {
  with_server(() => {
    (ann, bo) = (add_member("ann"), add_member("bo"))
    (first, second) = (add_match(saturday), add_match(sunday))
    _ = [pick(ann, first, 0, 0), double(ann, first), pick(bo, first, 1, 0)]
    renewed = renew_token("ann", ann_id)
    expect renewed.get("/picks").int_at("items.size") == 0
    expect bo.get("/picks").int_at("items.size") == 1

    skip_to(saturday)
    expect table_text() == "1 ann 200 1, 2 bo 0 0"
    expect doubled_matches(renewed) == [first]
    expect pick(renewed, second, 1, 0).status() == 200
    expect double(renewed, second).text_at("code") == "double_used"
  })
}

test "a pick that's on its way as its token is replaced is either sealed or refused" {
  with_server(() => {
    (ann, id) = (add_member("ann"), add_match(saturday))
    (status, impostor) = simulate(only: [], () => {
      tasks.all(() => pick(ann, id, 3, 2).status(), () => renew_token("impostor", ann_id))
    })

    expect status is 200 | 401
    expect impostor.get("/picks").int_at("items.size") == 0
    skip_to(saturday)
    expect impostor.get("/picks").int_at("items.size") == Int(status == 200)
  })
}

fn keyed(client: TestClient, key: Int) -> TestClient {
  client.with_header("idempotency-key", "{key}")
}

// If keys were remembered, a wrong guess would be refused as a reused key, and a right one
// answered.
test "a new token can't check a guess at a sealed pick or double by repeating an idempotency key" {
  with_server(() => {
    (ann, id) = (add_member("ann"), add_match(saturday))
    expect pick(keyed(ann, 1), id, 1, 1).status() == 200
    expect double(keyed(ann, 2), id).status() == 204
    expect keyed(ann, 3).delete("/matches/{id}/double").status() == 204
    expect keyed(ann, 4).delete("/matches/{id}/pick").status() == 204

    impostor = renew_token("impostor", ann_id)
    expect keyed(impostor, 4).delete("/matches/{id}/pick").status() == 404
    expect keyed(impostor, 3).delete("/matches/{id}/double").status() == 404
    expect double(keyed(impostor, 2), id).text_at("code") == "no_pick"
    expect pick(keyed(impostor, 1), id, 0, 0).status() == 200
  })
}

test "a steward can't unseal a member's pick by replacing the token again as that member" {
  with_server(() => {
    _ = ann_with_double()
    impostor = renew_own_token("impostor", renew_token("impostor", ann_id))
    expect impostor.get("/picks").int_at("items.size") == 0

    skip_to(saturday)
    _ = goal(1, "home")
    expect table_text() == "1 ann 200 1"
  })
}

fn rows_but_accounts() -> List<Text> {
  stored_rows().filter(row => not row.starts_with("account "))
}

test "replacing your own token seals and unseals nothing, whatever is sealed already" {
  with_server(() => {
    first = add_member("ann")
    ids = ["09", "16", "23", "30"].map(day => add_match("2030-03-{day}T15:00:00Z"))
    for id in ids[..3] { _ = [pick(first, id, 1, 0), double(first, id)] }

    // That leaves a sealed pick, a sealed double, a double that was marked again and a new one.
    ann = renew_token("ann", ann_id)
    for id in ids[1..] { _ = pick(ann, id, 2, 0) }
    for id in ids[2..] { _ = double(ann, id) }
    (shown, before) = (ann.get("/picks").body, rows_but_accounts())

    renewed = renew_own_token("ann", ann)
    expect renewed.get("/picks").body == shown and doubled_matches(renewed) == ids[2..]
    expect rows_but_accounts() == before
  })
}

// Ann can read her own card at either.
fn each_path_to_card() -> Text {
  each("/rounds/{first_round}/card", "/rounds/{first_round}/cards/{ann_id}")
}

test "a card that's read as its token is replaced doesn't show the next token's pick" {
  path = each_path_to_card()
  with_server(() => {
    (ann, _, _) = add_two_rounds()
    (read, _) = simulate(only: [], () => {
      tasks.all(() => ann.get(path), () => pick(renew_own_token("successor", ann), 1, 2, 0))
    })

    expect read.status() == 401 or read.int_at("to_pick") == 2
  })
}

// The request signs in at once, and its handler runs when its body has arrived.
test "an old token can't see the next one's pick by finishing a request for the card late" {
  path = each_path_to_card()
  with_server(() => {
    (ann, _, _) = add_two_rounds()
    (read, picked) = tasks.all(
      () => ann.with_slow_body(1s).call("GET", path, `{"wait":true}`),
      () => {
        scenarios.wait(300ms)
        pick(renew_own_token("successor", ann), 1, 2, 0)
      },
    )

    expect picked.status() == 200
    expect read.status() == 401 and read.text_at("code") == "token_replaced"
  })
}

data Picked { id: MatchId, is_double: Bool }
type Picks = List<Picked> where it.size <= 3
type Trick = pick(MatchId) | replace_as_member | replace_as_steward
type Tricks = List<Trick> where it.size <= 4

// The steward only ever picks 9-9, and marks no double. So anything else would be Ann's.
fn expect_no_secrets(copies: [TestClient]) {
  for client in copies {
    reply = client.get("/picks")
    if reply.status() == 401 { continue }
    listed = json.parse(reply.body)
    for item in listed.at("items").items() {
      expect item.at("score").at("home").int() == 9 and not item.at("is_double").bool()
    }
  }
}

// In each turn Ann is given a token, replaces it and plays. The steward then takes the account
// back.
test "once a member has replaced their token, none that a steward has or gets shows their play" (
  turns: [(Picks, Tricks); 4],
) {
  set_time_limit(2m)
  with_server(() => {
    var latest = add_member("ann"), copies = List<TestClient>()
    for kickoff in [saturday, sunday, next_saturday] { _ = add_match(kickoff) }

    for (picks, tricks) in turns {
      ann = renew_own_token("ann", latest)
      for Picked { id, is_double } in picks {
        expect pick(ann, id, 1, 0).status() == 200
        if is_double { expect double(ann, id).status() == 204 }
      }

      expect_no_secrets([latest])
      copies.push(replace(edit latest, renew_token("steward", ann_id)))
      for trick in tricks {
        expect_no_secrets([latest])
        match trick {
          :pick(id) => expect pick(latest, id, 9, 9).status() == 200
          :replace_as_member =>
            copies.push(replace(edit latest, renew_own_token("steward", latest)))
          :replace_as_steward => copies.push(replace(edit latest, renew_token("steward", ann_id)))
        }
      }

      expect_no_secrets(copies + [latest])
    }
  })
}

// README.md gives this limit of rule 1.
test "whoever keeps a copy of a token sees the picks that are then made with it" {
  with_server(() => {
    (_, id) = (add_member("ann"), add_match(saturday))
    token = steward().post("/accounts/{ann_id}/token", "").text_at("token")
    _ = pick(with_token("ann", token), id, 3, 2)
    expect with_token("admin", token).get("/picks").json_at("items.0.score") == score_json(3, 2)
  })
}
