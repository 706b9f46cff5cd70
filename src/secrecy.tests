// Plays each scene in two worlds that differ only in a hidden pick or double. The outsiders then
// try every route, including any that's added later, and must be sent the same bytes in both.
import server/scenarios { TestClient, anonymous }
import server/two_worlds { Worlds }
import ./club {
  add_match, add_member, ann_id, card_text, double, doubled_matches, enter_score, enter_status,
  expect_refused, goal, member_card_text, move_match, pick, renew_own_token, renew_token, send_card,
  skip_to, steward, with_server, with_token,
}
import ./plays { Play, send_play }

with scenarios

// The matches, which are all in one week.
const live = 1
const imminent = 2
const on_sunday = 3
const week: Str = "2027-03-01"

// Ann and Bo have picked a match that's live, so the table, the payout and the what-if all have
// something to show. Bo has also picked the next, which is a minute away.
fn start_weekend() -> (TestClient, TestClient) {
  (ann, bo) = (add_member("ann"), add_member("bo"))
  for kickoff in ["06T12:30", "06T15:00", "07T15:00"] { _ = add_match("2027-03-{kickoff}:00Z") }

  _ = [pick(ann, live, 1, 0), pick(bo, live, 1, 1), pick(bo, imminent, 2, 0), double(bo, imminent)]
  skip_to("2027-03-06T14:59:00Z")
  _ = goal(live, "home")
  (ann, bo)
}

type Secret = same_as_rival | only_pick | which_score | doubled | which_doubled | withdrawn

fn hide(edit worlds: Worlds, secret: Secret, ann: TestClient, outsiders: [TestClient]) {
  worlds.also_get([
    "/rounds/{week}/card",
    "/rounds/{week}/cards/{ann_id}",
    "/rounds/{week}/standings",
  ])
  if secret is not :same_as_rival | :only_pick {
    _ = [pick(ann, imminent, 2, 0), pick(ann, on_sunday, 0, 1)]
  }

  _ = match secret {
    :same_as_rival => worlds.secretly(ann, outsiders, () => pick(ann, imminent, 2, 0))
    :only_pick => worlds.secretly(ann, outsiders, () => pick(ann, on_sunday, 0, 1))
    :which_score => worlds.secretly_either(
      ann,
      outsiders,
      () => pick(ann, imminent, 2, 0),
      () => pick(ann, imminent, 1, 3),
    )
    :doubled => worlds.secretly(ann, outsiders, () => double(ann, imminent))
    :which_doubled => worlds.secretly_either(
      ann,
      outsiders,
      () => double(ann, imminent),
      () => double(ann, on_sunday),
    )
    :withdrawn => worlds.secretly(ann, outsiders, () => ann.delete("/matches/{imminent}/pick"))
  }
}

fn in_utc(scene: fn()) { with_server(scene) }

test "no reply to a rival, a steward or a stranger depends on a hidden pick or double" {
  set_time_limit(5m)
  secret = each(Secret.all)
  two_worlds.run(in_utc, worlds => {
    (ann, bo) = start_weekend()
    hide(edit worlds, secret, ann, [bo, steward(), anonymous()])
  })
}

// Sends each play with no pick, with a plain pick, and with a doubled one. The score is one that
// Ann may have picked, and a pick is also sent with her other one.
fn try_every_play(member: TestClient, id: Int) {
  set_up: [Play; 3] = [:withdraw, :pick, :double]
  for steps in 1..=3 {
    for (play, score) in Play.all.map(kind => (kind, (2, 0))) + [(Play.pick, (0, 1))] {
      for step in set_up[..steps] { _ = send_play(member, step, id, (2, 0)) }
      _ = send_play(member, play, id, score, week)
    }
  }
}

// The test above makes up requests to these, and doing that again below would be slow.
const writes: [Str] = [
  "POST /accounts",
  "POST /accounts/:id/token",
  "POST /token",
  "POST /matches",
  "POST /matches/:id/goals",
  "PUT /matches/:id/score",
  "PUT /matches/:id/status",
  "PUT /matches/:id/pick",
  "DELETE /matches/:id/pick",
  "PUT /matches/:id/double",
  "DELETE /matches/:id/double",
  "PUT /rounds/:day/card",
  "PATCH /matches/:id",
  "DELETE /matches/:id",
]

// Made-up writes don't reach each match in each state.
test "no write to a match that has a hidden pick or double is answered differently for it" {
  set_time_limit(5m)
  secret = each(Secret.all)
  two_worlds.run(in_utc, except: writes, worlds => {
    (ann, bo) = start_weekend()
    hide(edit worlds, secret, ann, [bo, steward()])
    expect ann.get("/picks").status() == 200
    for id in [imminent, on_sunday] { try_every_play(bo, id) }

    for id in [imminent, on_sunday] {
      _ = [goal(id, "home"), enter_score(id, 2, 0), enter_status(id, "abandoned")]
      expect steward().patch("/matches/{id}", `{"pot":7}`).status() == 200
      for day in ["07", "14", "07"] {
        expect move_match(id, "2027-03-{day}T18:00:00Z").status() == 200
      }

      expect steward().delete("/matches/{id}").status() == 204
    }
  })
}

test "a pick stays hidden when its match is postponed, and the first kickoff passes" {
  set_time_limit(5m)
  two_worlds.run(in_utc, worlds => {
    (ann, bo) = start_weekend()
    _ = worlds.secretly(ann, [bo, steward()], () => {
      _ = pick(ann, imminent, 2, 0)
      double(ann, imminent)
    })

    expect move_match(imminent, "2027-03-14T15:00:00Z").status() == 200
    skip_to("2027-03-06T18:00:00Z")
    expect double(bo, imminent).status() == 204
    expect member_card_text(bo, "2027-03-14", ann_id) == "0 points; 2"
  })
}

test "a steward who replaces a member's token learns nothing by acting as them" {
  set_time_limit(5m)
  secret = each(Secret.all)
  two_worlds.run(in_utc, worlds => {
    (ann, _) = start_weekend()

    // The outsiders have to be named before the token exists, so the scene sends its requests.
    hide(edit worlds, secret, ann, [steward(), with_token("impostor", "not issued yet")])
    expect ann.get("/picks").status() == 200
    var impostor = renew_token("impostor", ann_id)
    expect impostor.get("/picks").int_at("items.size") == 1
    impostor = renew_own_token("impostor", impostor)
    expect impostor.get("/picks").int_at("items.size") == 1
    for id in [on_sunday, imminent] {
      expect impostor.delete("/matches/{id}/double").status() == 404
      expect double(impostor, id).text_at("code") == "no_pick"
      expect impostor.delete("/matches/{id}/pick").status() == 404
    }

    // A double that's kept under a new score is still sealed, however often that changes.
    for id in [on_sunday, imminent, on_sunday, imminent] {
      expect pick(impostor, id, 5, 5).json_at("is_double") == "false"
      expect impostor.delete("/matches/{id}/double").status() == 404
    }

    expect doubled_matches(impostor).is_empty()
    impostor = renew_own_token("impostor", impostor)
    expect doubled_matches(impostor).is_empty()
    for id in [on_sunday, imminent] { expect double(impostor, id).status() == 204 }
  })
}

test "a steward who replaces a member's token learns nothing from a double that returns" {
  set_time_limit(5m)
  (secret, is_replaced_first) = (each(Secret.doubled, Secret.which_doubled), each(false, true))
  two_worlds.run(in_utc, except: writes, worlds => {
    (ann, _) = start_weekend()
    hide(edit worlds, secret, ann, [steward(), with_token("impostor", "not issued yet")])
    expect ann.get("/picks").status() == 200
    early = if is_replaced_first { some(renew_token("impostor", ann_id)) } else { none }
    expect move_match(imminent, "2027-03-14T15:00:00Z").status() == 200
    impostor = early else renew_token("impostor", ann_id)

    // Marking it in its new week unseals just that week's double.
    expect send_card(impostor, [(imminent, 5, 5)], imminent, "2027-03-14").status() == 200
    expect move_match(imminent, "2027-03-06T15:00:00Z").status() == 200
    expect doubled_matches(impostor).is_empty()
    expect impostor.delete("/matches/{imminent}/double").status() == 404
  })
}

// The guesses are the scores that Ann may have picked, so a card that repeats them mustn't differ.
test "a steward who replaces a member's token learns nothing from their card, or by sending one" {
  set_time_limit(5m)
  secret = each(Secret.all)
  two_worlds.run(in_utc, except: writes, worlds => {
    (ann, _) = start_weekend()
    hide(edit worlds, secret, ann, [steward(), with_token("impostor", "not issued yet")])
    expect ann.get("/picks").status() == 200
    impostor = renew_token("impostor", ann_id)
    expect card_text(impostor, week) == "100 points, 2 to pick; 1 1-0 100 exact; 2; 3"
    expect member_card_text(impostor, week, ann_id) == card_text(impostor, week)
    for id in [on_sunday, imminent] {
      expect_refused(send_card(impostor, [], id, week), "no_pick", id)
    }

    for _ in 0..2 {
      expect send_card(impostor, [(imminent, 2, 0), (on_sunday, 0, 1)], day: week).status() == 200
      expect card_text(impostor, week) == "100 points, 0 to pick; 1 1-0 100 exact; 2 2-0; 3 0-1"
      expect member_card_text(impostor, week, ann_id) == card_text(impostor, week)
    }

    for id in [imminent, on_sunday] {
      expect send_card(impostor, [], id, week).status() == 200
      expect doubled_matches(impostor) == [id]
    }
  })
}
