import error
import tasks
import server/db
import server/scenarios { TestClient, anonymous }
import server/test_db
import ./club {
  add_match, add_member, add_steward, ann_id, double, doubled_matches, pick, renew_own_token,
  renew_token, saturday, score_json, skip_to, steward, sunday, table_text, with_server, with_token,
}
import ./stored { refusal_of, run_sql }

with scenarios

// Sam is a steward, in scenes that have no members.
const sam_id = 2

fn keyed(client: TestClient, key: Int) -> TestClient {
  client.with_header("idempotency-key", "{key}")
}

// Makes anyone who adds an account with that name wait.
fn hold_name(name: Str, duration: Duration) {
  with db.Pool = db.new_pool(), db.Db = test_db.of_scene() {
    db.transaction_no_retry(tx => {
      _ = tx.execute_one<Int>(
        "insert into account (name, name_key, role) values ({name}, {name}, 'member') returning id"
      )
      scenarios.wait(duration)
      fail error.conflict("This is rolled back.")
    }) catch e {
      expect e.status == 409
    }
  }
}

test "only stewards add accounts" {
  with_server(() => {
    expect anonymous().post("/accounts", `{"name":"bo"}`).status() == 401
    expect add_member("ann").post("/accounts", `{"name":"bo"}`).status() == 403

    added = steward().post("/accounts", `{"name":"sam","role":"steward"}`)
    sam = with_token("sam", added.text_at("token"))
    expect sam.post("/accounts", `{"name":"bo"}`).status() == 201
  })
}

test "a name can't be blank, or differ from another only in case or padding" {
  with_server(() => {
    _ = add_member("Ann")
    expect steward().post("/accounts", `{"name":" aNN "}`).text_at("code") == "name_taken"
    expect steward().post("/accounts", `{"name":" "}`).status() == 400
  })
}

test "a steward finds an account and replaces its token, which ends the last one" {
  with_server(() => {
    ann = add_member("ann")
    expect steward().get("/accounts").json_at("items.1") == `{"id":2,"name":"ann","role":"member"}`
    expect ann.post("/accounts/{ann_id}/token", "").status() == 403
    expect steward().post("/accounts/{ann_id + 1}/token", "").status() == 404

    renewed = with_token("ann", steward().post("/accounts/{ann_id}/token", "").text_at("token"))
    expect ann.get("/accounts").status() == 401
    expect renewed.get("/accounts").status() == 403
  })
}

test "no route and no statement can give the admin's account a second token" {
  with_server(() => {
    refused = add_steward("sam").post("/accounts/1/token", "")
    expect refused.status() == 409 and refused.text_at("code") == "admin_token"
    expect refusal_of("update account set token_hash = 'spare' where id = 1") is not none
    expect steward().get("/accounts").status() == 200
  })
}

test "picks that a new token can't see still count, and show from kickoff" {
  with_server(() => {
    (ann, bo) = (add_member("ann"), add_member("bo"))
    (first, second) = (add_match(saturday), add_match(sunday))
    _ = [pick(ann, first, 0, 0), double(ann, first), pick(bo, first, 1, 0)]
    renewed = renew_token("ann", ann_id)
    expect renewed.get("/picks").int_at("items.size") == 0
    expect bo.get("/picks").int_at("items.size") == 1

    skip_to(saturday)
    expect table_text() == "1 ann 200 1, 2 bo 0 0"
    expect doubled_matches(renewed) == [first]
    expect pick(renewed, second, 1, 0).status() == 200
    expect double(renewed, second).text_at("code") == "double_used"
  })
}

test "a pick that's on its way as its token is replaced is either sealed or refused" {
  with_server(() => {
    (ann, id) = (add_member("ann"), add_match(saturday))
    (status, impostor) = simulate(only: [], () => {
      tasks.all(() => pick(ann, id, 3, 2).status(), () => renew_token("impostor", ann_id))
    })

    expect status is 200 | 401
    expect impostor.get("/picks").int_at("items.size") == 0
    skip_to(saturday)
    expect impostor.get("/picks").int_at("items.size") == Int(status == 200)
  })
}

// The library itself refuses this one, with a 503 that says nothing was done.
test "a pick is refused if its token is replaced while its body is arriving" {
  with_server(() => {
    (ann, id) = (add_member("ann"), add_match(saturday))
    (status, impostor) = tasks.all(
      () => pick(ann.with_slow_body(10s), id, 3, 2).status(),
      () => {
        scenarios.wait(5s)
        renew_token("impostor", ann_id)
      },
    )

    expect status == 503 and impostor.get("/picks").int_at("items.size") == 0
  })
}

test "a steward can't add an account once their token is replaced, by finishing a request late" {
  with_server(() => {
    sam = add_steward("sam").with_slow_body(1s)
    (status, _) = tasks.all(
      () => sam.post("/accounts", `{"name":"sam again","role":"steward"}`).status(),
      () => {
        scenarios.wait(500ms)
        renew_token("successor", sam_id)
      },
    )

    expect status == 401 and steward().get("/accounts").int_at("items.size") == 2
  })
}

test "a steward can't keep their account by renewing its token as the admin replaces it" {
  with_server(() => {
    sam = add_steward("sam")
    (renewal, successor) = simulate(only: [], () => {
      tasks.all(
        () => sam.post("/accounts/{sam_id}/token", ""),
        () => renew_token("successor", sam_id),
      )
    })

    expect successor.get("/accounts").status() == 200
    expect renewal.status() is 201 | 401
    if renewal.status() == 201 {
      expect with_token("sam", renewal.text_at("token")).get("/accounts").status() == 401
    }
  })
}

test "a steward's change that was held up isn't saved after their token's replacement is answered" {
  is_own = each(false, true)
  with_server(() => {
    sam = add_steward("sam")

    // In a small table the two would share an index page, and Postgres would see a conflict.
    run_sql("""
      insert into account (name, name_key, role) select n, n, 'member' from generate_series(1, 2000) n
      """)
    (_, status, was_added_by_then) = tasks.all(
      () => hold_name("sam again", 800ms),
      () => {
        scenarios.wait(200ms)
        sam.post("/accounts", `{"name":"sam again","role":"steward"}`).status()
      },
      () => {
        scenarios.wait(400ms)
        _ = if is_own {
          renew_own_token("successor", sam)
        } else {
          renew_token("successor", sam_id)
        }

        test_db.rows("select name from account where name_key = 'sam again'").size == 1
      },
    )

    expect (status, was_added_by_then) is (201, true) | (401, false)
  })
}

// If keys were remembered, a wrong guess would be refused as a reused key, and a right one
// answered.
test "a new token can't check a guess at a sealed pick or double by repeating an idempotency key" {
  with_server(() => {
    (ann, id) = (add_member("ann"), add_match(saturday))
    expect pick(keyed(ann, 1), id, 1, 1).status() == 200
    expect double(keyed(ann, 2), id).status() == 204
    expect keyed(ann, 3).delete("/matches/{id}/double").status() == 204
    expect keyed(ann, 4).delete("/matches/{id}/pick").status() == 204

    impostor = renew_token("impostor", ann_id)
    expect keyed(impostor, 4).delete("/matches/{id}/pick").status() == 404
    expect keyed(impostor, 3).delete("/matches/{id}/double").status() == 404
    expect double(keyed(impostor, 2), id).text_at("code") == "no_pick"
    expect pick(keyed(impostor, 1), id, 0, 0).status() == 200
  })
}

// README.md gives this limit of rule 1.
test "whoever keeps a copy of a token sees the picks that are then made with it" {
  with_server(() => {
    (_, id) = (add_member("ann"), add_match(saturday))
    token = steward().post("/accounts/{ann_id}/token", "").text_at("token")
    _ = pick(with_token("ann", token), id, 3, 2)
    expect with_token("admin", token).get("/picks").json_at("items.0.score") == score_json(3, 2)
  })
}
