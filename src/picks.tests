import server/scenarios
import ./club {
  add_match, add_member, bo_id, last_second, pick, saturday, score_json, skip_to, steward,
  with_server,
}
import ./stored { refusal_of }

with scenarios

test "until kickoff, a pick is hidden from everyone else, and can be changed or withdrawn" {
  with_server(() => {
    (ann, bo, id) = (add_member("ann"), add_member("bo"), add_match(saturday))
    expect pick(ann, id, 1, 0).status() == 200
    skip_to(last_second)
    expect pick(ann, id, 3, 2).status() == 200
    expect ann.get("/picks").json_at("items.0.score") == score_json(3, 2)

    expect bo.get("/picks").int_at("items.size") == 0
    for other in [bo, steward()] {
      expect other.get("/matches/{id}/picks").text_at("code") == "not_started"
    }

    expect bo.delete("/matches/{id}/pick").status() == 404
    expect ann.delete("/matches/{id}/pick").status() == 204
    expect ann.get("/picks").int_at("items.size") == 0
  })
}

test "from kickoff, picks are visible and fixed" {
  with_server(() => {
    (ann, bo, id) = (add_member("ann"), add_member("bo"), add_match(saturday))
    _ = pick(ann, id, 3, 2)
    _ = pick(ann, add_match("2030-03-09T17:30:00Z"), 0, 0)
    skip_to(saturday)

    for reply in [pick(ann, id, 0, 0), pick(bo, id, 0, 0), ann.delete("/matches/{id}/pick")] {
      expect reply.status() == 409 and reply.text_at("code") == "kicked_off"
    }

    shown = bo.get("/matches/{id}/picks")
    expect shown.int_at("items.size") == 1 and shown.text_at("items.0.name") == "ann"
    expect shown.json_at("items.0.score") == score_json(3, 2)
  })
}

test "a request that starts before kickoff can't hold its pick back until after" {
  with_server(() => {
    (ann, id) = (add_member("ann"), add_match(saturday))
    skip_to(last_second)
    expect pick(ann.with_slow_body(10s), id, 1, 0).text_at("code") == "kicked_off"
  })
}

test "the database itself refuses a late pick" {
  with_server(() => {
    (ann, _, id) = (add_member("ann"), add_member("bo"), add_match(saturday))
    _ = pick(ann, id, 3, 2)
    expect refusal_of("update pick set home_goals = 0") is none

    skip_to(saturday)
    expect refusal_of("insert into pick values (1, {bo_id}, 0, 0)") == 409
    expect refusal_of("update pick set home_goals = 1") == 409
    expect refusal_of("delete from pick") == 409
  })
}

test "a pick needs a member, a match and a possible score" {
  with_server(() => {
    (ann, id) = (add_member("ann"), add_match(saturday))
    expect pick(steward(), id, 1, 0).status() == 403
    expect pick(ann, id + 1, 1, 0).status() == 404
    expect pick(ann, id, -1, 0).status() == 400 and pick(ann, id, 0, 1000).status() == 400
  })
}

test "a match's picks come in pages" {
  with_server(() => {
    id = add_match(saturday)
    for name in ["ann", "bo"] { _ = pick(add_member(name), id, 1, 0) }
    skip_to(saturday)
    first = steward().get("/matches/{id}/picks?limit=1")
    second = steward().get("/matches/{id}/picks?limit=1&after={first.text_at("next")}")
    expect first.text_at("items.0.name") == "ann" and second.text_at("items.0.name") == "bo"
  })
}
