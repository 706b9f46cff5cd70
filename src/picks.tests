import server/scenarios
import ./club { add_match, add_member, pick, refusal_of, score_json, skip_to, steward, with_server }

with scenarios

const kickoff: Str = "2027-03-06T15:00:00Z"
const last_second: Str = "2027-03-06T14:59:59Z"

test "until kickoff, a pick is hidden from everyone else, and can be changed or withdrawn" {
  with_server(() => {
    (ann, bo, id) = (add_member("ann"), add_member("bo"), add_match(kickoff))
    expect pick(ann, id, 1, 0).status() == 200
    skip_to(last_second)
    expect pick(ann, id, 3, 2).status() == 200
    expect ann.get("/picks").json_at("items.0.score") == score_json(3, 2)

    expect bo.get("/picks").int_at("items.size") == 0
    for other in [bo, steward()] {
      expect other.get("/matches/{id}/picks").text_at("code") == "not_started"
    }

    expect bo.delete("/matches/{id}/pick").status() == 404
    expect ann.delete("/matches/{id}/pick").status() == 204
    expect ann.get("/picks").int_at("items.size") == 0
  })
}

test "from kickoff, picks are visible and fixed" {
  with_server(() => {
    (ann, bo, id) = (add_member("ann"), add_member("bo"), add_match(kickoff))
    _ = pick(ann, id, 3, 2)
    _ = pick(ann, add_match("2027-03-06T17:30:00Z"), 0, 0)
    skip_to(kickoff)

    for reply in [pick(ann, id, 0, 0), pick(bo, id, 0, 0), ann.delete("/matches/{id}/pick")] {
      expect reply.status() == 409 and reply.text_at("code") == "kicked_off"
    }

    shown = bo.get("/matches/{id}/picks")
    expect shown.int_at("items.size") == 1 and shown.text_at("items.0.name") == "ann"
    expect shown.json_at("items.0.score") == score_json(3, 2)
  })
}

test "a request that starts before kickoff can't hold its pick back until after" {
  with_server(() => {
    (ann, id) = (add_member("ann"), add_match(kickoff))
    skip_to(last_second)
    expect pick(ann.with_slow_body(10s), id, 1, 0).text_at("code") == "kicked_off"
  })
}

test "the database itself refuses a late pick" {
  with_server(() => {
    (ann, _, id) = (add_member("ann"), add_member("bo"), add_match(kickoff))
    _ = pick(ann, id, 3, 2)
    expect refusal_of("update pick set home_goals = 0") is none

    skip_to(kickoff)
    expect refusal_of("insert into pick values (1, 3, 0, 0)") == 409
    expect refusal_of("update pick set home_goals = 1") == 409
    expect refusal_of("delete from pick") == 409
  })
}

test "a pick needs a member, a match and a possible score" {
  with_server(() => {
    (ann, id) = (add_member("ann"), add_match(kickoff))
    expect pick(steward(), id, 1, 0).status() == 403
    expect pick(ann, id + 1, 1, 0).status() == 404
    expect pick(ann, id, -1, 0).status() == 400 and pick(ann, id, 0, 1000).status() == 400
  })
}

test "a match's picks come in pages" {
  with_server(() => {
    id = add_match(kickoff)
    for name in ["ann", "bo"] { _ = pick(add_member(name), id, 1, 0) }
    skip_to(kickoff)
    first = steward().get("/matches/{id}/picks?limit=1")
    second = steward().get("/matches/{id}/picks?limit=1&after={first.text_at("next")}")
    expect first.text_at("items.0.name") == "ann" and second.text_at("items.0.name") == "bo"
  })
}
