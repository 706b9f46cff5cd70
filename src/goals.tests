import tasks
import server/scenarios
import ./club {
  add_match, enter_score, enter_status, goal, last_second, saturday, score_json, skip_to, steward,
  with_server,
}

with scenarios

fn live_match() -> Int {
  id = add_match(saturday)
  skip_to(saturday)
  id
}

fn score_of(id: Int) -> Text { steward().get("/matches/{id}").json_at("score") }

test "nothing is entered before kickoff, when the match goes live at 0-0" {
  with_server(() => {
    id = add_match(saturday)
    skip_to(last_second)
    expect steward().get("/matches/{id}").text_at("status") == "upcoming"
    for reply in [goal(id, "home"), enter_score(id, 1, 0), enter_status(id, "finished")] {
      expect reply.status() == 409 and reply.text_at("code") == "not_started"
    }

    skip_to(saturday)
    expect steward().get("/matches/{id}").text_at("status") == "live"
    expect score_of(id) == score_json(0, 0)
  })
}

test "a steward enters goals, ends the match and corrects it" {
  with_server(() => {
    id = live_match()
    for side in ["home", "away", "home"] { expect goal(id, side).status() == 200 }
    expect enter_status(id, "finished").json_at("score") == score_json(2, 1)
    expect goal(id, "away").text_at("code") == "ended"
    expect enter_score(id, 1, 1).text_at("status") == "finished"
    expect enter_status(id, "upcoming").status() == 400
    expect enter_status(id, "live").text_at("status") == "live"
    expect goal(id, "away").json_at("score") == score_json(1, 2)
  })
}

test "a score stays in its range" {
  with_server(() => {
    id = live_match()
    expect enter_score(id, -1, 0).status() == 400 and enter_score(id, 0, 1000).status() == 400
    expect enter_score(id, 999, 0).status() == 200
    expect goal(id, "home").text_at("code") == "too_many_goals"
  })
}

test "goals that are entered at once all count" {
  with_server(() => {
    id = live_match()
    sides = ["home", "home", "away"]
    statuses = simulate(only: [], () => tasks.map_index(3, at => goal(id, sides[at]).status()))
    expect statuses == [200, 200, 200]
    expect score_of(id) == score_json(2, 1)
  })
}

test "a goal that's sent again with its key counts once, even if a reply is lost" {
  with_server(() => {
    (id, keyed) = (live_match(), steward().with_header("idempotency-key", "first goal"))
    _ = simulate(only: [:lost_reply], () => keyed.post("/matches/{id}/goals", `{"side":"home"}`))
    expect keyed.post("/matches/{id}/goals", `{"side":"home"}`).status() == 200
    expect score_of(id) == score_json(1, 0)
  })
}
