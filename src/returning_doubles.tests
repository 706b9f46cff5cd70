// A double is handed back when its match leaves the week, and is on it again if that returns.
import server/scenarios { TestClient }
import ./club {
  add_two_rounds, ann_id, double, doubled_matches, enter_score, kickoffs, move_match, pick,
  renew_token, send_card, skip_to, table_text, with_server,
}

with scenarios

const next_year: Str = "2031-03-09T15:00:00Z"

// Ann has picked 1-0 on matches 1 and 2. She doubled the first, which was then moved a year on.
fn ann_with_match_away() -> TestClient {
  ann = add_two_rounds().0
  expect send_card(ann, [(1, 1, 0), (2, 1, 0)], 1).status() == 200
  expect move_match(1, next_year).status() == 200
  ann
}

fn move_back() { expect move_match(1, kickoffs[0]).status() == 200 }

fn play_match_1() {
  skip_to(kickoffs[0])
  expect enter_score(1, 1, 0).status() == 200
}

test "a double returns with its match, by however many moves, and outlasts a new score" {
  with_server(() => {
    ann = ann_with_match_away()
    expect doubled_matches(ann).is_empty()
    expect pick(ann, 1, 2, 0).json_at("is_double") == "false"
    expect move_match(1, kickoffs[2]).status() == 200 and doubled_matches(ann).is_empty()

    move_back()
    expect ann.get("/picks").json_at("items.0")
      == `{"match_id":1,"score":{"home":2,"away":0},"is_double":true}`
    play_match_1()
    expect table_text().starts_with("1 ann 200 0,")
  })
}

test "a double stays off if another match was doubled that week" {
  with_server(() => {
    ann = ann_with_match_away()
    expect double(ann, 2).status() == 204
    move_back()
    expect doubled_matches(ann) == [2]
  })
}

test "a double stays off if its pick was withdrawn" {
  with_server(() => {
    ann = ann_with_match_away()
    expect ann.delete("/matches/1/pick").status() == 204 and pick(ann, 1, 1, 0).status() == 200
    move_back()
    expect doubled_matches(ann).is_empty()
  })
}

test "a double returns sealed if a steward replaced the token while it was away" {
  with_server(() => {
    _ = ann_with_match_away()
    ann = renew_token("ann", ann_id)
    _ = pick(ann, 1, 2, 0)
    move_back()
    expect ann.get("/picks").json_at("items")
      == `[{"match_id":1,"score":{"home":2,"away":0},"is_double":false}]`

    play_match_1()
    expect doubled_matches(ann) == [1] and table_text().starts_with("1 ann 200 0,")
  })
}
