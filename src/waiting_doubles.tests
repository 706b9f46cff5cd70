// A double waits while its match is out of its week, and is on it again if that returns.
import tasks
import server/scenarios { TestClient }
import ./club {
  add_match, add_two_rounds, ann_id, ann_with_double, double, doubled_matches, enter_score,
  expect_refused, move_match, next_saturday, pick, renew_own_token, renew_token, saturday,
  send_card, skip_to, steward, sunday, table_text, with_server,
}
import ./plays { MatchId }
import ./stored { stored_picks }

with scenarios

const next_year: Str = "2031-03-09T15:00:00Z"

// Ann has picked 1-0 on matches 1 and 2. She doubled the first, which was then moved a year on.
fn ann_with_match_away() -> TestClient {
  ann = add_two_rounds().0
  expect send_card(ann, [(1, 1, 0), (2, 1, 0)], 1).status() == 200
  expect move_match(1, next_year).status() == 200
  ann
}

fn move_back() { expect move_match(1, saturday).status() == 200 }

fn play_match_1() {
  skip_to(saturday)
  expect enter_score(1, 1, 0).status() == 200
}

test "a double returns with its match, by however many moves, and outlasts a new score" {
  with_server(() => {
    ann = ann_with_match_away()
    expect doubled_matches(ann).is_empty()
    expect pick(ann, 1, 2, 0).json_at("is_double") == "false"
    expect move_match(1, next_saturday).status() == 200 and doubled_matches(ann).is_empty()

    move_back()
    expect ann.get("/picks").json_at("items.0")
      == `{"match_id":1,"score":{"home":2,"away":0},"is_double":true}`
    play_match_1()
    expect table_text().starts_with("1 ann 200 0,")
  })
}

test "a double stays off if another match was doubled that week" {
  with_server(() => {
    ann = ann_with_match_away()
    expect double(ann, 2).status() == 204
    move_back()
    expect doubled_matches(ann) == [2]
  })
}

test "a double stays off if its pick was withdrawn" {
  with_server(() => {
    ann = ann_with_match_away()
    expect ann.delete("/matches/1/pick").status() == 204 and pick(ann, 1, 1, 0).status() == 200
    move_back()
    expect doubled_matches(ann).is_empty()
  })
}

test "a double returns sealed if a steward replaced the token while it was away" {
  with_server(() => {
    _ = ann_with_match_away()
    ann = renew_token("ann", ann_id)
    _ = pick(ann, 1, 2, 0)
    move_back()
    expect ann.get("/picks").json_at("items")
      == `[{"match_id":1,"score":{"home":2,"away":0},"is_double":false}]`

    play_match_1()
    expect doubled_matches(ann) == [1] and table_text().starts_with("1 ann 200 0,")
  })
}

test "a double returns unsealed if its member replaced their own token while it was away" {
  with_server(() => {
    ann = renew_own_token("ann", ann_with_match_away())
    move_back()
    expect ann.get("/picks").json_at("items.0")
      == `{"match_id":1,"score":{"home":1,"away":0},"is_double":true}`
  })
}

test "a double still returns if doubling another match that week was refused" {
  with_server(() => {
    ann = ann_with_double()
    other = add_match(sunday)
    expect move_match(1, next_year).status() == 200
    refused = double(ann, other)
    expect refused.status() == 409 and refused.text_at("code") == "no_pick"
    expect_refused(send_card(ann, [(other, 2, 0), (1, 1, 0)], other), "not_in_round", 1)

    move_back()
    expect ann.get("/picks").json_at("items")
      == `[{"match_id":1,"score":{"home":1,"away":0},"is_double":true}]`
  })
}

test "a double stays off even if the one that took its place has been taken off" {
  with_server(() => {
    ann = ann_with_match_away()
    expect double(ann, 2).status() == 204 and ann.delete("/matches/2/double").status() == 204
    move_back()
    expect doubled_matches(ann).is_empty()
  })
}

test "a match that was doubled in two weeks is doubled in whichever it returns to" {
  with_server(() => {
    ann = ann_with_match_away()
    expect double(ann, 1).status() == 204
    for (kickoff, doubled) in [(next_saturday, 0), (saturday, 1), (next_year, 1)] {
      expect move_match(1, kickoff).status() == 200 and doubled_matches(ann).size == doubled
    }

    expect steward().delete("/matches/1").status() == 204
  })
}

test "a double that's marked as the last one's match returns is the week's only one" {
  with_server(() => {
    ann = ann_with_match_away()
    (marked, _) = simulate(only: [], () => tasks.all(() => double(ann, 2), () => move_back()))
    expect marked.status() == 204 and doubled_matches(ann) == [2]
  })
}

test "a double returns sealed if a steward replaced the token as its match was moved" {
  is_leaving = each(false, true)
  with_server(() => {
    _ = ann_with_match_away()
    if is_leaving { move_back() }
    (ann, moved) = simulate(only: [], () => {
      tasks.all(
        () => renew_token("ann", ann_id),
        () => move_match(1, if is_leaving { next_year } else { saturday }),
      )
    })

    expect moved.status() == 200 and pick(ann, 1, 2, 0).status() == 200
    move_back()
    expect doubled_matches(ann).is_empty()
    play_match_1()
    expect doubled_matches(ann) == [1]
  })
}

// Each is a play of Ann's, or a steward's replacing her token.
type Step = pick(MatchId) | double(MatchId) | lose_token
type Steps = List<Step> where it.size <= 8

type Stop = first_week | second_week | week_before | next_year
type Stops = List<Stop> where it.size <= 4

table kickoff_at(stop: Stop) -> Str {
  :first_week  => "2030-03-04T00:00:00Z"
  :second_week => "2030-03-11T00:00:00Z"
  :week_before => "2030-03-03T23:59:59Z"
  :next_year   => next_year
}

test "moving a match away and back leaves every pick and double as it was" (
  steps: Steps,
  trips: [Stops; 3],
) {
  set_time_limit(2m)
  with_server(() => {
    var ann = add_two_rounds().0
    for id in 1..=3 { _ = [pick(ann, id, 1, 0), double(ann, id)] }
    for step in steps {
      match step {
        :pick(id) => _ = pick(ann, id, 2, 0)
        :double(id) => _ = double(ann, id)
        :lose_token => ann = renew_token("ann", ann_id)
      }
    }

    (shown, counted) = (ann.get("/picks").body, stored_picks())
    kickoffs = [saturday, sunday, next_saturday]
    for at, stops in trips {
      for stop in stops { expect move_match(at + 1, kickoff_at(stop)).status() == 200 }
      expect move_match(at + 1, kickoffs[at]).status() == 200
      expect ann.get("/picks").body == shown and stored_picks() == counted
    }
  })
}
