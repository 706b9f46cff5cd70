import tasks
import server/scenarios { TestClient }
import ./club {
  add_match, add_member, ann_id, ann_with_double, double, doubled_matches, goal, pick, renew_token,
  saturday, skip_to, steward, sunday, table_text, with_server,
}
import ./plays { MatchId, Play, send_play }
import ./stored { refusal_of, stored_doubles }

with scenarios

const next_monday: Str = "2030-03-11T20:00:00Z"

fn picked_match(member: TestClient, kickoff: Str) -> Int {
  id = add_match(kickoff)
  expect pick(member, id, 1, 0).status() == 200
  id
}

test "a week has one double, which moves until its match kicks off" {
  with_server(() => {
    ann = add_member("ann")
    (first, second) = (picked_match(ann, saturday), picked_match(ann, sunday))
    next_week = picked_match(ann, next_monday)
    for id in [second, first, first, next_week] { expect double(ann, id).status() == 204 }
    expect doubled_matches(ann) == [first, next_week]

    skip_to(saturday)
    expect double(ann, second).text_at("code") == "double_used"
    expect ann.delete("/matches/{first}/double").text_at("code") == "kicked_off"
    expect doubled_matches(ann) == [first, next_week]
    expect steward().get("/matches/{first}/picks").json_at("items.0.is_double") == "true"
  })
}

test "a double can't be put on a match that has kicked off, or that has no pick" {
  with_server(() => {
    ann = add_member("ann")
    (started, unpicked) = (picked_match(ann, saturday), add_match(sunday))
    skip_to(saturday)
    expect double(ann, started).text_at("code") == "kicked_off"
    expect double(ann, unpicked).text_at("code") == "no_pick"
  })
}

test "a double outlasts a change of score, and ends when it or its pick is withdrawn" {
  with_server(() => {
    ann = add_member("ann")
    id = picked_match(ann, saturday)
    for part in ["double", "pick"] {
      _ = double(ann, id)
      expect pick(ann, id, 2, 2).json_at("is_double") == "true"
      expect ann.delete("/matches/{id}/{part}").status() == 204
      expect pick(ann, id, 1, 0).json_at("is_double") == "false"
    }
  })
}

test "doubles that are marked at once leave each member with one" {
  with_server(() => {
    (ann, bo) = (add_member("ann"), add_member("bo"))
    ids = [picked_match(ann, saturday), picked_match(ann, sunday)]
    _ = pick(bo, ids[0], 0, 0)
    calls = [(ann, ids[0]), (ann, ids[1]), (bo, ids[0])]
    statuses =
      simulate(only: [], () => tasks.map_index(3, at => double(calls[at].0, calls[at].1).status()))
    expect statuses == [204, 204, 204]
    expect doubled_matches(ann).size == 1 and doubled_matches(bo) == [ids[0]]
  })
}

test "the database itself refuses a second double, even under another week" {
  with_server(() => {
    ann = add_member("ann")
    _ = double(ann, picked_match(ann, saturday))
    _ = picked_match(ann, sunday)
    expect refusal_of("update pick set double_round = '2030-03-04' where fixture_id = 2") == 409
    expect refusal_of("update pick set double_round = '2030-03-11' where fixture_id = 2") == 409
  })
}

// A steward replaces Ann's token after she has doubled match 1.
fn ann_with_sealed_double() -> TestClient {
  _ = ann_with_double()
  renew_token("ann", ann_id)
}

test "picking a sealed match again keeps its double, which is hidden until kickoff" {
  with_server(() => {
    ann = ann_with_sealed_double()
    plain = `{"match_id":1,"score":{"home":2,"away":0},"is_double":false}`
    expect pick(ann, 1, 2, 0).body == plain
    expect ann.get("/picks").json_at("items") == "[{plain}]"
    expect ann.delete("/matches/1/double").status() == 404

    skip_to(saturday)
    _ = goal(1, "home")
    expect ann.get("/picks").json_at("items.0") == plain.replace("false", "true")
    expect table_text() == "1 ann 200 0"
  })
}

test "a sealed double that was kept still moves to another match that week" {
  with_server(() => {
    (ann, other) = (ann_with_sealed_double(), add_match(sunday))
    _ = [pick(ann, 1, 2, 0), pick(ann, other, 0, 1), double(ann, other)]

    skip_to(sunday)
    _ = [goal(1, "home"), goal(other, "home")]
    expect doubled_matches(ann) == [other] and table_text() == "1 ann 100 0"
  })
}

test "a sealed double that was kept goes when the new pick is withdrawn" {
  with_server(() => {
    ann = ann_with_sealed_double()
    _ = [pick(ann, 1, 2, 0), ann.delete("/matches/1/pick"), pick(ann, 1, 2, 0)]

    skip_to(saturday)
    _ = goal(1, "home")
    expect doubled_matches(ann).is_empty() and table_text() == "1 ann 100 0"
  })
}

data Step { loses_token_first: Bool, play: Play, id: MatchId }
type Steps = List<Step> where it.size <= 8

fn expect_doubles_kept(action: fn()) {
  before = stored_doubles()
  action()
  expect stored_doubles() == before
}

test "whatever came before, a new score or a new token leaves a member's doubles where they are" (
  steps: Steps,
) {
  set_time_limit(2m)
  with_server(() => {
    var ann = add_member("ann")
    kickoffs = [saturday, sunday, next_monday]
    for kickoff in kickoffs { _ = double(ann, picked_match(ann, kickoff)) }

    for goals, Step { loses_token_first, play, id } in steps {
      if loses_token_first { expect_doubles_kept(() => ann = renew_token("ann", ann_id)) }
      if play is :pick {
        expect_doubles_kept(() => { expect pick(ann, id, goals, 1).status() == 200 })
      } else {
        _ = send_play(ann, play, id, (goals, 1), kickoffs[id - 1][..10])
      }
    }

    for id in 1..=3 {
      expect_doubles_kept(() => { expect pick(ann, id, 9, 9).status() == 200 })
    }
  })
}
