import json
import server/scenarios { TestClient }
import ./club {
  add_member, add_two_rounds, enter_score, enter_status, first_round, next_saturday,
  play_two_rounds, round_table_text, saturday, second_round, skip_to, steward, with_server,
}

with scenarios

test "a round's table counts just its matches, with their carry" {
  with_server(() => {
    _ = play_two_rounds()
    expect round_table_text(first_round) == "1 cy 83 1, 2 bo 83 0, 3 ann 66 1"
    expect round_table_text(second_round) == "1 ann 101 1, 2 bo 0 0, 2 cy 0 0"
  })
}

test "a round's table follows an abandonment or a correction, even in an earlier round" {
  with_server(() => {
    _ = play_two_rounds()
    _ = enter_status(1, "abandoned")
    expect round_table_text(first_round) == "1 cy 50 1, 2 bo 50 0, 3 ann 0 0"
    expect round_table_text(second_round) == "1 ann 100 1, 2 bo 0 0, 2 cy 0 0"

    _ = enter_score(2, 1, 0)
    expect round_table_text(second_round) == "1 ann 200 1, 2 bo 0 0, 2 cy 0 0"
  })
}

test "a late joiner is in an earlier round's table, on 0" {
  with_server(() => {
    _ = play_two_rounds()
    _ = add_member("di")
    expect round_table_text(first_round) == "1 cy 83 1, 2 bo 83 0, 3 ann 66 1, 4 di 0 0"
  })
}

test "any day stands for its week, and everyone is level in a week with no matches" {
  with_server(() => {
    (ann, _, _) = add_two_rounds()
    for day in ["2030-04-01", "2030-04-03", "2030-04-07"] {
      expect ann.get("/rounds/{day}/standings").text_at("round") == "2030-04-01"
      expect round_table_text(day) == "1 ann 0 0, 1 bo 0 0, 1 cy 0 0"
    }

    for day in ["2030-02-30", "2030-3-4", "today"] {
      expect steward().get("/rounds/{day}/standings").status() == 404
    }
  })
}

// Each is a round, its points, exact scores and rank, and then the season's points and rank.
fn history_text(member: TestClient) -> List<Text> {
  json.decode<History>(member.get("/rounds").body).rounds.map(it => {
    "{it.round}: {it.points} {it.exact_scores} #{it.rank}, {it.season_points} #{it.season_rank}"
  })
}

test "a member's season has their place in each round, and in the season up to then" {
  with_server(() => {
    (ann, bo, _) = play_two_rounds()
    expect history_text(ann) == ["2030-03-04: 66 1 #3, 66 #3", "2030-03-11: 101 1 #1, 167 #1"]
    expect history_text(bo) == ["2030-03-04: 83 0 #2, 83 #2", "2030-03-11: 0 0 #2, 83 #3"]
    expect history_text(add_member("di"))
      == ["2030-03-04: 0 0 #4, 0 #4", "2030-03-11: 0 0 #2, 0 #4"]
  })
}

test "only a member has a season, which lists just the rounds with a live or finished match" {
  with_server(() => {
    (ann, _, _) = add_two_rounds()
    expect ann.get("/rounds").body == `{"member_id":2,"rounds":[]}`
    expect steward().get("/rounds").status() == 403

    skip_to(saturday)
    expect history_text(ann) == ["2030-03-04: 0 0 #1, 0 #1"]
    skip_to(next_saturday)
    for id in [1, 2] { _ = enter_status(id, "abandoned") }
    expect history_text(ann) == ["2030-03-11: 0 0 #1, 0 #1"]
  })
}
