import server/scenarios
import ./club {
  add_member, add_two_rounds, enter_score, enter_status, first_round, play_two_rounds,
  round_table_text, second_round, steward, with_server,
}

with scenarios

test "a round's table counts just its matches, with their carry" {
  with_server(() => {
    _ = play_two_rounds()
    expect round_table_text(first_round) == "1 cy 83 1, 2 bo 83 0, 3 ann 66 1"
    expect round_table_text(second_round) == "1 ann 101 1, 2 bo 0 0, 2 cy 0 0"
  })
}

test "a round's table follows an abandonment or a correction, even in an earlier round" {
  with_server(() => {
    _ = play_two_rounds()
    _ = enter_status(1, "abandoned")
    expect round_table_text(first_round) == "1 cy 50 1, 2 bo 50 0, 3 ann 0 0"
    expect round_table_text(second_round) == "1 ann 100 1, 2 bo 0 0, 2 cy 0 0"

    _ = enter_score(2, 1, 0)
    expect round_table_text(second_round) == "1 ann 200 1, 2 bo 0 0, 2 cy 0 0"
  })
}

test "a late joiner is in an earlier round's table, on 0" {
  with_server(() => {
    _ = play_two_rounds()
    _ = add_member("di")
    expect round_table_text(first_round) == "1 cy 83 1, 2 bo 83 0, 3 ann 66 1, 4 di 0 0"
  })
}

test "any day stands for its week, and everyone is level in a week with no matches" {
  with_server(() => {
    (ann, _, _) = add_two_rounds()
    for day in ["2030-04-01", "2030-04-03", "2030-04-07"] {
      expect ann.get("/rounds/{day}/standings").text_at("round") == "2030-04-01"
      expect round_table_text(day) == "1 ann 0 0, 1 bo 0 0, 1 cy 0 0"
    }

    for day in ["2030-02-30", "2030-3-4", "today"] {
      expect steward().get("/rounds/{day}/standings").status() == 404
    }
  })
}
