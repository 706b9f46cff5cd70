import server/scenarios
import ./club {
  add_two_rounds, ann_id, card_text, double, enter_status, first_round, goal, pick, play_two_rounds,
  renew_token, saturday, second_round, skip_to, steward, table_text, with_server,
}

with scenarios

test "a card lists each match as GET /matches does, with the pick, and from kickoff its points" {
  with_server(() => {
    (ann, bo, _) = add_two_rounds()
    _ = [pick(ann, 1, 0, 0), double(ann, 1), pick(ann, 3, 1, 1)]
    expect card_text(ann, first_round) == "0 points, 1 to pick; 1 0-0 double; 2"
    expect card_text(bo, first_round) == "0 points, 2 to pick; 1; 2"

    skip_to(saturday)
    (card, listed) = (ann.get("/rounds/2030-03-10/card"), ann.get("/matches"))
    expect card.text_at("round") == first_round
    for at, more in [
      `,"pick":{"home":0,"away":0},"is_double":true,"points":200,"is_exact":true}`,
      `,"is_double":false}`,
    ] {
      expect card.json_at("matches.{at}") == listed.json_at("items.{at}").trim_suffix("}") + more
    }

    _ = goal(1, "home")
    expect card_text(ann, first_round) == "0 points, 1 to pick; 1 0-0 double 0; 2"
    expect card_text(bo, first_round) == "0 points, 1 to pick; 1 0; 2"
  })
}

test "a card's points count the carry and the double, and an abandoned match pays nothing" {
  with_server(() => {
    (ann, _, cy) = play_two_rounds()
    expect card_text(ann, first_round) == "66 points, 0 to pick; 1 2-0 double 66 exact; 2 1-1 0"
    expect card_text(ann, second_round) == "101 points, 0 to pick; 3 0-1 101 exact"
    expect card_text(cy, second_round) == "0 points, 0 to pick; 3 0"

    _ = enter_status(1, "abandoned")
    expect card_text(ann, first_round) == "0 points, 0 to pick; 1 2-0 double 0; 2 1-1 0"
    expect card_text(ann, second_round) == "100 points, 0 to pick; 3 0-1 100 exact"
    expect table_text() == "1 ann 100 1, 2 cy 50 1, 3 bo 50 0"
  })
}

test "a week with no matches has an empty card, which only a member can read" {
  with_server(() => {
    (ann, _, _) = add_two_rounds()
    expect ann.get("/rounds/2030-04-03/card").body
      == `{"round":"2030-04-01","points":0,"to_pick":0,"matches":[]}`
    expect steward().get("/rounds/2030-04-03/card").status() == 403
    expect ann.get("/rounds/2030-02-30/card").status() == 404
  })
}

test "a card shows a sealed pick and its double only from kickoff" {
  with_server(() => {
    (first, _, _) = add_two_rounds()
    _ = [pick(first, 1, 0, 0), pick(first, 2, 1, 1), double(first, 1)]
    ann = renew_token("ann", ann_id)
    expect card_text(ann, first_round) == "0 points, 2 to pick; 1; 2"

    skip_to(saturday)
    expect card_text(ann, first_round) == "200 points, 1 to pick; 1 0-0 double 200 exact; 2"
  })
}
