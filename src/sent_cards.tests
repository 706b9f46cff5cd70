import json
import server/scenarios { Reply }
import ./club {
  add_two_rounds, ann_id, card_text, enter_score, enter_status, expect_refused, first_round,
  move_match, next_sunday, renew_token, saturday, second_round, send_card, skip_to, steward, sunday,
  with_server,
}

with scenarios

fn picks_text(reply: Reply) -> Text {
  expect reply.status() == 200
  json.decode<SavedCard>(reply.body).picks
    .map(
      it => "{it.match_id} {it.score.home}-{it.score.away}{if it.is_double { " double" } else { "" }}"
    )
    .join("; ")
}

test "a card saves its picks and its double, and leaves the rest as they were" {
  with_server(() => {
    (ann, bo, _) = add_two_rounds()
    expect card_text(ann, "2030-03-10") == "0 points, 2 to pick; 1; 2"
    expect picks_text(send_card(ann, [(3, 0, 1)], 3, second_round)) == "3 0-1 double"
    expect picks_text(send_card(ann, [(2, 1, 1), (1, 2, 0)], 2)) == "1 2-0; 2 1-1 double"
    expect card_text(ann, first_round) == "0 points, 0 to pick; 1 2-0; 2 1-1 double"
    expect card_text(bo, first_round) == "0 points, 2 to pick; 1; 2"

    expect picks_text(send_card(ann, [(2, 0, 0)])) == "1 2-0; 2 0-0 double"
    expect picks_text(send_card(ann, [], 1, "2030-03-10")) == "1 2-0 double; 2 0-0"
    expect send_card(ann, [], day: second_round).json_at("picks.0")
      == ann.get("/picks").json_at("items.2")
  })
}

test "if any part of a card is refused, nothing is saved" {
  with_server(() => {
    (ann, _, _) = add_two_rounds()
    expect_refused(send_card(ann, [(1, 1, 0), (3, 1, 0)]), "not_in_round", 3)
    expect_refused(send_card(ann, [(1, 1, 0), (99, 1, 0)]), "not_in_round", 99)
    expect_refused(send_card(ann, [(1, 1, 0)], 99), "not_in_round", 99)
    expect send_card(ann, [(1, 1, 0), (1, 1, 0)]).status() == 400
    expect send_card(ann, [(1, 1, 0), (2, 1000, 0)]).status() == 400
    expect_refused(send_card(ann, [(1, 1, 0)], 2), "no_pick", 2)
    expect ann.get("/picks").int_at("items.size") == 0
  })
}

test "after a kickoff, a card may repeat that match's pick and double, but not change them" {
  with_server(() => {
    (ann, bo, cy) = add_two_rounds()
    _ = [send_card(ann, [(1, 2, 0), (2, 1, 1)], 1), send_card(cy, [(1, 2, 0)])]
    skip_to(saturday)
    expect picks_text(send_card(ann, [(1, 2, 0), (2, 0, 1)], 1)) == "1 2-0 double; 2 0-1"
    expect_refused(send_card(ann, [(2, 2, 2), (1, 3, 0)]), "kicked_off", 1)
    expect_refused(send_card(ann, [(2, 2, 2)], 2), "double_used", 2)
    expect_refused(send_card(bo, [(2, 0, 0), (1, 0, 0)]), "kicked_off", 1)
    expect_refused(send_card(cy, [(1, 2, 0)], 1), "kicked_off", 1)
    expect bo.get("/picks").int_at("items.size") == 0

    _ = enter_status(1, "abandoned")
    expect picks_text(send_card(ann, [(1, 2, 0)], 1)) == "1 2-0 double; 2 0-1"
    expect_refused(send_card(ann, [], 2), "double_used", 2)
  })
}

test "a card is answered as if sealed picks weren't there, and keeps a sealed double" {
  with_server(() => {
    (first, _, _) = add_two_rounds()
    _ = send_card(first, [(1, 1, 0), (2, 1, 1)], 1)
    ann = renew_token("ann", ann_id)
    expect card_text(ann, first_round) == "0 points, 2 to pick; 1; 2"
    expect_refused(send_card(ann, [], 2), "no_pick", 2)
    expect picks_text(send_card(ann, [(1, 2, 0)])) == "1 2-0"
    expect card_text(ann, first_round) == "0 points, 1 to pick; 1 2-0; 2"

    skip_to(sunday)
    _ = [enter_score(1, 1, 0), enter_score(2, 1, 1)]
    for id in [1, 2] { _ = enter_status(id, "finished") }
    expect card_text(ann, first_round) == "300 points, 0 to pick; 1 2-0 double 200; 2 1-1 100 exact"
  })
}

test "a postponed match is on the card of its new round" {
  with_server(() => {
    (ann, _, _) = add_two_rounds()
    _ = [send_card(ann, [(1, 2, 0), (2, 1, 1)], 2), move_match(2, next_sunday)]
    expect_refused(send_card(ann, [(1, 2, 0), (2, 1, 1)], 2), "not_in_round", 2)
    expect card_text(ann, first_round) == "0 points, 0 to pick; 1 2-0"
    expect card_text(ann, second_round) == "0 points, 1 to pick; 3; 2 1-1"
  })
}

test "a card needs a member, a date and a list of picks" {
  with_server(() => {
    (ann, _, _) = add_two_rounds()
    for body in [`{"picks":[]}`, `{}`] {
      expect steward().put("/rounds/{first_round}/card", body).status() == 403
    }

    expect send_card(ann, [], day: "2030-02-30").status() == 404
    expect ann.put("/rounds/{first_round}/card", `{"double":1}`).status() == 400
    expect ann.put("/rounds/{first_round}/card", `{"picks":[],"double":null}`).body
      == `{"picks":[]}`
  })
}

test "a card ignores an idempotency key" {
  with_server(() => {
    ann = add_two_rounds().0.with_header("idempotency-key", "1")
    for goals in [1, 2, 1] {
      expect picks_text(send_card(ann, [(1, goals, 0)])) == "1 {goals}-0"
    }
  })
}
