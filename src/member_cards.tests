// Reads cards by their member's id.
import server/scenarios { anonymous }
import ./club {
  add_match, add_member, add_steward, add_two_rounds, ann_id, ann_with_double, bo_id, cy_id, double,
  enter_score, enter_status, first_round, goal, last_second, member_card_text, move_match,
  next_saturday, pick, play_two_rounds, renew_token, round_table_text, saturday, second_round,
  skip_to, steward, sunday, with_server,
}
import ./stored { stored_rows }

with scenarios

test "a member's card has their id and name, and then what their own card has" {
  with_server(() => {
    (ann, bo, _) = play_two_rounds()
    expect member_card_text(bo, "2030-03-09", ann_id) == "66 points; 1 2-0 double 66 exact; 2 1-1 0"

    own = ann.get("/rounds/2030-03-09/card")
    expect own.text_at("round") == first_round
    (path, whole) = (
      "/rounds/2030-03-09/cards/{ann_id}",
      `{"member_id":2,"name":"ann",` + own.body.trim_prefix("\{"),
    )
    expect ann.get(path).body == whole
    for reader in [bo, steward()] {
      expect reader.get(path).body == whole.replace(`"to_pick":0,`, "")
    }
  })
}

test "a card has `to_pick` only with the reader's own id" {
  with_server(() => {
    (ann, bo, _) = add_two_rounds()
    _ = [pick(ann, 1, 1, 0), pick(ann, 2, 1, 0), double(ann, 1)]
    for reader in [bo, steward()] {
      card = reader.get("/rounds/2030-03-09/cards/{ann_id}")
      expect card.status() == 200 and not card.contains("to_pick")
    }

    expect ann.get("/rounds/2030-03-09/cards/{ann_id}").int_at("to_pick") == 0
    expect bo.get("/rounds/2030-03-09/cards/{bo_id}").int_at("to_pick") == 2
  })
}

test "a steward reads a member's card, but has none of their own" {
  with_server(() => {
    _ = play_two_rounds()
    for reader in [steward(), add_steward("sue")] {
      expect member_card_text(reader, "2030-03-10", cy_id) == "83 points; 1 3-1 33; 2 0-2 50 exact"
      expect member_card_text(reader, second_round, cy_id) == "0 points; 3 0"
      expect reader.get("/rounds/2030-03-10/card").status() == 403
    }
  })
}

test "a member's card follows goals and corrections at once, as the round's table does" {
  with_server(() => {
    (ann, _, _) = play_two_rounds()
    expect member_card_text(ann, second_round, bo_id) == "0 points; 3 1-0 double 0"

    _ = [goal(3, "home"), goal(3, "home")]
    expect member_card_text(ann, second_round, bo_id) == "202 points; 3 1-0 double 202"
    expect round_table_text(second_round) == "1 bo 202 0, 2 ann 0 0, 2 cy 0 0"

    // Nobody called a home win in match 2, so its pot is carried.
    _ = enter_score(2, 1, 0)
    expect member_card_text(ann, second_round, bo_id) == "402 points; 3 1-0 double 402"
    expect round_table_text(second_round) == "1 bo 402 0, 2 ann 0 0, 2 cy 0 0"
  })
}

test "an abandoned match stays on a member's card, and pays nothing" {
  with_server(() => {
    (_, _, cy) = play_two_rounds()
    _ = enter_status(1, "abandoned")
    expect member_card_text(cy, first_round, ann_id) == "0 points; 1 2-0 double 0; 2 1-1 0"
    expect member_card_text(cy, second_round, ann_id) == "100 points; 3 0-1 100 exact"
  })
}

test "a member who joined late has a card with no picks, and a week with no matches an empty one" {
  with_server(() => {
    (_, bo, _) = play_two_rounds()
    _ = add_member("di")
    expect member_card_text(bo, first_round, cy_id + 1) == "0 points; 1 0; 2 0"
    expect bo.get("/rounds/2030-04-03/cards/{ann_id}").body
      == `{"member_id":2,"name":"ann","round":"2030-04-01","points":0,"matches":[]}`
  })
}

test "only a member's id and a real date have a card, and reading it takes a token" {
  with_server(() => {
    (_, bo, _) = play_two_rounds()

    // The stewards' ids are 1 and 5, so each also asks for their own.
    for reader in [bo, steward(), add_steward("sue")] {
      for id in ["999", "1", "5", "0", "-2", "9223372036854775807", "9223372036854775808", "ann"] {
        expect reader.get("/rounds/{first_round}/cards/{id}").status() == 404
      }

      expect reader.get("/rounds/2030-02-30/cards/{ann_id}").status() == 404
    }

    expect anonymous().get("/rounds/{first_round}/cards/{ann_id}").status() == 401
  })
}

test "others see a match as unpicked until its kickoff, but my own id shows me my picks" {
  with_server(() => {
    (ann, bo, _) = add_two_rounds()
    _ = [pick(ann, 1, 0, 0), pick(ann, 2, 1, 0), double(ann, 2), pick(bo, 2, 3, 3)]
    for (when, to_ann, to_others) in [
      (last_second, "0 points, 0 to pick; 1 0-0; 2 1-0 double", "0 points; 1; 2"),
      (
        saturday,
        "100 points, 0 to pick; 1 0-0 100 exact; 2 1-0 double",
        "100 points; 1 0-0 100 exact; 2",
      ),
      (
        sunday,
        "100 points, 0 to pick; 1 0-0 100 exact; 2 1-0 double 0",
        "100 points; 1 0-0 100 exact; 2 1-0 double 0",
      ),
    ] {
      skip_to(when)
      expect member_card_text(ann, first_round, ann_id) == to_ann
      for reader in [bo, steward()] {
        expect member_card_text(reader, first_round, ann_id) == to_others
      }
    }
  })
}

test "a sealed pick whose match was postponed is on nobody's view of the card until kickoff" {
  with_server(() => {
    _ = ann_with_double()
    (bo, _) = (add_member("bo"), add_match(sunday))
    ann = renew_token("ann", ann_id)
    expect move_match(1, next_saturday).status() == 200
    skip_to(sunday)
    expect member_card_text(ann, "2030-03-16", ann_id) == "0 points, 1 to pick; 1"
    expect member_card_text(bo, "2030-03-16", ann_id) == "0 points; 1"

    // It pays its own pot and the other match's, and isn't doubled in this week.
    skip_to(next_saturday)
    _ = enter_score(1, 1, 0)
    expect member_card_text(ann, "2030-03-16", ann_id) == "200 points, 0 to pick; 1 1-0 200 exact"
    expect member_card_text(bo, "2030-03-16", ann_id) == "200 points; 1 1-0 200 exact"
  })
}

test "reading a member's card changes nothing, and nobody can send one to its path" {
  with_server(() => {
    (ann, bo, _) = add_two_rounds()
    _ = [pick(ann, 1, 0, 0), pick(ann, 2, 1, 0), double(ann, 2)]

    // Her double on match 3 is left waiting.
    _ = [pick(ann, 3, 1, 0), double(ann, 3), move_match(3, "2031-03-09T15:00:00Z")]
    skip_to(saturday)

    (before, path) = (stored_rows(), "/rounds/{first_round}/cards/{ann_id}")
    card = `{"picks":[{"match_id":2,"score":{"home":9,"away":9}}]}`
    for caller in [ann, bo, steward()] {
      expect caller.get(path).status() == 200
      for method in ["PUT", "POST", "PATCH", "DELETE"] {
        expect caller.call(method, path, card).status() == 405
      }
    }

    expect stored_rows() == before
  })
}
