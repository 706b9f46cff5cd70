import tasks
import server/db
import server/scenarios
import server/test_db
import ./club {
  add_match, add_member, double, doubled_matches, last_second, move_match, next_saturday, pick,
  saturday, skip_to, steward, sunday, with_server,
}
import ./stored { refusal_of }

with scenarios

test "a postponed match keeps its picks, and keeps its doubles only within its week" {
  with_server(() => {
    (ann, id, next_week) = (add_member("ann"), add_match(saturday), add_match(next_saturday))
    for each_id in [id, next_week] {
      _ = pick(ann, each_id, 1, 0)
      _ = double(ann, each_id)
    }

    expect move_match(id, sunday).text_at("round") == "2030-03-04"
    expect doubled_matches(ann) == [id, next_week]
    expect move_match(id, next_saturday).text_at("round") == "2030-03-11"
    expect doubled_matches(ann) == [next_week]
    expect ann.get("/picks").int_at("items.size") == 2

    skip_to(sunday)
    expect pick(ann, id, 2, 0).status() == 200
    expect steward().get("/matches/{id}/picks").text_at("code") == "not_started"
  })
}

test "a double that's marked as its match is moved never stays in the old week" {
  with_server(() => {
    (ann, id) = (add_member("ann"), add_match(saturday))
    _ = pick(ann, id, 1, 0)
    (marked, moved) = simulate(only: [], () => {
      tasks.all(() => double(ann, id).status(), () => move_match(id, next_saturday).status())
    })

    expect marked == 204 and moved == 200

    other = add_match(saturday)
    _ = pick(ann, other, 1, 0)
    before = doubled_matches(ann)
    expect double(ann, other).status() == 204
    expect doubled_matches(ann) == before + [other]
  })
}

test "a pot can change, but not the teams, and a kickoff can't move to the past" {
  with_server(() => {
    id = add_match(saturday)
    expect steward().patch("/matches/{id}", `{"pot":250}`).int_at("pot") == 250
    expect steward().patch("/matches/{id}", `{"home_team":"United"}`).status() == 400
    expect move_match(id, "2027-02-27T15:00:00Z").text_at("code") == "kickoff_passed"
  })
}

test "a canceled match takes its picks with it" {
  with_server(() => {
    (ann, id, other) = (add_member("ann"), add_match(saturday), add_match(sunday))
    _ = [pick(ann, id, 1, 0), pick(ann, other, 1, 0), double(ann, id)]
    expect steward().delete("/matches/{id}").status() == 204
    expect ann.get("/matches/{id}").status() == 404
    expect ann.get("/picks").int_at("items.size") == 1
  })
}

test "after kickoff, no route and no statement can move a match, change its pot or delete it" {
  with_server(() => {
    id = add_match(saturday)
    skip_to(saturday)

    // That comes before any fault in the new kickoff.
    for kickoff in [sunday, "2020-03-09T15:00:00Z", "9999-12-31T23:59:59-12:00"] {
      refused = move_match(id, kickoff)
      expect refused.status() == 409 and refused.text_at("code") == "kicked_off"
    }

    expect steward().delete("/matches/{id}").text_at("code") == "kicked_off"
    expect refusal_of("update fixture set kickoff = kickoff + interval '1 hour'") == 409
    expect refusal_of("update fixture set pot = 1") == 409
    expect refusal_of("delete from fixture") == 409
  })
}

test "a match can't be moved in its last five seconds, though its pot can change" {
  with_server(() => {
    (in_time, too_late) = (add_match(saturday), add_match(saturday))
    skip_to("2030-03-09T14:59:54Z")
    expect move_match(in_time, sunday).status() == 200

    skip_to("2030-03-09T14:59:55Z")
    expect move_match(too_late, sunday).text_at("error") == "That match is about to kick off."
    expect steward().patch("/matches/{too_late}", `{"pot":250}`).status() == 200
  })
}

// The move is checked just before kickoff, and its commit would end just after.
test "a last-instant postponement can't reopen picks that have been shown" {
  with_server(() => {
    (ann, id) = (add_member("ann"), add_match(saturday))
    _ = pick(ann, id, 1, 0)
    skip_to(last_second)
    with db.Pool = db.new_pool(), db.Db = test_db.of_scene() {
      db.transaction_no_retry(tx => {
        tx.execute("update fixture set kickoff = kickoff + interval '1 hour'")
        tx.execute("set constraints all immediate")
        _ = tx.one<Int>("select count(*) from fixture")  // This waits for the check.
        skip_to(saturday)
      }) catch e {
        expect e.status == 409
      }
    }

    skip_to("2030-03-09T15:00:01Z")
    expect steward().get("/matches/{id}/picks").int_at("items.size") == 1
    expect pick(ann, id, 2, 0).status() == 409
  })
}
