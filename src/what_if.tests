import server/scenarios { TestClient }
import ./club {
  add_match, add_member, enter_score, enter_status, goal, next_saturday, pick, saturday, skip_to,
  steward, table_text, with_server,
}

with scenarios

fn outlook_text(member: TestClient, id: Int) -> Text {
  shown = json.decode<Outlook>(member.get("/matches/{id}/what-if").body)
  [some(shown.now), shown.home_goal, shown.away_goal]
    .filter_map(place => place)
    .map(place => "{place.score.home}-{place.score.away} is rank {place.rank} with {place.points}")
    .join(", ")
}

test "a member sees their rank after a goal for either side, and nothing changes by asking" {
  with_server(() => {
    (ann, bo, cy, id) = (add_member("ann"), add_member("bo"), add_member("cy"), add_match(saturday))
    _ = [pick(ann, id, 1, 0), pick(bo, id, 2, 0), pick(cy, id, 1, 1)]
    skip_to(saturday)
    _ = goal(id, "home")

    // The first of these only moves the exact score from Ann to Bo.
    expect outlook_text(ann, id)
      == "1-0 is rank 1 with 50, 2-0 is rank 2 with 50, 1-1 is rank 2 with 0"
    expect outlook_text(cy, id)
      == "1-0 is rank 3 with 0, 2-0 is rank 3 with 0, 1-1 is rank 1 with 100"
    expect table_text() == "1 ann 50 1, 2 bo 50 0, 3 cy 0 0"
  })
}

test "a goal's effect on the carry counts, even for a member with no pick in that match" {
  with_server(() => {
    (ann, bo) = (add_member("ann"), add_member("bo"))
    (first, second) = (add_match(saturday), add_match(next_saturday, 10))
    _ = [pick(ann, first, 1, 0), pick(bo, second, 1, 1)]
    skip_to(next_saturday)
    expect outlook_text(bo, first)
      == "0-0 is rank 1 with 110, 1-0 is rank 2 with 10, 0-1 is rank 1 with 110"
  })
}

test "only a member can ask, about a live match and a goal that can be entered" {
  with_server(() => {
    (ann, id) = (add_member("ann"), add_match(saturday))
    expect ann.get("/matches/{id}/what-if").text_at("code") == "not_started"
    skip_to(saturday)
    expect steward().get("/matches/{id}/what-if").status() == 403

    _ = enter_score(id, 999, 0)
    expect outlook_text(ann, id) == "999-0 is rank 1 with 0, 999-1 is rank 1 with 0"
    for status in ["finished", "abandoned"] {
      _ = enter_status(id, status)
      expect ann.get("/matches/{id}/what-if").text_at("code") == "ended"
    }
  })
}
