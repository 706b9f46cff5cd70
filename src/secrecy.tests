// Plays each scene in two worlds that differ only in a hidden pick or double. The outsiders then
// try every route, including any that's added later, and must be sent the same bytes in both.
import server/scenarios { TestClient, anonymous }
import server/two_worlds { Worlds }
import ./club {
  add_match, add_member, double, goal, move_match, pick, skip_to, steward, with_server,
}

with scenarios

// The matches, which are all in one week.
const live = 1
const imminent = 2
const on_sunday = 3

// Ann and Bo have picked a match that's live, so the table, the payout and the what-if all have
// something to show. Bo has also picked the next, which is a minute away.
fn start_weekend() -> (TestClient, TestClient) {
  (ann, bo) = (add_member("ann"), add_member("bo"))
  for kickoff in ["06T12:30", "06T15:00", "07T15:00"] { _ = add_match("2027-03-{kickoff}:00Z") }

  _ = [pick(ann, live, 1, 0), pick(bo, live, 1, 1), pick(bo, imminent, 2, 0), double(bo, imminent)]
  skip_to("2027-03-06T14:59:00Z")
  _ = goal(live, "home")
  (ann, bo)
}

type Secret = same_as_rival | only_pick | which_score | doubled | which_doubled | withdrawn

fn hide(edit worlds: Worlds, secret: Secret, ann: TestClient, outsiders: [TestClient]) {
  if secret is not :same_as_rival | :only_pick {
    _ = [pick(ann, imminent, 2, 0), pick(ann, on_sunday, 0, 1)]
  }

  _ = match secret {
    :same_as_rival => worlds.secretly(ann, outsiders, () => pick(ann, imminent, 2, 0))
    :only_pick => worlds.secretly(ann, outsiders, () => pick(ann, on_sunday, 0, 1))
    :which_score => worlds.secretly_either(
      ann,
      outsiders,
      () => pick(ann, imminent, 2, 0),
      () => pick(ann, imminent, 1, 3),
    )
    :doubled => worlds.secretly(ann, outsiders, () => double(ann, imminent))
    :which_doubled => worlds.secretly_either(
      ann,
      outsiders,
      () => double(ann, imminent),
      () => double(ann, on_sunday),
    )
    :withdrawn => worlds.secretly(ann, outsiders, () => ann.delete("/matches/{imminent}/pick"))
  }
}

test "no reply to a rival, a steward or a stranger depends on a hidden pick or double" {
  set_time_limit(5m)
  secret = each(Secret.all)
  two_worlds.run(
    scene => with_server(scene),
    worlds => {
      (ann, bo) = start_weekend()
      hide(edit worlds, secret, ann, [bo, steward(), anonymous()])
    },
  )
}

test "a pick stays hidden when its match is postponed, and the first kickoff passes" {
  set_time_limit(5m)
  two_worlds.run(
    scene => with_server(scene),
    worlds => {
      (ann, bo) = start_weekend()
      _ = worlds.secretly(ann, [bo, steward()], () => {
        _ = pick(ann, imminent, 2, 0)
        double(ann, imminent)
      })

      expect move_match(imminent, "2027-03-14T15:00:00Z").status() == 200
      skip_to("2027-03-06T18:00:00Z")
      expect double(bo, imminent).status() == 204
    },
  )
}
