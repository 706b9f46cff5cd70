// A card is saved whole or not at all, whatever else happens at that moment.
import tasks
import server/scenarios { Reply, TestClient, wait }
import ./club {
  add_two_rounds, expect_refused, move_match, next_sunday, send_card, skip_to, steward, with_server,
}
import ./stored { hold_picks, stored_picks }

with scenarios

// She has picked 0-0 on matches 1 and 2, and doubled the first.
fn ann_with_card() -> TestClient {
  ann = add_two_rounds().0
  expect send_card(ann, [(1, 0, 0), (2, 0, 0)], 1).status() == 200
  ann
}

// Ann's card arrives before match 1 kicks off, and waits for a lock until after.
fn send_late_card(picks: [(Int, Int, Int)], doubled: Int?) -> Reply {
  ann = ann_with_card()
  skip_to("2030-03-09T14:59:59.500Z")
  (_, sent) = tasks.all(
    () => hold_picks(800ms),
    () => {
      wait(200ms)
      send_card(ann, picks, doubled)
    },
  )

  sent
}

test "a card that's held up past a kickoff can't change that match's pick, and says which it is" {
  with_server(() => {
    expect_refused(send_late_card([(2, 2, 0), (1, 1, 0)], none), "kicked_off", 1)
    expect stored_picks() == "1 0-0 double; 2 0-0"
  })
}

test "a card that's held up past its double's kickoff can't move the double" {
  with_server(() => {
    expect_refused(send_late_card([(2, 2, 0)], 2), "double_used", 2)
    expect stored_picks() == "1 0-0 double; 2 0-0"
  })
}

test "a card that's held up past a kickoff is saved if it only repeats that match" {
  with_server(() => {
    expect send_late_card([(1, 0, 0), (2, 2, 0)], 1).status() == 200
    expect stored_picks() == "1 0-0 double; 2 2-0"
  })
}

test "a held-up card can't change a pick that was shown after its kickoff was brought forward" {
  with_server(() => {
    ann = ann_with_card()
    skip_to("2030-03-09T12:00:00Z")
    (_, sent, shown) = tasks.all(
      () => hold_picks(900ms),
      () => {
        wait(100ms)
        send_card(ann, [(2, 2, 0), (1, 1, 0)])
      },
      () => {
        wait(200ms)
        expect move_match(1, "2030-03-09T12:00:00.500Z").status() == 200
        wait(400ms)
        steward().get("/matches/1/picks")
      },
    )

    expect shown.int_at("items.0.score.home") == 0
    expect_refused(sent, "kicked_off", 1)
    expect stored_picks() == "1 0-0 double; 2 0-0"
  })
}

test "a card that comes as a match is postponed or canceled is saved before that, or not at all" {
  (is_canceled, doubled) = (each(false, true), each(1, 2))
  with_server(() => {
    ann = add_two_rounds().0
    (sent, changed) = simulate(only: [], () => {
      tasks.all(
        () => send_card(ann, [(1, 1, 0), (2, 2, 0)], doubled),
        () => {
          if is_canceled { steward().delete("/matches/2") } else { move_match(2, next_sunday) }
        },
      )
    })

    expect changed.status() == if is_canceled { 204 } else { 200 }
    if sent.status() == 200 {
      first: Str = if doubled == 1 { "1 1-0 double" } else { "1 1-0" }
      expect stored_picks() == if is_canceled { "{first}" } else { "{first}; 2 2-0" }
    } else {
      expect_refused(sent, "not_in_round", 2)
      expect stored_picks() == ""
    }
  })
}

// Each repeats one pick, so the two would write different rows if they didn't see each other.
test "two cards at once are saved one after the other, and never mixed" {
  is_doubled = each(false, true)
  with_server(() => {
    ann = ann_with_card()
    (first, second) = simulate(only: [], () => {
      tasks.all(
        () => send_card(ann, [(1, 1, 0), (2, 0, 0)], if is_doubled { 1 } else { none }),
        () => send_card(ann, [(2, 2, 0), (1, 0, 0)], if is_doubled { 2 } else { none }),
      )
    })

    expect first.status() == 200 and second.status() == 200
    expect stored_picks() == "1 1-0 double; 2 0-0"
      or stored_picks() == if is_doubled { "1 0-0; 2 2-0 double" } else { "1 0-0 double; 2 2-0" }
  })
}

test "whatever fails, a card is saved whole or not at all" {
  with_server(() => {
    ann = ann_with_card()
    sent = simulate(() => send_card(ann, [(1, 1, 0), (2, 2, 0)], 2))
    if sent.end is :status(200) or stored_picks() != "1 0-0 double; 2 0-0" {
      expect stored_picks() == "1 1-0; 2 2-0 double"
    }
  })
}
