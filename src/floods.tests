// One member floods the server with changes. test/flood.sh does so on the real clock.
import tasks
import server/scenarios { Reply, TestClient, wait }
import ./club {
  add_steward, add_two_rounds, bo_id, card_text, double, first_round, pick, renew_token, send_card,
  skip_to, with_server,
}
import ./plays { Play, send_play }
import ./stored { hold_picks }

with scenarios

// A change is a place in `Play.all`. The one past its end replaces the member's token.
type Change = Int where 0 <= it <= Play.all.size

// A pick and a card have different scores, so that neither just repeats the other.
fn send_change(member: TestClient, change: Change) -> Reply {
  play = Play.all.get(change) else return member.post("/token", "")
  send_play(member, play, 2, (change + 1, 0))
}

type Mix = List<Change> where 1 <= it.size <= 4
type Going = Int where 1 <= it <= 1000

// Bo's changes are held up until after a kickoff, so any of Ann's that waited for them would be
// late.
fn expect_ann_plays_despite(mix: Mix, going: Going) {
  with_server(() => {
    (ann, bo, _) = add_two_rounds()
    expect send_card(bo, [(2, 0, 0)], 2).status() == 200
    skip_to("2030-03-09T14:59:58.500Z")
    (_, statuses, _) = tasks.all(
      () => hold_picks(2s),
      () => {
        wait(100ms)
        tasks.map_index(going, at => send_change(bo, mix[at % mix.size]).status())
      },
      () => {
        wait(500ms)
        expect pick(ann, 1, 1, 0).status() == 200 and double(ann, 1).status() == 204
        expect send_card(ann, [(1, 2, 1), (2, 1, 1)]).status() == 200
      },
    )

    expect card_text(ann, first_round) == "0 points, 0 to pick; 1 2-1 double 0; 2 1-1"
    if going <= 20 { expect statuses.all(status => status < 429) }
  })
}

test "whatever changes another member has going, my pick, double and card are saved in time" (
  mix: Mix,
  going: Going,
) {
  set_time_limit(5m)
  expect_ann_plays_despite(mix, going)
}

test "a member may have 20 changes going, and any more get 429 until those have ended" {
  with_server(() => {
    bo = add_two_rounds().1
    _ = send_play(bo, :pick, 2)
    (_, statuses, _) = tasks.all(
      () => hold_picks(1s),
      () => {
        wait(100ms)
        tasks.map_index(20, _ => send_play(bo, :pick, 2).status())
      },
      () => {
        wait(500ms)
        for change in 0..=Play.all.size {
          refused = send_change(bo, change)
          expect refused.status() == 429 and refused.text_at("code") == "too_many_changes"
        }

        expect bo.get("/picks").status() == 200
      },
    )

    expect statuses == List.filled(20, 200) and send_play(bo, :card, 2, (2, 0)).status() == 200
  })
}

test "a steward may have more changes going than a member" {
  with_server(() => {
    sue = add_steward("sue")
    statuses = tasks.map_index(30, at => sue.post("/accounts", "\{\"name\":\"{at}\"\}").status())
    expect statuses == List.filled(30, 201)
  })
}

// Whoever sends them may have a token that has since been replaced.
test "a member's changes don't wait for any whose bodies haven't arrived" {
  with_server(() => {
    finder = add_two_rounds().1.with_slow_body(1s)
    (statuses, picked) = tasks.all(
      () => tasks.map_index(20, _ => send_play(finder, :pick, 2).status()),
      () => {
        wait(500ms)
        pick(renew_token("bo", bo_id), 1, 1, 0)
      },
    )

    expect picked.status() == 200 and statuses == List.filled(20, 401)
  })
}

test "a member's body that's too large is refused after their role is" {
  with_server(() => {
    (bo, body) = (add_two_rounds().1, " ".repeat(65_537))
    expect bo.put("/matches/1/pick", body).status() == 413
    expect bo.post("/matches", body).status() == 403
  })
}
