// One member floods the server with changes. test/flood.sh does so on the real clock.
import tasks
import server/scenarios { Reply, TestClient, wait }
import ./club {
  add_two_rounds, card_text, double, first_round, hold_picks, pick, send_card, skip_to, with_server,
}

with scenarios

type Change = pick | withdraw | double | undouble | card | replace_token

fn send(member: TestClient, change: Change) -> Reply {
  match change {
    :pick => pick(member, 2, 1, 0)
    :withdraw => member.delete("/matches/2/pick")
    :double => double(member, 2)
    :undouble => member.delete("/matches/2/double")
    :card => send_card(member, [(2, 2, 0)], 2)
    :replace_token => member.post("/token", "")
  }
}

type Mix = List<Change> where 1 <= it.size <= 4
type Going = Int where 1 <= it <= 1000

// Bo's changes are held up until after a kickoff, so any of Ann's that waited for them would be late.
fn expect_ann_plays_despite(mix: Mix, going: Going) {
  with_server(() => {
    (ann, bo, _) = add_two_rounds()
    expect send_card(bo, [(2, 0, 0)], 2).status() == 200
    skip_to("2030-03-09T14:59:58.500Z")
    (_, statuses, _) = tasks.all(
      () => hold_picks(2s),
      () => {
        wait(100ms)
        tasks.map_index(going, at => send(bo, mix[at % mix.size]).status())
      },
      () => {
        wait(500ms)
        expect pick(ann, 1, 1, 0).status() == 200 and double(ann, 1).status() == 204
        expect send_card(ann, [(1, 2, 1), (2, 1, 1)]).status() == 200
      },
    )

    expect card_text(ann, first_round) == "0 points, 0 to pick; 1 2-1 double 0; 2 1-1"
    if going <= 20 { expect statuses.all(status => status < 429) }
  })
}

test "whatever changes another member has going, my pick, double and card are saved in time" (
  mix: Mix,
  going: Going,
) {
  set_time_limit(5m)
  expect_ann_plays_despite(mix, going)
}
