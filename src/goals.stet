// What a steward enters once a match has kicked off.
import error
import json { Json }
import sql { Row }
import server/db { Tx }
import server/http
import server/verbs { Verbs }
import ./access { Login, Steward }
import ./fixtures { Fixture, Status }
import ./score { Score, Side }

pub fn add_routes(edit router: http.Router<Login>) {
  router.change("POST /matches/:id/goals", add_goal)
  router.change("PUT /matches/:id/score", set_score)
  router.change("PUT /matches/:id/status", set_status)
}

data Goal is Json { side: Side }

fn add_goal(steward: Steward, edit tx: Tx, id: Int, goal: Goal) -> Fixture {
  // This is the goal that the what-if imagines: one more for that side, in that match.
  claim before set_score(_, _, changed_id, next) {
    changed_id == id and any fixtures.find_live(_, found_id) returned found {
      found_id == id and found.score.after_goal(goal.side) == some(next)
    }
  }

  fixture = fixtures.find_live(edit tx, id)
  score = fixture.score.after_goal(goal.side)
    else fail error.conflict("A side can't score any more than that.", code: "too_many_goals")
  set_score(steward, edit tx, id, score)
}

// This also takes back a goal, or corrects a match that has ended.
fn set_score(steward: Steward, edit tx: Tx, id: Int, score: Score) -> Fixture {
  _ = fixtures.find_started(edit tx, id)
  tx.must_change("""
    update {access.fixtures_for_steward(steward)}
    set home_goals = {score.home}, away_goals = {score.away} where id = {id}
    """)
  fixtures.find(edit tx, id)
}

data NewStatus is Json { status: Status }

type Ending = finished | abandoned
Ending is Row

// Setting `live` reopens a match that was ended by mistake.
fn set_status(steward: Steward, edit tx: Tx, id: Int, new: NewStatus) -> Fixture {
  ending: Ending? = match new.status {
    :upcoming => fail error.bad_request("A kickoff can't be taken back.")
    :live => none
    :finished => :finished
    :abandoned => :abandoned
  }

  _ = fixtures.find_started(edit tx, id)
  tx.must_change(
    "update {access.fixtures_for_steward(steward)} set ending = {ending} where id = {id}"
  )
  fixtures.find(edit tx, id)
}
