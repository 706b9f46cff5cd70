// No new match has the same teams and kickoff as another, or one team on both sides.
import server/scenarios { Reply }
import ./club { match_json, move_match, steward, with_server }

with scenarios

const saturday: Str = "2030-03-09T15:00:00Z"
const next_saturday: Str = "2030-03-16T15:00:00Z"

fn add(home_team: Str, away_team: Str, kickoff: Str) -> Reply {
  steward().post("/matches", match_json(home_team, away_team, kickoff))
}

fn is_duplicate(reply: Reply) -> Bool {
  reply.status() == 409 and reply.text_at("code") == "duplicate_match"
}

test "a match can't be added or moved to be another's twin, but its pot can change" {
  with_server(() => {
    expect add("Rovers", "City", saturday).status() == 201
    expect is_duplicate(add("rovers ", "CITY", "2030-03-09T16:00:00+01:00"))
    expect is_duplicate(move_match(add("Rovers", "City", next_saturday).int_at("id"), saturday))
    expect steward().patch("/matches/1", `{"pot":200}`).status() == 200
  })
}

test "a team can't play itself" {
  with_server(() => { expect add("Rovers", "ROVERS", saturday).status() == 400 })
}
