// Each way in which a member can change their pick or double on a match, for tests that try them
// all. The model in src/model.tests has its own.
import server/scenarios { Reply, TestClient }
import ./club { double, first_round, pick, send_card }

// A `card` has the match's pick, and doubles it.
pub type Play = pick | withdraw | double | undouble | card

// One of the matches that `add_two_rounds` adds.
pub type MatchId = Int where 1 <= it <= 3

// `score` is for a pick or a card, and `day` is for a card.
pub fn send_play(
  member: TestClient,
  play: Play,
  id: Int,
  score: (Int, Int) = (1, 0),
  day: Str = first_round,
) -> Reply {
  match play {
    :pick => pick(member, id, score.0, score.1)
    :withdraw => member.delete("/matches/{id}/pick")
    :double => double(member, id)
    :undouble => member.delete("/matches/{id}/double")
    :card => send_card(member, [(id, score.0, score.1)], id, day)
  }
}
