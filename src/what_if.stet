// What one more goal for either side would do to a member's rank.
import json { Json }
import ./pots { Points }
import ./score { Score }
import ./season { Season }
import ./standings

pub data Place is Json { score: Score, rank: Int, points: Points, exact_scores: Size }

// A goal's place is none only if the score has no room for that goal.
pub data Outlook is Json { now: Place, home_goal: Place?, away_goal: Place? }

// `at` is the match's position in the season. The other matches keep their current scores.
pub fn outlook(so_far: Season, at: Int, member_id: Int) -> Outlook {
  score = so_far.games[at].score
  Outlook {
    now: place_with(so_far, at, score, member_id),
    home_goal: score.after_goal(:home).map(next => place_with(so_far, at, next, member_id)),
    away_goal: score.after_goal(:away).map(next => place_with(so_far, at, next, member_id)),
  }
}

// The whole season is settled again, since a goal also changes what's carried to later rounds.
fn place_with(so_far: Season, at: Int, score: Score, member_id: Int) -> Place {
  imagined = so_far.with_score(at, score)
  rows =
    standings.rank_members(imagined.members, imagined.games, pots.settle(imagined.games).payouts)
  row = rows.first_where(each => each.member_id == member_id) else panic("every member has a row")
  Place { score, rank: row.rank, points: row.points, exact_scores: row.exact_scores }
}
