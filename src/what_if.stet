// What one more goal for either side would do to a member's rank.
import json { Json }
import ./pots { Points }
import ./score { Score }
import ./season { Season, Table }

pub data Place is Json { score: Score, rank: Int, points: Points, exact_scores: Size }

// A goal's place is none only if the score has no room for that goal.
pub data Outlook is Json { now: Place, home_goal: Place?, away_goal: Place? }

// `at` is the match's position in the season. The other matches keep their current scores.
pub fn outlook(so_far: Season, at: Int, member_id: Int) -> Outlook {
  spec current = so_far.games[at].score
  claim result.now.score == current and is_shown(so_far.table(), member_id, result.now)

  // Each place is the member's row in the table that everyone would be sent after that goal.
  claim if result.home_goal is some(place) {
    place.score.home == current.home + 1
      and place.score.away == current.away
      and is_shown(so_far.with_score(at, place.score).table(), member_id, place)
  } else {
    current.home == 999
  }

  claim if result.away_goal is some(place) {
    place.score.home == current.home
      and place.score.away == current.away + 1
      and is_shown(so_far.with_score(at, place.score).table(), member_id, place)
  } else {
    current.away == 999
  }

  score = so_far.games[at].score
  Outlook {
    now: place_with(so_far, at, score, member_id),
    home_goal: score.after_goal(:home).map(next => place_with(so_far, at, next, member_id)),
    away_goal: score.after_goal(:away).map(next => place_with(so_far, at, next, member_id)),
  }
}

// The whole season is settled again, since a goal also changes what's carried to later rounds.
fn place_with(so_far: Season, at: Int, score: Score, member_id: Int) -> Place {
  rows = so_far.with_score(at, score).table().standings
  row = rows.first_where(each => each.member_id == member_id) else panic("every member has a row")
  Place { score, rank: row.rank, points: row.points, exact_scores: row.exact_scores }
}

spec fn is_shown(shown: Table, member_id: Int, place: Place) -> Bool {
  any row in shown.standings {
    row.member_id == member_id
      and row.rank == place.rank
      and row.points == place.points
      and row.exact_scores == place.exact_scores
  }
}
