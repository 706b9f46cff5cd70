import time { Date }
import ./score { Goals, Score }

const members: List<Member> = [
  Member { id: 1, name: "ann" },
  Member { id: 2, name: "bo" },
  Member { id: 3, name: "cy" },
  Member { id: 4, name: "di" },
]

fn picked(member_id: Int, home: Goals, away: Goals, is_double: Bool = false) -> Pick {
  Pick { member_id, score: Score { home, away }, is_double }
}

// The home side wins 2-1, for a pot of 60.
fn home_win(take picks: List<Pick>) -> Game {
  round = Date { year: 2027, month: 3, day: 1 }
  Game {
    id: 1,
    kickoff: round.start_of_day(),
    round,
    month: round.year_month(),
    pot: 60,
    score: Score { home: 2, away: 1 },
    is_live: false,
    picks: Frozen.of(picks),
  }
}

// Each row is a rank, a name, points and exact scores.
fn table_of(games: [Game]) -> Text {
  rank_members(members, games, pots.settle(games).payouts)
    .map(row => "{row.rank} {row.name} {row.points} {row.exact_scores}")
    .join(", ")
}

test "before any match, everyone shares first place" {
  expect table_of([]) == "1 ann 0 0, 1 bo 0 0, 1 cy 0 0, 1 di 0 0"
}

test "exact scores break a tie, and those still level share a rank" {
  game = home_win([picked(1, 1, 0), picked(2, 3, 0), picked(3, 2, 1), picked(4, 0, 0)])
  expect table_of([game]) == "1 cy 20 1, 2 ann 20 0, 2 bo 20 0, 4 di 0 0"
}

test "points come before exact scores, and a doubled exact score counts once" {
  first = home_win([picked(1, 2, 1, is_double: true), picked(2, 1, 0), picked(3, 2, 1)])
  second = home_win([picked(2, 1, 0)])
  expect table_of([first, second]) == "1 bo 80 0, 2 ann 40 1, 3 cy 20 1, 4 di 0 0"
}
