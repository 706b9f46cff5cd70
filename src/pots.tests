const week_1 = Date { year: 2027, month: 3, day: 1 }
const week_2 = Date { year: 2027, month: 3, day: 8 }
const week_5 = Date { year: 2027, month: 3, day: 29 }

fn picks_of(scores: [(score.Goals, score.Goals)]) -> List<Pick> {
  List.filled_by(scores.size, at => {
    Pick {
      member_id: at,
      score: Score { home: scores[at].0, away: scores[at].1 },
      is_double: false,
    }
  })
}

// The home side wins 2-1.
fn home_win(pot: Pot, picked: [(score.Goals, score.Goals)], round: Date = week_1) -> Game {
  Game {
    id: 1,
    kickoff: round.start_of_day(),
    round,
    month: round.year_month(),
    pot,
    score: Score { home: 2, away: 1 },
    is_live: false,
    picks: Frozen.of(picks_of(picked)),
  }
}

test "those who called the outcome get equal whole shares, exact or not" {
  payout = share_out(home_win(100, [(2, 1), (1, 0), (5, 0), (1, 1), (1, 2)]), 0)
  expect payout == Payout { carried_in: 0, winners: 3, share: 33, remainder: 1 }
}

test "a lonely winner takes the pot and its carry" {
  payout = share_out(home_win(100, [(1, 0), (0, 0)]), 7)
  expect payout == Payout { carried_in: 7, winners: 1, share: 107, remainder: 0 }
}

test "a pot that nobody won, or that's too small to share, is all left over" {
  expect share_out(home_win(100, []), 7).remainder == 107
  expect share_out(home_win(100, [(0, 0)]), 0).remainder == 100
  expect share_out(home_win(2, [(1, 0), (1, 0), (1, 0)]), 0).remainder == 2
}

test "a double pays two shares, but only if it's right" {
  double = Pick { member_id: 1, score: Score { home: 1, away: 0 }, is_double: true }
  expect double.points(Score { home: 3, away: 1 }, 33) == 66
  expect double.points(Score { home: 1, away: 1 }, 33) == 0
}

test "a round's remainders wait for the first match of the next round that's played" {
  three_winners: List<(score.Goals, score.Goals)> = [(1, 0), (1, 0), (1, 0)]
  ledger = settle([
    home_win(100, three_winners, week_1),
    home_win(50, [], week_1),
    home_win(100, three_winners, week_2),
    home_win(11, three_winners, week_2),
    home_win(10, three_winners, week_5),
  ])

  expect ledger.payouts.map(payout => payout.carried_in) == [0, 0, 51, 0, 3]
  expect ledger.payouts.map(payout => payout.share) == [33, 0, 50, 3, 4]
  expect ledger.carry == 1
}

expect settle([]) == Ledger { payouts: [], carry: 0 }

// A change of time zone can leave a later kickoff in an earlier round.
test "matches are put in order of round, kickoff and id" {
  early = home_win(100, [], week_2)
  games = in_order([
    Game { ..early, id: 1, kickoff: early.kickoff + 1h },
    Game { ..early, id: 3 },
    Game { ..early, id: 2 },
    Game { ..early, id: 4, kickoff: early.kickoff + 2h, round: week_1 },
  ])

  expect games.map(game => game.id) == [4, 2, 3, 1]
}
