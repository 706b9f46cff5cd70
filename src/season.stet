// Reads the season so far. Points are never stored, so a corrected score can't leave any stale.
import sql { Row }
import time { Date }
import server/db { Tx }
import ./access { RevealedPick }
import ./pots { Match, Pick, Pot }
import ./score { Score }
import ./standings { Member }

// `games` has the matches that have kicked off and weren't abandoned, in the order that `settle`
// needs.
pub data Season { members: List<Member>, games: List<Match> }

pub fn Season.position_of(self, id: Int) -> Int {
  @games.find_where(game => game.id == id)
    else panic("the caller found this match in the same snapshot")
}

data Played is Row { id: Int, round: Date, day: Date, pot: Pot, score: Score, is_live: Bool }

pub fn load(edit tx: Tx) -> Season {
  members = tx.all<Member>("select * from {access.members()} order by id")
  played = tx.all<Played>("""
    select id, round, day, pot, home_goals, away_goals, ending is null as is_live
    from {access.fixtures()}
    where kickoff <= now() and ending is distinct from 'abandoned'
    order by round, kickoff, id
    """)

  var picks = picks_by_match(edit tx), games = List<Match>()
  for Played { id, round, day, pot, score, is_live } in played {
    games.push(Match {
      id,
      round,
      month: day.year_month(),
      pot,
      score,
      is_live,
      picks: picks.swap_remove(id) else [],
    })
  }

  Season { members, games }
}

fn picks_by_match(edit tx: Tx) -> Map<Int, List<Pick>> {
  var picks = Map<Int, List<Pick>>()
  for row in tx.all<RevealedPick>("select * from {access.revealed_picks()}") {
    pick = Pick { member_id: row.member_id, score: row.score, is_double: row.is_double }
    picks.get_or_insert(row.fixture_id, []).push(pick)
  }

  picks
}
