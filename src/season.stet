// Reads the season so far. Points are never stored, so a corrected score can't leave any stale.
import error
import json { Json }
import semaphore
import sql { Row }
import tasks
import time { Date }
import server/db { Tx }
import ./access
import ./fixtures
import ./pick_cache { Filling, PickCache }
import ./pots { Match, Pick, Points, Pot }
import ./score { Score }
import ./standings { Member, Standing }

// `games` has the matches that have kicked off and weren't abandoned.
pub type Season {
  pub readonly now: Moment,
  pub readonly members: List<Member>,
  pub readonly games: List<Match>,
}
  claim pots.is_in_order(@games)

pub data Table is Json { standings: List<Standing>, carry: Points }

pub fn Season.table(self) -> Table {
  claim result.carry == pots.settle(@games).carry
  claim result.standings == standings.rank_members(@members, @games, pots.settle(@games).payouts)

  ledger = pots.settle(@games)
  Table { standings: standings.rank_members(@members, @games, ledger.payouts), carry: ledger.carry }
}

// The season as it would be if the match at that position had this score.
pub fn Season.with_score(self, at: Int, score: Score) -> Season {
  claim result.members == @members and result.games.size == @games.size
  claim every other_at, game in @games {
    result.games[other_at] == if other_at == at { Match { ..game, score } } else { game }
  }

  var games = copy @games
  games[at].score = score
  Season { ..self, games }
}

pub fn Season.position_of(self, id: Int) -> Int {
  claim 0 <= result < @games.size and @games[result].id == id

  @games.find_where(game => game.id == id)
    else panic("the caller found this match in the same snapshot")
}

data Played is Row {
  id: Int,
  kickoff: Moment,
  round: Date,
  day: Date,
  pot: Pot,
  score: Score,
  is_live: Bool,
}

// `check` may refuse the request, and sees the matches at the same moment as the result does.
pub fn load(check: fn(edit Tx) fails error.Error) -> Season { load_with(check).0 }

// The same, and it also returns whatever else was read at that moment.
pub fn load_with<T: Owned>(read_more: fn(edit Tx) -> T fails error.Error) -> (Season, T) {
  (more, now, members, played) = db.snapshot(tx => {
    (
      read_more(edit tx),
      fixtures.now(edit tx),
      tx.all<Member>("select * from {access.members()} order by id"),
      list_played(edit tx),
    )
  })

  cache_old_picks(played, now)
  var games = List<Match>()
  for Played { id, kickoff, round, day, pot, score, is_live } in played {
    picks = PickCache.get(id) else read_picks(id)
    games.push(Match { id, kickoff, round, month: day.year_month(), pot, score, is_live, picks })
  }

  (Season { now, members, games: pots.in_order(games) }, more)
}

fn list_played(edit tx: Tx) -> List<Played> {
  tx.all<Played>("""
    select id, kickoff, round, day, pot, home_goals, away_goals, ending is null as is_live
    from {access.kicked_off()} where ending is distinct from 'abandoned'
    """)
}

// A pick that was accepted in the last instant may still be committing just after kickoff, so a
// match's picks aren't cached until long after that.
const cached_after = 1h

// One request reads them while any others wait, or a crowd would each read the whole season's.
fn cache_old_picks(played: [Played], now: Moment) {
  missing = played.filter(game => now - game.kickoff >= cached_after and not PickCache.has(game.id))
  if missing.is_empty() { return }

  semaphore.with_permit(Filling, () => {
    for game in missing {
      if not PickCache.has(game.id) { PickCache.keep(game.id, read_picks(game.id)) }
    }
  }) catch tasks.CancelReason(_) {
    fail error.unavailable("The season's picks are still being read.")
  }
}

fn read_picks(id: Int) -> Frozen<List<Pick>> {
  Frozen.of(
    db.all<Pick>("select * from {access.revealed_picks()} revealed where fixture_id = {id}")
  )
}
