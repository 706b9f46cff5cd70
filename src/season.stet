// Reads the season so far. Points are never stored, so a corrected score can't leave any stale.
import error
import json { Json }
import semaphore
import sql { Row }
import tasks
import time { Date }
import server/db { Tx }
import ./access
import ./fixtures
import ./pick_cache { Filling, PickCache }
import ./pots { Game, Pick, Points, Pot }
import ./score { Score }
import ./standings { Member, Standing }

pub type Season {
  pub readonly now: Moment,
  pub readonly members: List<Member>,
  pub readonly games: List<Game>,
}
  claim pots.is_in_order(@games)

pub data Table is Json { standings: List<Standing>, carry: Points }

pub fn Season.table(self) -> Table {
  claim result.carry == pots.settle(@games).carry
  claim result.standings == standings.rank_members(@members, @games, pots.settle(@games).payouts)

  ledger = pots.settle(@games)
  Table { standings: standings.rank_members(@members, @games, ledger.payouts), carry: ledger.carry }
}

// The season as it would be if the match at that position had this score.
pub fn Season.with_score(self, at: Int, score: Score) -> Season {
  claim result.members == @members and result.games.size == @games.size
  claim every other_at, game in @games {
    result.games[other_at] == if other_at == at { Game { ..game, score } } else { game }
  }

  var games = copy @games
  games[at].score = score
  Season { ..self, games }
}

pub fn Season.position_of(self, id: Int) -> Int {
  claim 0 <= result < @games.size and @games[result].id == id

  @games.find_where(game => game.id == id)
    else panic("the caller found this match in the same snapshot")
}

// A `Game` as the database has it, before its picks are added.
data GameRow is Row {
  id: Int,
  kickoff: Moment,
  round: Date,
  day: Date,
  pot: Pot,
  score: Score,
  is_live: Bool,
}

pub fn load() -> Season { load_with(_ => ()).0 }

// `read_more` sees the database at the same moment as the season does. It may refuse the request,
// which then reads no picks.
pub fn load_with<T: Owned>(read_more: fn(edit Tx) -> T fails error.Error) -> (Season, T) {
  (more, now, members, rows) = db.snapshot(tx => {
    (
      read_more(edit tx),
      fixtures.now(edit tx),
      tx.all<Member>("select * from {access.members()} order by id"),
      list_game_rows(edit tx),
    )
  })

  cache_old_picks(rows, now)
  var games = List<Game>()
  for GameRow { id, kickoff, round, day, pot, score, is_live } in rows {
    picks = PickCache.get(id) else read_picks(id)
    games.push(Game { id, kickoff, round, month: day.year_month(), pot, score, is_live, picks })
  }

  (Season { now, members, games: pots.in_order(games) }, more)
}

fn list_game_rows(edit tx: Tx) -> List<GameRow> {
  tx.all<GameRow>("""
    select id, kickoff, round, day, pot, home_goals, away_goals, ending is null as is_live
    from {access.fixtures()} where {access.kicked_off} and ending is distinct from 'abandoned'
    """)
}

// A pick that was accepted in the last instant may still be committing just after kickoff, so a
// match's picks aren't cached until long after that.
const cached_after = 1h

// One request reads them while any others wait, or a crowd would each read the whole season's.
fn cache_old_picks(rows: [GameRow], now: Moment) {
  missing = rows.filter(row => now - row.kickoff >= cached_after and not PickCache.has(row.id))
  if missing.is_empty() { return }

  semaphore.with_permit(Filling, () => {
    for row in missing {
      if not PickCache.has(row.id) { PickCache.keep(row.id, read_picks(row.id)) }
    }
  }) catch tasks.CancelReason(_) {
    fail error.unavailable("The season's picks are still being read.")
  }
}

fn read_picks(id: Int) -> Frozen<List<Pick>> {
  Frozen.of(
    db.all<Pick>("select * from {access.revealed_picks()} revealed where fixture_id = {id}")
  )
}
