// How the contest went in each round.
import json { Json }
import time { Date }
import ./pots
import ./season { Season }
import ./standings { Standing }

pub data RoundTable is Json { round: Date, standings: List<Standing> }

// The whole season is settled, since earlier rounds decide what's carried into this one.
pub fn table_of(so_far: Season, round: Date) -> RoundTable {
  payouts = pots.settle(so_far.games).payouts
  RoundTable {
    round,
    standings: standings.rank_members(so_far.members, so_far.games, payouts, :round(round)),
  }
}
