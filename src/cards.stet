// A member's card: a round's matches, with their picks and what those pay.
import format { Flat }
import json { Json }
import time { Date }
import server/http { SignedIn }
import server/verbs { Caller, Verbs }
import ./access { Login, OwnPick, Viewer }
import ./fixtures { Fixture }
import ./picks
import ./pots { Match, Payout, Points }
import ./score { Score }
import ./season { Season }

pub fn add_routes(edit router: http.Router<Login>) {
  // A query would hold its connection while it waited for the season's picks. So this is a read,
  // which admits its Viewer in the snapshot that has their picks.
  router.read("GET /rounds/:day/card", show_card)
}

// `points` and `is_exact` are none until kickoff.
data Line is Json {
  fixture: Flat<Fixture>,
  pick: Score?,
  is_double: Bool,
  points: Points?,
  is_exact: Bool?,
}

data Card is Json { round: Date, points: Points, to_pick: Size, matches: List<Line> }

fn show_card(caller: SignedIn<Login>, request: http.Request, day: Date) -> Card {
  (round, member_id) = (day.monday(), caller.id.account_id)
  (so_far, (listed, own)) = season.load_with(tx => {
    viewer = Viewer.admit(copy caller, (), edit tx)
    in_round = fixtures.list_round(edit tx, round)
    (in_round, picks.own_among(viewer, edit tx, in_round))
  })

  request.compute(() => card_of(so_far, member_id, round, listed, own))
}

fn card_of(so_far: Season, member_id: Int, round: Date, listed: [Fixture], own: [OwnPick]) -> Card {
  payouts = pots.settle(so_far.games).payouts
  matches = listed.map(fixture => {
    shown = own.first_where(pick => pick.match_id == fixture.id.value)
    (points, is_exact) = earned(so_far.games, payouts, fixture.id.value, member_id)
    has_started = fixture.status is not :upcoming
    Line {
      fixture: Flat(fixture),
      pick: shown?.score,
      is_double: shown?.is_double else false,
      points: if has_started { points } else { none },
      is_exact: if has_started { is_exact } else { none },
    }
  })

  Card {
    round,
    points: matches.sum(line => line.points else 0),
    to_pick: matches.count(line => line.fixture.value.status is :upcoming and line.pick is none),
    matches,
  }
}

// Returns what a match pays the member, and whether their pick is exact. This goes by the picks
// that the table counts, so that the two agree. An abandoned match isn't among `games`.
fn earned(games: [Match], payouts: [Payout], match_id: Int, member_id: Int) -> (Points, Bool) {
  at = games.find_where(game => game.id == match_id) else return (0, false)
  game = games[at]
  counted = game.picks.filter(pick => pick.member_id == member_id)
  (
    counted.sum(pick => pick.points(game.score, payouts[at].share)),
    counted.any(pick => pick.score == game.score),
  )
}
