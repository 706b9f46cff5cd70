// The routes that say how the contest stands, if the current scores hold.
import error
import json { Json }
import server/http { SignedIn }
import server/verbs { Verbs }
import ./access { Login }
import ./calendar { RoundDay }
import ./fixtures
import ./months { Month }
import ./pots { Payout }
import ./rounds { History, RoundTable }
import ./season { Table }
import ./what_if { Outlook }

pub fn add_routes(edit router: http.Router<Login>) {
  router.read("GET /standings", show_standings)
  router.read("GET /months", show_months)
  router.read("GET /rounds", show_history)
  router.read("GET /rounds/:day/standings", show_round_table)
  router.read("GET /matches/:id/payout", show_payout)
  router.read("GET /matches/:id/what-if", show_what_if)
}

// Adding up a season is long work. In `compute` it isn't stopped at the CPU limit, and doesn't hold
// up a pick.
fn show_standings(_: SignedIn<Login>, request: http.Request) -> Table {
  so_far = season.load()
  request.compute(() => so_far.table())
}

data Months is Json { months: List<Month> }

fn show_months(_: SignedIn<Login>, request: http.Request) -> Months {
  so_far = season.load()
  this_month = calendar.day_of(so_far.now).year_month()
  request.compute(() => Months { months: months.list(so_far.members, so_far.games, this_month) })
}

fn show_history(caller: SignedIn<Login>, request: http.Request) -> History {
  access.check_plays(caller)
  so_far = season.load()
  member_id = caller.id.account_id
  request.compute(() => rounds.history_of(so_far, member_id))
}

fn show_round_table(_: SignedIn<Login>, request: http.Request, day: RoundDay) -> RoundTable {
  so_far = season.load()
  request.compute(() => rounds.table_of(so_far, day.monday()))
}

fn show_payout(_: SignedIn<Login>, request: http.Request, id: Int) -> Payout {
  (so_far, _) = season.load_with(tx => {
    if fixtures.find_started(edit tx, id).status is :abandoned {
      fail error.conflict("That match was abandoned, and pays nothing.", code: "abandoned")
    }
  })

  request.compute(() => pots.settle(so_far.games).payouts[so_far.position_of(id)])
}

fn show_what_if(caller: SignedIn<Login>, request: http.Request, id: Int) -> Outlook {
  // It's about the caller, and the match that they asked about.
  claim before what_if.outlook(loaded, position, asker) {
    loaded.games[position].id == id and asker == caller.id.account_id
  }

  access.check_plays(caller)
  (so_far, _) = season.load_with(tx => fixtures.find_live(edit tx, id))
  at = so_far.position_of(id)
  member_id = caller.id.account_id
  request.compute(() => what_if.outlook(so_far, at, member_id))
}
