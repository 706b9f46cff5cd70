// What a steward may change before a match kicks off. Afterward its picks have been seen, so it can
// only be abandoned, and added again as a new match.
import json { Json }
import server/db { Tx }
import server/http
import server/verbs { Verbs }
import ./access { Login, Steward }
import ./calendar { MatchDates }
import ./fixtures { Fixture }
import ./pots { Pot }

pub fn add_routes(edit router: http.Router<Login>) {
  router.change("PATCH /matches/:id", change_fixture)
  router.change("DELETE /matches/:id", cancel_fixture)
}

// The teams aren't here, since changing them would change what the picks mean.
data Terms is Json { kickoff: Moment, pot: Pot }

fn change_fixture(steward: Steward, edit tx: Tx, id: Int, patch: http.Patch<Terms>) -> Fixture {
  fixture = fixtures.find_upcoming(edit tx, id)
  Terms { kickoff, pot } = patch.applied_to(Terms { kickoff: fixture.kickoff, pot: fixture.pot })

  // A kickoff that stays isn't checked. It's ahead, since the match is upcoming, but the match
  // would count as its own twin. And an older build may have put it beside a twin, or past the year
  // 9999.
  if kickoff != fixture.kickoff {
    fixtures.check_new_kickoff(edit tx, fixture.home_team, fixture.away_team, kickoff)
  }

  // Even a kickoff that stays can be in another week, if the club's time zone has changed.
  MatchDates { day, round } = calendar.dates_of(kickoff)
  changes_week = round != fixture.round
  if changes_week { access.make_doubles_wait(steward, edit tx, id) }

  tx.must_change("""
    update {access.fixtures_for_steward(steward)}
    set kickoff = {kickoff}, day = {day}, round = {round}, pot = {pot} where id = {id}
    """)
  if changes_week { access.return_waiting_doubles(steward, edit tx, id, round) }

  fixtures.find(edit tx, id)
}

fn cancel_fixture(steward: Steward, edit tx: Tx, id: Int) {
  _ = fixtures.find_upcoming(edit tx, id)
  tx.execute(access.drop_picks(steward, id))
  tx.must_change("delete from {access.fixtures_for_steward(steward)} where id = {id}")
}
