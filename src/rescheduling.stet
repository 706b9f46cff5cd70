// What a steward may change before a match kicks off. Afterward its picks have been seen, so it can
// only be abandoned, and added again as a new match.
import json { Json }
import server/db { Tx }
import server/http
import server/verbs { Verbs }
import ./access { Login, Steward }
import ./calendar
import ./fixtures { Fixture }
import ./pots { Pot }

pub fn add_routes(edit router: http.Router<Login>) {
  router.change("PATCH /matches/:id", change_fixture)
  router.change("DELETE /matches/:id", cancel_fixture)
}

// The teams aren't here, since changing them would change what the picks mean.
data Terms is Json { kickoff: Moment, pot: Pot }

fn change_fixture(steward: Steward, edit tx: Tx, id: Int, patch: http.Patch<Terms>) -> Fixture {
  fixture = fixtures.find_upcoming(edit tx, id)
  Terms { kickoff, pot } = patch.applied_to(Terms { kickoff: fixture.kickoff, pot: fixture.pot })
  fixtures.check_is_ahead(edit tx, kickoff)
  if kickoff != fixture.kickoff {
    calendar.check_can_show(kickoff)
    fixtures.check_is_no_twin(edit tx, fixture.home_team, fixture.away_team, kickoff)
  }

  day = calendar.day_of(kickoff)
  changes_week = day.monday() != fixture.round
  if changes_week { access.make_doubles_wait(steward, edit tx, id) }

  tx.must_change("""
    update {access.fixtures_for_steward(steward)}
    set kickoff = {kickoff}, day = {day}, round = {day.monday()}, pot = {pot} where id = {id}
    """)
  if changes_week {
    access.return_waiting_doubles(steward, edit tx, id, day.monday())
  }

  fixtures.find(edit tx, id)
}

fn cancel_fixture(steward: Steward, edit tx: Tx, id: Int) {
  _ = fixtures.find_upcoming(edit tx, id)
  tx.execute(access.drop_picks(steward, id))
  tx.must_change("delete from {access.fixtures_for_steward(steward)} where id = {id}")
}
