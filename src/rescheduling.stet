// What a steward may change before a match kicks off. Afterward its picks have been seen, so it can
// only be abandoned, and added again as a new match.
import json { Json }
import server/db { Tx }
import server/http
import server/verbs { Verbs }
import ./access { Login, Steward }
import ./calendar
import ./fixtures { Fixture }
import ./pots { Pot }

pub fn add_routes(edit router: http.Router<Login>) {
  router.change("PATCH /matches/:id", change_fixture)
  router.change("DELETE /matches/:id", cancel_fixture)
}

// The teams aren't here, since changing them would change what the picks mean.
data Terms is Json { kickoff: Moment, pot: Pot }

fn change_fixture(steward: Steward, edit tx: Tx, id: Int, patch: http.Patch<Terms>) -> Fixture {
  fixture = fixtures.find_upcoming(edit tx, id)
  Terms { kickoff, pot } = patch.applied_to(Terms { kickoff: fixture.kickoff, pot: fixture.pot })
  fixtures.check_is_ahead(edit tx, kickoff)

  // A double belongs to its week, so it's handed back rather than moved to one that may have its
  // own.
  day = calendar.day_of(kickoff)
  if day.monday() != fixture.round { tx.execute(access.hand_back_doubles(steward, id)) }

  tx.must_change("""
    update {access.fixtures_for_steward(steward)}
    set kickoff = {kickoff}, day = {day}, round = {day.monday()}, pot = {pot} where id = {id}
    """)
  fixtures.find(edit tx, id)
}

fn cancel_fixture(steward: Steward, edit tx: Tx, id: Int) {
  _ = fixtures.find_upcoming(edit tx, id)
  tx.execute(access.drop_picks(steward, id))
  tx.must_change("delete from {access.fixtures_for_steward(steward)} where id = {id}")
}
