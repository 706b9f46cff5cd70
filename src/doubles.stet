// Each week, a member marks one of their picks to count double.
import error
import server/db { Tx }
import server/http
import server/verbs { Verbs }
import ./access { Login, Player }
import ./fixtures

pub fn add_routes(edit router: http.Router<Login>) {
  // As with a pick, a remembered key would tell the account's next token about a sealed double.
  router.change("PUT /matches/:id/double", mark_double, key: :ignored)
  router.change("DELETE /matches/:id/double", unmark_double, key: :ignored)
}

// This moves the week's double from any other pick, unless that one's match has kicked off.
fn mark_double(player: Player, edit tx: Tx, id: Int) {
  own = access.own_picks(player)
  fixture = fixtures.find_upcoming(edit tx, id)
  if tx.one<Int>("select fixture_id from {own} where fixture_id = {id}") is none {
    fail error.conflict("Pick a score for that match first.", code: "no_pick")
  }

  visible = access.own_visible_picks(player)
  marked = tx.one<Int>("select fixture_id from {visible} where double_round = {fixture.round}")
  if marked is some(marked_id) and fixtures.find(edit tx, marked_id).status is not :upcoming {
    fail error.conflict(
      "That week's double is on a match that has kicked off.",
      code: "double_used",
    )
  }

  tx.execute(access.take_off_double(player, fixture.round))
  tx.must_change("update {own} set double_round = {fixture.round} where fixture_id = {id}")
}

fn unmark_double(player: Player, edit tx: Tx, id: Int) {
  own = access.own_picks(player)
  _ = fixtures.find_upcoming(edit tx, id)
  tx.must_change("update {own} set double_round = null where fixture_id = {id} and is_double")
}
