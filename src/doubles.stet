// Each week, a member marks one of their picks to count double.
import error
import server/db { Tx }
import server/http
import server/verbs { Verbs }
import ./access { Login, Player }
import ./fixtures

pub fn add_routes(edit router: http.Router<Login>) {
  // As with a pick, a remembered key would tell the account's next token about a sealed double.
  router.change("PUT /matches/:id/double", mark_double, key: :ignored)
  router.change("DELETE /matches/:id/double", unmark_double, key: :ignored)
}

// This moves the week's double from any other pick, unless that one's match has kicked off.
fn mark_double(player: Player, edit tx: Tx, id: Int) {
  own = access.own_picks(player.viewer)
  fixture = fixtures.find_upcoming(edit tx, id)
  if tx.one<Int>("select fixture_id from {own} own where fixture_id = {id}") is none {
    fail error.conflict("Pick a score for that match first.", code: "no_pick")
  }

  revealed = access.own_revealed_picks(player)
  spent = tx.one<Int>("select fixture_id from {revealed} where double_round = {fixture.round}")
  if spent is not none {
    fail error.conflict(
      "That week's double is on a match that has kicked off.",
      code: "double_used",
    )
  }

  tx.execute(access.take_off_double(player, fixture.round))
  tx.must_change(access.put_on_double(player, id, fixture.round))
}

fn unmark_double(player: Player, edit tx: Tx, id: Int) {
  _ = fixtures.find_upcoming(edit tx, id)
  tx.must_change(access.take_off_unsealed_double(player, id))
}
