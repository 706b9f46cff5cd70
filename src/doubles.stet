// Each week, a member marks one of their picks to count double.
import error
import server/db { Tx }
import server/http
import server/verbs { Verbs }
import ./access { Login, Player }
import ./fixtures { Fixture }

pub fn add_routes(edit router: http.Router<Login>) {
  // As with a pick, a remembered key would tell the account's next token about a sealed double.
  router.change("PUT /matches/:id/double", mark_double, key: :ignored)
  router.change("DELETE /matches/:id/double", unmark_double, key: :ignored)
}

fn mark_double(player: Player, edit tx: Tx, id: Int) {
  fixture = fixtures.find_upcoming(edit tx, id)
  move_to(player, edit tx, fixture) catch Refusal(refusal) {
    fail error.conflict("{refusal.reason}", code: "{refusal}")
  }
}

pub table Refusal | reason: Literal {
  no_pick         | "Pick a score for that match first."
  double_used     | "That week's double is on a match that has kicked off."
}

// This moves the week's double from any other pick, unless that one's match has kicked off.
pub fn move_to(player: Player, edit tx: Tx, upcoming: Fixture) {
  (id, round) = (upcoming.id.value, upcoming.round)
  own = access.own_picks(player.viewer)
  if tx.one<Int>("select fixture_id from {own} own where fixture_id = {id}") is none {
    fail Refusal.no_pick
  }

  revealed = access.own_revealed_picks(player)
  spent = tx.one<Int>("select fixture_id from {revealed} where double_round = {round}")
  if spent is not none { fail Refusal.double_used }

  access.move_double(player, edit tx, id, round)
}

fn unmark_double(player: Player, edit tx: Tx, id: Int) {
  _ = fixtures.find_upcoming(edit tx, id)
  tx.must_change(access.take_off_unsealed_double(player, id))
}
