// Members' picks, which are hidden and editable until kickoff, and then visible and fixed.
import json { Json }
import sql { Row }
import server/db { Page, Tx }
import server/http { SignedIn }
import server/owned
import server/row
import server/verbs { Verbs }
import ./access { Login, VisiblePick, Player, Viewer }
import ./fixtures { Fixture }
import ./score { Score }

pub fn add_routes(edit router: http.Router<Login>) {
  // An idempotency key belongs to the account, so its next token could repeat one to check a guess
  // at a sealed pick. These are safe to send again without one.
  router.change("PUT /matches/:id/pick", set_pick, key: :ignored)
  router.change("DELETE /matches/:id/pick", withdraw_pick, key: :ignored)
  router.query("GET /picks", list_own_picks)
  router.query("GET /matches/:id/picks", list_revealed_picks)
}

fn set_pick(player: Player, edit tx: Tx, id: Int, score: Score) -> VisiblePick {
  _ = fixtures.find_upcoming(edit tx, id)
  row.required(tx.execute_one<VisiblePick>(access.save_pick(player, id, score)))
}

fn withdraw_pick(player: Player, edit tx: Tx, id: Int) {
  _ = fixtures.find_upcoming(edit tx, id)
  tx.must_change(access.drop_unsealed_pick(player, id))
}

fn list_own_picks(viewer: Viewer, edit tx: Tx, paging: owned.Wanted<500>) -> Page<VisiblePick> {
  tx.page<VisiblePick>(access.own_picks(viewer), "fixture_id", paging.page())
}

// What GET /picks shows for just these matches.
pub fn own_among(viewer: Viewer, edit tx: Tx, listed: [Fixture]) -> List<VisiblePick> {
  ids = listed.map(fixture => fixture.id.value)
  tx.all<VisiblePick>(
    "select * from {access.own_picks(viewer)} own where fixture_id = any({ids}) order by fixture_id"
  )
}

// What anyone may see of a member's picks for these matches.
pub fn revealed_among(edit tx: Tx, member_id: Int, listed: [Fixture]) -> List<VisiblePick> {
  ids = listed.map(fixture => fixture.id.value)
  tx.all<VisiblePick>("""
    select fixture_id, home_goals, away_goals, is_double from {access.revealed_picks()} revealed
    where member_id = {member_id} and fixture_id = any({ids})
    """)
}

data ShownPick is Json, Row { member_id: Int, name: Text, score: Score, is_double: Bool }

fn list_revealed_picks(
  _: SignedIn<Login>,
  edit tx: Tx,
  id: Int,
  paging: owned.Wanted<500>,
) -> Page<ShownPick> {
  _ = fixtures.find_started(edit tx, id)
  rows: sql.Rows<ShownPick> = """
    select member_id, name, home_goals, away_goals, is_double
    from {access.revealed_picks()} revealed join {access.members()} member on member.id = member_id
    where fixture_id = {id}
    """
  tx.page<ShownPick>(rows, "member_id", paging.page())
}
