// How a double is marked, taken off or kept waiting. picks.stet, beside this, explains the seals.
part of access

// Moves the week's double to that pick, from any other and from any that's waiting in that week.
//
// The old one is taken off even if it's sealed. Otherwise the database would refuse a second, and
// so show that there was one. Nothing here tells the caller whether there was.
pub fn move_double(player: Player, edit tx: Tx, fixture_id: Int, round: Date) {
  tx.execute("update {all_picks_of(player)} set double_round = null where double_round = {round}")
  tx.execute("delete from {WaitingDoubles.writable(player.viewer.owner)} where round = {round}")
  tx.must_change("""
    update {all_picks_of(player)} set double_round = {round}, is_double_sealed = false
    where fixture_id = {fixture_id} and not is_sealed
    """)
}

// Here the caller does learn whether there was one, by a 404. So a sealed double is left alone.
pub fn take_off_unsealed_double(player: Player, fixture_id: Int) -> sql.Statement {
  """
    update {all_picks_of(player)} set double_round = null
    where fixture_id = {fixture_id} and is_double and not ({double_is_sealed})
    """
}

// ## Waiting doubles
// A double belongs to its week, so it can't follow its match to one that may have its own. It waits
// in this table for the match to return, and meanwhile nobody may read it. It's dropped if its pick
// is withdrawn, or another match is doubled in that week.

pub type WaitingDoubles {}

WaitingDoubles is tables.OfMember {
  name = "waiting_double"
  member_column = "member_id"
}

fn waiting_doubles(steward: Steward) -> sql.Writable<WaitingDoubles, sql.Everyone> {
  WaitingDoubles.whole().for_staff(steward.staff)
}

// Call this before a match leaves its week.
pub fn make_doubles_wait(steward: Steward, edit tx: Tx, fixture_id: Int) {
  tx.execute("""
    insert into {waiting_doubles(steward)} (member_id, round, fixture_id, is_sealed)
    select member_id, double_round, fixture_id, {double_is_sealed}
    from {everyones_picks(steward)} where fixture_id = {fixture_id} and is_double
    """)
  tx.execute("""
    update {everyones_picks(steward)} set double_round = null
    where fixture_id = {fixture_id} and is_double
    """)
}

// Call this once a match has come to a round. It gets the doubles that were waiting for it there.
pub fn return_waiting_doubles(steward: Steward, edit tx: Tx, fixture_id: Int, round: Date) {
  due = waiting_doubles(steward).where("fixture_id = {fixture_id} and round = {round}").read_only()
  tx.execute("""
    update {everyones_picks(steward)}
    set double_round = {round},
      is_double_sealed = pick.member_id in (select member_id from {due} where waiting_double.is_sealed)
    where fixture_id = {fixture_id} and member_id in (select waiting_double.member_id from {due})
    """)
  tx.execute(
    "delete from {waiting_doubles(steward)} where fixture_id = {fixture_id} and round = {round}"
  )
}
