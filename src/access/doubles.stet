// The statements that mark a double, take it off, or have it wait for its match.
part of access

pub fn put_on_double(player: Player, fixture_id: Int, round: Date) -> sql.Statement {
  """
    update {all_picks_of(player)} set double_round = {round}, is_double_sealed = false
    where fixture_id = {fixture_id} and not is_sealed
    """
}

pub fn take_off_unsealed_double(player: Player, fixture_id: Int) -> sql.Statement {
  """
    update {all_picks_of(player)} set double_round = null
    where fixture_id = {fixture_id} and is_double and not ({double_is_sealed})
    """
}

pub fn take_off_double(player: Player, round: Date) -> sql.Statement {
  "update {all_picks_of(player)} set double_round = null where double_round = {round}"
}

// ## Doubles that wait for their match to return to their week
// Nobody may read these, so there are only whole statements.

pub type WaitingDoubles {}

WaitingDoubles is tables.OfMember {
  name = "waiting_double"
  member_column = "member_id"
}

fn waiting_doubles(steward: Steward) -> sql.Writable<WaitingDoubles, sql.Everyone> {
  WaitingDoubles.whole().for_staff(steward.staff)
}

pub fn add_waiting_doubles(steward: Steward, fixture_id: Int) -> sql.Statement {
  """
    insert into {waiting_doubles(steward)} (member_id, round, fixture_id, is_sealed)
    select member_id, double_round, fixture_id, {double_is_sealed}
    from {everyones_picks(steward)} where fixture_id = {fixture_id} and is_double
    """
}

pub fn hand_back_doubles(steward: Steward, fixture_id: Int) -> sql.Statement {
  "update {everyones_picks(steward)} set double_round = null where fixture_id = {fixture_id} and is_double"
}

pub fn put_on_waiting_doubles(steward: Steward, fixture_id: Int, round: Date) -> sql.Statement {
  due = waiting_doubles(steward).where("fixture_id = {fixture_id} and round = {round}").read_only()
  """
    update {everyones_picks(steward)}
    set double_round = {round},
      is_double_sealed = pick.member_id in (select member_id from {due} where waiting_double.is_sealed)
    where fixture_id = {fixture_id} and member_id in (select waiting_double.member_id from {due})
    """
}

pub fn drop_waiting_doubles(steward: Steward, fixture_id: Int, round: Date) -> sql.Statement {
  "delete from {waiting_doubles(steward)} where fixture_id = {fixture_id} and round = {round}"
}

pub fn drop_own_waiting_double(player: Player, round: Date) -> sql.Statement {
  "delete from {WaitingDoubles.writable(player.viewer.owner)} where round = {round}"
}

pub fn seal_waiting_doubles(steward: Steward, account_id: Int) -> sql.Statement {
  "update {waiting_doubles(steward)} set is_sealed = true where member_id = {account_id}"
}
