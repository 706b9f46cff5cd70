// These are the only ways to read a pick, so a steward sees no more of them than a member does.
part of access

pub type Picks {}

Picks is tables.OfMember {
  name = "pick"
  member_column = "member_id"
}

fn all_picks_of(player: Player) -> sql.Writable<Picks> { Picks.writable(player.viewer.owner) }

pub data OwnPick is Json { match_id: Int, score: Score, is_double: Bool }
pub OwnPick is Row { match_id as "fixture_id" }

// A steward who replaces a member's token could use the new one. So that seals the member's hidden
// picks and doubles, which still count, but are left out of these rows until kickoff.
pub fn own_picks(viewer: Viewer) -> sql.Rows<OwnPick> {
  """
    select fixture_id, home_goals, away_goals,
      is_double and (
        not is_double_sealed
        or fixture_id in (select fixture.id from {fixtures()} where fixture.kickoff <= now())
      ) as is_double
    from {Picks.readable(viewer.owner)}
    where not is_sealed
      or fixture_id in (select fixture.id from {fixtures()} where fixture.kickoff <= now())
    """
}

pub fn own_revealed_picks(player: Player) -> sql.Rows<Picks> {
  all_picks_of(player)
    .where("fixture_id in (select fixture.id from {fixtures()} where fixture.kickoff <= now())")
    .read_only()
}

pub data RevealedPick is Row { fixture_id: Int, member_id: Int, score: Score, is_double: Bool }

// Everyone's, for the matches that have kicked off.
pub fn revealed_picks() -> sql.Rows<RevealedPick> {
  Picks.whole().any_owner_read<RevealedPick>(
    "fixture_id in (select fixture.id from {fixtures()} where fixture.kickoff <= now())"
  )
}

// The rest change picks that the caller may not see. So they're whole statements, and not rows,
// which could also be read.

// A new score has nothing to hide, but a double that was sealed with the last one stays so.
pub fn save_pick(
  player: Player,
  fixture_id: Int,
  score: Score,
) -> sql.Statement<sql.Returning<OwnPick>> {
  """
    insert into {all_picks_of(player)} (fixture_id, home_goals, away_goals)
    values ({fixture_id}, {score.home}, {score.away})
    on conflict (fixture_id, member_id) do update
    set home_goals = excluded.home_goals, away_goals = excluded.away_goals,
      is_sealed = false, is_double_sealed = pick.is_sealed or pick.is_double_sealed
    returning fixture_id, home_goals, away_goals, is_double and not is_double_sealed as is_double
    """
}

pub fn drop_unsealed_pick(player: Player, fixture_id: Int) -> sql.Statement {
  "delete from {all_picks_of(player)} where fixture_id = {fixture_id} and not is_sealed"
}

pub fn seal_picks(steward: Steward, account_id: Int) -> sql.Statement {
  """
    update {Picks.whole().for_staff(steward.staff)} set is_sealed = true
    where member_id = {account_id}
      and fixture_id in (select fixture.id from {fixtures()} where fixture.kickoff > now())
    """
}

pub fn drop_picks(steward: Steward, fixture_id: Int) -> sql.Statement {
  "delete from {Picks.whole().for_staff(steward.staff)} where fixture_id = {fixture_id}"
}
