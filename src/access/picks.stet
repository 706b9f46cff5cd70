// The only ways to read a pick, so that a steward sees no more of them than a member does.
//
// A steward who replaces a member's token could use the new one. So that seals the member's hidden
// picks and doubles. What's sealed still counts, but until its match kicks off, the member's token
// is answered as if it weren't there. A pick's two columns say what's sealed:
//
//     is_sealed  is_double_sealed  Until kickoff, the member's token is shown
//     false      false             the score, and any double
//     false      true              the score, but no double
//     true       either            nothing
//
// Replacing the token leads to the last row. Picking again leads from there to the second, since
// the token knows the new score, but not whether a double was kept. Marking the double leads to the
// first. No seal is cleared at kickoff, when it just stops hiding anything.
//
// A waiting double (see doubles.stet, beside this) is off its pick, so it has a seal of its own,
// which is also called `is_sealed`. That's `double_is_sealed` as it leaves, and `is_double_sealed`
// as it returns.
part of access

pub type Picks {}

Picks is tables.OfMember {
  name = "pick"
  member_column = "member_id"
}

fn all_picks_of(player: Player) -> sql.Writable<Picks> { Picks.writable(player.viewer.owner) }

fn everyones_picks(steward: Steward) -> sql.Writable<Picks, sql.Everyone> {
  Picks.whole().for_staff(steward.staff)
}

// True of a pick whose match is `kicked_off`. A select can't take a `Where`, so `own_picks` has its
// own subqueries.
fn has_kicked_off() -> sql.Where<Picks> {
  "fixture_id in (select fixture.id from {fixtures()} where {kicked_off})"
}

// Either seal hides a pick's double.
const double_is_sealed: Sql = "(pick.is_sealed or pick.is_double_sealed)"

// ## Reading

// One member's pick, as its reader may see it. That's the member, or from kickoff anyone.
pub data VisiblePick is Json { match_id: Int, score: Score, is_double: Bool }
pub VisiblePick is Row { match_id as "fixture_id" }

// What the member's token is shown.
pub fn own_picks(viewer: Viewer) -> sql.Rows<VisiblePick> {
  """
    select fixture_id, home_goals, away_goals,
      is_double and (
        not is_double_sealed
        or fixture_id in (select fixture.id from {fixtures()} where {kicked_off})
      ) as is_double
    from {Picks.readable(viewer.owner)}
    where not is_sealed or fixture_id in (select fixture.id from {fixtures()} where {kicked_off})
    """
}

pub fn own_revealed_picks(player: Player) -> sql.Rows<Picks> {
  all_picks_of(player).where(has_kicked_off()).read_only()
}

pub data RevealedPick is Row { fixture_id: Int, member_id: Int, score: Score, is_double: Bool }

// Everyone's, for the matches that have kicked off.
pub fn revealed_picks() -> sql.Rows<RevealedPick> {
  Picks.whole().any_owner_read<RevealedPick>(has_kicked_off())
}

// ## Changing
// These change picks that the caller may not see. So callers get whole statements, and never the
// rows, which could also be read.

// A new score has nothing to hide, but a double that was sealed with the last one stays so.
pub fn save_pick(
  player: Player,
  fixture_id: Int,
  score: Score,
) -> sql.Statement<sql.Returning<VisiblePick>> {
  """
    insert into {all_picks_of(player)} (fixture_id, home_goals, away_goals)
    values ({fixture_id}, {score.home}, {score.away})
    on conflict (fixture_id, member_id) do update
    set home_goals = excluded.home_goals, away_goals = excluded.away_goals,
      is_sealed = false, is_double_sealed = {double_is_sealed}
    returning fixture_id, home_goals, away_goals, is_double and not is_double_sealed as is_double
    """
}

pub fn drop_unsealed_pick(player: Player, fixture_id: Int) -> sql.Statement {
  "delete from {all_picks_of(player)} where fixture_id = {fixture_id} and not is_sealed"
}

// Seals all of the member's hidden picks and doubles, including those that are waiting.
pub fn seal_hidden_play(steward: Steward, edit tx: Tx, account_id: Int) {
  tx.execute("""
    update {everyones_picks(steward)} set is_sealed = true
    where member_id = {account_id}
      and fixture_id in (select fixture.id from {fixtures()} where fixture.kickoff > now())
    """)
  tx.execute(
    "update {waiting_doubles(steward)} set is_sealed = true where member_id = {account_id}"
  )
}

pub fn drop_picks(steward: Steward, fixture_id: Int) -> sql.Statement {
  "delete from {everyones_picks(steward)} where fixture_id = {fixture_id}"
}
