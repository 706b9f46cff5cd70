// The tables, and the rules that the database keeps whichever route or replica writes to it.
import server/db
import server/db_rules
import server/idempotency_sql

pub type Migrations {}

// At startup the server runs any of these that it hasn't run before. To change a table, add a step
// at the end, and never edit one that has run.
pub Migrations is db.Schema {
  steps = [
    // Another app has another id, so neither starts on the other's database.
    db.app_id("e3957e102a134964"),
    idempotency_sql.create_table,
    db.step(
      "create_account",
      """
        create table account (
          id bigserial primary key,
          name text not null,
          name_key text not null unique,
          role text not null check (role in ('member', 'steward')),
          token_hash bytea unique);
        insert into account (name, name_key, role) values ('admin', 'admin', 'steward')
        """,
    ),
    db.step(
      "create_fixture",
      """
        create table fixture (
          id bigserial primary key,
          home_team text not null,
          away_team text not null,
          kickoff timestamptz not null,
          day date not null,
          round date not null check (round = day - (extract(isodow from day)::int - 1)),
          pot int not null check (pot between 1 and 1000000));
        create index fixture_by_kickoff on fixture (kickoff, id)
        """,
    ),
    db.step(
      "add_fixture_score",
      """
        alter table fixture
          add home_goals int not null default 0 check (home_goals between 0 and 999),
          add away_goals int not null default 0 check (away_goals between 0 and 999),
          add ending text check (ending in ('finished', 'abandoned'))
        """,
    ),
    db.step(
      "create_pick",
      """
        create table pick (
          fixture_id bigint not null references fixture,
          member_id bigint not null references account,
          home_goals int not null check (home_goals between 0 and 999),
          away_goals int not null check (away_goals between 0 and 999),
          primary key (fixture_id, member_id));
        create index pick_by_member on pick (member_id, fixture_id)
        """,
    ),

    // These read the clock at the commit, so they also refuse a write that began in time, and was
    // held up until the others' picks were showing.
    db_rules.on_insert(
      "pick_added_in_time",
      "pick",
      "(select kickoff from fixture where id = new.fixture_id) > clock_timestamp()",
      message: "That match has kicked off.",
    ),
    db_rules.on_update(
      "pick_changed_in_time",
      "pick",
      """
        new.fixture_id = old.fixture_id
        and (select kickoff from fixture where id = old.fixture_id) > clock_timestamp()
        """,
      message: "That match has kicked off.",
    ),
    db_rules.on_delete(
      "pick_withdrawn_in_time",
      "pick",
      "not exists (select 1 from fixture where id = old.fixture_id and kickoff <= clock_timestamp())",
      message: "That match has kicked off.",
    ),

    // A doubled pick holds its match's round, so that a unique key can allow one for each week.
    db.step(
      "add_pick_double",
      """
        alter table fixture add unique (id, round);
        alter table pick
          add double_round date,
          add is_double boolean not null generated always as (double_round is not null) stored,
          add foreign key (fixture_id, double_round) references fixture (id, round),
          add constraint one_double_a_week unique (member_id, double_round)
        """,
    ),

    // Moving or deleting a match would be a way to reopen or undo its picks.
    db_rules.on_update(
      "fixture_changed_in_time",
      "fixture",
      """
        (new.kickoff, new.day, new.pot) = (old.kickoff, old.day, old.pot)
        or least(old.kickoff, new.kickoff) > clock_timestamp()
        """,
      message: "That match has kicked off.",
    ),
    db_rules.on_delete(
      "fixture_deleted_in_time",
      "fixture",
      "old.kickoff > clock_timestamp()",
      message: "That match has kicked off.",
    ),

    // An older build would show a sealed pick to whoever has the new token.
    db.step("add_pick_seal", "alter table pick add is_sealed boolean not null default false")
      .block_rollback(),

    // A commit takes a moment. If a postponement's ran past the kickoff, the picks would be shown
    // and then reopened.
    db_rules.on_update(
      "fixture_moved_with_time_to_spare",
      "fixture",
      "new.kickoff = old.kickoff or old.kickoff > clock_timestamp() + interval '5 seconds'",
      message: "That match is about to kick off.",
    ),

    // A stored token would work beside ADMIN_TOKEN, and outlast a change to it.
    db.step(
      "admin_has_no_stored_token",
      """
        update account set token_hash = null where id = 1;
        alter table account
          add constraint admin_has_no_stored_token check (id <> 1 or token_hash is null)
        """,
    ),

    // `is_sealed` hides a whole pick, and this hides a double that has outlasted its sealed score.
    // An older build would show that double.
    db.step(
      "add_pick_double_seal",
      "alter table pick add is_double_sealed boolean not null default false",
    ).block_rollback(),

    // A double waits here while its match is out of the week that it was marked for. An older build
    // wouldn't seal it, or drop it when another match is doubled that week.
    db.step(
      "create_waiting_double",
      """
        create table waiting_double (
          member_id bigint not null,
          round date not null,
          fixture_id bigint not null,
          is_sealed boolean not null,
          primary key (member_id, round),
          foreign key (fixture_id, member_id) references pick on delete cascade);
        create index waiting_double_by_pick on waiting_double (fixture_id, member_id)
        """,
    ).block_rollback(),
  ]
}
