// The season's matches. `match` is a keyword, so the code has two other words. A `Fixture` is any
// match, as it's stored and shown. A `pots.Game` is one that counts, with the picks that score it.
import error
import json { Json }
import sql { Row }
import time { Date }
import server/db { Page, Tx }
import server/http { Created, SignedIn }
import server/owned
import server/row
import server/row_ids { Id }
import server/verbs { Verbs }
import ./access { Fixtures, Login, Steward }
import ./calendar { MatchDates, RoundDay }
import ./names { Name }
import ./pots { Pot }
import ./score { Score }

pub fn add_routes(edit router: http.Router<Login>) {
  router.change("POST /matches", add_fixture)
  router.read("GET /matches", list_fixtures)
  router.query("GET /matches/:id", (_: SignedIn<Login>, edit tx: Tx, id: Int) => find(edit tx, id))
}

// A match goes live by itself at its kickoff, and stays so until a steward ends it.
pub type Status = upcoming | live | finished | abandoned
pub Status is Json
pub Status is Row

pub data Fixture is Json, Row {
  id: Id<Fixtures>,
  home_team: Text,
  away_team: Text,
  kickoff: Moment,
  round: Date,
  pot: Pot,
  status: Status,
  score: Score,
}

// Kickoffs go by the database's clock, so that every copy of the server agrees on them.
pub fn now(edit tx: Tx) -> Moment { row.required(tx.one<Moment>("select now()")) }

pub fn all() -> sql.Rows<Fixture> {
  """
    select id, home_team, away_team, kickoff, round, pot, home_goals, away_goals,
      case when kickoff > now() then 'upcoming' else coalesce(ending, 'live') end as status
    from {access.fixtures()}
    """
}

pub fn find(edit tx: Tx, id: Int) -> Fixture { error.found(tx.find<Fixture>(all(), id)) }

pub fn find_upcoming(edit tx: Tx, id: Int) -> Fixture {
  fixture = find(edit tx, id)
  if fixture.status is not :upcoming {
    fail error.conflict("That match has kicked off.", code: "kicked_off")
  }

  fixture
}

pub fn find_started(edit tx: Tx, id: Int) -> Fixture {
  fixture = find(edit tx, id)
  if fixture.status is :upcoming {
    fail error.conflict("That match hasn't kicked off.", code: "not_started")
  }

  fixture
}

pub fn find_live(edit tx: Tx, id: Int) -> Fixture {
  fixture = find_started(edit tx, id)
  if fixture.status is not :live { fail error.conflict("That match has ended.", code: "ended") }
  fixture
}

// The date is sent as a number of days, since Postgres refuses one in the year 0.
fn in_round(round: Date) -> sql.Rows<Fixture> {
  all().where("round = date '1970-01-01' + {round.day_number()}::int")
}

pub fn list_round(edit tx: Tx, round: Date) -> List<Fixture> {
  tx.all<Fixture>("select * from {in_round(round)} listed order by kickoff, id")
}

data Filter is http.Query { round: RoundDay? = none }

fn list_fixtures(_: SignedIn<Login>, filter: Filter, paging: owned.Wanted<500>) -> Page<Fixture> {
  rows = if filter.round is some(day) { in_round(day.monday()) } else { all() }
  db.page<Fixture>(rows, "kickoff, id", paging.page())
}

data NewFixture is Json { home_team: Name, away_team: Name, kickoff: Moment, pot: Pot = 100 }

fn add_fixture(steward: Steward, edit tx: Tx, new: NewFixture) -> Created<Fixture> {
  error.check(names.key(new.home_team) != names.key(new.away_team), "A team can't play itself.")
  check_new_kickoff(edit tx, new.home_team, new.away_team, new.kickoff)

  MatchDates { day, round } = calendar.dates_of(new.kickoff)
  id = row.required(tx.execute_one<Int>("""
    insert into {access.fixtures_for_steward(steward)} (home_team, away_team, kickoff, day, round, pot)
    values ({new.home_team}, {new.away_team}, {new.kickoff}, {day}, {round}, {new.pot})
    returning id
    """))
  Created(find(edit tx, id))
}

// Replies are in UTC, and RFC 3339 has only four digits for the year.
const start_of_year_10000 = Moment.from_seconds(253_402_300_800)

// Call this before a match is added with that kickoff, or moved to it.
pub fn check_new_kickoff(edit tx: Tx, home_team: Str, away_team: Str, kickoff: Moment) {
  error.check(
    kickoff > now(edit tx),
    "The kickoff has to be in the future.",
    code: "kickoff_passed",
  )
  error.check(kickoff < start_of_year_10000, "The kickoff can't be after the year 9999, in UTC.")
  check_is_no_twin(edit tx, home_team, away_team, kickoff)
}

data Teams is Row { home_team: Text, away_team: Text }

// This isn't a unique index, because SQL can't compare the names, and an older build let twins in.
// Two calls at once conflict, being serializable.
fn check_is_no_twin(edit tx: Tx, home_team: Str, away_team: Str, kickoff: Moment) {
  (home, away) = (names.key(home_team), names.key(away_team))
  others =
    tx.all<Teams>("select home_team, away_team from {access.fixtures()} where kickoff = {kickoff}")
  if others.any(
    other => names.key(other.home_team) == home and names.key(other.away_team) == away
  ) {
    fail error.conflict("Another match has those teams and that kickoff.", code: "duplicate_match")
  }
}
