// Helpers that go straight to a scene's database, and not through the server.
import error
import sql
import server/db
import server/scenarios { wait }
import server/test_db

// Sets up what no route can, such as an older build's rows. The test fails if that's refused.
pub fn run_sql(statement: sql.Statement) { expect refusal_of(statement) is none }

// Sends a statement as a faulty route might, and returns its error's status.
pub fn refusal_of(statement: sql.Statement) -> u16? {
  with db.Pool = db.new_pool(), db.Db = test_db.of_scene() {
    _ = db.execute(statement) catch e { return e.status }
  }

  none
}

// Makes anyone who changes a pick wait.
pub fn hold_picks(duration: Duration) {
  with db.Pool = db.new_pool(), db.Db = test_db.of_scene() {
    db.transaction_no_retry(tx => {
      _ = tx.all<Int>("select fixture_id from pick for update")
      wait(duration)
    })
  }
}

// Makes anyone who adds an account with that name wait.
pub fn hold_name(name: Str, duration: Duration) {
  with db.Pool = db.new_pool(), db.Db = test_db.of_scene() {
    db.transaction_no_retry(tx => {
      _ = tx.execute_one<Int>(
        "insert into account (name, name_key, role) values ({name}, {name}, 'member') returning id"
      )
      wait(duration)
      fail error.conflict("This is rolled back.")
    }) catch e {
      expect e.status == 409
    }
  }
}

// The picks and doubles that count, whether or not a token shows them, as in "1 2-0 double; 2 0-0".
// It doesn't say whose they are, so it's for scenes in which one member plays.
pub fn stored_picks() -> Text {
  test_db.rows("""
    select fixture_id || ' ' || home_goals || '-' || away_goals
      || case when is_double then ' double' else '' end
    from pick order by fixture_id
    """)
    .filter_map(row => row[0])
    .join("; ")
}

// The ids of the matches that are doubled in `stored_picks`.
pub fn stored_doubles() -> List<Text> {
  test_db.rows("select fixture_id from pick where is_double order by 1").filter_map(row => row[0])
}

// Every column of every row in the program's tables, after its table's name, as in "pick (1,2,…)".
pub fn stored_rows() -> List<Text> {
  test_db.rows("""
    select 'account ' || account::text from account
    union all select 'fixture ' || fixture::text from fixture
    union all select 'pick ' || pick::text from pick
    union all select 'waiting_double ' || waiting_double::text from waiting_double
    order by 1
    """)
    .filter_map(row => row[0])
}
