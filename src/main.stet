// A supporters' club's prediction contest. Any number of copies can share the database.
// NOTES.md has the rules that must always hold, and README.md says what checks each.

import cores
import keys
import semaphore
import settings
import system
import server/config
import server/db { Db }
import server/http
import server/slots { Slots }
import ./access { Login, Role }
import ./accounts
import ./calendar
import ./cards
import ./database
import ./doubles
import ./finality
import ./fixtures
import ./goals
import ./pick_cache { Filling, PickCache }
import ./picks
import ./rescheduling
import ./results
import ./sent_cards
import ./turns

// No route saves anything until it has checked a token in the same transaction.
claim before db.Tx.execute inside db.change { access.check_token returned _ }
claim before db.Tx.execute_one inside db.change { access.check_token returned _ }
claim before db.Tx.must_change inside db.change { access.check_token returned _ }

fn add_routes(edit router: http.Router<Login>) {
  accounts.add_routes(edit router)
  fixtures.add_routes(edit router)
  rescheduling.add_routes(edit router)
  goals.add_routes(edit router)
  picks.add_routes(edit router)
  doubles.add_routes(edit router)
  cards.add_routes(edit router)
  sent_cards.add_routes(edit router)
  results.add_routes(edit router)
  router.health("/healthz", () => true)
}

// HOSTS lists the names that the server answers to, and DATABASE_URL names the database.
fn main() {
  system.private_file_modes()  // so that this machine's other users can't read what it saves
  host = settings.host("HOST") else "127.0.0.1"
  port = settings.port("PORT") else 8080
  admin_token = Keys.get("ADMIN_TOKEN") else fail config.invalid("ADMIN_TOKEN", "it isn't set")
  if not keys.has_min_size(admin_token, 16) {
    fail config.invalid("ADMIN_TOKEN", "it's under 16 bytes, so it could be guessed")
  }

  club_calendar = settings.give(calendar.from_settings())
  http_config = http.Config { max_body: 65_536, staff_role: Int(Role.steward) }

  // Check the settings first, since a migration can't be undone.
  http_config.validate(host)

  // Transactions behave as if they ran one at a time, across all copies of the server. So what a
  // handler has checked is still true when it commits.
  var opened = db.open_from_settings(db.all_serializable())
  opened.migrate<database.Migrations>()
  with Db = opened { accounts.refresh_name_keys() }

  // Up to four cores serve requests. They share what's created above, and the database's
  // connections. Each has its own copy of anything that's created inside this call.
  with PickCache = pick_cache.empty(),
      Filling = semaphore.Semaphore.new(1),
      Slots = slots.SlotTable.new() {
    cores.each(config.core_count(port), _ => {
      with Db = opened, settings.Given = club_calendar {
        http.serve(
          host,
          port,
          http_config,
          request => access.sign_in(request, admin_token),
          http.json_errors,
          add_routes,
          order: turns.MembersTakeTurns { max_body: http_config.max_body },
        )
      }
    })
  }
}
