// A service that rates call detail records. NOTES.md lists the rules that must always hold, and
// README.md says what checks each of them.

import cores
import keys
import settings
import system
import server/config
import server/db { Db, Tx }
import server/http
import server/slots
import ./access { Role }
import ./database
import ./ledger
import ./plans
import ./accounts
import ./calls
import ./reports
import ./periods
import ./sheet
import ./users

// Only these functions write to the database. A new one that changes a statement, a period or what
// calls are rated by belongs in ledger/, and needs the claim that it takes its turn.
claim never uses Db.write except [
  ledger.post,
  ledger.close,
  ledger.reopen,
  ledger.start_rerating,
  ledger.rerate_page,
  ledger.correct_plan,
  ledger.change_plan,
  ledger.correct_name,
  ledger.correct_zone,
  plans.add_plan,
  accounts.add_account,
  users.issue_token,
  users.remove_user,
]

// A write lines up for the ledger before its transaction begins, since a transaction can't wait for
// a slot. So however many are waiting, they leave the database's connections to other callers.
claim before ledger.take_turn(_) inside slots.run_when_free { true }

fn add_routes(edit router: http.Router<Text>) {
  // A stranger can only ask about health, and finance can't change anything. The routes for users
  // can't reach their table without an Admin.
  claim before http.Router.adds(_, route, _) {
    route.entry is :credential | :staff or route.text == "GET /healthz"
  }

  claim before http.Router.adds(_, route, _) {
    route.entry is :staff
      or not route.writes
      or route.text is "PUT /users/:name" | "DELETE /users/:name"
  }

  // Callers choose every id, so a write that's sent twice adds nothing twice.
  router.ignore_idempotency_keys()

  users.add_routes(edit router)
  plans.add_routes(edit router)
  accounts.add_routes(edit router)
  calls.add_routes(edit router)
  reports.add_routes(edit router)
  periods.add_routes(edit router)
  router.background(ledger.run_reratings)
  sheet.add_routes(edit router)
  router.health("/healthz", () => true)
}

// HOSTS lists the names that the server answers to, and DATABASE_URL names the database.
pub fn main() {
  system.private_file_modes()  // so that this machine's other users can't read what it saves
  host = settings.host("HOST") else "127.0.0.1"
  port = settings.port("PORT") else 8080
  admin_token = Keys.get("ADMIN_TOKEN") else fail config.invalid("ADMIN_TOKEN", "it isn't set")
  if not keys.has_min_size(admin_token, 16) {
    fail config.invalid("ADMIN_TOKEN", "it's under 16 bytes, so it could be guessed")
  }

  http_config = http.Config { max_body: 65_536, staff_role: Int(Role.staff) }

  // Check the settings first, since a migration can't be undone.
  http_config.validate(host)

  // Writes that check one row and change another take a lock, in ledger.stet.
  var opened = db.open_from_settings(db.all_read_committed())
  opened.migrate<database.Migrations>()

  // Up to four cores serve requests. They share what's created above, and the database's
  // connections. Each has its own copy of anything that's created inside this call.
  cores.each(config.core_count(port), _ => {
    with Db = opened {
      http.serve(
        host,
        port,
        http_config,
        request => access.sign_in(request, admin_token),
        http.json_errors,
        add_routes,
      )
    }
  })
}
