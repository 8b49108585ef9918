// An illustrator's service that bills pictures by stage, and tells clients which uses they have
// paid for. Any number of copies can share the database. NOTES.md has the rules.

import cores
import keys
import settings
import system
import server/config
import server/db { Db }
import server/http
import ./access { Role }
import ./accounts
import ./bill
import ./billing
import ./catalog
import ./clients
import ./credit
import ./database
import ./moves
import ./overdue
import ./payment_routes
import ./quote_rules
import ./quotes
import ./transfer
import ./transfer_routes
import ./uses

// A permission goes on a bill only at its quoted fee, and only if the same transaction has found
// that it clashes with nobody's rights, and is free or gives the client something new.
claim before bill.Bill.add_permission(_, id, fee, _) inside db.change {
  any quote_rules.check_available(_, _, quote) returned _ {
    quote.permissions.any(permission => permission.id == id and permission.fee == fee)
  }
}

// A commission opens its bill on the terms that were quoted.
claim before bill.Bill.open(terms, _) inside db.change {
  any quote_rules.check_available(_, _, quote) returned _ { quote.creation == terms }
}

// Money only reaches a bill through a function that requires the illustrator, or from the credit
// that a transfer was given by another such function.
claim never uses bill.Bill.receive except [payment_routes.count, credit.spend]
claim never uses transfer.Transfer.confirm except [transfer_routes.count]

fn add_routes(edit router: http.Router<Text>) {
  clients.add_routes(edit router)
  catalog.add_routes(edit router)
  quotes.add_routes(edit router)
  billing.add_routes(edit router)
  moves.add_routes(edit router)
  payment_routes.add_routes(edit router)
  transfer_routes.add_routes(edit router)
  overdue.add_routes(edit router)
  accounts.add_routes(edit router)
  uses.add_routes(edit router)
  router.health("/healthz", () => true)
}

// HOSTS lists the names that the server answers to, and DATABASE_URL names the database.
pub fn main() {
  system.private_file_modes()  // so that this machine's other users can't read what it saves
  host = settings.host("HOST") else "127.0.0.1"
  port = settings.port("PORT") else 8080
  token =
    Keys.get("ILLUSTRATOR_TOKEN") else fail config.invalid("ILLUSTRATOR_TOKEN", "it isn't set")
  if not keys.has_min_size(token, 16) {
    fail config.invalid("ILLUSTRATOR_TOKEN", "it's under 16 bytes, so it could be guessed")
  }

  http_config = http.Config { max_body: 512 << 10, staff_role: Int(Role.illustrator) }

  // Check the settings first, since a migration can't be undone.
  http_config.validate(host)

  // Transactions behave as if they ran one at a time, across all copies of the server. So what a
  // handler has checked is still true when it commits.
  var opened = db.open_from_settings(db.all_serializable())
  opened.migrate<database.Migrations>()

  cores.each(config.core_count(port), _ => {
    with Db = opened {
      http.serve(
        host,
        port,
        http_config,
        request => access.sign_in(request, token),
        http.json_errors,
        add_routes,
      )
    }
  })
}
