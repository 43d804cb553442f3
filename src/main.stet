// A wholesaler's service for documents that drivers write offline and upload days later. Any number
// of copies can share the database. NOTES.md lists the rules that must always hold.

import cores
import keys
import settings
import sql
import system
import server/config
import server/db { Db, Tx }
import server/http
import server/verbs { Verbs }
import ./access { Role }
import ./database
import ./decisions
import ./devices
import ./excess
import ./held
import ./orders
import ./periods
import ./register
import ./reports
import ./spellings
import ./statements
import ./turns
import ./upgrades
import ./uploads

// Nothing is written unless its transaction has taken its turn.
claim before Tx.execute inside db.change { turns.wait_for_turn returned _ }
claim before Tx.execute_one inside db.change { turns.wait_for_turn returned _ }
claim before Tx.execute_and_count inside db.change { turns.wait_for_turn returned _ }
claim before Tx.must_change inside db.change { turns.wait_for_turn returned _ }
claim before Tx.insert_all inside db.change { turns.wait_for_turn returned _ }
claim before Tx.save inside db.change { turns.wait_for_turn returned _ }

claim never uses Db.write except [
  Tx.execute,
  Tx.execute_one,
  Tx.execute_and_count,
  Tx.must_change,
  Tx.insert_all,
  Tx.save,
]

// Nor is anything read before that, since it might change during the wait. The first condition is
// for a transaction that's run again, which sees the calls of its earlier try.
claim before turns.wait_for_turn inside db.change {
  turns.wait_for_turn called
    or (Tx.one never called
      and Tx.all never called
      and Tx.find never called
      and Tx.page never called)
}

claim never uses Db.read except [Tx.one, Tx.all, Tx.find, Tx.page, db.find, db.page, access.sign_in]

// A device only reaches its own rows once its token has been looked up again, in its turn.
claim before access.own_device(device) inside db.change {
  access.confirm_token(_, device) returned _
}

claim before access.own_documents(device) inside db.change {
  access.confirm_token(_, device) returned _
}

// A device's highest number is only raised if at most 100,000 are then missing.
claim before Tx.save<access.Devices, sql.Everyone, reports.DeviceRow>(
  _, _, before, after,
) inside db.change {
  (was, now) = (before.progress, after.progress)
  now.last_number <= was.last_number or any reports.arrivals returned arrived {
    now.last_number - was.complete_through - arrived.size <= 100_000
  }
}

// No document is stored with a date before 2020, or over 24 hours ahead of the server's clock.
claim before register.add(_, _, added) inside db.change {
  any Clock.now returned now {
    every document in added {
      Moment.from_seconds(1_577_836_800) <= document.at <= now + 24h
    }
  }
}

// Other kinds of route could read first, and start their transaction afterward. The work at startup
// only looks first to see whether there's any.
claim never uses db.change except [Verbs.change, upgrades.catch_up]

fn add_routes(edit router: http.Router<access.Identity>) {
  devices.add_routes(edit router)
  uploads.add_routes(edit router)
  register.add_routes(edit router)
  orders.add_routes(edit router)
  held.add_routes(edit router)
  excess.add_routes(edit router)
  decisions.add_routes(edit router)
  reports.add_routes(edit router)
  periods.add_routes(edit router)
  statements.add_routes(edit router)
  spellings.add_routes(edit router)
  router.health("/healthz", () => true)
}

// HOSTS lists the names that the server answers to, and DATABASE_URL names the database.
fn main() {
  system.private_file_modes()  // so that this machine's other users can't read what it saves
  host = settings.host("HOST") else "127.0.0.1"
  port = settings.port("PORT") else 8080
  office_token = Keys.get("OFFICE_TOKEN") else fail config.invalid("OFFICE_TOKEN", "it isn't set")
  if not keys.has_min_size(office_token, 16) {
    fail config.invalid("OFFICE_TOKEN", "it's under 16 bytes, so it could be guessed")
  }

  http_config = http.Config { max_body: 65_536, cpu: 5s, staff_role: Int(Role.office) }

  // Check the settings first, since a migration can't be undone.
  http_config.validate(host)

  // Every change begins with `turns.wait_for_turn`, which is what makes this level safe.
  var opened = db.open_from_settings(db.all_read_committed())
  opened.migrate<database.Migrations>()

  // A very large order may take longer to work out than a request may leave its transaction idle.
  var patient = opened.for_background()
  patient.idle_transaction_timeout = 1m
  with Db = patient { upgrades.catch_up() }

  // Up to four cores serve requests. They share what's created above, and the database's
  // connections. Each has its own copy of anything that's created inside this call.
  cores.each(config.core_count(port), _ => {
    with Db = opened {
      http.serve(
        host,
        port,
        http_config,
        request => access.sign_in(request, office_token),
        http.json_errors,
        add_routes,
      )
    }
  })
}
