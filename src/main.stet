// A school's trips, and the permission slips that still count for them. Any number of copies can
// share the database. database.stet has the tables, access.stet says who may do what, and each
// module in `add_routes` has some routes.
//
// Where a child stands is worked out afresh for each request, in this order:
// 1. backgrounds.stet loads the trip's relatives (past.stet) and their corrections (chaining.stet),
//    which say how papers are read (spelling.stet).
// 2. records.stet reads the papers, and older_builds.stet repairs any that need it.
// 3. histories.stet works out what each no has come to, by outlasting.stet, carrying.stet and
//    everything.stet. shortcuts.stet only makes those faster.
// 4. consent.stet and its parts compare that history with the plan.
//
// What must never happen (NOTES.md has the rules), and what stops it:
// - A child is cleared without consent, or a guardian is asked for more than is missing. The claims
//   in consent.stet, departures.stet, slips.stet and requests.stet rule that out for the history
//   that was found, and main.tests checks that the right history is found.
// - A change to a trip destroys consent, or revives what was withdrawn. Clearance is never stored,
//   and the database refuses to alter or delete a slip, a withdrawal or a refusal.
// - A child is cleared against a guardian's refusal. See the claims in refused_parts.stet,
//   refusals.stet and promises.stet. main.tests checks that it holds for the right trips.
// - The chase list differs from what guardians are asked. See the claims in chase.stet.
// - Combining trips cancels a withdrawal, or undoing that doesn't restore who may go. See the
//   claims in promises.stet. past.tests and main.tests check that the right past is found.
// - A correction makes someone sign again, or lets a child past a no. See the claims in
//   promises.stet and spelling.stet. main.tests checks that it holds for the right trips alone.
// - Withdrawing everything takes less than naming each part, or a no is escaped by resuming another
//   trip or by a later correction. Step 3 follows each no through the trip's relatives, and
//   must_hold.tests tries drawn histories.
// - A correction clears a child after it's taken back, or makes one part cover another. Only
//   chaining.stet says how papers are read, and chaining.tests and must_hold.tests draw cases.
// - An old paper slip overrides a withdrawal or a refusal unasked. See the claims in slips.stet.
// - A guardian withdraws, and it's dropped or wrongly refused. See the claims in withdrawals.stet
//   and everything.stet. main.tests sends withdrawals wherever the child is, and whatever the trip
//   has become.
// - Combining or dividing loses a child, or lists one twice. See the claims in regrouping.stet, and
//   the rules in database.stet.
// - A replaced trip changes, or someone signs, withdraws or refuses for another family's child. See
//   the claims below, and the rules in database.stet.
// - Someone sees another family's child. A statement can only name a table through access.stet, and
//   access.tests tries each route.
// - One guardian's papers keep teachers from a departure list. quota.stet limits them, the list
//   reads them in batches, and test/flood.py tries the worst that the quota allows.
// - A token still works after it's replaced. An account has one, and the database stores none for
//   the admin, whose token is a setting.

import cores
import keys
import settings
import system
import server/config
import server/db { Db, Tx }
import server/http
import ./access { Role }
import ./accounts
import ./chase
import ./children
import ./corrections
import ./database
import ./departures
import ./refusals
import ./regrouping
import ./requests
import ./slips
import ./trips
import ./withdrawals

// Whichever route saves a guardian's paper, its signer was admitted in the same transaction.
claim never uses access.Signer.slips except [slips.save]
claim never uses access.Signer.withdrawals except [withdrawals.save]
claim never uses access.Signer.refusals except [refusals.save]
claim before slips.save(_, signer, _, _) inside db.change { was_admitted(signer) }
claim before withdrawals.save(_, signer, _, _, _, _) inside db.change { was_admitted(signer) }
claim before refusals.save(_, signer, _, _, _, _) inside db.change { was_admitted(signer) }

spec fn was_admitted(signer: access.Signer) -> Bool {
  any access.User.as_signer(user, _, child_id, guardian_id) returned _ {
    signer.child_id == child_id
      and signer.guardian_id == guardian_id
      and signer.recorded_by == user.id
  }
}

// Whichever route edits, corrects or replaces a trip, or signs or refuses for it, the same
// transaction has found that it wasn't replaced, or has just made it.
claim never uses access.Secretary.trips except [trips.add_row, trips.update_row]
claim never uses access.Secretary.seats except [trips.set_roster]
claim never uses access.Secretary.sources except [trips.mark_replaced]
claim never uses access.Secretary.corrections except [corrections.save]
claim never uses trips.mark_replaced except [trips.insert]
claim before trips.update_row(_, _, id, _) inside db.change { is_current(id) }
claim before trips.set_roster(_, _, id, _) inside db.change { is_current(id) or is_new(id) }

claim before trips.insert(_, _, _, made_from, _) inside db.change {
  every source in made_from { is_current(source) }
}

claim before corrections.save(_, _, trip_id, _) inside db.change { is_current(trip_id) }
claim before slips.save(_, _, trip_id, _) inside db.change { is_current(trip_id) }
claim before refusals.save(_, _, trip_id, _, _, _) inside db.change { is_current(trip_id) }

spec fn is_current(id: access.TripId) -> Bool { trips.find_current(_, _, id) returned _ }

spec fn is_new(id: access.TripId) -> Bool {
  any trips.add_row returned made { made == id }
}

fn add_routes(edit router: http.Router<Text>) {
  accounts.add_routes(edit router)
  children.add_routes(edit router)

  // The largest trip, or a guardian who has used up their quotas, takes longer than the default.
  router.with(http.Options { cpu: 10s }, group => {
    trips.add_routes(edit group)
    corrections.add_routes(edit group)
    regrouping.add_routes(edit group)
    slips.add_routes(edit group)
    withdrawals.add_routes(edit group)
    refusals.add_routes(edit group)
    requests.add_routes(edit group)
    departures.add_routes(edit group)
    chase.add_routes(edit group)
  })

  router.health("/healthz", () => true)
}

// HOSTS lists the names that the server answers to, and DATABASE_URL names the database.
pub fn main() {
  system.private_file_modes()  // so that this machine's other users can't read what it saves
  host = settings.host("HOST") else "127.0.0.1"
  port = settings.port("PORT") else 8080
  admin_token = Keys.get("ADMIN_TOKEN") else fail config.invalid("ADMIN_TOKEN", "it isn't set")
  if not keys.has_min_size(admin_token, 16) {
    fail config.invalid("ADMIN_TOKEN", "it's under 16 bytes, so it could be guessed")
  }

  http_config = http.Config { staff_role: Int(Role.teacher) }

  // Check the settings first, since a migration can't be undone.
  http_config.validate(host)

  // Transactions behave as if they ran one at a time, across all copies of the server. So what a
  // handler has checked is still true when it commits.
  var opened = db.open_from_settings(db.all_serializable())
  opened.migrate<database.Migrations>()

  // A list may judge one child for as long as its route may run, and then read the next one's
  // papers.
  opened.idle_transaction_timeout = 10s

  // Up to four cores serve requests. They share what's created above, and the database's
  // connections. Each has its own copy of anything that's created inside this call.
  cores.each(config.core_count(port), _ => {
    with Db = opened {
      http.serve(
        host,
        port,
        http_config,
        request => access.sign_in(request, admin_token),
        http.json_errors,
        add_routes,
      )
    }
  })
}
