// A service that follows hot asphalt from the plant into potholes. Any number of copies can share
// the database.
//
// ## Where things are
//
// database.stet has the tables and their rules, and access.stet says who may do what. The
// calculations are pure functions, and most of the claims are about them. Routes read their inputs,
// through facts.stet where several need the same ones.
//
//     Subject                       Calculations         Routes
//     Cooling, and using up mix     mix                  loads, movements, patches, balances
//     What a hole needs             needs                holes, estimates
//     A truck's stops and offers    scheduling, travel   stops, schedules, offers
//     How much to load              sizing               load_sizes
//     A plan for several trucks     planning             plans
//     Who and what takes part                            accounts, trucks
//
// ## What keeps the rules in NOTES.md
//
// Mix (rules 1 to 4)
// - The database has `load_adds_up`, `lot_adds_up` and `truck_has_room`. Handlers ask
//   `trucks.require_room` first, so that the caller is told why.
// - A crew's mix leaves its truck by `movements.move`, which claims that cold mix is laid or handed
//   over only by name. `mix.handover_gives_no_more_time` covers a handover that's recorded late.
// - An expiry is stored only on its load, where `load_only_changes_weight` guards it.
// - A correction is held to `new_weight_fits_its_truck`, `old_weight_stays_on_record` and the
//   `correction_…` rules. A clerk can't write movements or holes, and loads.tests checks that other
//   loads are left alone.
//
// Holes (rules 5 to 7)
// - The database has `patched_hole_only_gains_mix`, `hole_is_not_reopened`,
//   `closed_hole_keeps_its_urgency` and `hole_adds_up`. `patches.record_patch` refuses a second
//   finish.
// - needs.stet proves `good_estimate_is_not_raised`, and `laying_never_raises_a_need` for given
//   estimates. Those don't learn from an open hole.
//
// Stops and offers (rules 8 and 9)
// - A hole has one truck_id, which `stop_is_not_taken_over` guards.
// - `Schedule.offer` claims that an offer has the mix and the time, and the routes in offers.stet
//   claim that they offer nothing else.
//
// Plans (rules 10 to 12)
// - `planning.plan` claims that it adds only the holes that it's given. They're read in the
//   transaction that saves it, and `stops.append_all` changes no hole that isn't free.
// - It also claims that an urgent hole is left only if each truck turned it down before it had an
//   ordinary one. planning.tests checks that the hole doesn't come to fit later.
// - `Route.load_size` claims that the load lasts for the added stops, for given estimates.
//
// Access (rules 13 and 14)
// - A table can only be written through a caller in access.stet, and access.tests tries each route
//   as each role.
// - Each caller that may write holds its token until the commit, by `hold_token`, and
//   access.tests ends one at each step of each route. `first_admin_has_no_token` keeps account 1
//   from having two.

import cores
import keys
import settings
import system
import server/config
import server/db { Db, Tx }
import server/http
import ./access { Identity, Role }
import ./accounts
import ./balances
import ./database
import ./estimates
import ./holes
import ./load_sizes
import ./loads
import ./movements
import ./offers
import ./patches
import ./plans
import ./plant { Plant }
import ./schedules
import ./stops
import ./trucks

// A stop is appended only if a dispatcher assigns or plans it, or a crew accepts it as an offer.
// This can't see a statement that sets a hole's truck_id by itself.
claim never uses stops.append except [stops.assign_stop, offers.accept_offer]
claim never uses stops.append_all except [plans.make_plan]

fn add_routes(edit router: http.Router<Identity>) {
  accounts.add_routes(edit router)
  trucks.add_routes(edit router)
  holes.add_routes(edit router)
  loads.add_routes(edit router)
  movements.add_routes(edit router)
  patches.add_routes(edit router)
  balances.add_routes(edit router)
  estimates.add_routes(edit router)
  stops.add_routes(edit router)
  schedules.add_routes(edit router)
  offers.add_routes(edit router)
  load_sizes.add_routes(edit router)
  plans.add_routes(edit router)
  router.health("/healthz", () => true)
}

// HOSTS lists the names that the server answers to, and DATABASE_URL names the database.
pub fn main() {
  system.private_file_modes()  // so that this machine's other users can't read what it saves
  host = settings.host("HOST") else "127.0.0.1"
  port = settings.port("PORT") else 8080
  admin_token = Keys.get("ADMIN_TOKEN") else fail config.invalid("ADMIN_TOKEN", "it isn't set")
  if not keys.has_min_size(admin_token, 16) {
    fail config.invalid("ADMIN_TOKEN", "it's under 16 bytes, so it could be guessed")
  }

  plant = Plant.from_settings()
  http_config = http.Config { max_body: 65_536, staff_role: Int(Role.admin) }

  // Check the settings first, since a migration can't be undone.
  http_config.validate(host)

  // Transactions behave as if they ran one at a time, across all copies of the server. So what a
  // handler has checked is still true when it commits.
  var opened = db.open_from_settings(db.all_serializable())
  opened.migrate<database.Migrations>()

  // Up to four cores serve requests. They share what's created above, and the database's
  // connections. Each has its own copy of anything that's created inside this call
  // (`stet doc SERVICE.cores`).
  cores.each(config.core_count(port), _ => {
    with Db = opened, settings.Given = settings.give(plant) {
      http.serve(
        host,
        port,
        http_config,
        request => access.sign_in(request, admin_token),
        http.json_errors,
        add_routes,
      )
    }
  })
}
