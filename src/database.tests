// No route should be able to break these rules, so the tests send the statements themselves.
import keys
import sql
import server/scenarios
import server/test_db
import ./scenes { add_truck, load, new_user, reported_kg, with_server }

with scenarios
with Keys, keys.KeyChecks = scenes.secrets()

fn is_refused(statement: sql.Statement, by: Str) -> Bool {
  with db.Pool = db.new_pool(), db.Db = test_db.of_scene() {
    _ = db.execute(statement) catch e { return e.operator_message().contains(by) }
  }

  false
}

type LoadChange {}

// Takes the only load to a weight in a way that adds up, and records that as from `from_kg`.
fn correction(
  from_kg: Int,
  to_kg: Int,
  change: sql.Fragment<LoadChange> = "id = id",
) -> sql.Statement {
  """
    with noted as (
        insert into correction (load_id, from_kg, to_kg, recorded_at)
        values (1, {from_kg}, {to_kg}, now())),
      aboard as (update lot set kg = {to_kg})
    update load set kg = {to_kg}, {change}
    """
}

fn send(statement: sql.Statement) {
  with db.Pool = db.new_pool(), db.Db = test_db.of_scene() { _ = db.execute(statement) }
}

test "the database refuses to give a load more time, or to change anything but its weight" {
  with_server(() => {
    _ = load(new_user("cleo", "clerk"), add_truck("T1"), kg: 500)
    rule = "load_only_changes_weight"
    expect is_refused("update load set expires_at = expires_at + interval '1h'", by: rule)

    _ = add_truck("T2")
    expect is_refused(
      "with aboard as (update lot set truck_id = 2) update load set truck_id = 2",
      by: rule,
    )

    changes: List<sql.Fragment<LoadChange>> = [
      "expires_at = expires_at + interval '1h'",
      "loaded_at = loaded_at - interval '1s'",
      "mix_c = 170",
      "air_c = 11",
    ]
    for change in changes { expect is_refused(correction(500, 400, change), by: rule) }

    send(correction(500, 400))
    expect scenes.usable_and_cold(1) == (400, 0)
  })
}

test "the database keeps every weight that a load has had, in order" {
  with_server(() => {
    _ = load(new_user("cleo", "clerk"), add_truck("T1"), kg: 500)
    rule = "old_weight_stays_on_record"
    unrecorded: sql.Statement = "with aboard as (update lot set kg = 400) update load set kg = 400"
    expect is_refused(unrecorded, by: rule)
    expect is_refused(correction(499, 400), by: rule)

    // It isn't enough that the same change was recorded once before.
    send(correction(500, 400))
    send(correction(400, 500))
    expect is_refused(unrecorded, by: rule)

    // Corrections that never happened.
    for (from_kg, to_kg) in [(500, 400), (400, 500)] {
      expect is_refused(
        """
          insert into correction (load_id, from_kg, to_kg, recorded_at)
          values (1, {from_kg}, {to_kg}, now())
          """,
        by: "correction_follows_on",
      )
    }

    expect is_refused("update correction set from_kg = 1", by: "correction_is_final")
    expect is_refused("delete from correction", by: "correction_is_kept")
  })
}

test "the database refuses to make or lose a kilogram" {
  with_server(() => {
    (crew, _) = (scenes.new_crew("T1"), add_truck("T2"))
    _ = load(new_user("cleo", "clerk"), crew.truck, kg: 500)
    _ = crew.discard(100)

    expect is_refused("update lot set kg = kg + 1", by: "adds_up")
    expect is_refused("update lot set kg = kg - 1", by: "adds_up")
    expect is_refused("insert into lot (truck_id, load_id, kg) values (2, 1, 5)", by: "adds_up")
    expect is_refused(
      "update movement set recorded_at = now() - interval '1h'",
      by: "movement_is_final",
    )
    expect is_refused("delete from movement", by: "movement_is_kept")

    // A discard of more than the truck has, which would add up.
    expect is_refused(
      """
        with less as (update lot set kg = kg - 401)
        insert into movement (load_id, truck_id, fate, kg, recorded_at)
        values (1, 1, 'discarded', 401, now())
        """,
      by: "lot_kg_check",
    )

    // A load that isn't on any truck.
    expect is_refused(
      """
        insert into load (truck_id, kg, mix_c, air_c, loaded_at, expires_at)
        values (1, 5, 160, 10, now(), now())
        """,
      by: "load_adds_up",
    )

    // Mix that changes trucks with no handover.
    expect is_refused(
      """
        with less as (update lot set kg = kg - 5)
        insert into lot (truck_id, load_id, kg) values (2, 1, 5)
        """,
      by: "lot_adds_up",
    )
  })
}

test "the database refuses mix in a hole that came off no truck" {
  scenes.with_city(city => {
    _ = city.add_hole(reported_kg(60))
    expect is_refused("update hole set laid_kg = 5", by: "hole_adds_up")
  })
}

test "the database refuses to send a second truck to a hole" {
  scenes.with_city(city => {
    _ = add_truck("T2")
    _ = scenes.assign(city.dispatcher, city.crew.truck, city.add_hole(reported_kg(60)))
    expect is_refused("update hole set truck_id = 2", by: "stop_is_not_taken_over")
  })
}

test "the database refuses to put more on a truck than it holds, even if some is cold" {
  scenes.with_city(city => {
    other = scenes.new_crew("T2")
    city.load(3000)
    scenarios.wait(3h)
    _ = load(city.clerk, other.truck, kg: 500)

    expect is_refused("update truck set capacity_kg = 2999 where id = 1", by: "truck_has_room")

    // A load and a handover that each add up.
    expect is_refused(
      """
        with added as (
          insert into load (truck_id, kg, mix_c, air_c, loaded_at, expires_at)
          values (1, 1, 160, 10, now(), now()) returning id)
        insert into lot (truck_id, load_id, kg) select 1, id, 1 from added
        """,
      by: "truck_has_room",
    )
    expect is_refused(
      """
        with less as (update lot set kg = kg - 1 where truck_id = 2),
          more as (insert into lot (truck_id, load_id, kg) values (1, 2, 1))
        insert into movement (load_id, truck_id, fate, kg, recorded_at, to_truck_id)
        values (2, 2, 'handed_over', 1, now(), 1)
        """,
      by: "truck_has_room",
    )
  })
}

test "the database refuses to change a weight to more than the truck holds" {
  scenes.with_city(city => {
    city.load(2500)
    _ = city.crew.discard(2000)
    expect is_refused(
      """
        with noted as (
            insert into correction (load_id, from_kg, to_kg, recorded_at) values (1, 2500, 3001, now())),
          aboard as (update lot set kg = 1001)
        update load set kg = 3001
        """,
      by: "new_weight_fits_its_truck",
    )
  })
}

type HoleChange {}

// Lays 5 kg more in hole 1 in a way that adds up, and makes another change to it as well.
fn late_share_with(change: sql.Fragment<HoleChange>) -> sql.Statement {
  """
    with less as (update lot set kg = kg - 5),
      more as (update hole set laid_kg = laid_kg + 5, {change} where id = 1)
    insert into movement (load_id, truck_id, fate, kg, recorded_at, hole_id)
    values (1, 1, 'laid', 5, now(), 1)
    """
}

test "the database lets nothing about a patched hole change but its total" {
  scenes.with_city(city => {
    city.load(500)
    expect city.crew.patch(city.add_hole(reported_kg(60)), kg: 90).status() == 201

    rule = "patched_hole_only_gains_mix"
    expect is_refused("update hole set status = 'withdrawn', patched_at = null", by: rule)
    expect is_refused("update hole set reported_kg = 90", by: rule)
    expect is_refused("update hole set laid_kg = 95", by: "hole_adds_up")
    expect is_refused("delete from hole", by: "movement_hole_id_fkey")

    changes: List<sql.Fragment<HoleChange>> = [
      "patched_at = patched_at + interval '1s'",
      "status = 'withdrawn', patched_at = null",
      "address = 'elsewhere'",
      "lat = 0",
      "lon = 0",
      "length_cm = 1",
      "width_cm = 1",
      "depth_cm = 1",
      "reported_kg = 1",
      "reported_at = reported_at - interval '1s'",
    ]
    for change in changes { expect is_refused(late_share_with(change), by: rule) }
  })
}

test "the database refuses to reopen a withdrawn hole, or to make it a stop" {
  scenes.with_city(city => {
    _ = city.dispatcher.post("/holes/{city.add_hole(reported_kg(60))}/withdraw", "")
    expect is_refused("update hole set status = 'open'", by: "hole_is_not_reopened")
    expect is_refused("update hole set truck_id = 1, stop_number = 1", by: "stop_is_open")
  })
}

test "the database refuses to change the urgency of a hole that's patched or withdrawn" {
  scenes.with_city(city => {
    city.load(500)
    expect city.crew.patch(city.add_hole(reported_kg(60)), kg: 90).status() == 201
    _ = city.dispatcher.post("/holes/{city.add_hole(reported_kg(60))}/withdraw", "")

    rule = "closed_hole_keeps_its_urgency"
    expect is_refused("update hole set is_urgent = true where id = 2", by: rule)
    expect is_refused(late_share_with("is_urgent = true"), by: rule)
  })
}

test "the database refuses to forget that a hole was withdrawn" {
  scenes.with_city(city => {
    hole = city.add_hole(reported_kg(60))
    _ = city.dispatcher.post("/holes/{hole}/withdraw", "")
    rule = "withdrawal_is_remembered"
    expect is_refused("update hole set status = 'patched', patched_at = now()", by: rule)

    city.load(500)
    expect city.crew.patch(hole, kg: 90).status() == 201
    expect is_refused(late_share_with("patched_after_withdrawal = false"), by: rule)
  })
}

test "the database refuses to store a token for the first admin" {
  with_server(() => {
    expect is_refused("update account set token_hash = sha256('t')", by: "first_admin_has_no_token")
  })
}

// ## Upgrades

// The migrations that are tried on old rows. The library keeps a step's name private, so this says
// how many steps come before each. New ones go at the end, so these numbers never change.
table Migration                 | steps_before: Int {
  end_first_admins_stored_token | 24
  patched_hole_only_gains_mix   | 25
  mark_urgent_holes             | 29
  create_correction             | 31
  new_weight_fits_its_truck     | 38
}

// Starts today's server on a database that has these rows, and hasn't yet had that migration.
fn with_upgrade(from_before: Migration, old_rows: [Sql], scene: fn()) {
  scenes.with_database(Migrations.steps[..from_before.steps_before], old_rows, scene)
}

test "an upgrade ends a token that was stored for the first admin, and no other" {
  with_upgrade(
    from_before: :end_first_admins_stored_token,
    old_rows: [
      "update account set token_hash = sha256('the first admin''s')",
      "insert into account (name, role, token_hash) values ('Cleo', 'clerk', sha256('the clerk''s'))",
    ],
    () => {
      expect scenes.with_token("thief", "the first admin's").get("/trucks").status() == 401
      expect scenes.with_token("cleo", "the clerk's").get("/trucks").status() == 200
      expect scenes.admin().get("/accounts").status() == 200
    },
  )
}

test "after an upgrade, an old patched hole takes a late share, and an old withdrawn one won't teach" {
  with_upgrade(
    from_before: :patched_hole_only_gains_mix,
    old_rows: [
      "insert into truck (name, capacity_kg) values ('T0', 3000)",
      """
        with loaded as (
            insert into load (truck_id, kg, mix_c, air_c, loaded_at, expires_at)
            values (1, 90, 160, 10, '2027-02-01', '2027-02-01')),
          emptied as (insert into lot (truck_id, load_id, kg) values (1, 1, 0)),
          laid as (
            insert into movement (load_id, truck_id, fate, kg, recorded_at, hole_id)
            values (1, 1, 'laid', 90, '2027-02-01', 1))
        insert into hole (address, lat, lon, length_cm, width_cm, depth_cm, reported_kg, reported_at,
          status, laid_kg, patched_at)
        values ('Mill Road', 45, 7, 100, 50, 5, 60, '2027-02-01', 'patched', 90, '2027-02-01'),
          ('Mill Road', 45, 7, 100, 50, 5, 60, '2027-02-01', 'withdrawn', 0, null)
        """,
    ],
    () => {
      crew = scenes.new_crew("T1")
      _ = load(new_user("cleo", "clerk"), crew.truck, kg: 500)
      expect crew.patch(1, kg: 10, is_finished: false).status() == 201
      expect crew.patch(2, kg: 300).status() == 201
      expect scenes.ints_in(scenes.admin().get("/holes"), "items", "laid_kg") == [100, 300]
      expect scenes.admin().get("/estimates").int_at("medium.patches") == 1
    },
  )
}

test "after an upgrade, no old hole is urgent, and an open one can be made so" {
  with_upgrade(
    from_before: :mark_urgent_holes,
    old_rows: [
      """
        insert into hole (address, lat, lon, length_cm, width_cm, depth_cm, reported_kg, reported_at,
          status, patched_at)
        values ('Mill Road', 45, 7, 100, 50, 5, 60, '2027-02-01', 'open', null),
          ('Mill Road', 45, 7, 100, 50, 5, 60, '2027-02-01', 'patched', '2027-02-01')
        """,
    ],
    () => {
      dispatcher = new_user("dan", "dispatcher")
      expect dispatcher.get("/holes/{each(1, 2)}").json_at("is_urgent") == "false"
      expect scenes.set_urgency(dispatcher, 1, is_urgent: true).json_at("is_urgent") == "true"
    },
  )
}

test "after an upgrade, an old load has no corrections, and can be corrected" {
  with_upgrade(
    from_before: :create_correction,
    old_rows: [
      "insert into truck (name, capacity_kg) values ('A', 3000)",
      """
        with loaded as (
            insert into load (truck_id, kg, mix_c, air_c, loaded_at, expires_at)
            values (1, 400, 160, 10, now(), now() + interval '170 minutes')),
          aboard as (insert into lot (truck_id, load_id, kg) values (1, 1, 350))
        insert into movement (load_id, truck_id, fate, kg, recorded_at)
        values (1, 1, 'discarded', 50, now())
        """,
    ],
    () => {
      expect scenes.corrections(1) == []
      expect scenes.correct(new_user("cleo", "clerk"), 1, kg: 380).status() == 200
      expect scenes.balance("/trucks/1/balance") == [380, 0, 0, 0, 50, 330]
      expect scenes.corrections(1) == [(400, 380)]
    },
  )
}

test "after an upgrade, a weight that's more than its truck holds stays until it's corrected" {
  with_upgrade(
    from_before: :new_weight_fits_its_truck,
    old_rows: [
      "insert into truck (name, capacity_kg) values ('B', 3000)",
      """
        with loaded as (
            insert into load (truck_id, kg, mix_c, air_c, loaded_at, expires_at)
            values (1, 5000, 160, 10, now(), now() + interval '170 minutes')),
          corrected as (
            insert into correction (load_id, from_kg, to_kg, recorded_at) values (1, 3000, 5000, now())),
          aboard as (insert into lot (truck_id, load_id, kg) values (1, 1, 3000)),
          laid as (
            insert into movement (load_id, truck_id, fate, kg, recorded_at, hole_id)
            values (1, 1, 'laid', 2000, now(), 1))
        insert into hole (address, lat, lon, length_cm, width_cm, depth_cm, reported_kg, reported_at, laid_kg)
        values ('Mill Road', 45, 7, 100, 100, 4, 96, now(), 2000)
        """,
    ],
    () => {
      clerk = new_user("cleo", "clerk")
      before = clerk.get("/loads/1")
      expect before.int_at("load.kg") == 5000 and scenes.corrections(1) == [(3000, 5000)]

      refused = scenes.correct(clerk, 1, kg: 4000)
      expect refused.status() == 409 and refused.text_at("code") == "no_room"
      expect scenes.correct(clerk, 1, kg: 5000).status() == 200  // That isn't a change.
      expect clerk.get("/loads/1").body == before.body

      expect scenes.correct(clerk, 1, kg: 3000).status() == 200
      expect scenes.usable_and_cold(1) == (1000, 0)
      expect scenes.corrections(1) == [(3000, 5000), (5000, 3000)]
    },
  )
}
