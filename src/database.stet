// The tables, and the rules that the database keeps about them.
//
// The steps below are a history, in which a later one may drop an earlier one's rule. These are the
// named rules that are in force today.
//
// account
// - `crew_has_truck`: a crew has a truck, and nobody else does.
// - `first_admin_has_no_token`: account 1 has no token but ADMIN_TOKEN.
//
// truck
// - `truck_has_room`: it carries no more than its capacity.
//
// load, and lot, which is the part of a load that's on one truck
// - `load_adds_up`, `lot_adds_up`: every kilogram is accounted for, in all and on each truck.
// - `load_is_kept`, `load_only_changes_weight`: it's never deleted, and only its weight changes.
// - `new_weight_fits_its_truck`: no weight is changed to more than the truck holds.
// - `old_weight_stays_on_record`: each change of weight has its correction.
//
// correction
// - `correction_follows_on`: it leads from the load's last weight to its new one.
// - `correction_is_final`, `correction_is_kept`: it's never changed or deleted.
//
// movement, which is some of one load leaving one truck
// - `movement_is_final`, `movement_is_kept`: it's never changed or deleted.
//
// hole
// - `hole_adds_up`: its total is what came off trucks for it.
// - `stop_is_open`, `stop_is_not_taken_over`: only an open hole is a stop, and it has to be freed
//   before another truck can have it.
// - `hole_is_not_reopened`, `patched_hole_only_gains_mix`, `closed_hole_keeps_its_urgency`: a
//   closed hole stays closed and keeps its urgency, and a patched one changes only in its total.
// - `withdrawal_is_remembered`: a withdrawal stays on record if the hole is then patched.
import server/db
import server/db_rules
import server/idempotency_sql

pub type Migrations {}

// At startup the server runs any of these that it hasn't run before. To change a table, add a step
// at the end, and never edit one that has run. If it adds or drops a rule, mend the list above.
pub Migrations is db.Schema {
  steps = [
    // Another app has another id, so neither starts on the other's database. Only change it if you
    // copy this project to begin a new app.
    db.app_id("125ede8123bb27d6"),
    idempotency_sql.create_table,
    db.step(
      "create_account",
      """
        create table account (
          id bigserial primary key,
          name text not null,
          role text not null,
          token_hash bytea unique);
        insert into account (name, role) values ('admin', 'admin')
        """,
    ),
    db.step(
      "create_truck",
      """
        create table truck (
          id bigserial primary key,
          name text not null unique,
          capacity_kg bigint not null check (capacity_kg > 0))
        """,
    ),
    db.step(
      "create_hole",
      """
        create table hole (
          id bigserial primary key,
          address text not null,
          lat double precision not null,
          lon double precision not null,
          length_cm bigint not null,
          width_cm bigint not null,
          depth_cm bigint not null,
          reported_kg bigint not null check (reported_kg > 0),
          reported_at timestamptz not null,
          status text not null default 'open' check (status in ('open', 'patched', 'withdrawn')));
        create index hole_by_status on hole (status, id)
        """,
    ),
    // A lot is the part of a load that's aboard a truck. It has no expiry but its load's.
    db.step(
      "create_load",
      """
        create table load (
          id bigserial primary key,
          truck_id bigint not null references truck,
          kg bigint not null check (kg > 0),
          mix_c bigint not null,
          air_c bigint not null,
          loaded_at timestamptz not null,
          expires_at timestamptz not null);
        create index load_by_truck on load (truck_id);
        create table lot (
          truck_id bigint not null references truck,
          load_id bigint not null references load,
          kg bigint not null check (kg >= 0),
          primary key (load_id, truck_id));
        create index lot_aboard on lot (truck_id) where kg > 0
        """,
    ),
    // No longer in force. A later step drops it, for `load_only_changes_weight`.
    db_rules.on_update("load_is_final", "load", "false"),
    db_rules.on_delete("load_is_kept", "load", "false"),
    db.step(
      "give_crews_trucks",
      """
        alter table account
          add truck_id bigint references truck,
          add constraint crew_has_truck check ((role = 'crew') = (truck_id is not null))
        """,
    ),
    // A movement is some of one load leaving one truck.
    db.step(
      "create_movement",
      """
        create table movement (
          id bigserial primary key,
          load_id bigint not null,
          truck_id bigint not null,
          fate text not null check (fate in ('laid', 'handed_over', 'discarded')),
          kg bigint not null check (kg > 0),
          recorded_at timestamptz not null,
          hole_id bigint references hole,
          to_truck_id bigint check (to_truck_id <> truck_id),
          check ((fate = 'laid') = (hole_id is not null)),
          check ((fate = 'handed_over') = (to_truck_id is not null)),
          foreign key (load_id, truck_id) references lot (load_id, truck_id),
          foreign key (load_id, to_truck_id) references lot (load_id, truck_id));
        create index movement_by_load on movement (load_id, truck_id)
        """,
    ),
    db_rules.on_update("movement_is_final", "movement", "false"),
    db_rules.on_delete("movement_is_kept", "movement", "false"),
    // Across the city, a handover changes nothing.
    db_rules.always(
      "load_adds_up",
      "load",
      """
        kg = (select coalesce(sum(kg), 0) from lot where load_id = load.id)
          + (select coalesce(sum(kg), 0) from movement where load_id = load.id and fate <> 'handed_over')
        """,
    ),
    db_rules.always(
      "lot_adds_up",
      "lot",
      """
        kg = (select coalesce(sum(kg), 0) from load where id = lot.load_id and truck_id = lot.truck_id)
          + (select coalesce(sum(kg), 0) from movement where load_id = lot.load_id and to_truck_id = lot.truck_id)
          - (select coalesce(sum(kg), 0) from movement where load_id = lot.load_id and truck_id = lot.truck_id)
        """,
    ),
    db.step(
      "record_patches",
      """
        alter table hole
          add laid_kg bigint not null default 0,
          add patched_at timestamptz,
          add check ((status = 'patched') = (patched_at is not null));
        create index movement_by_hole on movement (hole_id)
        """,
    ),
    db_rules.always(
      "hole_adds_up",
      "hole",
      "laid_kg = (select coalesce(sum(kg), 0) from movement where hole_id = hole.id)",
    ),
    db.step(
      "index_balances",
      """
        create index movement_by_truck on movement (truck_id, fate);
        create index movement_by_receiver on movement (to_truck_id)
        """,
    ),
    db.step(
      "index_patched_holes",
      "create index hole_by_patch on hole (patched_at, id) where status = 'patched'",
    ),
    db.step(
      "give_trucks_stops",
      """
        alter table hole
          add truck_id bigint references truck,
          add stop_number bigint,
          add unique (truck_id, stop_number),
          add check ((truck_id is null) = (stop_number is null)),
          add constraint stop_is_open check (truck_id is null or status = 'open')
        """,
    ),
    db_rules.on_update(
      "stop_is_not_taken_over",
      "hole",
      "old.truck_id is null or new.truck_id is null or old.truck_id = new.truck_id",
    ),
    db.step(
      "index_free_holes",
      "create index hole_free on hole (lat) where status = 'open' and truck_id is null",
    ),
    // Cold mix takes up room too. `kg > 0` lets it use the index, and not read the emptied lots.
    db_rules.always(
      "truck_has_room",
      "truck",
      "capacity_kg >= (select coalesce(sum(kg), 0) from lot where truck_id = truck.id and kg > 0)",
    ),
    // No longer in force. A later step drops it, for `patched_hole_only_gains_mix`.
    db_rules.on_update("patched_hole_is_final", "hole", "old.status <> 'patched'"),
    db_rules.on_update(
      "hole_is_not_reopened",
      "hole",
      "old.status = 'open' or new.status <> 'open'",
    ),
    // The first admin signs in by ADMIN_TOKEN, and a stored token would outlast a change of that.
    db.step(
      "end_first_admins_stored_token",
      """
        update account set token_hash = null where id = 1;
        alter table account add constraint first_admin_has_no_token check (id <> 1 or token_hash is null)
        """,
    ).ignorable(),
    // A crew may record its share after another has finished the hole. `stop_is_open` already keeps
    // truck_id and stop_number null, but a column that's added later needs a rule of its own.
    db_rules.on_update(
      "patched_hole_only_gains_mix",
      "hole",
      """
        old.status <> 'patched'
          or (new.laid_kg > old.laid_kg
            and (new.id, new.address, new.lat, new.lon, new.length_cm, new.width_cm, new.depth_cm,
                new.reported_kg, new.reported_at, new.status, new.patched_at)
              = (old.id, old.address, old.lat, old.lon, old.length_cm, old.width_cm, old.depth_cm,
                old.reported_kg, old.reported_at, old.status, old.patched_at))
        """,
    ),
    db_rules.drop("patched_hole_is_final"),
    // A withdrawn hole's status says so until it's patched, and after that this does.
    db.step(
      "remember_withdrawals",
      "alter table hole add patched_after_withdrawal boolean not null default false",
    ),
    db_rules.on_update(
      "withdrawal_is_remembered",
      "hole",
      """
        new.patched_after_withdrawal
          = (old.patched_after_withdrawal or (old.status = 'withdrawn' and new.status = 'patched'))
        """,
    ),
    db.step("mark_urgent_holes", "alter table hole add is_urgent boolean not null default false"),
    db_rules.on_update(
      "closed_hole_keeps_its_urgency",
      "hole",
      "old.status = 'open' or new.is_urgent = old.is_urgent",
    ),
    // A load's kg is its weight now, and its corrections have the earlier ones, in order of id.
    db.step(
      "create_correction",
      """
        create table correction (
          id bigserial primary key,
          load_id bigint not null references load,
          from_kg bigint not null check (from_kg > 0),
          to_kg bigint not null check (to_kg <> from_kg),
          recorded_at timestamptz not null);
        create index correction_by_load on correction (load_id, id)
        """,
    ),
    db_rules.on_update("correction_is_final", "correction", "false"),
    db_rules.on_delete("correction_is_kept", "correction", "false"),
    // It leads from the last one's weight, if there's been one, to the load's.
    db_rules.on_insert(
      "correction_follows_on",
      "correction",
      """
        new.to_kg = (select kg from load where id = new.load_id)
          and new.from_kg = coalesce(
            (select to_kg from correction where load_id = new.load_id and id <> new.id
              order by id desc limit 1),
            new.from_kg)
        """,
    ),
    db_rules.on_update(
      "old_weight_stays_on_record",
      "load",
      """
        new.kg = old.kg
          or (old.kg, new.kg)
            = (select from_kg, to_kg from correction where load_id = new.id order by id desc limit 1)
        """,
    ),
    // A column that's added later needs a rule of its own.
    db_rules.on_update(
      "load_only_changes_weight",
      "load",
      """
        (new.id, new.truck_id, new.mix_c, new.air_c, new.loaded_at, new.expires_at)
          = (old.id, old.truck_id, old.mix_c, old.air_c, old.loaded_at, old.expires_at)
        """,
    ),
    db_rules.drop("load_is_final"),
    // It's only about changes, since some weights on record are larger. A new load is all aboard,
    // so `truck_has_room` covers that.
    db_rules.on_update(
      "new_weight_fits_its_truck",
      "load",
      "new.kg = old.kg or new.kg <= (select capacity_kg from truck where id = new.truck_id)",
    ),
  ]
}
