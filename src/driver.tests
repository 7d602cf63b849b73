// Runs the server beside the model in model.tests, and expects them to agree. `play` is the way in.
import json
import server/scenarios { Reply, checkpoint, kill, move_clock, start }
import ./model {
  Action, Answer, Batch, Call, Drive, Model, ModelPlan, Morning, capacity_kg, hot_count, sites,
}
import ./scenes { City, TestCrew, admin, ints_in, km, new_crew, reported_kg, with_city }

// ## Acting on both

// Requests take a little time, and the model's take none. So the server's clock is set before each.
// All of the model's times are multiples of 200 ms, which is longer than a request takes.
fn set_clock(now: Moment) { move_clock(now - Moment.from_ms(checkpoint().at)) }

// `crews` has the server's crew for each of the model's trucks.
data Driver { city: City, crews: List<TestCrew>, model: Model }

fn Driver.act(edit self, action: Action) {
  reply = @send(action)
  answer = @model.apply(action)
  expect (reply is none) == (answer is none)
  if reply is some(given) and answer is some(wanted) { @expect_answer(given, wanted) }
}

// Returns none for an action that isn't a request.
fn Driver.send(self, action: Action) -> Reply? {
  (clerk, dispatcher, crews) = (@city.clerk, @city.dispatcher, @crews)
  set_clock(@model.now)
  match action {
    :load(t, n, batch) => {
      loaded_at = @model.now - 1m * batch.minutes_late
      scenes.load(clerk, crews[t].truck, n * 30, loaded_at, batch.mix_c, batch.air_c)
    }
    :correct(id, n) => scenes.correct(clerk, id, n * 30)
    :patch(t, hole, n, named) => crews[t].patch(hole, n * 30, named, is_finished: true)
    :confirm_patch(t, hole, n, named) => {
      crews[t].patch(hole, n * 30, named, is_finished: true, is_confirmed: true)
    }
    :patch_part(t, hole, n, named) => crews[t].patch(hole, n * 30, named, is_finished: false)
    :hand_over(t, n, named) => crews[t].hand_over(crews[1 - t].truck, n * 30, named)
    :discard(t, n, named) => crews[t].discard(n * 30, named)
    :assign(t, hole) => scenes.assign(dispatcher, crews[t].truck, hole)
    :plan(asked) => {
      Morning { listed, batch, reserve_minutes, leaves_at } = @model.morning_for(asked)
      ids = listed.map(t => crews[t].truck)
      scenes.plan(
        dispatcher, ids, leaves_at, reserve_minutes, asked.is_preview, batch.mix_c, batch.air_c,
      )
    }
    :accept(t, hole) =>
      crews[t].accept(hole, @model.trucks[t].spot.north, @model.trucks[t].spot.east)
    :unassign(t, hole) => dispatcher.delete("/trucks/{crews[t].truck}/stops/{hole}")
    :give_up(t, hole) => crews[t].post("stops/{hole}/give-up", "")
    :withdraw(hole) => dispatcher.post("/holes/{hole}/withdraw", "")
    :set_urgency(hole, is_urgent) => scenes.set_urgency(dispatcher, hole, is_urgent)
    :drive_to(_, _) | :pass(_) => none
    :crash => {
      kill()
      start([])
      none
    }
  }
}

fn Driver.expect_answer(self, reply: Reply, answer: Answer) {
  match answer {
    :created => expect reply.status() == 201
    :changed => expect reply.status() == 200
    :removed => expect reply.status() == 204
    :not_found => expect reply.status() == 404
    :refused(code) => expect reply.status() == 409 and reply.text_at("code") == code
    :corrected(kg) => expect reply.status() == 200 and reply.int_at("kg") == kg
    :patched(cold_kg) => expect reply.status() == 201 and reply.int_at("cold_kg") == cold_kg
    :accepted(call) => expect reply.status() == 201 and call_at(reply, "") == call
    :planned(plan) => @expect_plan(reply, plan)
  }
}

fn Driver.expect_plan(self, reply: Reply, plan: ModelPlan) {
  expect reply.status() == 201
  expect ints_in(reply, "trucks", "truck_id") == plan.morning.listed.map(t => @crews[t].truck)
  for at, t in plan.morning.listed {
    expect reply.json_at("trucks.{at}.added_hole_ids") == json.encode(plan.added[at])
    expect_load_size(reply, "trucks.{at}.", plan.leaving, t, plan.morning.batch)
  }

  expect reply.json_at("unserved_urgent_hole_ids") == json.encode(plan.unserved_urgent)
}

// ## Comparing them

fn moment_at(reply: Reply, path: Str) -> Moment { scenes.moment(reply.text_at(path)) }

fn call_at(reply: Reply, prefix: Str) -> Call {
  Call {
    hole: reply.int_at("{prefix}hole_id"),
    kg: reply.int_at("{prefix}need_kg"),
    meters: reply.int_at("{prefix}distance_m"),
    done: moment_at(reply, "{prefix}finishes_at").round_down(200ms),
  }
}

fn calls_in(reply: Reply, list: Str) -> List<Call> {
  List.filled_by(reply.int_at("{list}.size"), i => call_at(reply, "{list}.{i}."))
}

fn expect_drive(reply: Reply, prefix: Str, drive: Drive) {
  expect calls_in(reply, "{prefix}visits") == drive.calls
  expect reply.json_at("{prefix}skipped_hole_ids") == json.encode(drive.skipped)
}

fn Driver.compare_mix(self, t: Int) {
  (crew, truck) = (@crews[t], @model.trucks[t])
  set_clock(@model.now)
  shown = admin().get("/trucks/{crew.truck}")
  usable = hot_count(truck.aboard, @model.now)
  expect (shown.int_at("usable_kg"), shown.int_at("cold_kg"))
    == (usable, truck.aboard.size - usable)

  in_order = truck.aboard.sorted_by(each => (each.expires_at, each.load))
  expect List.filled_by(
    shown.int_at("lots.size"),
    i => (
      shown.int_at("lots.{i}.load_id"),
      shown.int_at("lots.{i}.kg"),
      moment_at(shown, "lots.{i}.expires_at"),
    ),
  )
    == in_order
      .chunks_by(each => each.load)
      .map(lot => (lot[0].load, Int(lot.size), lot[0].expires_at))

  expect scenes.balance("/trucks/{crew.truck}/balance") == [
    truck.loaded,
    truck.received,
    truck.laid,
    truck.handed_over,
    truck.discarded,
    truck.aboard.size,
  ]
}

fn Driver.compare_schedule_and_offers(self, t: Int) {
  (crew, here, drive) = (@crews[t], @model.trucks[t].spot, @model.schedule(t))
  expect scenes.stop_ids(crew.truck) == @model.trucks[t].stops

  set_clock(@model.now)
  schedule = crew.get_at("schedule", here.north, here.east)
  expect_drive(schedule, "", drive)
  expect schedule.int_at("spare_kg") == hot_count(drive.aboard, drive.time)

  set_clock(@model.now)
  offered = crew.get_at("offers", here.north, here.east)
  expect calls_in(offered, "offers") == @model.offers(t)
  expect offered.int_at("spare_kg") == hot_count(drive.aboard, drive.time)
}

fn Driver.compare_load_size(self, t: Int, batch: Batch) {
  set_clock(@model.now)
  sized = scenes.load_size(admin(), @crews[t].truck, mix_c: batch.mix_c, air_c: batch.air_c)
  expect_load_size(sized, "", @model, t, batch)
}

// The load is for the stops that a full truck would make, and a kilogram less wouldn't do.
fn expect_load_size(sized: Reply, prefix: Str, model: Model, t: Int, batch: Batch) {
  full = model.filled_up(t, batch)
  expect_drive(sized, prefix, full)
  expect sized.int_at("{prefix}discard_first_kg")
    == model.trucks[t].aboard.size - model.hot_aboard(t).size

  kg = sized.int_at("{prefix}load_kg")
  expect model.drive_with_load(t, batch, kg).calls == full.calls
  expect kg == 0 or model.drive_with_load(t, batch, kg - 1).calls != full.calls
}

fn Driver.compare_loads(self) {
  for i, load in @model.loads {
    shown = admin().get("/loads/{i + 1}")
    expect shown.int_at("load.truck_id") == @crews[load.t].truck
    expect moment_at(shown, "load.expires_at") == load.expires_at
    expect ints_in(shown, "corrections", "from_kg") + [shown.int_at("load.kg")] == load.weights
    expect ints_in(shown, "corrections", "to_kg") == load.weights[1..]
  }
}

fn Driver.compare_holes(self) {
  shown = admin().get("/holes")
  expect ints_in(shown, "items", "laid_kg") == @model.holes.map(hole => hole.laid)
  for i, hole in @model.holes {
    expect shown.text_at("items.{i}.status") == hole.status.name
    expect shown.json_at("items.{i}.is_urgent") == "{hole.is_urgent}"
    if hole.patched_at is some(at) {
      expect moment_at(shown, "items.{i}.patched_at").round_down(200ms) == at
    }
  }

  learned = admin().get("/estimates")
  for size in ["small", "medium", "large"] {
    expect learned.int_at("{size}.percent") == @model.percent(size)
    expect learned.int_at("{size}.patches") == @model.samples(size).size
  }
}

// ## A run

// Whatever the model says, a truck loses a stop only by its own crew, a dispatcher, or a patch
// that's confirmed.
fn may_end_stop(action: Action, truck: Int) -> Bool {
  match action {
    :patch(t, _, _, _) | :give_up(t, _) | :unassign(t, _) => t == truck
    :confirm_patch(_, _, _, _) | :withdraw(_) => true
    else => false
  }
}

// Each run begins with stops on both trucks, and with loads that have 70, 33 and 170 minutes left,
// so that a few actions can reach an expiry.
const opening: List<Action> = [
  :load(0, 8, :usual),
  :pass(10),
  :load(0, 3, :wintry),
  :load(1, 6, :usual),
  :assign(0, 2),
  :assign(0, 5),
  :assign(1, 4),
  :assign(1, 1),
]

// Takes each action on both, and then compares everything that the server shows with the model.
pub fn play(actions: [Action]) {
  with_city(city => {
    crews = [new_crew("A", capacity_kg), new_crew("B", capacity_kg)]
    for site in sites {
      _ = city.add_hole(reported_kg(site.reported_kg), km(site.spot.north, site.spot.east))
    }

    var driver = Driver { city, crews, model: Model(now: Clock.now().round_up(1m)) }
    for action in opening { driver.act(action) }
    for step, action in actions {
      stops = crews.map(crew => scenes.stop_ids(crew.truck))
      driver.act(action)
      for t, crew in crews {
        if not may_end_stop(action, t) { expect scenes.stop_ids(crew.truck).starts_with(stops[t]) }
      }

      driver.compare_loads()
      driver.compare_holes()
      for t in 0..crews.size {
        driver.compare_mix(t)
        driver.compare_schedule_and_offers(t)
        driver.compare_load_size(t, if (step + t) % 2 == 0 { :usual } else { :wintry })
      }
    }
  })
}
