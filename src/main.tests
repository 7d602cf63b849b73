// The whole server against a plain model, which follows each kilogram by itself and calls none of
// the server's code.
import json
import keys
import server/scenarios { Reply, checkpoint, kill, move_clock, start }
import ./scenes { City, TestCrew, admin, ints_in, km, new_crew, reported_kg, with_city }

with scenarios
with Keys, keys.KeyChecks = scenes.secrets()

// ## The city

data Spot { north: Int, east: Int }  // In kilometers from the plant.
data Site { spot: Spot, reported_kg: Int }

const plant = Spot { north: 0, east: 0 }
const capacity_kg = 600

// The holes, whose ids count from 1. Some are at the ends of a size, and two are in one place.
const sites: List<Site> = [
  Site { spot: plant, reported_kg: 60 },
  Site { spot: Spot { north: 1, east: -1 }, reported_kg: 48 },
  Site { spot: Spot { north: 1, east: -1 }, reported_kg: 51 },
  Site { spot: Spot { north: 0, east: 3 }, reported_kg: 201 },
  Site { spot: Spot { north: 5, east: 0 }, reported_kg: 60 },
  Site { spot: Spot { north: 2, east: 4 }, reported_kg: 30 },
  Site { spot: Spot { north: -2, east: 7 }, reported_kg: 198 },
  Site { spot: Spot { north: 4, east: 3 }, reported_kg: 240 },
  Site { spot: Spot { north: -4, east: 11 }, reported_kg: 60 },
]

// Where it is on a globe whose radius is 1.
fn Spot.on_globe(self) -> (F64, F64, F64) {
  position = km(@north, @east)
  (lat, lon) = (position.lat.to_radians(), position.lon.to_radians())
  (lat.cos() * lon.cos(), lat.cos() * lon.sin(), lat.sin())
}

fn Spot.meters_to(self, other: Spot) -> Int {
  (a, b) = (@on_globe(), other.on_globe())
  chord = ((a.0 - b.0).powi(2) + (a.1 - b.1).powi(2) + (a.2 - b.2).powi(2)).sqrt()
  (6_371_000.0 * 2.0 * (chord / 2.0).asin()).ceil().to_int() else panic("it's a small city")
}

// What the plant loads. A later load often expires before an earlier one.
table Batch | mix_c: Int | air_c: Int | lasts_minutes: Int | minutes_late: Int {
  usual     | 160        | 10         | 170                | 0
  cool      | 130        | 10         | 76                 | 0
  wintry    | 120        | -10        | 33                 | 0
  summery   | 200        | 30         | 316                | 0
  late      | 160        | 10         | 170                | 120
}

// ## What the model remembers

data Kilogram { expires_at: Moment, load: Int }

data ModelTruck {
  spot: Spot,
  aboard: List<Kilogram> = [],
  stops: List<Int> = [],
  loaded: Int = 0,
  received: Int = 0,
  laid: Int = 0,
  handed_over: Int = 0,
  discarded: Int = 0,
}

type HoleStatus = open | patched | withdrawn

data ModelHole {
  site: Site,
  status: HoleStatus = :open,
  laid: Int = 0,
  patched_at: Moment? = none,
  was_withdrawn: Bool = false,
  is_urgent: Bool = false,
}

// `weights` has each that it's had, oldest first.
data ModelLoad { t: Int, expires_at: Moment, weights: List<Int> }

data Model {
  now: Moment,
  trucks: List<ModelTruck>,
  holes: List<ModelHole>,
  loads: List<ModelLoad> = [],
}

// Two empty trucks, and an open hole at each site.
fn Model.new(now: Moment) -> Model {
  Model {
    now,
    trucks: [
      ModelTruck { spot: Spot { north: -1, east: 2 } },
      ModelTruck { spot: Spot { north: 2, east: 1 } },
    ],
    holes: sites.map(site => ModelHole { site }),
  }
}

fn size_of(kg: Int) -> Str {
  if kg < 50 { "small" } else if kg < 200 { "medium" } else { "large" }
}

// The holes of a size that the service should have learned from.
fn Model.samples(self, size: Str) -> List<ModelHole> {
  @holes.filter(
    hole => hole.status == :patched
      and not hole.was_withdrawn
      and size_of(hole.site.reported_kg) == size
  )
}

fn Site.estimate(self, percent: Int) -> Int { (@reported_kg * percent).ceil_div(100) }

// It tries each percentage in turn, until the estimate would have been enough.
fn ModelHole.least_percent(self) -> Int {
  var percent = 1
  while @site.estimate(percent) < @laid { percent += 1 }
  percent
}

// The least percentage that would have filled three in four of those, with 150 standing in until
// there are five.
fn Model.percent(self, size: Str) -> Int {
  var took = @samples(size).map(hole => hole.least_percent())
  while took.size < 5 { took.push(150) }
  took.filter(percent => 4 * took.count(other => other <= percent) >= 3 * took.size).min()
    else panic("the largest fills all")
}

// Each kilogram that's laid takes one off the estimate, unless that would leave under a third of
// it.
fn Model.need(self, hole: Int) -> Int {
  site = @holes[hole - 1].site
  estimate = site.estimate(@percent(size_of(site.reported_kg)))
  var need = estimate
  for _ in 0..@holes[hole - 1].laid {
    if 3 * (need - 1) >= estimate { need -= 1 }
  }

  need
}

// Why the hole can't become a stop.
fn Model.refusal_of(self, hole: Int) -> Str? {
  if @holes[hole - 1].status != :open { return "not_open" }
  if @trucks.any(truck => truck.stops.has(hole)) { "taken" } else { none }
}

fn Model.is_urgent(self, hole: Int) -> Bool { @holes[hole - 1].is_urgent }

fn Model.drop_stop(edit self, hole: Int) {
  for edit truck in @trucks { truck.stops.retain(stop => stop != hole) }
}

fn hot_count(aboard: [Kilogram], at: Moment) -> Int { aboard.count(each => each.expires_at > at) }

// Takes off up to `kg` of the kilograms that suit, oldest first.
fn take_off(edit aboard: List<Kilogram>, kg: Int, suits: fn(Kilogram) -> Bool) -> List<Kilogram> {
  var taken = List<Kilogram>(), left = List<Kilogram>()
  for each in aboard.sorted_by(one => (one.expires_at, one.load)) {
    if taken.size < kg and suits(each) { taken.push(each) } else { left.push(each) }
  }

  aboard = left
  taken
}

fn Kilogram.is_from(self, named: LoadId?) -> Bool { named is none or named == @load }

// ## Looking ahead

data Call { hole: Int, kg: Int, meters: Int, done: Moment }

data Drive {
  aboard: List<Kilogram>,
  spot: Spot,
  time: Moment,
  calls: List<Call> = [],
  skipped: List<Int> = [],
}

// The call that the truck would make at this hole next, unless there wouldn't be enough hot mix.
fn Model.next_call(self, drive: Drive, hole: Int) -> Call? {
  (kg, meters) = (@need(hole), drive.spot.meters_to(@holes[hole - 1].site.spot))
  done = drive.time + 1h * meters / 18_000 + 10m + 1m * kg / 20
  if hot_count(drive.aboard, done) < kg { none } else { Call { hole, kg, meters, done } }
}

fn Model.drive(self, t: Int, from: Spot, aboard: [Kilogram]) -> Drive {
  var drive = Drive { aboard: copy aboard, spot: from, time: @now }
  for hole in @trucks[t].stops {
    if @next_call(drive, hole) is some(call) {
      _ = take_off(edit drive.aboard, call.kg, each => each.expires_at > call.done)
      drive.spot = @holes[hole - 1].site.spot
      drive.time = call.done
      drive.calls.push(call)
    } else {
      drive.skipped.push(hole)
    }
  }

  drive
}

fn Model.schedule(self, t: Int) -> Drive { @drive(t, @trucks[t].spot, @trucks[t].aboard) }

fn Model.offers(self, t: Int) -> List<Call> {
  drive = @schedule(t)
  nearest_first = @free_holes()
    .filter_map(hole => @next_call(drive, hole))
    .filter(call => call.meters <= 5000)
    .sorted_by(call => call.meters)
  nearest_first.filter(call => @is_urgent(call.hole))
    + nearest_first.filter(call => not @is_urgent(call.hole))
}

fn Model.fresh(self, batch: Batch, kg: Int) -> List<Kilogram> {
  expires_at = @now + 1m * (batch.lasts_minutes - batch.minutes_late)
  List.filled(kg, Kilogram { expires_at, load: @loads.size + 1 })
}

// ## Planning

// `listed` has the trucks that a plan is for, in order.
data Morning { listed: List<Int>, batch: Batch, reserve_minutes: Int, leaves_at: Moment }

fn Model.hot_aboard(self, t: Int) -> List<Kilogram> {
  @trucks[t].aboard.filter(each => each.expires_at > @now)
}

// The truck leaves the plant now, with its hot mix and a fresh load of this weight.
fn Model.drive_with_load(self, t: Int, batch: Batch, kg: Int) -> Drive {
  @drive(t, plant, @hot_aboard(t) + @fresh(batch, kg))
}

// The drive that a load's size goes by.
fn Model.filled_up(self, t: Int, batch: Batch) -> Drive {
  @drive_with_load(t, batch, capacity_kg - @hot_aboard(t).size)
}

fn Model.free_holes(self) -> List<Int> {
  List.filled_by(sites.size, i => i + 1).filter(hole => @refusal_of(hole) is none)
}

// The calls that a truck could make next, at those of the holes that fit it.
fn Model.fitting(self, t: Int, holes: [Int], morning: Morning) -> List<Call> {
  drive = @filled_up(t, morning.batch)
  last_moment = @fresh(morning.batch, 1)[0].expires_at - 1m * morning.reserve_minutes
  holes
    .filter_map(hole => @next_call(drive, hole))
    .filter(call => @is_urgent(call.hole) or call.done <= last_moment)
}

fn Model.give_to_soonest(edit self, hole: Int, morning: Morning) -> Bool {
  bids = morning.listed.flat_map(t => @fitting(t, [hole], morning).map(call => (t, call.done)))
  (winner, _) = bids.sorted_by(bid => bid.1).first() else return false
  @trucks[winner].stops.push(hole)
  true
}

fn Model.play_rounds(edit self, morning: Morning) {
  for hole in @free_holes().filter(each => @is_urgent(each)) { _ = @give_to_soonest(hole, morning) }

  var turns = morning.listed.size
  for hole in @free_holes().filter(each => not @is_urgent(each)) {
    if turns > 0 and @give_to_soonest(hole, morning) { turns -= 1 }
  }

  loop {
    able = morning.listed.filter(t => not @fitting(t, @free_holes(), morning).is_empty())
    next = able.sorted_by(t => @filled_up(t, morning.batch).time).first() else return
    nearest = @fitting(next, @free_holes(), morning).sorted_by(call => call.meters)[0]
    @trucks[next].stops.push(nearest.hole)
  }
}

// ## Actions, and their answers

type Which = Int where 0 <= it <= 1
type HoleId = Int where 1 <= it <= 9
type LoadId = Int where 1 <= it <= 5
type Thirties = Int where 1 <= it <= 8  // Of kilograms.
type Tens = Int where 1 <= it <= 10     // Of minutes.
type Weight = Int where 1 <= it <= 21   // In thirties, up to more than a truck holds.

// `first` is the truck that's listed first.
data PlanRequest { first: Which, has_both: Bool, batch: Batch, reserve: Tens?, is_preview: Bool }

type Action =
  | load(Which, Thirties, Batch)
  | correct(LoadId, Weight)
  | patch(Which, HoleId, Thirties, LoadId?)
  | confirm_patch(Which, HoleId, Thirties, LoadId?)
  | patch_part(Which, HoleId, Thirties, LoadId?)
  | hand_over(Which, Thirties, LoadId?)
  | discard(Which, Thirties, LoadId?)
  | assign(Which, HoleId)
  | plan(PlanRequest)
  | accept(Which, HoleId)
  | unassign(Which, HoleId)
  | give_up(Which, HoleId)
  | withdraw(HoleId)
  | set_urgency(HoleId, Bool)
  | drive_to(Which, HoleId)
  | pass(Tens)
  | crash

// What the server should answer.
type Answer =
  | created
  | changed
  | removed
  | not_found
  | refused(code: Text)
  | corrected(kg: Int)
  | patched(cold_kg: Int)
  | accepted(Call)
  | planned(ModelPlan)

// `added` has the new stops of each listed truck, and `leaving` is the city as they set out.
data ModelPlan {
  morning: Morning,
  added: List<List<Int>>,
  unserved_urgent: List<Int>,
  leaving: Model,
}

// Returns none for an action that isn't a request.
fn Model.apply(edit self, action: Action) -> Answer? {
  match action {
    :load(t, n, batch) => @load(t, n * 30, batch)
    :correct(id, n) => @correct(id, n * 30)
    :patch(t, hole, n, named) => @patch(t, hole, n * 30, named, is_finished: true)
    :confirm_patch(t, hole, n, named) => {
      @patch(t, hole, n * 30, named, is_finished: true, is_confirmed: true)
    }
    :patch_part(t, hole, n, named) => @patch(t, hole, n * 30, named, is_finished: false)
    :hand_over(t, n, named) => @hand_over(t, n * 30, named)
    :discard(t, n, named) => @discard(t, n * 30, named)
    :assign(t, hole) => @assign(t, hole)
    :plan(asked) => @plan(asked)
    :accept(t, hole) => @accept(t, hole)
    :unassign(t, hole) | :give_up(t, hole) => @free_stop(t, hole)
    :withdraw(hole) => @withdraw(hole)
    :set_urgency(hole, is_urgent) => @set_urgency(hole, is_urgent)
    :drive_to(t, hole) => {
      @trucks[t].spot = sites[hole - 1].spot
      none
    }
    :pass(n) => {
      @now += 10m * n
      none
    }
    :crash => none
  }
}

fn Model.lacks_room(self, t: Int, kg: Int) -> Bool { @trucks[t].aboard.size + kg > capacity_kg }

fn Model.lacks_mix(self, t: Int, kg: Int, named: LoadId?) -> Bool {
  @trucks[t].aboard.count(each => each.is_from(named)) < kg
}

fn Model.load(edit self, t: Int, kg: Int, batch: Batch) -> Answer {
  if @lacks_room(t, kg) { return :refused("no_room") }

  fresh = @fresh(batch, kg)
  @trucks[t].aboard.extend(fresh)
  @trucks[t].loaded += kg
  @loads.push(ModelLoad { t, expires_at: fresh[0].expires_at, weights: [kg] })
  :created
}

// It makes the correction a kilogram at a time, and then looks for a broken rule.
fn Model.correct(edit self, id: Int, kg: Int) -> Answer {
  if id > @loads.size { return :not_found }

  ModelLoad { t, expires_at, weights } = copy @loads[id - 1]
  was = weights[weights.size - 1]
  var aboard = copy @trucks[t].aboard, ran_out = false
  for _ in was..kg { aboard.push(Kilogram { expires_at, load: id }) }
  for _ in kg..was {
    if aboard.find_where(each => each.load == id) is some(at) {
      _ = aboard.remove(at)
    } else {
      ran_out = true
    }
  }

  if aboard.size > capacity_kg or kg > capacity_kg { return :refused("no_room") }
  if ran_out { return :refused("not_enough_mix") }

  @trucks[t].aboard = aboard
  @trucks[t].loaded += kg - was
  if kg != was { @loads[id - 1].weights.push(kg) }
  :corrected(kg)
}

fn Model.patch(
  edit self,
  t: Int,
  hole: Int,
  kg: Int,
  named: LoadId?,
  is_finished: Bool,
  is_confirmed: Bool = false,
) -> Answer {
  if is_finished and @holes[hole - 1].status == :patched { return :refused("already_patched") }
  if is_finished and @trucks[1 - t].stops.has(hole) and not is_confirmed {
    return :refused("taken")
  }

  if @lacks_mix(t, kg, named) { return :refused("not_enough_mix") }
  if named is none and @hot_aboard(t).size < kg { return :refused("cold_mix") }

  now = @now
  laid = take_off(edit @trucks[t].aboard, kg, each => if named is none {
    each.expires_at > now
  } else {
    each.is_from(named)
  })

  @trucks[t].laid += kg
  @holes[hole - 1].laid += kg
  if is_finished {
    @holes[hole - 1].status = :patched
    @holes[hole - 1].patched_at = now
    @drop_stop(hole)
  }

  :patched(cold_kg: kg - hot_count(laid, now))
}

fn Model.hand_over(edit self, t: Int, kg: Int, named: LoadId?) -> Answer {
  if @lacks_room(1 - t, kg) { return :refused("no_room") }
  if @lacks_mix(t, kg, named) { return :refused("not_enough_mix") }
  if named is none and @hot_aboard(t).size < @trucks[t].aboard.size { return :refused("cold_mix") }

  moved = take_off(edit @trucks[t].aboard, kg, each => each.is_from(named))
  @trucks[1 - t].aboard.extend(moved)
  @trucks[t].handed_over += kg
  @trucks[1 - t].received += kg
  :created
}

fn Model.discard(edit self, t: Int, kg: Int, named: LoadId?) -> Answer {
  if @lacks_mix(t, kg, named) { return :refused("not_enough_mix") }

  _ = take_off(edit @trucks[t].aboard, kg, each => each.is_from(named))
  @trucks[t].discarded += kg
  :created
}

fn Model.assign(edit self, t: Int, hole: Int) -> Answer {
  if @refusal_of(hole) is some(code) { return :refused(code) }

  @trucks[t].stops.push(hole)
  :created
}

fn Model.accept(edit self, t: Int, hole: Int) -> Answer {
  if @refusal_of(hole) is some(code) { return :refused(code) }
  offers = @offers(t)
  offer = offers.first_where(call => call.hole == hole) else return :refused("not_offered")

  @trucks[t].stops.push(hole)
  :accepted(offer)
}

// A plan is for ten minutes from now, so its load can't be a late one.
fn Model.morning_for(self, asked: PlanRequest) -> Morning {
  Morning {
    listed: if asked.has_both { [asked.first, 1 - asked.first] } else { [asked.first] },
    batch: if asked.batch == :late { :usual } else { asked.batch },
    reserve_minutes: (asked.reserve else 0) * 10,
    leaves_at: @now + 10m,
  }
}

fn Model.plan(edit self, asked: PlanRequest) -> Answer {
  morning = @morning_for(asked)
  var leaving = Model { ..copy self, now: morning.leaves_at }
  leaving.play_rounds(morning)

  added = morning.listed.map(t => copy leaving.trucks[t].stops[@trucks[t].stops.size..])
  skipped = morning.listed.flat_map(t => leaving.filled_up(t, morning.batch).skipped)
  unserved_urgent = (leaving.free_holes() + skipped).filter(hole => @is_urgent(hole)).sorted()
  if not asked.is_preview { @trucks = leaving.trucks }
  :planned(ModelPlan { morning, added, unserved_urgent, leaving })
}

fn Model.free_stop(edit self, t: Int, hole: Int) -> Answer {
  if not @trucks[t].stops.has(hole) { return :not_found }

  @trucks[t].stops.retain(stop => stop != hole)
  :removed
}

fn Model.withdraw(edit self, hole: Int) -> Answer {
  if @holes[hole - 1].status == :patched { return :refused("already_patched") }

  @holes[hole - 1].status = :withdrawn
  @holes[hole - 1].was_withdrawn = true
  @drop_stop(hole)
  :changed
}

fn Model.set_urgency(edit self, hole: Int, is_urgent: Bool) -> Answer {
  if @holes[hole - 1].status != :open { return :refused("not_open") }

  @holes[hole - 1].is_urgent = is_urgent
  :changed
}

// ## Acting on both

// Requests take a little time, and the model's take none. So the server's clock is set before each.
// All of the model's times are multiples of 200 ms, which is longer than a request takes.
fn set_clock(now: Moment) { move_clock(now - Moment.from_ms(checkpoint().at)) }

// `crews` has the server's crew for each of the model's trucks.
data Driver { city: City, crews: List<TestCrew>, model: Model }

fn Driver.act(edit self, action: Action) {
  reply = @send(action)
  answer = @model.apply(action)
  expect (reply is none) == (answer is none)
  if reply is some(given) and answer is some(wanted) { @expect_answer(given, wanted) }
}

// Returns none for an action that isn't a request.
fn Driver.send(self, action: Action) -> Reply? {
  (clerk, dispatcher, crews) = (@city.clerk, @city.dispatcher, @crews)
  set_clock(@model.now)
  match action {
    :load(t, n, batch) => {
      loaded_at = @model.now - 1m * batch.minutes_late
      scenes.load(clerk, crews[t].truck, n * 30, loaded_at, batch.mix_c, batch.air_c)
    }
    :correct(id, n) => scenes.correct(clerk, id, n * 30)
    :patch(t, hole, n, named) => crews[t].patch(hole, n * 30, named, is_finished: true)
    :confirm_patch(t, hole, n, named) => {
      crews[t].patch(hole, n * 30, named, is_finished: true, is_confirmed: true)
    }
    :patch_part(t, hole, n, named) => crews[t].patch(hole, n * 30, named, is_finished: false)
    :hand_over(t, n, named) => crews[t].hand_over(crews[1 - t].truck, n * 30, named)
    :discard(t, n, named) => crews[t].discard(n * 30, named)
    :assign(t, hole) => scenes.assign(dispatcher, crews[t].truck, hole)
    :plan(asked) => {
      Morning { listed, batch, reserve_minutes, leaves_at } = @model.morning_for(asked)
      ids = listed.map(t => crews[t].truck)
      scenes.plan(
        dispatcher, ids, leaves_at, reserve_minutes, asked.is_preview, batch.mix_c, batch.air_c,
      )
    }
    :accept(t, hole) =>
      crews[t].accept(hole, @model.trucks[t].spot.north, @model.trucks[t].spot.east)
    :unassign(t, hole) => dispatcher.delete("/trucks/{crews[t].truck}/stops/{hole}")
    :give_up(t, hole) => crews[t].post("stops/{hole}/give-up", "")
    :withdraw(hole) => dispatcher.post("/holes/{hole}/withdraw", "")
    :set_urgency(hole, is_urgent) => scenes.set_urgency(dispatcher, hole, is_urgent)
    :drive_to(_, _) | :pass(_) => none
    :crash => {
      kill()
      start([])
      none
    }
  }
}

fn Driver.expect_answer(self, reply: Reply, answer: Answer) {
  match answer {
    :created => expect reply.status() == 201
    :changed => expect reply.status() == 200
    :removed => expect reply.status() == 204
    :not_found => expect reply.status() == 404
    :refused(code) => expect reply.status() == 409 and reply.text_at("code") == code
    :corrected(kg) => expect reply.status() == 200 and reply.int_at("kg") == kg
    :patched(cold_kg) => expect reply.status() == 201 and reply.int_at("cold_kg") == cold_kg
    :accepted(call) => expect reply.status() == 201 and call_at(reply, "") == call
    :planned(plan) => @expect_plan(reply, plan)
  }
}

fn Driver.expect_plan(self, reply: Reply, plan: ModelPlan) {
  expect reply.status() == 201
  expect ints_in(reply, "trucks", "truck_id") == plan.morning.listed.map(t => @crews[t].truck)
  for at, t in plan.morning.listed {
    expect reply.json_at("trucks.{at}.added_hole_ids") == json.encode(plan.added[at])
    expect_load_size(reply, "trucks.{at}.", plan.leaving, t, plan.morning.batch)
  }

  expect reply.json_at("unserved_urgent_hole_ids") == json.encode(plan.unserved_urgent)
}

// Whatever the model says, a truck loses a stop only by its own crew, a dispatcher, or a patch
// that's confirmed.
fn Action.may_end_stop_of(self, truck: Int) -> Bool {
  match self {
    :patch(t, _, _, _) | :give_up(t, _) | :unassign(t, _) => t == truck
    :confirm_patch(_, _, _, _) | :withdraw(_) => true
    else => false
  }
}

// ## Comparing them

fn moment_at(reply: Reply, path: Str) -> Moment { scenes.moment(reply.text_at(path)) }

fn call_at(reply: Reply, prefix: Str) -> Call {
  Call {
    hole: reply.int_at("{prefix}hole_id"),
    kg: reply.int_at("{prefix}need_kg"),
    meters: reply.int_at("{prefix}distance_m"),
    done: moment_at(reply, "{prefix}finishes_at").round_down(200ms),
  }
}

fn calls_in(reply: Reply, list: Str) -> List<Call> {
  List.filled_by(reply.int_at("{list}.size"), i => call_at(reply, "{list}.{i}."))
}

fn expect_drive(reply: Reply, prefix: Str, drive: Drive) {
  expect calls_in(reply, "{prefix}visits") == drive.calls
  expect reply.json_at("{prefix}skipped_hole_ids") == json.encode(drive.skipped)
}

fn Driver.compare_mix(self, t: Int) {
  (crew, truck) = (@crews[t], @model.trucks[t])
  set_clock(@model.now)
  shown = admin().get("/trucks/{crew.truck}")
  usable = hot_count(truck.aboard, @model.now)
  expect (shown.int_at("usable_kg"), shown.int_at("cold_kg"))
    == (usable, truck.aboard.size - usable)

  in_order = truck.aboard.sorted_by(each => (each.expires_at, each.load))
  expect List.filled_by(
    shown.int_at("lots.size"),
    i => (
      shown.int_at("lots.{i}.load_id"),
      shown.int_at("lots.{i}.kg"),
      moment_at(shown, "lots.{i}.expires_at"),
    ),
  )
    == in_order
      .chunks_by(each => each.load)
      .map(lot => (lot[0].load, Int(lot.size), lot[0].expires_at))

  expect scenes.balance("/trucks/{crew.truck}/balance") == [
    truck.loaded,
    truck.received,
    truck.laid,
    truck.handed_over,
    truck.discarded,
    truck.aboard.size,
  ]
}

fn Driver.compare_schedule_and_offers(self, t: Int) {
  (crew, here, drive) = (@crews[t], @model.trucks[t].spot, @model.schedule(t))
  expect scenes.stop_ids(crew.truck) == @model.trucks[t].stops

  set_clock(@model.now)
  schedule = crew.get_at("schedule", here.north, here.east)
  expect_drive(schedule, "", drive)
  expect schedule.int_at("spare_kg") == hot_count(drive.aboard, drive.time)

  set_clock(@model.now)
  offered = crew.get_at("offers", here.north, here.east)
  expect calls_in(offered, "offers") == @model.offers(t)
  expect offered.int_at("spare_kg") == hot_count(drive.aboard, drive.time)
}

fn Driver.compare_load_size(self, t: Int, batch: Batch) {
  set_clock(@model.now)
  sized = scenes.load_size(admin(), @crews[t].truck, mix_c: batch.mix_c, air_c: batch.air_c)
  expect_load_size(sized, "", @model, t, batch)
}

// The load is for the stops that a full truck would make, and a kilogram less wouldn't do.
fn expect_load_size(sized: Reply, prefix: Str, model: Model, t: Int, batch: Batch) {
  full = model.filled_up(t, batch)
  expect_drive(sized, prefix, full)
  expect sized.int_at("{prefix}discard_first_kg")
    == model.trucks[t].aboard.size - model.hot_aboard(t).size

  kg = sized.int_at("{prefix}load_kg")
  expect model.drive_with_load(t, batch, kg).calls == full.calls
  expect kg == 0 or model.drive_with_load(t, batch, kg - 1).calls != full.calls
}

fn Driver.compare_loads(self) {
  for i, load in @model.loads {
    shown = admin().get("/loads/{i + 1}")
    expect shown.int_at("load.truck_id") == @crews[load.t].truck
    expect moment_at(shown, "load.expires_at") == load.expires_at
    expect ints_in(shown, "corrections", "from_kg") + [shown.int_at("load.kg")] == load.weights
    expect ints_in(shown, "corrections", "to_kg") == load.weights[1..]
  }
}

fn Driver.compare_holes(self) {
  shown = admin().get("/holes")
  expect ints_in(shown, "items", "laid_kg") == @model.holes.map(hole => hole.laid)
  for i, hole in @model.holes {
    expect shown.text_at("items.{i}.status") == hole.status.name
    expect shown.json_at("items.{i}.is_urgent") == "{hole.is_urgent}"
    if hole.patched_at is some(at) {
      expect moment_at(shown, "items.{i}.patched_at").round_down(200ms) == at
    }
  }

  learned = admin().get("/estimates")
  for size in ["small", "medium", "large"] {
    expect learned.int_at("{size}.percent") == @model.percent(size)
    expect learned.int_at("{size}.patches") == @model.samples(size).size
  }
}

// Each run begins with stops on both trucks, and with loads that have 70, 33 and 170 minutes left,
// so that a few actions can reach an expiry.
const opening: List<Action> = [
  :load(0, 8, :usual),
  :pass(10),
  :load(0, 3, :wintry),
  :load(1, 6, :usual),
  :assign(0, 2),
  :assign(0, 5),
  :assign(1, 4),
  :assign(1, 1),
]

fn play(actions: [Action]) {
  with_city(city => {
    crews = [new_crew("A", capacity_kg), new_crew("B", capacity_kg)]
    for site in sites {
      _ = city.add_hole(reported_kg(site.reported_kg), km(site.spot.north, site.spot.east))
    }

    var driver = Driver { city, crews, model: Model(now: Clock.now().round_up(1m)) }
    for action in opening { driver.act(action) }
    for step, action in actions {
      stops = crews.map(crew => scenes.stop_ids(crew.truck))
      driver.act(action)
      for t, crew in crews {
        if not action.may_end_stop_of(t) {
          expect scenes.stop_ids(crew.truck).starts_with(stops[t])
        }
      }

      driver.compare_loads()
      driver.compare_holes()
      for t in 0..crews.size {
        driver.compare_mix(t)
        driver.compare_schedule_and_offers(t)
        driver.compare_load_size(t, if (step + t) % 2 == 0 { :usual } else { :wintry })
      }
    }
  })
}

type Actions = List<Action> where it.size <= 16

test "the server agrees with a model that follows each kilogram" (actions: Actions) {
  set_time_limit(5m)
  play(actions)
}

type Share = Int where 1 <= it <= 3  // In thirties, so that the trucks have enough for several.
type HoleEvent = lay(Which, Share) | finish(Which, Share) | confirm(Which, Share) | withdraw | pass
type HoleEvents = List<HoleEvent> where it.size <= 6

// Those runs seldom come back to a hole.
test "the server agrees with the model on one hole, in whatever order its entries come" (
  hole: HoleId,
  events: HoleEvents,
) {
  set_time_limit(5m)
  play(events.map(event => match event {
    :lay(t, n) => Action.patch_part(t, hole, n, none)
    :finish(t, n) => Action.patch(t, hole, n, none)
    :confirm(t, n) => Action.confirm_patch(t, hole, n, none)
    :withdraw => Action.withdraw(hole)
    :pass => Action.pass(4)
  }))
}

// The holes are the other truck's stop, its own and a free one. Load 3 is on the other truck.
test "the server agrees with the model on each entry that a crew can make for a hole" {
  set_time_limit(5m)
  hole = each(1, 2, 3)
  play([
    :patch_part(0, hole, 1, none),
    :patch(0, hole, 1, 3),
    :patch(0, hole, 1, none),
    :give_up(0, hole),
    :accept(0, hole),
    :confirm_patch(0, hole, 1, 3),
    :confirm_patch(0, hole, 1, none),
  ])
}

type LoadEvent =
  | correct(Weight)
  | lay(Which, Share)
  | hand_over(Which, Share)
  | discard(Which, Share)
  | reload(Thirties)
  | pass

type LoadEvents = List<LoadEvent> where it.size <= 8

// Nor to a load. This is the first, of 240 kg, and it's cold after a pass.
test "the server agrees with the model on one load, in whatever order it's used and corrected" (
  events: LoadEvents,
) {
  set_time_limit(5m)
  play(events.map(event => match event {
    :correct(n) => Action.correct(1, n)
    :lay(t, n) => Action.patch_part(t, 2, n, 1)
    :hand_over(t, n) => Action.hand_over(t, n, 1)
    :discard(t, n) => Action.discard(t, n, 1)
    :reload(n) => Action.load(0, n, :usual)
    :pass => Action.pass(7)
  }))
}

// Truck 0 has 240 kg of load 1 and 90 of load 2. Neither, the second or both have expired.
test "the server agrees with the model on a handover, however late it's recorded" {
  set_time_limit(5m)
  named: List<LoadId?> = [none, 1, 2, 3]
  load = named[each(0..4)]
  play([
    :pass(each(3, 4, 7)),
    :hand_over(0, 4, load),
    :hand_over(0, 2, load),
    :hand_over(1, 1, none),
    :hand_over(1, 1, load),
  ])
}

type FewHoles = List<HoleId> where it.size <= 4

// Nor do they often plan with several urgent holes.
test "the server agrees with the model on a plan, whichever holes are urgent" (
  urgent: FewHoles,
  asked: PlanRequest,
) {
  set_time_limit(5m)
  play(urgent.map(hole => Action.set_urgency(hole, true)) + [Action.plan(asked)])
}

// Generated runs are too short to learn much, so this one takes every kind of action, and patches
// all five holes of one size.
test "the server agrees with the model through a long day" {
  set_time_limit(2m)
  play([
    :patch_part(0, 2, 1, 1),
    :set_urgency(6, true),
    :set_urgency(3, true),
    :hand_over(0, 3, none),
    :load(1, 4, :late),
    :accept(1, 3),
    :drive_to(0, 2),
    :patch(0, 2, 2, none),
    :accept(0, 6),
    :pass(4),
    :patch(1, 1, 2, 3),
    :give_up(1, 5),
    :give_up(0, 5),
    :hand_over(1, 2, 2),
    :hand_over(1, 2, 3),
    :withdraw(4),
    :withdraw(1),
    :assign(0, 4),
    :set_urgency(4, true),
    :set_urgency(3, false),
    :patch_part(1, 4, 1, none),
    :crash,
    :load(0, 8, :summery),
    :load(0, 8, :cool),
    :discard(0, 2, 5),
    :assign(0, 8),
    :assign(0, 7),
    :assign(1, 9),
    :pass(3),
    :confirm_patch(0, 3, 1, none),
    :patch(1, 5, 2, none),
    :patch(0, 6, 4, none),
    :unassign(0, 8),
    :load(1, 8, :cool),
    :confirm_patch(1, 7, 8, none),
    :drive_to(1, 7),
    :patch(1, 4, 6, none),
    :patch_part(1, 4, 1, 2),
    :patch(1, 4, 3, 4),
    :confirm_patch(0, 9, 3, none),
    :patch(0, 9, 1, none),
    :patch_part(0, 9, 1, none),
    :plan(PlanRequest { first: 1, has_both: true, batch: :usual, reserve: 2, is_preview: false }),
    :pass(10),
    :discard(0, 3, none),
    :discard(1, 8, none),
    :correct(1, 10),
    :correct(3, 7),
  ])
}

test "the server agrees with the model on corrections, at each limit" {
  set_time_limit(2m)
  play([
    :correct(4, 1),
    :correct(1, 18),  // The truck also has 90 kg of another load.
    :correct(1, 17),
    :correct(1, 17),
    :hand_over(0, 4, 1),
    :patch(0, 2, 2, 1),
    :correct(1, 5),
    :correct(1, 6),  // It has none of this load left.
    :plan(PlanRequest { first: 0, has_both: true, batch: :usual, reserve: 2, is_preview: false }),
    :hand_over(1, 1, 1),
    :correct(1, 5),  // What's handed back can be taken off.
    :correct(3, 1),
    :pass(7),
    :crash,
    :correct(2, 21),
    :correct(2, 20),
    :correct(1, 6),
    :discard(0, 8, 2),
    :correct(2, 21),  // There's room for the difference, but the load would never have fitted.
  ])
}
