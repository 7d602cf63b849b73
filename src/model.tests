// A plain, slow model of the whole service, which follows each kilogram by itself. `Model.apply`
// takes an action and says what the server should answer. It sends no request, and it must call
// none of the server's code, or one slip would change both. Throughout, `t` is a truck's position
// in `Model.trucks`.
import ./scenes { km }

// ## The city

pub data Spot { north: Int, east: Int }  // In kilometers from the plant.
pub data Site { spot: Spot, reported_kg: Int }

const plant = Spot { north: 0, east: 0 }
pub const capacity_kg = 600

// The holes, whose ids count from 1. Some are at the ends of a size, and two are in one place.
pub const sites: List<Site> = [
  Site { spot: plant, reported_kg: 60 },
  Site { spot: Spot { north: 1, east: -1 }, reported_kg: 48 },
  Site { spot: Spot { north: 1, east: -1 }, reported_kg: 51 },
  Site { spot: Spot { north: 0, east: 3 }, reported_kg: 201 },
  Site { spot: Spot { north: 5, east: 0 }, reported_kg: 60 },
  Site { spot: Spot { north: 2, east: 4 }, reported_kg: 30 },
  Site { spot: Spot { north: -2, east: 7 }, reported_kg: 198 },
  Site { spot: Spot { north: 4, east: 3 }, reported_kg: 240 },
  Site { spot: Spot { north: -4, east: 11 }, reported_kg: 60 },
]

// Where it is on a globe whose radius is 1.
fn Spot.on_globe(self) -> (F64, F64, F64) {
  position = km(@north, @east)
  (lat, lon) = (position.lat.to_radians(), position.lon.to_radians())
  (lat.cos() * lon.cos(), lat.cos() * lon.sin(), lat.sin())
}

fn Spot.meters_to(self, other: Spot) -> Int {
  (a, b) = (@on_globe(), other.on_globe())
  chord = ((a.0 - b.0).powi(2) + (a.1 - b.1).powi(2) + (a.2 - b.2).powi(2)).sqrt()
  (6_371_000.0 * 2.0 * (chord / 2.0).asin()).ceil().to_int() else panic("it's a small city")
}

// What the plant loads. A later load often expires before an earlier one.
pub table Batch | mix_c: Int | air_c: Int | lasts_minutes: Int | minutes_late: Int {
  usual         | 160        | 10         | 170                | 0
  cool          | 130        | 10         | 76                 | 0
  wintry        | 120        | -10        | 33                 | 0
  summery       | 200        | 30         | 316                | 0
  late          | 160        | 10         | 170                | 120
}

// ## What the model remembers

pub data Kilogram { expires_at: Moment, load: Int }

pub data ModelTruck {
  spot: Spot,
  aboard: List<Kilogram> = [],
  stops: List<Int> = [],
  loaded: Int = 0,
  received: Int = 0,
  laid: Int = 0,
  handed_over: Int = 0,
  discarded: Int = 0,
}

pub type HoleStatus = open | patched | withdrawn

pub data ModelHole {
  site: Site,
  status: HoleStatus = :open,
  laid: Int = 0,
  patched_at: Moment? = none,
  was_withdrawn: Bool = false,
  is_urgent: Bool = false,
}

// `weights` has each that it's had, oldest first.
pub data ModelLoad { t: Int, expires_at: Moment, weights: List<Int> }

pub data Model {
  now: Moment,
  trucks: List<ModelTruck>,
  holes: List<ModelHole>,
  loads: List<ModelLoad> = [],
}

// Two empty trucks, and an open hole at each site.
pub fn Model.new(now: Moment) -> Model {
  Model {
    now,
    trucks: [
      ModelTruck { spot: Spot { north: -1, east: 2 } },
      ModelTruck { spot: Spot { north: 2, east: 1 } },
    ],
    holes: sites.map(site => ModelHole { site }),
  }
}

fn size_of(kg: Int) -> Str {
  if kg < 50 { "small" } else if kg < 200 { "medium" } else { "large" }
}

// The holes of a size that the service should have learned from.
pub fn Model.samples(self, size: Str) -> List<ModelHole> {
  @holes.filter(
    hole => hole.status == :patched
      and not hole.was_withdrawn
      and size_of(hole.site.reported_kg) == size
  )
}

fn Site.estimate(self, percent: Int) -> Int { (@reported_kg * percent).ceil_div(100) }

// It tries each percentage in turn, until the estimate would have been enough.
fn ModelHole.least_percent(self) -> Int {
  var percent = 1
  while @site.estimate(percent) < @laid { percent += 1 }
  percent
}

// The least percentage that would have filled three in four of those, with 150 standing in until
// there are five.
pub fn Model.percent(self, size: Str) -> Int {
  var took = @samples(size).map(hole => hole.least_percent())
  while took.size < 5 { took.push(150) }
  took.filter(percent => 4 * took.count(other => other <= percent) >= 3 * took.size).min()
    else panic("the largest fills all")
}

// Each kilogram that's laid takes one off the estimate, unless that would leave under a third of
// it.
fn Model.need(self, hole: Int) -> Int {
  site = @holes[hole - 1].site
  estimate = site.estimate(@percent(size_of(site.reported_kg)))
  var need = estimate
  for _ in 0..@holes[hole - 1].laid {
    if 3 * (need - 1) >= estimate { need -= 1 }
  }

  need
}

// Why the hole can't become a stop.
fn Model.refusal_of(self, hole: Int) -> Str? {
  if @holes[hole - 1].status != :open { return "not_open" }
  if @trucks.any(truck => truck.stops.has(hole)) { "taken" } else { none }
}

fn Model.is_urgent(self, hole: Int) -> Bool { @holes[hole - 1].is_urgent }

fn Model.drop_stop(edit self, hole: Int) {
  for edit truck in @trucks { truck.stops.retain(stop => stop != hole) }
}

pub fn hot_count(aboard: [Kilogram], at: Moment) -> Int {
  aboard.count(each => each.expires_at > at)
}

// Takes off up to `kg` of the kilograms that suit, oldest first.
fn take_off(edit aboard: List<Kilogram>, kg: Int, suits: fn(Kilogram) -> Bool) -> List<Kilogram> {
  var taken = List<Kilogram>(), left = List<Kilogram>()
  for each in aboard.sorted_by(one => (one.expires_at, one.load)) {
    if taken.size < kg and suits(each) { taken.push(each) } else { left.push(each) }
  }

  aboard = left
  taken
}

fn Kilogram.is_from(self, named: LoadId?) -> Bool { named is none or named == @load }

// ## Looking ahead

pub data Call { hole: Int, kg: Int, meters: Int, done: Moment }

pub data Drive {
  aboard: List<Kilogram>,
  spot: Spot,
  time: Moment,
  calls: List<Call> = [],
  skipped: List<Int> = [],
}

// The call that the truck would make at this hole next, unless there wouldn't be enough hot mix.
fn Model.next_call(self, drive: Drive, hole: Int) -> Call? {
  (kg, meters) = (@need(hole), drive.spot.meters_to(@holes[hole - 1].site.spot))
  done = drive.time + 1h * meters / 18_000 + 10m + 1m * kg / 20
  if hot_count(drive.aboard, done) < kg { none } else { Call { hole, kg, meters, done } }
}

fn Model.drive(self, t: Int, from: Spot, aboard: [Kilogram]) -> Drive {
  var drive = Drive { aboard: copy aboard, spot: from, time: @now }
  for hole in @trucks[t].stops {
    if @next_call(drive, hole) is some(call) {
      _ = take_off(edit drive.aboard, call.kg, each => each.expires_at > call.done)
      drive.spot = @holes[hole - 1].site.spot
      drive.time = call.done
      drive.calls.push(call)
    } else {
      drive.skipped.push(hole)
    }
  }

  drive
}

pub fn Model.schedule(self, t: Int) -> Drive { @drive(t, @trucks[t].spot, @trucks[t].aboard) }

pub fn Model.offers(self, t: Int) -> List<Call> {
  drive = @schedule(t)
  nearest_first = @free_holes()
    .filter_map(hole => @next_call(drive, hole))
    .filter(call => call.meters <= 5000)
    .sorted_by(call => call.meters)
  nearest_first.filter(call => @is_urgent(call.hole))
    + nearest_first.filter(call => not @is_urgent(call.hole))
}

fn Model.fresh(self, batch: Batch, kg: Int) -> List<Kilogram> {
  expires_at = @now + 1m * (batch.lasts_minutes - batch.minutes_late)
  List.filled(kg, Kilogram { expires_at, load: @loads.size + 1 })
}

// ## Planning

// `listed` has the trucks that a plan is for, in order.
pub data Morning { listed: List<Int>, batch: Batch, reserve_minutes: Int, leaves_at: Moment }

pub fn Model.hot_aboard(self, t: Int) -> List<Kilogram> {
  @trucks[t].aboard.filter(each => each.expires_at > @now)
}

// The truck leaves the plant now, with its hot mix and a fresh load of this weight.
pub fn Model.drive_with_load(self, t: Int, batch: Batch, kg: Int) -> Drive {
  @drive(t, plant, @hot_aboard(t) + @fresh(batch, kg))
}

// The drive that a load's size goes by.
pub fn Model.filled_up(self, t: Int, batch: Batch) -> Drive {
  @drive_with_load(t, batch, capacity_kg - @hot_aboard(t).size)
}

fn Model.free_holes(self) -> List<Int> {
  List.filled_by(sites.size, i => i + 1).filter(hole => @refusal_of(hole) is none)
}

// The calls that a truck could make next, at those of the holes that fit it.
fn Model.fitting(self, t: Int, holes: [Int], morning: Morning) -> List<Call> {
  drive = @filled_up(t, morning.batch)
  last_moment = @fresh(morning.batch, 1)[0].expires_at - 1m * morning.reserve_minutes
  holes
    .filter_map(hole => @next_call(drive, hole))
    .filter(call => @is_urgent(call.hole) or call.done <= last_moment)
}

fn Model.give_to_soonest(edit self, hole: Int, morning: Morning) -> Bool {
  bids = morning.listed.flat_map(t => @fitting(t, [hole], morning).map(call => (t, call.done)))
  (winner, _) = bids.sorted_by(bid => bid.1).first() else return false
  @trucks[winner].stops.push(hole)
  true
}

fn Model.play_rounds(edit self, morning: Morning) {
  for hole in @free_holes().filter(each => @is_urgent(each)) { _ = @give_to_soonest(hole, morning) }

  var turns = morning.listed.size
  for hole in @free_holes().filter(each => not @is_urgent(each)) {
    if turns > 0 and @give_to_soonest(hole, morning) { turns -= 1 }
  }

  loop {
    able = morning.listed.filter(t => not @fitting(t, @free_holes(), morning).is_empty())
    next = able.sorted_by(t => @filled_up(t, morning.batch).time).first() else return
    nearest = @fitting(next, @free_holes(), morning).sorted_by(call => call.meters)[0]
    @trucks[next].stops.push(nearest.hole)
  }
}

// ## Actions, and their answers

pub type Which = Int where 0 <= it <= 1
pub type HoleId = Int where 1 <= it <= 9
pub type LoadId = Int where 1 <= it <= 5
pub type Thirties = Int where 1 <= it <= 8  // Of kilograms.
pub type Tens = Int where 1 <= it <= 10     // Of minutes.
pub type Weight = Int where 1 <= it <= 21   // In thirties, up to more than a truck holds.

// `first` is the truck that's listed first.
pub data PlanRequest {
  first: Which,
  has_both: Bool,
  batch: Batch,
  reserve: Tens?,
  is_preview: Bool,
}

pub type Action =
  | load(Which, Thirties, Batch)
  | correct(LoadId, Weight)
  | patch(Which, HoleId, Thirties, LoadId?)
  | confirm_patch(Which, HoleId, Thirties, LoadId?)
  | patch_part(Which, HoleId, Thirties, LoadId?)
  | hand_over(Which, Thirties, LoadId?)
  | discard(Which, Thirties, LoadId?)
  | assign(Which, HoleId)
  | plan(PlanRequest)
  | accept(Which, HoleId)
  | unassign(Which, HoleId)
  | give_up(Which, HoleId)
  | withdraw(HoleId)
  | set_urgency(HoleId, Bool)
  | drive_to(Which, HoleId)
  | pass(Tens)
  | crash

// What the server should answer.
pub type Answer =
  | created
  | changed
  | removed
  | not_found
  | refused(code: Text)
  | corrected(kg: Int)
  | patched(cold_kg: Int)
  | accepted(Call)
  | planned(ModelPlan)

// `added` has the new stops of each listed truck, and `leaving` is the city as they set out.
pub data ModelPlan {
  morning: Morning,
  added: List<List<Int>>,
  unserved_urgent: List<Int>,
  leaving: Model,
}

// Returns none for an action that isn't a request.
pub fn Model.apply(edit self, action: Action) -> Answer? {
  match action {
    :load(t, n, batch) => @load(t, n * 30, batch)
    :correct(id, n) => @correct(id, n * 30)
    :patch(t, hole, n, named) => @patch(t, hole, n * 30, named, is_finished: true)
    :confirm_patch(t, hole, n, named) => {
      @patch(t, hole, n * 30, named, is_finished: true, is_confirmed: true)
    }
    :patch_part(t, hole, n, named) => @patch(t, hole, n * 30, named, is_finished: false)
    :hand_over(t, n, named) => @hand_over(t, n * 30, named)
    :discard(t, n, named) => @discard(t, n * 30, named)
    :assign(t, hole) => @assign(t, hole)
    :plan(asked) => @plan(asked)
    :accept(t, hole) => @accept(t, hole)
    :unassign(t, hole) | :give_up(t, hole) => @free_stop(t, hole)
    :withdraw(hole) => @withdraw(hole)
    :set_urgency(hole, is_urgent) => @set_urgency(hole, is_urgent)
    :drive_to(t, hole) => {
      @trucks[t].spot = sites[hole - 1].spot
      none
    }
    :pass(n) => {
      @now += 10m * n
      none
    }
    :crash => none
  }
}

fn Model.lacks_room(self, t: Int, kg: Int) -> Bool { @trucks[t].aboard.size + kg > capacity_kg }

fn Model.lacks_mix(self, t: Int, kg: Int, named: LoadId?) -> Bool {
  @trucks[t].aboard.count(each => each.is_from(named)) < kg
}

fn Model.load(edit self, t: Int, kg: Int, batch: Batch) -> Answer {
  if @lacks_room(t, kg) { return :refused("no_room") }

  fresh = @fresh(batch, kg)
  @trucks[t].aboard.extend(fresh)
  @trucks[t].loaded += kg
  @loads.push(ModelLoad { t, expires_at: fresh[0].expires_at, weights: [kg] })
  :created
}

// It makes the correction a kilogram at a time, and then looks for a broken rule.
fn Model.correct(edit self, id: Int, kg: Int) -> Answer {
  if id > @loads.size { return :not_found }

  ModelLoad { t, expires_at, weights } = copy @loads[id - 1]
  was = weights[weights.size - 1]
  var aboard = copy @trucks[t].aboard, ran_out = false
  for _ in was..kg { aboard.push(Kilogram { expires_at, load: id }) }
  for _ in kg..was {
    if aboard.find_where(each => each.load == id) is some(at) {
      _ = aboard.remove(at)
    } else {
      ran_out = true
    }
  }

  if aboard.size > capacity_kg or kg > capacity_kg { return :refused("no_room") }
  if ran_out { return :refused("not_enough_mix") }

  @trucks[t].aboard = aboard
  @trucks[t].loaded += kg - was
  if kg != was { @loads[id - 1].weights.push(kg) }
  :corrected(kg)
}

fn Model.patch(
  edit self,
  t: Int,
  hole: Int,
  kg: Int,
  named: LoadId?,
  is_finished: Bool,
  is_confirmed: Bool = false,
) -> Answer {
  if is_finished and @holes[hole - 1].status == :patched { return :refused("already_patched") }
  if is_finished and @trucks[1 - t].stops.has(hole) and not is_confirmed {
    return :refused("taken")
  }

  if @lacks_mix(t, kg, named) { return :refused("not_enough_mix") }
  if named is none and @hot_aboard(t).size < kg { return :refused("cold_mix") }

  now = @now
  laid = take_off(edit @trucks[t].aboard, kg, each => if named is none {
    each.expires_at > now
  } else {
    each.is_from(named)
  })

  @trucks[t].laid += kg
  @holes[hole - 1].laid += kg
  if is_finished {
    @holes[hole - 1].status = :patched
    @holes[hole - 1].patched_at = now
    @drop_stop(hole)
  }

  :patched(cold_kg: kg - hot_count(laid, now))
}

fn Model.hand_over(edit self, t: Int, kg: Int, named: LoadId?) -> Answer {
  if @lacks_room(1 - t, kg) { return :refused("no_room") }
  if @lacks_mix(t, kg, named) { return :refused("not_enough_mix") }
  if named is none and @hot_aboard(t).size < @trucks[t].aboard.size { return :refused("cold_mix") }

  moved = take_off(edit @trucks[t].aboard, kg, each => each.is_from(named))
  @trucks[1 - t].aboard.extend(moved)
  @trucks[t].handed_over += kg
  @trucks[1 - t].received += kg
  :created
}

fn Model.discard(edit self, t: Int, kg: Int, named: LoadId?) -> Answer {
  if @lacks_mix(t, kg, named) { return :refused("not_enough_mix") }

  _ = take_off(edit @trucks[t].aboard, kg, each => each.is_from(named))
  @trucks[t].discarded += kg
  :created
}

fn Model.assign(edit self, t: Int, hole: Int) -> Answer {
  if @refusal_of(hole) is some(code) { return :refused(code) }

  @trucks[t].stops.push(hole)
  :created
}

fn Model.accept(edit self, t: Int, hole: Int) -> Answer {
  if @refusal_of(hole) is some(code) { return :refused(code) }
  offers = @offers(t)
  offer = offers.first_where(call => call.hole == hole) else return :refused("not_offered")

  @trucks[t].stops.push(hole)
  :accepted(offer)
}

// A plan is for ten minutes from now, so its load can't be a late one.
pub fn Model.morning_for(self, asked: PlanRequest) -> Morning {
  Morning {
    listed: if asked.has_both { [asked.first, 1 - asked.first] } else { [asked.first] },
    batch: if asked.batch == :late { :usual } else { asked.batch },
    reserve_minutes: (asked.reserve else 0) * 10,
    leaves_at: @now + 10m,
  }
}

fn Model.plan(edit self, asked: PlanRequest) -> Answer {
  morning = @morning_for(asked)
  var leaving = Model { ..copy self, now: morning.leaves_at }
  leaving.play_rounds(morning)

  added = morning.listed.map(t => copy leaving.trucks[t].stops[@trucks[t].stops.size..])
  skipped = morning.listed.flat_map(t => leaving.filled_up(t, morning.batch).skipped)
  unserved_urgent = (leaving.free_holes() + skipped).filter(hole => @is_urgent(hole)).sorted()
  if not asked.is_preview { @trucks = leaving.trucks }
  :planned(ModelPlan { morning, added, unserved_urgent, leaving })
}

fn Model.free_stop(edit self, t: Int, hole: Int) -> Answer {
  if not @trucks[t].stops.has(hole) { return :not_found }

  @trucks[t].stops.retain(stop => stop != hole)
  :removed
}

fn Model.withdraw(edit self, hole: Int) -> Answer {
  if @holes[hole - 1].status == :patched { return :refused("already_patched") }

  @holes[hole - 1].status = :withdrawn
  @holes[hole - 1].was_withdrawn = true
  @drop_stop(hole)
  :changed
}

fn Model.set_urgency(edit self, hole: Int, is_urgent: Bool) -> Answer {
  if @holes[hole - 1].status != :open { return :refused("not_open") }

  @holes[hole - 1].is_urgent = is_urgent
  :changed
}
