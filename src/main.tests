// The whole server against a plain model, which follows each kilogram by itself and calls none of
// the server's code.
import keys
import server/scenarios { Reply, kill, start, wait }
import ./scenes { City, TestCrew, admin, ints_in, new_crew, with_city }

with scenarios
with Keys, keys.KeyChecks = scenes.secrets()

// The second at which it expires.
type Kilogram = Int

data ModelTruck {
  aboard: List<Kilogram> = [],
  stops: List<Int> = [],
  loaded: Int = 0,
  received: Int = 0,
  laid: Int = 0,
  handed_over: Int = 0,
  discarded: Int = 0,
}

// Every hole is reported as 60 kg. Their ids count from 1.
const hole_km: List<Int> = [0, 1, 3, 5, 8, 12]
const capacity_kg = 600

data Model { now: Int = 0, trucks: List<ModelTruck>, patched: Map<Int, Int> = Map() }

// The least that would have filled three in four of the patched holes, with 90 kg standing in until
// there are five.
fn Model.need(self) -> Int {
  var took = @patched.values()
  while took.size < 5 { took.push(90) }
  took.filter(kg => 4 * took.count(other => other <= kg) >= 3 * took.size).min()
    else panic("the largest fills all")
}

fn Model.is_free(self, hole: Int) -> Bool {
  not @patched.has(hole) and not @trucks.any(truck => truck.stops.has(hole))
}

// Takes off up to `kg` of the kilograms that expire after `at`, oldest first.
fn take_off(edit aboard: List<Kilogram>, kg: Int, at: Int) -> List<Kilogram> {
  aboard.sort()
  first = aboard.count(expiry => expiry <= at)
  last = min(first + kg, aboard.size)
  taken = copy aboard[first..last]
  aboard.remove_range(first, last)
  taken
}

data Drive { aboard: List<Kilogram>, km: Int, time: Int }

// Goes to a hole and fills it, unless there wouldn't be enough hot mix.
fn Drive.fill(edit self, hole: Int, kg: Int) -> Bool {
  done = @time + (hole_km[hole - 1] - @km).abs() * 200 + 600 + kg * 3
  if @aboard.count(expiry => expiry > done) < kg { return false }
  _ = take_off(edit @aboard, kg, done)
  @km = hole_km[hole - 1]
  @time = done
  true
}

fn Model.offers(self, truck: Int) -> List<Int> {
  var drive = Drive { aboard: @trucks[truck].aboard, km: 0, time: @now }
  for stop in @trucks[truck].stops { _ = drive.fill(stop, @need()) }

  var offers = List<Int>()
  for hole in 1..=hole_km.size {
    var attempt = copy drive
    is_near = (hole_km[hole - 1] - drive.km).abs() <= 5
    if @is_free(hole) and is_near and attempt.fill(hole, @need()) { offers.push(hole) }
  }

  offers.sorted_by(hole => (hole_km[hole - 1] - drive.km).abs())
}

type Which = Int where 0 <= it <= 1
type HoleId = Int where 1 <= it <= 6
type Thirties = Int where 1 <= it <= 8  // Of kilograms.
type Tens = Int where 1 <= it <= 10     // Of minutes.

type Action =
  | load(Which, Thirties)
  | patch(Which, HoleId, Thirties)
  | hand_over(Which, Thirties)
  | discard(Which, Thirties)
  | assign(Which, HoleId)
  | accept(Which, HoleId)
  | pass(Tens)
  | crash

type Actions = List<Action> where it.size <= 16

// Expects the server to agree with the model on whether something is allowed, and returns that.
fn agreed(reply: Reply, is_allowed: Bool) -> Bool {
  expect reply.status() == if is_allowed { 201 } else { 409 }
  is_allowed
}

fn Model.act(edit self, action: Action, city: City, crews: [TestCrew]) {
  match action {
    :load(t, n) => {
      reply = scenes.load(city.clerk, crews[t].truck, n * 30)
      if not agreed(reply, @trucks[t].aboard.size + n * 30 <= capacity_kg) { return }
      @trucks[t].aboard.grow_by(n * 30, @now + 170 * 60)
      @trucks[t].loaded += n * 30
    }
    :patch(t, hole, n) => {
      is_allowed = not @patched.has(hole) and n * 30 <= @trucks[t].aboard.size
      if not agreed(crews[t].patch(hole, n * 30), is_allowed) { return }
      hot = take_off(edit @trucks[t].aboard, n * 30, @now)
      _ = take_off(edit @trucks[t].aboard, n * 30 - hot.size, 0)
      @trucks[t].laid += n * 30
      @patched[hole] = n * 30
      for edit truck in @trucks { truck.stops.retain(stop => stop != hole) }
    }
    :hand_over(t, n) => {
      is_allowed = n * 30 <= @trucks[t].aboard.count(expiry => expiry > @now)
        and @trucks[1 - t].aboard.size + n * 30 <= capacity_kg
      if not agreed(crews[t].hand_over(crews[1 - t].truck, n * 30), is_allowed) { return }
      moved = take_off(edit @trucks[t].aboard, n * 30, @now)
      @trucks[1 - t].aboard.extend(moved)
      @trucks[t].handed_over += n * 30
      @trucks[1 - t].received += n * 30
    }
    :discard(t, n) => if agreed(crews[t].discard(n * 30), n * 30 <= @trucks[t].aboard.size) {
      @trucks[t].discarded += take_off(edit @trucks[t].aboard, n * 30, 0).size
    }
    :assign(t, hole) => if agreed(
      scenes.assign(city.dispatcher, crews[t].truck, hole),
      @is_free(hole),
    ) {
      @trucks[t].stops.push(hole)
    }
    :accept(t, hole) => if agreed(crews[t].accept(hole), @offers(t).has(hole)) {
      @trucks[t].stops.push(hole)
    }
    :pass(n) => {
      wait(10m * n)
      @now += 600 * n
    }
    :crash => {
      kill()
      start([])
    }
  }
}

fn Model.compare(self, t: Int, crew: TestCrew) {
  truck = @trucks[t]
  usable = truck.aboard.count(expiry => expiry > @now)
  expect scenes.usable_and_cold(crew.truck) == (usable, truck.aboard.size - usable)
  expect crew.offered() == @offers(t)
  expect scenes.balance("/trucks/{crew.truck}/balance") == [
    truck.loaded,
    truck.received,
    truck.laid,
    truck.handed_over,
    truck.discarded,
    truck.aboard.size,
  ]
}

// Each run begins with mix that has 70 minutes left on one truck and 170 on the other, so that a
// few actions can reach an expiry.
const opening: List<Action> = [:load(0, 8), :pass(10), :load(1, 6)]

test "the server agrees with a model that follows each kilogram" (actions: Actions) {
  set_time_limit(5m)
  with_city(city => {
    crews = [new_crew("A", capacity_kg), new_crew("B", capacity_kg)]
    for km in hole_km { _ = city.add_hole(60, km) }

    var model = Model { trucks: [ModelTruck {}, ModelTruck {}] }
    for action in opening { model.act(action, city, crews) }
    for action in actions {
      model.act(action, city, crews)
      for t, crew in crews { model.compare(t, crew) }
    }
  })
}
