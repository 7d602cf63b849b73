// What the server's tests share. They run the real server beside an empty database, on a simulated
// network and a clock that starts just after 09:00 UTC on 2027-03-01.
import json { Json }
import keys { FakeKeys }
import sql
import time
import server/db { Schema }
import server/scenarios { Reply, TestClient, as_user }
import server/test_db
import ./database
import ./main

pub const admin_token: Str = "the admin's token for tests"

// The test database accepts any client, so its password is empty.
pub fn secrets() -> FakeKeys {
  FakeKeys.with_keys([("DATABASE_URL", "".bytes), ("ADMIN_TOKEN", admin_token.bytes)])
}

pub fn with_server(scene: fn()) { with_database(database.Migrations.steps, rows: [], scene) }

// The database has had these migrations when the server starts, and has these rows.
pub fn with_database(steps: [db.Step], rows: [Sql], scene: fn()) {
  test_db.run(main.main, steps, settings: ["PLANT_LAT=45", "PLANT_LON=7"], inserts: rows, scene)
}

pub fn moment(text: Str) -> Moment { time.parse(text) else panic("that isn't a time") }

// ## Accounts and trucks

pub fn with_token(name: Str, token: Str) -> TestClient {
  as_user(name).with_header("authorization", "Bearer {token}")
}

pub fn admin() -> TestClient { with_token("admin", admin_token) }

// The account's last token ends.
pub fn with_new_token(name: Str, account: Int) -> TestClient {
  with_token(name, admin().post("/accounts/{account}/token", "").text_at("token"))
}

fn sign_up(name: Str, account: Str) -> TestClient {
  with_new_token(name, admin().post("/accounts", account).int_at("id"))
}

pub fn new_user(name: Str, role: Str) -> TestClient {
  sign_up(name, json.object().put("name", name).put("role", role).finish())
}

pub fn post_truck(client: TestClient, name: Str, capacity_kg: Int) -> Reply {
  client.post("/trucks", json.object().put("name", name).put("capacity_kg", capacity_kg).finish())
}

pub fn add_truck(name: Str, capacity_kg: Int = 3000) -> Int {
  post_truck(admin(), name, capacity_kg).int_at("id")
}

// ## Loads and plans

// At these temperatures, a load lasts 170 minutes.
const usual_mix_c = 160
const usual_air_c = 10

data NewLoad is Json { kg: Int, loaded_at: Moment?, mix_c: Int, air_c: Int }

pub fn load(
  client: TestClient,
  truck: Int,
  kg: Int,
  loaded_at: Moment? = none,
  mix_c: Int = usual_mix_c,
  air_c: Int = usual_air_c,
) -> Reply {
  client.post("/trucks/{truck}/loads", json.encode(NewLoad { kg, loaded_at, mix_c, air_c }))
}

pub fn load_size(
  client: TestClient,
  truck: Int,
  leaves_at: Moment? = none,
  mix_c: Int = usual_mix_c,
  air_c: Int = usual_air_c,
) -> Reply {
  var path = "/trucks/{truck}/load-size?mix_c={mix_c}&air_c={air_c}"
  if leaves_at is some(at) { path += "&leaves_at={at}" }
  client.get(path)
}

data NewPlan is Json {
  truck_ids: List<Int>,
  leaves_at: Moment?,
  reserve_minutes: Int?,
  is_preview: Bool?,
  mix_c: Int,
  air_c: Int,
}

pub fn plan(
  client: TestClient,
  truck_ids: [Int],
  leaves_at: Moment? = none,
  reserve_minutes: Int? = none,
  is_preview: Bool? = none,
  mix_c: Int = usual_mix_c,
  air_c: Int = usual_air_c,
) -> Reply {
  new = NewPlan { truck_ids: copy truck_ids, leaves_at, reserve_minutes, is_preview, mix_c, air_c }
  client.post("/plans", json.encode(new))
}

pub fn correct(client: TestClient, load_id: Int, kg: Int) -> Reply {
  client.post("/loads/{load_id}/weight", json.object().put("kg", kg).finish())
}

// Each is from one weight to another.
pub fn corrections(load_id: Int) -> List<(Int, Int)> {
  shown = admin().get("/loads/{load_id}")
  List.filled_by(
    shown.int_at("corrections.size"),
    i => (shown.int_at("corrections.{i}.from_kg"), shown.int_at("corrections.{i}.to_kg")),
  )
}

pub fn usable_and_cold(truck: Int) -> (Int, Int) {
  shown = admin().get("/trucks/{truck}")
  (shown.int_at("usable_kg"), shown.int_at("cold_kg"))
}

// ## Holes

// Unlike the server's own types, these can hold what it has to refuse.
pub data Position is Json { lat: F64, lon: F64 }
pub data HoleSize is Json { length_cm: Int, width_cm: Int, depth_cm: Int }

const at_plant = Position { lat: 45.0, lon: 7.0 }

// About this many kilometers from the plant.
pub fn km(north: Int = 0, east: Int = 0) -> Position {
  Position { lat: 45.0 + F64(north) / 111.2, lon: 7.0 + F64(east) / 78.63 }
}

// This many hundredths of a degree due north of the plant. Each is 1,112 m.
pub fn hundredths_north(hundredths: Int) -> Position {
  Position { lat: F64(4500 + hundredths) / 100.0, lon: 7.0 }
}

// Until the service has learned better, this needs 144 kg and 17 minutes 12 seconds.
const usual_size = HoleSize { length_cm: 100, width_cm: 100, depth_cm: 4 }

pub fn cm(length_cm: Int, width_cm: Int, depth_cm: Int) -> HoleSize {
  HoleSize { length_cm, width_cm, depth_cm }
}

// A trench that's reported as this weight, of which each centimeter takes 3 kg.
pub fn reported_kg(kg: Int) -> HoleSize {
  require kg % 3 == 0

  cm(kg / 3, 125, 10)
}

data NewHole is Json { address: Text, place: Position, size: HoleSize, is_urgent: Bool? }

pub fn post_hole(
  client: TestClient,
  size: HoleSize = usual_size,
  at: Position = at_plant,
  is_urgent: Bool? = none,
  address: Str = "Mill Road",
) -> Reply {
  client.post("/holes", json.encode(NewHole { address, place: at, size, is_urgent }))
}

pub fn set_urgency(client: TestClient, hole: Int, is_urgent: Bool) -> Reply {
  client.post("/holes/{hole}/urgency", json.object().put("is_urgent", is_urgent).finish())
}

// ## Crews

pub data TestCrew { client: TestClient, truck: Int }

// Adds a truck, and an account for its crew.
pub fn new_crew(name: Str, capacity_kg: Int = 3000) -> TestCrew {
  truck = add_truck(name, capacity_kg)
  account = json.object().put("name", name).put("role", "crew").put("truck_id", truck)
  TestCrew { client: sign_up(name, account.finish()), truck }
}

pub fn TestCrew.post(self, path: Str, body: Str) -> Reply {
  @client.post("/trucks/{@truck}/{path}", body)
}

pub fn TestCrew.get_at(self, path: Str, km_north: Int, km_east: Int = 0) -> Reply {
  here = km(km_north, km_east)
  @client.get("/trucks/{@truck}/{path}?lat={here.lat}&lon={here.lon}")
}

// What a crew says of its mix. A field that's none isn't sent.
data Entry is Json {
  kg: Int,
  load_id: Int?,
  to_truck_id: Int? = none,
  hole_id: Int? = none,
  is_finished: Bool? = none,
  is_confirmed: Bool? = none,
}

pub fn TestCrew.discard(self, kg: Int, load_id: Int? = none) -> Reply {
  @post("discards", json.encode(Entry { kg, load_id }))
}

pub fn TestCrew.hand_over(self, to: Int, kg: Int, load_id: Int? = none) -> Reply {
  @post("handovers", json.encode(Entry { kg, load_id, to_truck_id: to }))
}

pub fn TestCrew.patch(
  self,
  hole: Int,
  kg: Int,
  load_id: Int? = none,
  is_finished: Bool? = none,
  is_confirmed: Bool? = none,
) -> Reply {
  @post("patches", json.encode(Entry { kg, load_id, hole_id: hole, is_finished, is_confirmed }))
}

// ## A city

// One of each role, and one truck of 3,000 kg.
pub data City { clerk: TestClient, dispatcher: TestClient, crew: TestCrew }

pub fn with_city(scene: fn(City)) {
  with_server(() => scene(City {
    clerk: new_user("cleo", "clerk"),
    dispatcher: new_user("dan", "dispatcher"),
    crew: new_crew("T1"),
  }))
}

pub fn City.load(self, kg: Int) { expect load(@clerk, @crew.truck, kg).status() == 201 }

// Adds a load that has expired, and returns its id.
pub fn City.load_cold(self, kg: Int, age: Duration = 20h) -> Int {
  load(@clerk, @crew.truck, kg, loaded_at: Clock.now() - age).int_at("id")
}

pub fn City.add_hole(
  self,
  size: HoleSize = usual_size,
  at: Position = at_plant,
  is_urgent: Bool? = none,
) -> Int {
  post_hole(@dispatcher, size, at, is_urgent).int_at("id")
}

// ## Stops, offers and balances

pub fn assign(client: TestClient, truck: Int, hole: Int) -> Reply {
  client.post("/trucks/{truck}/stops", json.object().put("hole_id", hole).finish())
}

// One field of each item in a reply's list.
pub fn ints_in(reply: Reply, list: Str, field: Str) -> List<Int> {
  List.filled_by(reply.int_at("{list}.size"), i => reply.int_at("{list}.{i}.{field}"))
}

pub fn stop_ids(truck: Int) -> List<Int> {
  ints_in(admin().get("/trucks/{truck}/stops"), "stops", "id")
}

pub fn TestCrew.offered(self, km_north: Int = 0, km_east: Int = 0) -> List<Int> {
  ints_in(@get_at("offers", km_north, km_east), "offers", "hole_id")
}

pub fn TestCrew.accept(self, hole: Int, km_north: Int = 0, km_east: Int = 0) -> Reply {
  @post("offers/{hole}/accept", json.encode(km(km_north, km_east)))
}

pub fn balance(path: Str) -> List<Int> {
  shown = admin().get(path)
  ["loaded", "received", "laid", "handed_over", "discarded", "aboard"].map(
    name => shown.int_at("{name}_kg")
  )
}
