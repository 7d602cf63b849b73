// What the server's tests share. They run the real server beside an empty database, on a simulated
// network and a clock that starts just after 09:00 UTC on 2027-03-01.
import json
import keys { FakeKeys }
import server/db { Schema }
import server/scenarios { Reply, TestClient, as_user }
import server/test_db
import ./database
import ./main

pub const admin_token: Str = "the admin's token for tests"

// The test database accepts any client, so its password is empty.
pub fn secrets() -> FakeKeys {
  FakeKeys.with_keys([("DATABASE_URL", "".bytes), ("ADMIN_TOKEN", admin_token.bytes)])
}

pub fn with_server(scene: fn()) {
  test_db.run(
    main.main,
    database.Migrations.steps,
    settings: ["PLANT_LAT=45", "PLANT_LON=7"],
    scene,
  )
}

pub fn with_token(name: Str, token: Str) -> TestClient {
  as_user(name).with_header("authorization", "Bearer {token}")
}

pub fn admin() -> TestClient { with_token("admin", admin_token) }

// The account's last token ends.
pub fn with_new_token(name: Str, account: Int) -> TestClient {
  with_token(name, admin().post("/accounts/{account}/token", "").text_at("token"))
}

fn sign_up(name: Str, account: Str) -> TestClient {
  with_new_token(name, admin().post("/accounts", account).int_at("id"))
}

pub fn new_user(name: Str, role: Str) -> TestClient {
  sign_up(name, json.object().put("name", name).put("role", role).finish())
}

pub fn post_truck(client: TestClient, name: Str, capacity_kg: Int) -> Reply {
  client.post("/trucks", json.object().put("name", name).put("capacity_kg", capacity_kg).finish())
}

pub fn add_truck(name: Str, capacity_kg: Int = 3000) -> Int {
  post_truck(admin(), name, capacity_kg).int_at("id")
}

// At these temperatures, a load lasts 170 minutes.
pub fn load(client: TestClient, truck: Int, kg: Int) -> Reply {
  body = json.object().put("kg", kg).put("mix_c", 160).put("air_c", 10)
  client.post("/trucks/{truck}/loads", body.finish())
}

pub fn correct(client: TestClient, load_id: Int, kg: Int) -> Reply {
  client.post("/loads/{load_id}/weight", json.object().put("kg", kg).finish())
}

// Each is from one weight to another.
pub fn corrections(load_id: Int) -> List<(Int, Int)> {
  shown = admin().get("/loads/{load_id}")
  List.filled_by(
    shown.int_at("corrections.size"),
    i => (shown.int_at("corrections.{i}.from_kg"), shown.int_at("corrections.{i}.to_kg")),
  )
}

pub fn usable_and_cold(truck: Int) -> (Int, Int) {
  shown = admin().get("/trucks/{truck}")
  (shown.int_at("usable_kg"), shown.int_at("cold_kg"))
}

// The tests' city is a grid of kilometers around the plant, which is at 45° N, 7° E.
pub fn latitude(km_north: Int) -> F64 { 45.0 + F64(km_north) / 111.2 }
pub fn longitude(km_east: Int) -> F64 { 7.0 + F64(km_east) / 78.63 }

// `reported_kg` is a multiple of 3, which is what each centimeter of this trench takes.
pub fn report(client: TestClient, reported_kg: Int, km_north: Int = 0, km_east: Int = 0) -> Reply {
  place = json.object().put("lat", latitude(km_north)).put("lon", longitude(km_east))
  size = json.object().put("length_cm", reported_kg / 3).put("width_cm", 125).put("depth_cm", 10)
  body = json.object().put("address", "Mill Road").object("place", place).object("size", size)
  client.post("/holes", body.finish())
}

// A hole that's this many hundredths of a degree due north of the plant. At the usual size, it
// needs 144 kg and 17 minutes 12 seconds.
pub fn enter(
  client: TestClient,
  north: Int = 0,
  length_cm: Int = 100,
  width_cm: Int = 100,
  depth_cm: Int = 4,
  is_urgent: Bool = false,
) -> Int {
  place = json.object().put("lat", F64(4500 + north) / 100.0).put("lon", 7)
  size =
    json.object().put("length_cm", length_cm).put("width_cm", width_cm).put("depth_cm", depth_cm)
  body = json.object()
    .put("address", "{north} North Road")
    .object("place", place)
    .object("size", size)
    .put("is_urgent", is_urgent)
  client.post("/holes", body.finish()).int_at("id")
}

pub fn set_urgency(client: TestClient, hole: Int, is_urgent: Bool) -> Reply {
  client.post("/holes/{hole}/urgency", json.object().put("is_urgent", is_urgent).finish())
}

pub data TestCrew { client: TestClient, truck: Int }

// Adds a truck, and an account for its crew.
pub fn new_crew(name: Str, capacity_kg: Int = 3000) -> TestCrew {
  truck = add_truck(name, capacity_kg)
  account = json.object().put("name", name).put("role", "crew").put("truck_id", truck)
  TestCrew { client: sign_up(name, account.finish()), truck }
}

pub fn TestCrew.post(self, path: Str, body: Str) -> Reply {
  @client.post("/trucks/{@truck}/{path}", body)
}

pub fn TestCrew.get_at(self, path: Str, km_north: Int, km_east: Int = 0) -> Reply {
  @client.get("/trucks/{@truck}/{path}?lat={latitude(km_north)}&lon={longitude(km_east)}")
}

pub fn TestCrew.discard(self, kg: Int) -> Reply {
  @post("discards", json.object().put("kg", kg).finish())
}

pub fn TestCrew.hand_over(self, to: Int, kg: Int, load_id: Int? = none) -> Reply {
  var body = json.object().put("to_truck_id", to).put("kg", kg)
  if load_id is some(named) { body = body.put("load_id", named) }
  @post("handovers", body.finish())
}

pub fn TestCrew.patch(
  self,
  hole: Int,
  kg: Int,
  is_finished: Bool = true,
  is_confirmed: Bool? = none,
) -> Reply {
  var body = json.object().put("hole_id", hole).put("kg", kg).put("is_finished", is_finished)
  if is_confirmed is some(answer) { body = body.put("is_confirmed", answer) }
  @post("patches", body.finish())
}

// One of each role, and one truck of 3,000 kg.
pub data City { clerk: TestClient, dispatcher: TestClient, crew: TestCrew }

pub fn with_city(scene: fn(City)) {
  with_server(() => scene(City {
    clerk: new_user("cleo", "clerk"),
    dispatcher: new_user("dan", "dispatcher"),
    crew: new_crew("T1"),
  }))
}

pub fn City.load(self, kg: Int) { expect load(@clerk, @crew.truck, kg).status() == 201 }

// Adds a load that has expired, and returns its id.
pub fn City.load_cold(self, kg: Int, age: Duration = 20h) -> Int {
  body = json.object()
    .put("kg", kg)
    .put("mix_c", 160)
    .put("air_c", 10)
    .put("loaded_at", Clock.now() - age)
  @clerk.post("/trucks/{@crew.truck}/loads", body.finish()).int_at("id")
}

pub fn City.add_hole(self, reported_kg: Int, km_north: Int = 0, km_east: Int = 0) -> Int {
  report(@dispatcher, reported_kg, km_north, km_east).int_at("id")
}

pub fn assign(client: TestClient, truck: Int, hole: Int) -> Reply {
  client.post("/trucks/{truck}/stops", json.object().put("hole_id", hole).finish())
}

// One field of each item in a reply's list.
pub fn ints_in(reply: Reply, list: Str, field: Str) -> List<Int> {
  List.filled_by(reply.int_at("{list}.size"), i => reply.int_at("{list}.{i}.{field}"))
}

pub fn stop_ids(truck: Int) -> List<Int> {
  ints_in(admin().get("/trucks/{truck}/stops"), "stops", "id")
}

pub fn TestCrew.offered(self, km_north: Int = 0, km_east: Int = 0) -> List<Int> {
  ints_in(@get_at("offers", km_north, km_east), "offers", "hole_id")
}

pub fn TestCrew.accept(self, hole: Int, km_north: Int = 0, km_east: Int = 0) -> Reply {
  here = json.object().put("lat", latitude(km_north)).put("lon", longitude(km_east))
  @post("offers/{hole}/accept", here.finish())
}

pub fn balance(path: Str) -> List<Int> {
  shown = admin().get(path)
  ["loaded", "received", "laid", "handed_over", "discarded", "aboard"].map(
    name => shown.int_at("{name}_kg")
  )
}
