import keys
import tasks
import server/access_test { Customer }
import server/request_search
import server/scenarios { Reply, TestClient, anonymous, served_routes, set_peer }
import server/test_db
import ./scenes {
  City, TestCrew, admin, km, new_crew, new_user, post_hole, reported_kg, with_city, with_new_token,
  with_server,
}

with scenarios
with Keys, keys.KeyChecks = scenes.secrets()

// Who may use a route. A new one that writes fails the test until it's listed here.
fn allowed(method: Str, path: Str) -> List<Text> {
  match "{method} {path}" {
    "GET /accounts" | "POST /accounts" | "POST /accounts/:id/token" | "POST /trucks" => ["admin"]
    "POST /trucks/:truck/loads" | "POST /loads/:id/weight" => ["clerk"]
    "POST /holes" | "POST /holes/:id/withdraw" | "POST /holes/:id/urgency" => ["dispatcher"]
    "POST /trucks/:truck/stops" | "DELETE /trucks/:truck/stops/:hole" => ["dispatcher"]
    "POST /plans" => ["dispatcher"]
    "POST /trucks/:truck/patches" | "POST /trucks/:truck/handovers"
      | "POST /trucks/:truck/discards" => ["crew"]
    "POST /trucks/:truck/offers/:hole/accept" | "POST /trucks/:truck/stops/:hole/give-up" => [
      "crew",
    ]
    "GET /healthz" => ["admin", "clerk", "dispatcher", "crew", "other crew", "stranger"]
    else => if method == "GET" {
      ["admin", "clerk", "dispatcher", "crew", "other crew"]
    } else {
      []
    }
  }
}

fn path_for(pattern: Str) -> Text {
  pattern.replace(":truck", "1").replace(":hole", "1").replace(":id", "1")
}

test "each route lets in just the roles whose job it is" {
  with_city(city => {
    callers = [
      ("admin", admin()),
      ("clerk", copy city.clerk),
      ("dispatcher", copy city.dispatcher),
      ("crew", copy city.crew.client),
      ("other crew", new_crew("T2").client),
      ("stranger", anonymous()),
    ]

    expect served_routes().size > 20
    for (method, pattern) in served_routes() {
      path = path_for(pattern)
      var let_in = List<Text>()
      for (name, client) in callers {
        if client.call(method, path, "").status() is not (401 | 403) { let_in.push(name) }
      }

      expect (pattern, let_in) == (pattern, allowed(method, pattern))
    }
  })
}

test "each route that writes refuses a token that ends while the request is on its way" {
  with_city(_ => {
    _ = new_user("ada", "admin")
    accounts = Map.of_pairs([("clerk", 2), ("dispatcher", 3), ("crew", 4), ("admin", 5)])

    var let_in = List<Text>()
    for (method, pattern) in served_routes().filter(route => route.0 != "GET") {
      for role in allowed(method, pattern) {
        account = accounts.get(role) else panic("only those roles may write")
        slow = with_new_token(role, account).with_slow_body(2s)
        (reply, _) = tasks.all(
          () => slow.call(method, path_for(pattern), "\{        \}"),
          () => {
            scenarios.wait(1s)
            with_new_token(role, account)
          },
        )

        if reply.status() != 401 { let_in.push("{method} {pattern}") }
      }
    }

    expect let_in == []
  })
}

// A write that its route would save, and the new hole and truck that it may use.
data GoodWrite { method: Text, pattern: Text, attempt: Int, hole: Int, empty_truck: Int }

fn GoodWrite.new(city: City, method: Str, pattern: Str, attempt: Int) -> GoodWrite {
  hole = city.add_hole()
  if pattern.contains("/stops/:hole") { _ = scenes.assign(city.dispatcher, 1, hole) }
  GoodWrite { method, pattern, attempt, hole, empty_truck: scenes.add_truck("empty {attempt}") }
}

// A new route that needs a body fails the test until it's listed here.
fn GoodWrite.send(self, client: TestClient) -> Reply {
  crew = TestCrew { client, truck: 1 }
  match "{@method} {@pattern}" {
    "POST /accounts" => client.post("/accounts", `{"name":"new","role":"clerk"}`)
    "POST /trucks" => scenes.post_truck(client, "new {@attempt}", capacity_kg: 100)
    "POST /trucks/:truck/loads" => scenes.load(client, crew.truck, kg: 1)
    "POST /loads/:id/weight" => scenes.correct(client, load_id: 1, kg: 2001 + @attempt)
    "POST /holes" => post_hole(client)
    "POST /holes/:id/urgency" => scenes.set_urgency(client, @hole, is_urgent: true)
    "POST /trucks/:truck/stops" => scenes.assign(client, crew.truck, @hole)
    "POST /plans" => scenes.plan(client, [@empty_truck])
    "POST /trucks/:truck/patches" => crew.patch(@hole, kg: 1)
    "POST /trucks/:truck/handovers" => crew.hand_over(to: 2, kg: 1)
    "POST /trucks/:truck/discards" => crew.discard(1)
    "POST /trucks/:truck/offers/:hole/accept" => crew.accept(@hole)
    else => {
      path = @pattern
        .replace("/accounts/:id", "/accounts/2")
        .replace("/holes/:id", "/holes/{@hole}")
        .replace(":hole", "{@hole}")
      client.call(@method, path_for(path), "\{}")
    }
  }
}

// All that's saved, but for the token of this account.
fn saved_apart_from(account: Int) -> List<scenarios.StoredRow> {
  test_db.read_rows().filter(row => row.table != "account" or row.key != "({account})")
}

test "at whatever step of a write its token ends, it's saved before the admin is told, or never" {
  set_time_limit(5m)
  with_city(city => {
    (_, _) = (new_user("ada", "admin"), scenes.add_truck("T2"))
    dispatcher = new_user("dora", "dispatcher")
    city.load(2000)
    accounts = Map.of_pairs([("clerk", 2), ("dispatcher", 3), ("crew", 4), ("admin", 5)])

    writes = served_routes().filter(route => route.0 != "GET")
    (method, pattern) = writes[each(0..writes.size)]
    account = accounts.get(allowed(method, pattern)[0]) else panic("only those roles may write")

    var statuses = List<Int>()
    for attempt in 0..7 {
      write = GoodWrite(City { ..city, dispatcher }, method, pattern, attempt)
      client = with_new_token("holder", account)
      before = saved_apart_from(account)

      // Each round trip to the database takes 100 ms, and the token ends a step later each time.
      set_peer("sql", :slow(100ms))
      (reply, when_told) = tasks.all(
        () => {
          scenarios.wait(150ms)
          write.send(client)
        },
        () => {
          scenarios.wait(100ms * attempt)
          _ = with_new_token("owner", account)
          saved_apart_from(account)
        },
      )

      set_peer("sql", :ok)
      expect saved_apart_from(account) == when_told
      expect if when_told == before { reply.status() == 401 } else { reply.status() is 200..=204 }
      statuses.push(reply.status())
    }

    expect statuses.first() == 401 and statuses.last() != 401
  })
}

// A short day's work, which gives the search a request of each kind to vary.
fn work_a_day(name: Str) -> Customer {
  (clerk, dispatcher) =
    (new_user("{name}'s clerk", "clerk"), new_user("{name}'s dispatcher", "dispatcher"))
  (crew, other) = (new_crew(name, capacity_kg: 600), new_crew("{name}'s second"))
  holes = List.filled_by(
    5,
    north => scenes.post_hole(dispatcher, reported_kg(60), km(north)).int_at("id"),
  )

  _ = scenes.set_urgency(dispatcher, holes[4], is_urgent: true)
  for hole in holes[..3] { _ = scenes.assign(dispatcher, crew.truck, hole) }
  _ = dispatcher.delete("/trucks/{crew.truck}/stops/{holes[2]}")
  _ = scenes.load_size(clerk, crew.truck)
  load = scenes.load(clerk, crew.truck, kg: 500).int_at("id")
  _ = crew.patch(holes[0], kg: 100)
  _ = crew.post("stops/{holes[1]}/give-up", "")
  _ = crew.offered()
  _ = crew.accept(holes[3])
  _ = crew.hand_over(other.truck, kg: 50)
  _ = crew.discard(20)
  _ = scenes.correct(clerk, load, kg: 480)
  _ = scenes.plan(dispatcher, [crew.truck, other.truck], reserve_minutes: 120)
  Customer { people: [admin(), dispatcher, clerk, crew.client, other.client] }
}

test "no run of requests breaks a rule of the database or gets a 500" (seed: request_search.Seed) {
  set_time_limit(5m)
  request_search.run(with_server, seed, work_a_day)
}
