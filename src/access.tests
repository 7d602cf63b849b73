import json
import keys
import tasks
import server/access_test { Customer }
import server/request_search
import server/scenarios { anonymous, served_routes }
import ./scenes { admin, new_crew, new_user, with_city, with_new_token, with_server }

with scenarios
with Keys, keys.KeyChecks = scenes.secrets()

// Who may use a route. A new one that writes fails the test until it's listed here.
fn allowed(method: Str, path: Str) -> List<Text> {
  match "{method} {path}" {
    "GET /accounts" | "POST /accounts" | "POST /accounts/:id/token" | "POST /trucks" => ["admin"]
    "POST /trucks/:truck/loads" | "POST /loads/:id/weight" => ["clerk"]
    "POST /holes" | "POST /holes/:id/withdraw" | "POST /holes/:id/urgency" => ["dispatcher"]
    "POST /trucks/:truck/stops" | "DELETE /trucks/:truck/stops/:hole" => ["dispatcher"]
    "POST /plans" => ["dispatcher"]
    "POST /trucks/:truck/patches" | "POST /trucks/:truck/handovers"
      | "POST /trucks/:truck/discards" => ["crew"]
    "POST /trucks/:truck/offers/:hole/accept" | "POST /trucks/:truck/stops/:hole/give-up" => [
      "crew",
    ]
    "GET /healthz" => ["admin", "clerk", "dispatcher", "crew", "other crew", "stranger"]
    else => if method == "GET" {
      ["admin", "clerk", "dispatcher", "crew", "other crew"]
    } else {
      []
    }
  }
}

fn path_for(pattern: Str) -> Text {
  pattern.replace(":truck", "1").replace(":hole", "1").replace(":id", "1")
}

test "each route lets in just the roles whose job it is" {
  with_city(city => {
    callers = [
      ("admin", admin()),
      ("clerk", copy city.clerk),
      ("dispatcher", copy city.dispatcher),
      ("crew", copy city.crew.client),
      ("other crew", new_crew("T2").client),
      ("stranger", anonymous()),
    ]

    expect served_routes().size > 20
    for (method, pattern) in served_routes() {
      path = path_for(pattern)
      var let_in = List<Text>()
      for (name, client) in callers {
        if client.call(method, path, "").status() is not (401 | 403) { let_in.push(name) }
      }

      expect (pattern, let_in) == (pattern, allowed(method, pattern))
    }
  })
}

test "each route that writes refuses a token that ends while the request is on its way" {
  with_city(_ => {
    _ = new_user("ada", "admin")
    accounts = Map.of_pairs([("clerk", 2), ("dispatcher", 3), ("crew", 4), ("admin", 5)])

    var let_in = List<Text>()
    for (method, pattern) in served_routes().filter(route => route.0 != "GET") {
      for role in allowed(method, pattern) {
        account = accounts.get(role) else panic("only those roles may write")
        slow = with_new_token(role, account).with_slow_body(2s)
        (reply, _) = tasks.all(
          () => slow.call(method, path_for(pattern), "\{        \}"),
          () => {
            scenarios.wait(1s)
            with_new_token(role, account)
          },
        )

        if reply.status() != 401 { let_in.push("{method} {pattern}") }
      }
    }

    expect let_in == []
  })
}

// A short day's work, which gives the search a request of each kind to vary.
fn work_a_day(name: Str) -> Customer {
  (clerk, dispatcher) =
    (new_user("{name}'s clerk", "clerk"), new_user("{name}'s dispatcher", "dispatcher"))
  (crew, other) = (new_crew(name, capacity_kg: 600), new_crew("{name}'s second"))
  holes = List.filled_by(5, km => scenes.report(dispatcher, 60, km).int_at("id"))

  _ = scenes.set_urgency(dispatcher, holes[4], is_urgent: true)
  for hole in holes[..3] { _ = scenes.assign(dispatcher, crew.truck, hole) }
  _ = dispatcher.delete("/trucks/{crew.truck}/stops/{holes[2]}")
  _ = clerk.get("/trucks/{crew.truck}/load-size?mix_c=160&air_c=10")
  load = scenes.load(clerk, crew.truck, kg: 500).int_at("id")
  _ = crew.patch(holes[0], kg: 100)
  _ = crew.post("stops/{holes[1]}/give-up", "")
  _ = crew.offered()
  _ = crew.accept(holes[3])
  _ = crew.hand_over(other.truck, kg: 50)
  _ = crew.discard(20)
  _ = scenes.correct(clerk, load, kg: 480)
  plan =
    json.object().put("truck_ids", [crew.truck, other.truck]).put("mix_c", 160).put("air_c", 10)
  _ = dispatcher.post("/plans", plan.put("reserve_minutes", 120).finish())
  Customer { people: [admin(), dispatcher, clerk, crew.client, other.client] }
}

test "no run of requests breaks a rule of the database or gets a 500" (seed: request_search.Seed) {
  set_time_limit(5m)
  request_search.run(with_server, seed, work_a_day)
}
