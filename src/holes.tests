import keys
import server/scenarios { anonymous, kill, start }
import ./scenes { km, new_user, post_hole, reported_kg, set_urgency, with_city, with_server }

with scenarios
with Keys, keys.KeyChecks = scenes.secrets()

test "a dispatcher enters a hole, and anyone who's signed in can see it" {
  with_server(() => {
    (dispatcher, clerk) = (new_user("dan", "dispatcher"), new_user("cleo", "clerk"))
    id = post_hole(dispatcher, reported_kg(60)).int_at("id")

    hole = clerk.get("/holes/{id}")
    expect hole.int_at("reported_kg") == 60 and hole.text_at("status") == "open"
    expect hole.json_at("place") == `{"lat":45,"lon":7}`
    expect clerk.get("/holes/99").status() == 404
    expect anonymous().get("/holes/{id}").status() == 401
    expect post_hole(clerk, reported_kg(60)).status() == 403
  })
}

test "a hole needs a place on Earth and a size" {
  with_server(() => {
    dispatcher = new_user("dan", "dispatcher")
    expect post_hole(dispatcher, reported_kg(0)).text_at("field") == "size.length_cm"
    expect post_hole(dispatcher, reported_kg(60), km(north: 6000)).text_at("field") == "place.lat"
    expect post_hole(dispatcher, reported_kg(60), km(east: 15_000)).text_at("field") == "place.lon"
  })
}

test "a withdrawn hole is no longer listed as open" {
  with_server(() => {
    dispatcher = new_user("dan", "dispatcher")
    for _ in 0..2 { _ = post_hole(dispatcher, reported_kg(60)) }
    expect dispatcher.post("/holes/1/withdraw", "").text_at("status") == "withdrawn"

    expect dispatcher.get("/holes").int_at("items.size") == 2
    still_open = dispatcher.get("/holes?status=open")
    expect still_open.int_at("items.size") == 1 and still_open.int_at("items.0.id") == 2
  })
}

test "a hole is urgent only if a dispatcher says so, and changing that moves no stop" {
  with_city(city => {
    (dispatcher, truck) = (city.dispatcher, city.crew.truck)
    (plain, urgent) = (city.add_hole(reported_kg(60)), city.add_hole(is_urgent: true))
    expect [plain, urgent].map(hole => city.clerk.get("/holes/{hole}").json_at("is_urgent"))
      == ["false", "true"]
    expect post_hole(dispatcher, is_urgent: false).json_at("is_urgent") == "false"

    for hole in [urgent, plain] { _ = scenes.assign(dispatcher, truck, hole) }
    marked = set_urgency(dispatcher, plain, is_urgent: true)
    expect marked.status() == 200 and marked.body == dispatcher.get("/holes/{plain}").body
    expect marked.json_at("is_urgent") == "true"
    expect set_urgency(dispatcher, urgent, is_urgent: false).json_at("is_urgent") == "false"
    expect scenes.stop_ids(truck) == [urgent, plain]

    expect set_urgency(dispatcher, 99, is_urgent: true).status() == 404
    expect dispatcher.post("/holes/{plain}/urgency", "\{}").text_at("field") == "is_urgent"
    for client in [city.clerk, city.crew.client] {
      expect set_urgency(client, plain, is_urgent: false).status() == 403
    }
  })
}

test "a hole that's patched or withdrawn keeps its urgency, which can't be changed" {
  with_city(city => {
    dispatcher = city.dispatcher
    (patched, withdrawn) = (city.add_hole(is_urgent: true), city.add_hole(is_urgent: true))
    city.load(144)
    expect city.crew.patch(patched, kg: 144).status() == 201
    expect dispatcher.post("/holes/{withdrawn}/withdraw", "").status() == 200

    kill()
    start([])
    for hole in [patched, withdrawn] {
      for is_urgent in [false, true] {
        refused = set_urgency(dispatcher, hole, is_urgent)
        expect refused.status() == 409 and refused.text_at("code") == "not_open"
        expect dispatcher.get("/holes/{hole}").json_at("is_urgent") == "true"
      }
    }
  })
}
