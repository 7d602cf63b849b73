import keys
import server/scenarios { anonymous }
import ./scenes { new_user, report, with_server }

with scenarios
with Keys, keys.KeyChecks = scenes.secrets()

test "a dispatcher enters a hole, and anyone who's signed in can see it" {
  with_server(() => {
    (dispatcher, clerk) = (new_user("dan", "dispatcher"), new_user("cleo", "clerk"))
    id = report(dispatcher, reported_kg: 60).int_at("id")

    hole = clerk.get("/holes/{id}")
    expect hole.int_at("reported_kg") == 60 and hole.text_at("status") == "open"
    expect hole.json_at("place") == `{"lat":45,"lon":7}`
    expect clerk.get("/holes/99").status() == 404
    expect anonymous().get("/holes/{id}").status() == 401
    expect report(clerk, reported_kg: 60).status() == 403
  })
}

test "a hole needs a place on Earth and a size" {
  with_server(() => {
    dispatcher = new_user("dan", "dispatcher")
    expect report(dispatcher, reported_kg: 0).text_at("field") == "size.length_cm"
    expect report(dispatcher, reported_kg: 60, km_north: 6000).text_at("field") == "place.lat"
    expect report(dispatcher, reported_kg: 60, km_east: 15_000).text_at("field") == "place.lon"
  })
}

test "a withdrawn hole is no longer listed as open" {
  with_server(() => {
    dispatcher = new_user("dan", "dispatcher")
    for _ in 0..2 { _ = report(dispatcher, reported_kg: 60) }
    expect dispatcher.post("/holes/1/withdraw", "").text_at("status") == "withdrawn"

    expect dispatcher.get("/holes").int_at("items.size") == 2
    still_open = dispatcher.get("/holes?status=open")
    expect still_open.int_at("items.size") == 1 and still_open.int_at("items.0.id") == 2
  })
}
