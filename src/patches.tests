import keys
import tasks
import server/scenarios { wait }
import ./scenes { usable_and_cold, with_city }

with scenarios
with Keys, keys.KeyChecks = scenes.secrets()

test "a patch takes its mix off the truck, and closes the hole for good" {
  with_city(city => {
    hole = city.add_hole(reported_kg: 60)
    city.load(500)
    expect city.crew.patch(hole, kg: 501).text_at("code") == "not_enough_mix"
    expect city.crew.patch(99, kg: 90).status() == 404
    expect city.crew.patch(hole, kg: 90).int_at("cold_kg") == 0

    shown = city.dispatcher.get("/holes/{hole}")
    expect shown.text_at("status") == "patched" and shown.int_at("laid_kg") == 90
    expect city.crew.patch(hole, kg: 90).text_at("code") == "already_patched"
    expect city.dispatcher.post("/holes/{hole}/withdraw", "").text_at("code") == "already_patched"
    expect usable_and_cold(city.crew.truck) == (410, 0)
  })
}

test "a patch counts against hot mix first, and says how much was cold" {
  with_city(city => {
    city.load(100)
    wait(3h)
    city.load(100)

    expect city.crew.patch(city.add_hole(reported_kg: 60), kg: 80).int_at("cold_kg") == 0
    expect usable_and_cold(city.crew.truck) == (20, 100)
    expect city.crew.patch(city.add_hole(reported_kg: 60), kg: 50).int_at("cold_kg") == 30
    expect usable_and_cold(city.crew.truck) == (0, 70)
  })
}

test "a crew that lays the fresh load first is left with the older one" {
  with_city(city => {
    city.load(100)
    wait(2h)
    city.load(100)
    _ = city.add_hole(reported_kg: 60)
    expect city.crew.post("patches", `{"hole_id":1,"kg":100,"load_id":2}`).status() == 201
    wait(1h)
    expect usable_and_cold(city.crew.truck) == (0, 100)
  })
}

test "an unfinished patch leaves the hole open" {
  with_city(city => {
    hole = city.add_hole(reported_kg: 60)
    city.load(500)
    _ = city.crew.patch(hole, kg: 40, is_finished: false)
    expect city.dispatcher.get("/holes/{hole}").text_at("status") == "open"
    _ = city.crew.patch(hole, kg: 70)
    expect city.dispatcher.get("/holes/{hole}").int_at("laid_kg") == 110
  })
}

test "a patch is recorded even if the report was withdrawn meanwhile" {
  with_city(city => {
    hole = city.add_hole(reported_kg: 60)
    city.load(500)
    _ = city.dispatcher.post("/holes/{hole}/withdraw", "")
    expect city.crew.patch(hole, kg: 90).status() == 201
  })
}

test "a patch that's sent twice at once is recorded once" {
  with_city(city => {
    hole = city.add_hole(reported_kg: 60)
    city.load(500)
    expect tasks.map_index(2, _ => city.crew.patch(hole, kg: 90).status()).sorted() == [201, 409]
    expect usable_and_cold(city.crew.truck) == (410, 0)
  })
}

test "a hole that's patched, withdrawn and assigned at once ends up patched, and nobody's stop" {
  set_time_limit(5m)
  with_city(city => {
    (other, hole) = (scenes.add_truck("T2"), city.add_hole(reported_kg: 60))
    city.load(500)
    (patched, withdrawn, assigned) = simulate(
      only: [],
      () => tasks.all(
        () => city.crew.patch(hole, kg: 90),
        () => city.dispatcher.post("/holes/{hole}/withdraw", ""),
        () => scenes.assign(city.dispatcher, other, hole),
      ),
    )

    expect patched.status() == 201
    expect withdrawn.status() == 200 or withdrawn.text_at("code") == "already_patched"
    expect assigned.status() == 201 or assigned.text_at("code") == "not_open"
    expect city.dispatcher.get("/holes/{hole}").text_at("status") == "patched"
    expect scenes.stop_ids(other) == [] and usable_and_cold(city.crew.truck) == (410, 0)
  })
}
