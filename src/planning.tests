import keys
import server/scenarios { wait }
import ./scenes { assign, ints_in, with_city }

with scenarios
with Keys, keys.KeyChecks = scenes.secrets()

test "a schedule shows which stops the mix will last for" {
  with_city(city => {
    crew = city.crew
    for km_north in [1, 9] {
      _ = assign(city.dispatcher, crew.truck, city.add_hole(60, km_north))
    }

    city.load(500)
    expect ints_in(crew.get_at("schedule", km_north: 0), "visits", "need_kg") == [90, 90]

    // The two take 59 minutes from here, and the mix now has 50.
    wait(2h)
    later = crew.get_at("schedule", km_north: 0)
    expect later.json_at("skipped_hole_ids") == "[2]" and later.int_at("spare_kg") == 410
  })
}

test "a schedule needs a truck and its position" {
  with_city(city => {
    expect city.dispatcher.get("/trucks/9/schedule?lat=45&lon=7").status() == 404
    for query in ["lat=45", "lat=91&lon=7", "lat=NaN&lon=7"] {
      expect city.dispatcher.get("/trucks/1/schedule?{query}").status() == 400
    }
  })
}
