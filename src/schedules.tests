import keys
import server/scenarios { wait }
import ./scenes { assign, ints_in, km, load_size, reported_kg, with_city }

with scenarios
with Keys, keys.KeyChecks = scenes.secrets()

test "a schedule shows which stops the mix will last for" {
  with_city(city => {
    crew = city.crew
    for north in [1, 9] {
      _ = assign(city.dispatcher, crew.truck, city.add_hole(reported_kg(60), km(north)))
    }

    city.load(500)
    expect ints_in(crew.get_at("schedule", km_north: 0), "visits", "need_kg") == [90, 90]

    // The two take 59 minutes from here, and the mix now has 50.
    wait(2h)
    later = crew.get_at("schedule", km_north: 0)
    expect later.json_at("skipped_hole_ids") == "[2]" and later.int_at("spare_kg") == 410
  })
}

test "a schedule needs a truck and its position" {
  with_city(city => {
    expect city.dispatcher.get("/trucks/9/schedule?lat=45&lon=7").status() == 404
    for query in ["lat=45", "lat=91&lon=7", "lat=NaN&lon=7"] {
      expect city.dispatcher.get("/trucks/1/schedule?{query}").status() == 400
    }
  })
}

// The plant, the truck and each hole differ in both latitude and longitude.
test "each drive is measured from the plant, the truck or the stop before it" {
  with_city(city => {
    crew = city.crew
    for (north, east) in [(3, 4), (-2, 16)] {
      _ = assign(city.dispatcher, crew.truck, city.add_hole(reported_kg(60), km(north, east)))
    }

    extra = city.add_hole(reported_kg(60), km(north: 1, east: 14))
    sized = load_size(city.clerk, crew.truck)
    expect ints_in(sized, "visits", "distance_m") == [5000, 12_999]

    city.load(500)
    schedule = crew.get_at("schedule", km_north: -5, km_east: -2)
    expect ints_in(schedule, "visits", "distance_m") == [10_001, 12_999]
    offered = crew.get_at("offers", km_north: -5, km_east: -2)
    expect ints_in(offered, "offers", "distance_m") == [3606]
    expect crew.accept(extra, km_north: -5, km_east: -2).int_at("distance_m") == 3606
  })
}
