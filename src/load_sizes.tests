import keys
import server/scenarios { kill, start }
import ./scenes { assign, ints_in, km, load_size, moment, reported_kg, with_city }

with scenarios
with Keys, keys.KeyChecks = scenes.secrets()

test "the morning's load covers the stops that can be reached from the plant" {
  with_city(city => {
    truck = city.crew.truck
    for north in [2, 60, 4] {
      _ = assign(city.dispatcher, truck, city.add_hole(reported_kg(120), km(north)))
    }

    sized = load_size(city.clerk, truck)
    expect sized.int_at("load_kg") == 360 and sized.json_at("skipped_hole_ids") == "[2]"

    city.load(360)
    loaded = city.crew.get_at("schedule", km_north: 0)
    expect ints_in(loaded, "visits", "hole_id") == [1, 3] and loaded.int_at("spare_kg") == 0
  })
}

test "a load is sized for what a half-filled hole still needs" {
  with_city(city => {
    (other, hole) = (scenes.new_crew("T2"), city.add_hole(reported_kg(600)))
    _ = assign(city.dispatcher, city.crew.truck, hole)
    _ = scenes.load(city.clerk, other.truck, kg: 1000)
    expect load_size(city.clerk, city.crew.truck).int_at("load_kg") == 900

    expect [500, 300, 200].map(kg => {
      expect other.patch(hole, kg, is_finished: false).status() == 201
      load_size(city.clerk, city.crew.truck).int_at("load_kg")
    }) == [400, 300, 300]
  })
}

test "a load is sized for no more than the truck holds" {
  with_city(city => {
    (fits, short) =
      (scenes.add_truck("T2", capacity_kg: 180), scenes.add_truck("T3", capacity_kg: 179))
    for truck in [fits, fits, short, short] {
      _ = assign(city.dispatcher, truck, city.add_hole(reported_kg(60)))
    }

    expect [fits, short].map(truck => {
      sized = load_size(city.clerk, truck)
      (sized.int_at("load_kg"), sized.int_at("skipped_hole_ids.size"))
    }) == [(180, 0), (90, 1)]
  })
}

test "a load is sized from wherever the settings put the plant" {
  with_city(city => {
    _ = assign(city.dispatcher, city.crew.truck, city.add_hole(reported_kg(60)))
    kill()
    start(["PLANT_LAT={km(north: 3).lat}", "PLANT_LON={km(east: 4).lon}"])
    sized = load_size(city.clerk, city.crew.truck)
    expect sized.int_at("visits.0.distance_m") == 5000
  })
}

test "tomorrow's load doesn't count on today's mix" {
  with_city(city => {
    _ = assign(city.dispatcher, city.crew.truck, city.add_hole(reported_kg(120)))
    city.load(100)
    expect load_size(city.clerk, city.crew.truck).int_at("load_kg") == 80

    tomorrow = load_size(city.clerk, city.crew.truck, leaves_at: moment("2027-03-02T06:00:00Z"))
    expect tomorrow.int_at("load_kg") == 180 and tomorrow.int_at("discard_first_kg") == 100
    expect tomorrow.text_at("expires_at") == "2027-03-02T08:50:00.000Z"
    expect tomorrow.text_at("visits.0.finishes_at") == "2027-03-02T06:19:00.000Z"
    for time in ["2027-03-01T06:00:00Z", "9999-12-31T23:59:59Z"] {
      expect load_size(city.clerk, city.crew.truck, leaves_at: moment(time)).text_at("field")
        == "leaves_at"
    }
  })
}
