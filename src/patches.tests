import keys
import tasks
import server/scenarios { wait }
import ./scenes { reported_kg, usable_and_cold, with_city }

with scenarios
with Keys, keys.KeyChecks = scenes.secrets()

test "a patch takes its mix off the truck, and closes the hole for good" {
  with_city(city => {
    hole = city.add_hole(reported_kg(60))
    city.load(500)
    expect city.crew.patch(hole, kg: 501).text_at("code") == "not_enough_mix"
    expect city.crew.patch(99, kg: 90).status() == 404
    expect city.crew.patch(hole, kg: 90).int_at("cold_kg") == 0

    shown = city.dispatcher.get("/holes/{hole}")
    expect shown.text_at("status") == "patched" and shown.int_at("laid_kg") == 90
    expect city.crew.patch(hole, kg: 90).text_at("code") == "already_patched"
    expect city.dispatcher.post("/holes/{hole}/withdraw", "").text_at("code") == "already_patched"
    expect usable_and_cold(city.crew.truck) == (410, 0)
  })
}

test "a patch counts against hot mix alone, unless it names a load" {
  with_city(city => {
    city.load(100)
    wait(3h)
    city.load(100)

    expect city.crew.patch(city.add_hole(reported_kg(60)), kg: 80).int_at("cold_kg") == 0
    expect usable_and_cold(city.crew.truck) == (20, 100)
    expect city.crew.patch(city.add_hole(reported_kg(60)), kg: 50).text_at("code") == "cold_mix"
    expect city.crew.patch(2, kg: 50, load_id: 2).text_at("code") == "not_enough_mix"
    expect city.crew.patch(2, kg: 50, load_id: 1).int_at("cold_kg") == 50
    expect usable_and_cold(city.crew.truck) == (20, 50)
  })
}

test "a patch that's recorded before its load is refused, and can be sent again after it" {
  with_city(city => {
    (crew, hole) = (city.crew, city.add_hole(reported_kg(96)))
    _needs_450 = city.add_hole(reported_kg(300))
    _ = city.load_cold(200)
    before = (city.dispatcher.get("/holes/{hole}").body, scenes.balance("/balance"))

    refused = crew.patch(hole, kg: 150)
    expect refused.status() == 409 and refused.text_at("code") == "cold_mix"
    expect refused.contains("load_id") and refused.contains("once the clerk has entered")
    expect (city.dispatcher.get("/holes/{hole}").body, scenes.balance("/balance")) == before

    city.load(500)
    recorded = crew.patch(hole, kg: 150)
    expect recorded.status() == 201 and recorded.int_at("cold_kg") == 0
    expect usable_and_cold(crew.truck) == (350, 200) and crew.offered() == []
  })
}

test "a crew that laid both hot and cold mix records them apart, and names the cold load" {
  with_city(city => {
    (crew, hole) = (city.crew, city.add_hole(reported_kg(96)))
    cold = city.load_cold(200)
    city.load(100)
    expect [301, 300, 101].map(kg => crew.patch(hole, kg).text_at("code"))
      == ["not_enough_mix", "cold_mix", "cold_mix"]

    named = crew.patch(hole, kg: 50, load_id: cold, is_finished: false)
    expect named.status() == 201 and named.int_at("cold_kg") == 50
    rest = crew.patch(hole, kg: 100)
    expect rest.status() == 201 and rest.int_at("cold_kg") == 0

    expect city.dispatcher.get("/holes/{hole}").int_at("laid_kg") == 150
    expect usable_and_cold(crew.truck) == (0, 150)
  })
}

test "a crew that lays the fresh load first is left with the older one" {
  with_city(city => {
    city.load(100)
    wait(2h)
    city.load(100)
    _ = city.add_hole(reported_kg(60))
    expect city.crew.patch(1, kg: 100, load_id: 2).status() == 201
    wait(1h)
    expect usable_and_cold(city.crew.truck) == (0, 100)
  })
}

test "an unfinished patch leaves the hole open" {
  with_city(city => {
    hole = city.add_hole(reported_kg(60))
    city.load(500)
    _ = city.crew.patch(hole, kg: 40, is_finished: false)
    expect city.dispatcher.get("/holes/{hole}").text_at("status") == "open"
    _ = city.crew.patch(hole, kg: 70)
    expect city.dispatcher.get("/holes/{hole}").int_at("laid_kg") == 110
  })
}

test "a crew's share of a hole is recorded even if another crew has finished it" {
  with_city(city => {
    (late, first) = (city.crew, scenes.new_crew("T2"))
    for hole in [city.add_hole(reported_kg(240)), city.add_hole(reported_kg(240))] {
      _needs_360 = city.add_hole(reported_kg(240))
      _ = scenes.load(city.clerk, first.truck, kg: 100)
      city.load(400 - usable_and_cold(late.truck).0)
      expect first.patch(hole, kg: 100).status() == 201
      finished = city.dispatcher.get("/holes/{hole}").body
      wait(5m)

      refused = late.patch(hole, kg: 380)
      expect refused.text_at("code") == "already_patched"
      expect late.patch(hole, kg: 380, is_finished: false).status() == 201
      expect refused.contains("is_finished: false")
      expect usable_and_cold(late.truck) == (20, 0) and late.offered() == []

      expect city.dispatcher.get("/holes/{hole}").body
        == finished.replace(`"laid_kg":100`, `"laid_kg":480`)
      expect city.dispatcher.post("/holes/{hole}/withdraw", "").text_at("code") == "already_patched"
    }

    expect city.dispatcher.get("/estimates").json_at("large") == `{"percent":200,"patches":2}`
  })
}

test "a patch is recorded even if the report was withdrawn meanwhile" {
  with_city(city => {
    hole = city.add_hole(reported_kg(60))
    city.load(500)
    _ = city.dispatcher.post("/holes/{hole}/withdraw", "")
    expect city.crew.patch(hole, kg: 90).status() == 201
  })
}

test "a crew finishes another truck's stop only if it confirms that" {
  with_city(city => {
    (crew, other, dispatcher) = (city.crew, scenes.add_truck("B"), city.dispatcher)
    (a, b) = (city.add_hole(), city.add_hole(is_urgent: true))
    (free, withdrawn) = (city.add_hole(), city.add_hole())
    for (truck, hole) in [(crew.truck, a), (other, b)] {
      _ = scenes.assign(dispatcher, truck, hole)
    }

    _ = dispatcher.post("/holes/{withdrawn}/withdraw", "")
    city.load(300)

    before = dispatcher.get("/holes/{b}").body
    for refused in [
      crew.patch(b, kg: 144),
      crew.patch(b, kg: 500),
      crew.patch(b, kg: 144, is_confirmed: false),
    ] {
      expect refused.status() == 409 and refused.text_at("code") == "taken"
      expect refused.contains("is_confirmed: true")
    }

    expect usable_and_cold(crew.truck) == (300, 0) and dispatcher.get("/holes/{b}").body == before

    expect crew.patch(b, kg: 20, is_finished: false).status() == 201
    expect scenes.stop_ids(other) == [b]
    expect crew.patch(b, kg: 124, is_confirmed: true).status() == 201
    shown = dispatcher.get("/holes/{b}")
    expect shown.text_at("status") == "patched" and shown.int_at("laid_kg") == 144
    expect scenes.stop_ids(other) == []
    expect crew.patch(b, kg: 124, is_confirmed: true).text_at("code") == "already_patched"

    for (hole, kg) in [(a, 144), (free, 6), (withdrawn, 6)] {
      expect crew.patch(hole, kg).status() == 201
    }
  })
}

test "a confirmation changes nothing about any other patch" {
  with_city(city => {
    (crew, other) = (city.crew, scenes.add_truck("B"))
    (own, theirs, free) = (
      city.add_hole(reported_kg(60)),
      city.add_hole(reported_kg(60)),
      city.add_hole(reported_kg(60)),
    )
    for (truck, hole) in [(crew.truck, own), (other, theirs)] {
      _ = scenes.assign(city.dispatcher, truck, hole)
    }

    city.load(300)

    is_confirmed = each(true, false)
    expect crew.patch(theirs, kg: 10, is_finished: false, is_confirmed: is_confirmed).status()
      == 201
    expect scenes.stop_ids(other) == [theirs]
    for hole in [own, free] {
      expect crew.patch(hole, kg: 291, is_confirmed: is_confirmed).text_at("code")
        == "not_enough_mix"
      expect crew.patch(hole, kg: 90, is_confirmed: is_confirmed).status() == 201
    }

    expect usable_and_cold(crew.truck) == (110, 0)
  })
}

test "a patch that's sent twice at once is recorded once" {
  with_city(city => {
    hole = city.add_hole(reported_kg(60))
    city.load(500)
    expect tasks.map_index(2, _ => city.crew.patch(hole, kg: 90).status()).sorted() == [201, 409]
    expect usable_and_cold(city.crew.truck) == (410, 0)
  })
}

test "when three crews record one hole at once, one finishes it and every share counts" {
  set_time_limit(5m)
  with_city(city => {
    crews = [copy city.crew, scenes.new_crew("T2"), scenes.new_crew("T3")]
    hole = city.add_hole(reported_kg(60))
    for crew in crews { _ = scenes.load(city.clerk, crew.truck, kg: 100) }

    // The first two both say that they finished it, and the one that's refused sends its share.
    statuses = simulate(only: [], () => tasks.map_index(3, i => {
      status = crews[i].patch(hole, kg: 30, is_finished: i < 2).status()
      if status == 409 {
        expect crews[i].patch(hole, kg: 30, is_finished: false).status() == 201
      }

      status
    }))

    expect statuses.sorted() == [201, 201, 409] and statuses[2] == 201
    shown = city.dispatcher.get("/holes/{hole}")
    expect shown.text_at("status") == "patched" and shown.int_at("laid_kg") == 90
    for crew in crews { expect usable_and_cold(crew.truck) == (70, 0) }
  })
}

test "a hole that's patched, withdrawn and assigned at once ends up patched, and nobody's stop" {
  set_time_limit(5m)
  with_city(city => {
    (other, hole) = (scenes.add_truck("T2"), city.add_hole(reported_kg(60)))
    city.load(500)
    (patched, withdrawn, assigned) = simulate(
      only: [],
      () => tasks.all(
        () => city.crew.patch(hole, kg: 90, is_confirmed: true),
        () => city.dispatcher.post("/holes/{hole}/withdraw", ""),
        () => scenes.assign(city.dispatcher, other, hole),
      ),
    )

    expect patched.status() == 201
    expect withdrawn.status() == 200 or withdrawn.text_at("code") == "already_patched"
    expect assigned.status() == 201 or assigned.text_at("code") == "not_open"
    expect city.dispatcher.get("/holes/{hole}").text_at("status") == "patched"
    expect scenes.stop_ids(other) == [] and usable_and_cold(city.crew.truck) == (410, 0)
  })
}

test "a hole that's assigned as another crew finishes it is either their patch or still the stop" {
  set_time_limit(5m)
  with_city(city => {
    (other, hole) = (scenes.add_truck("T2"), city.add_hole(reported_kg(60)))
    city.load(500)
    (patched, assigned) = simulate(
      only: [],
      () => tasks.all(
        () => city.crew.patch(hole, kg: 90),
        () => scenes.assign(city.dispatcher, other, hole),
      ),
    )

    if assigned.status() == 201 {
      expect patched.status() == 409 and patched.text_at("code") == "taken"
      expect scenes.stop_ids(other) == [hole] and usable_and_cold(city.crew.truck) == (500, 0)
    } else {
      expect assigned.text_at("code") == "not_open" and patched.status() == 201
      expect scenes.stop_ids(other) == [] and usable_and_cold(city.crew.truck) == (410, 0)
    }
  })
}
