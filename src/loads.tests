import keys
import tasks
import server/scenarios { kill, start, wait }
import ./scenes {
  add_truck, admin, balance, correct, corrections, ints_in, load, moment, new_user, usable_and_cold,
  with_city, with_server,
}

with scenarios
with Keys, keys.KeyChecks = scenes.secrets()

test "a load is usable until it cools, and a fresh one doesn't extend it" {
  with_server(() => {
    (clerk, truck) = (new_user("cleo", "clerk"), add_truck("T1"))
    expect load(clerk, truck, kg: 400).is_time_near("expires_at", 170m)

    wait(169m)
    expect load(clerk, truck, kg: 1000).status() == 201
    expect usable_and_cold(truck) == (1400, 0)
    wait(1m)
    expect usable_and_cold(truck) == (1000, 400)
    wait(169m)
    expect usable_and_cold(truck) == (0, 1400)
    expect clerk.get("/loads").int_at("items.0.kg") == 1000
  })
}

test "a load that's entered late has cooled since it was loaded" {
  with_server(() => {
    (clerk, truck) = (new_user("cleo", "clerk"), add_truck("T1"))
    late = load(clerk, truck, kg: 500, loaded_at: moment("2027-03-01T07:00:00Z"))
    expect late.text_at("expires_at") == "2027-03-01T09:50:00.000Z"

    for time in ["2027-03-01T09:10:00Z", "2027-02-28T08:00:00Z", "9999-01-01T00:00:00Z"] {
      expect load(clerk, truck, kg: 500, loaded_at: moment(time)).text_at("field") == "loaded_at"
    }
  })
}

test "only the clerk loads a truck, and only as far as it has room" {
  with_server(() => {
    (clerk, truck) = (new_user("cleo", "clerk"), add_truck("T1", capacity_kg: 1000))
    expect load(new_user("dan", "dispatcher"), truck, kg: 600).status() == 403
    expect load(clerk, 99, kg: 600).status() == 404
    expect load(clerk, truck, kg: 0).status() == 400
    expect load(clerk, truck, kg: 600).status() == 201
    expect load(clerk, truck, kg: 401).text_at("code") == "no_room"
    expect load(clerk, truck, kg: 400).status() == 201
  })
}

test "a retry doesn't load twice, even if a reply is lost" {
  with_server(() => {
    (clerk, truck) =
      (new_user("cleo", "clerk").with_header("idempotency-key", "k"), add_truck("T1"))
    _ = simulate(only: [:lost_reply], () => load(clerk, truck, kg: 500))
    expect load(clerk, truck, kg: 500).status() == 201
    expect usable_and_cold(truck) == (500, 0)
  })
}

test "an idempotency key lasts a day" {
  with_server(() => {
    (clerk, truck) =
      (new_user("cleo", "clerk").with_header("idempotency-key", "k"), add_truck("T1"))
    _ = load(clerk, truck, kg: 500)
    scenarios.move_clock(24h - 1m)
    expect load(clerk, truck, kg: 500).int_at("id") == 1
    scenarios.move_clock(2m)
    expect load(clerk, truck, kg: 500).int_at("id") == 2
  })
}

test "loads are paged newest first and holes oldest first, up to 100 at a time" {
  with_city(city => {
    for _ in 0..3 {
      _ = city.add_hole()
      city.load(100)
    }

    for (path, ids) in [("/holes", [1, 2, 3]), ("/loads", [3, 2, 1])] {
      first = admin().get("{path}?limit=2")
      last = admin().get("{path}?limit=2&after={first.text_at("next").percent_encode()}")
      expect ints_in(first, "items", "id") == ids[..2] and ints_in(last, "items", "id") == ids[2..]
      expect not last.body.contains(`"next"`)
      expect [100, 0, 101].map(limit => admin().get("{path}?limit={limit}").status())
        == [200, 400, 400]
    }
  })
}

// ## Corrections

test "a mistyped weight is put right, with no discard" {
  with_city(city => {
    truck = city.crew.truck
    expected = load(city.clerk, truck, kg: 2880).body.replace(`"kg":2880`, `"kg":288`)
    wait(1h)
    corrected = correct(city.clerk, 1, kg: 288)
    expect corrected.status() == 200 and corrected.body == expected
    expect admin().get("/loads").json_at("items.0") == expected

    expect usable_and_cold(truck) == (288, 0)
    expect balance("/trucks/{truck}/balance") == [288, 0, 0, 0, 0, 288]
    expect balance("/balance") == [288, 0, 0, 0, 0, 288]

    history = admin().get("/loads/1")
    expect history.json_at("load") == expected and history.json_at("movements") == "[]"
    expect corrections(1) == [(2880, 288)] and history.is_time_near("corrections.0.recorded_at", 0s)
  })
}

test "a load that's partly laid is corrected twice, and both stay on record" {
  with_city(city => {
    (crew, hole) = (city.crew, city.add_hole())
    city.load(300)
    _ = crew.patch(hole, kg: 100)
    expect correct(city.clerk, 1, kg: 360).status() == 200
    expect usable_and_cold(crew.truck) == (260, 0)
    expect correct(city.clerk, 1, kg: 340).status() == 200
    expect balance("/trucks/{crew.truck}/balance") == [340, 0, 100, 0, 0, 240]
    expect admin().get("/holes/{hole}").int_at("laid_kg") == 100
    expect corrections(1) == [(300, 360), (360, 340)]

    kill()
    start([])
    expect corrections(1) == [(300, 360), (360, 340)]
  })
}

test "schedules and offers go by the corrected weight, and no stop moves" {
  with_city(city => {
    crew = city.crew
    [a, b, c] = List.filled_by(3, _ => city.add_hole()) else panic("there are three")
    city.load(1000)
    for hole in [a, b] { _ = scenes.assign(city.dispatcher, crew.truck, hole) }

    _ = correct(city.clerk, 1, kg: 200)
    short = crew.get_at("schedule", 0)
    expect ints_in(short, "visits", "hole_id") == [a] and short.int_at("spare_kg") == 56
    expect short.json_at("skipped_hole_ids") == "[{b}]"
    expect crew.offered() == [] and scenes.stop_ids(crew.truck) == [a, b]

    _ = correct(city.clerk, 1, kg: 450)
    ample = crew.get_at("schedule", 0)
    expect ints_in(ample, "visits", "hole_id") == [a, b] and ample.int_at("spare_kg") == 162
    expect crew.offered() == [c]
  })
}

test "a correction leaves alone what was handed over" {
  with_city(city => {
    (a, b) = (city.crew.truck, add_truck("B"))
    city.load(500)
    _ = city.crew.hand_over(b, kg: 200)
    expect correct(city.clerk, 1, kg: 450).status() == 200
    expect balance("/trucks/{a}/balance") == [450, 0, 0, 200, 0, 250]
    expect balance("/trucks/{b}/balance") == [0, 200, 0, 0, 0, 200]
  })
}

test "a cold load that's corrected stays cold, and the fresh one is as it was" {
  with_city(city => {
    (truck, cold) = (city.crew.truck, city.load_cold(100))
    fresh = load(city.clerk, truck, kg: 200).int_at("id")
    (cold_before, fresh_before) = (admin().get("/loads/{cold}"), admin().get("/loads/{fresh}"))

    expect correct(city.clerk, cold, kg: 150).text_at("expires_at")
      == cold_before.text_at("load.expires_at")
    expect usable_and_cold(truck) == (200, 150)
    expect admin().get("/loads/{fresh}").body == fresh_before.body and corrections(fresh) == []
    sized = scenes.load_size(admin(), truck)
    expect sized.int_at("discard_first_kg") == 150
  })
}

test "neither the same weight nor a retry is listed as a correction" {
  with_city(city => {
    city.load(300)
    same = correct(city.clerk, 1, kg: 300)
    expect same.status() == 200 and same.int_at("kg") == 300 and corrections(1) == []

    keyed = city.clerk.with_header("idempotency-key", "k")
    first = correct(keyed, 1, kg: 320)
    _ = correct(city.clerk, 1, kg: 310)
    again = correct(keyed, 1, kg: 320)
    expect again.status() == 200 and again.body == first.body and again.int_at("kg") == 320
    expect admin().get("/loads/1").int_at("load.kg") == 310
    expect corrections(1) == [(300, 320), (320, 310)]
  })
}

test "only the clerk corrects a load, and only its weight" {
  with_city(city => {
    city.load(300)
    before = admin().get("/loads/1").body
    for body in [`{"kg":0}`, `{"kg":2.5}`, `{"kg":100001}`, `{}`, `{"kg":200,"mix_c":150}`] {
      expect city.clerk.post("/loads/1/weight", body).status() == 400
    }

    expect correct(city.clerk, 99, kg: 200).status() == 404
    for client in [city.dispatcher, admin(), city.crew.client] {
      expect correct(client, 1, kg: 200).status() == 403
    }

    expect admin().get("/loads/1").body == before and corrections(1) == []
  })
}

test "a correction takes no more than its truck still has of that load" {
  with_city(city => {
    (crew, other) = (city.crew, add_truck("B"))
    city.load(500)
    city.load(1000)
    _ = crew.patch(city.add_hole(), kg: 100)
    _ = crew.hand_over(other, kg: 200)
    _ = crew.discard(50)

    before = admin().get("/loads/1").body
    refused = correct(city.clerk, 1, kg: 349)
    expect refused.status() == 409 and refused.text_at("code") == "not_enough_mix"
    expect admin().get("/loads/1").body == before

    expect correct(city.clerk, 1, kg: 350).status() == 200
    expect usable_and_cold(crew.truck) == (1000, 0) and usable_and_cold(other) == (200, 0)
    expect correct(city.clerk, 1, kg: 349).text_at("code") == "not_enough_mix"

    // None of it is left, and it's a year old.
    scenarios.move_clock(365 * 24h)
    expect correct(city.clerk, 1, kg: 360).status() == 200
    expect usable_and_cold(crew.truck) == (0, 1010)
  })
}

test "a correction adds no more than its truck has room for, counting cold mix" {
  with_city(city => {
    _ = city.load_cold(1000)
    city.load(1500)
    refused = correct(city.clerk, 2, kg: 2001)
    expect refused.status() == 409 and refused.text_at("code") == "no_room"
    expect usable_and_cold(city.crew.truck) == (1500, 1000) and corrections(2) == []

    for kg in [2000, 2000, 1999] { expect correct(city.clerk, 2, kg).status() == 200 }
    expect corrections(2) == [(1500, 2000), (2000, 1999)]
  })
}

test "a load isn't corrected to more than its truck holds, however much has been used" {
  with_city(city => {
    city.load(2500)
    expect city.crew.patch(city.add_hole(), kg: 2000).status() == 201
    for kg in [5000, 3001] {
      refused = correct(city.clerk, 1, kg)
      expect refused.status() == 409 and refused.text_at("code") == "no_room"
    }

    expect corrections(1) == [] and usable_and_cold(city.crew.truck) == (500, 0)
    expect correct(city.clerk, 1, kg: 3000).status() == 200
    expect usable_and_cold(city.crew.truck) == (1000, 0)
  })
}

test "two corrections at once are both recorded, one after the other" {
  set_time_limit(5m)
  with_city(city => {
    other = new_user("carl", "clerk")
    city.load(300)
    (first, second) = simulate(
      only: [],
      () => tasks.all(() => correct(city.clerk, 1, kg: 320), () => correct(other, 1, kg: 280)),
    )

    expect first.int_at("kg") == 320 and second.int_at("kg") == 280
    kg = admin().get("/loads/1").int_at("load.kg")
    expect (kg, corrections(1)) == (280, [(300, 320), (320, 280)])
      or (kg, corrections(1)) == (320, [(300, 280), (280, 320)])
    expect usable_and_cold(city.crew.truck) == (kg, 0)
  })
}

test "a correction and a patch at once can't take the same mix" {
  set_time_limit(5m)
  with_city(city => {
    (crew, hole) = (city.crew, city.add_hole())
    city.load(300)
    (corrected, patched) = simulate(
      only: [],
      () => tasks.all(() => correct(city.clerk, 1, kg: 100), () => crew.patch(hole, kg: 150)),
    )

    if corrected.status() == 200 {
      expect patched.text_at("code") == "not_enough_mix" and corrections(1) == [(300, 100)]
      expect balance("/balance") == [100, 0, 0, 0, 0, 100]
    } else {
      expect corrected.text_at("code") == "not_enough_mix" and corrections(1) == []
      expect patched.status() == 201 and balance("/balance") == [300, 0, 150, 0, 0, 150]
    }
  })
}

test "a correction and a handover at once can't overfill a truck" {
  set_time_limit(5m)
  with_city(city => {
    (truck, other) = (city.crew.truck, scenes.new_crew("B"))
    city.load(2500)
    _ = load(city.clerk, other.truck, kg: 500)
    (corrected, handed) = simulate(
      only: [],
      () => tasks.all(
        () => correct(city.clerk, 1, kg: 2900),
        () => other.hand_over(truck, kg: 200),
      ),
    )

    if corrected.status() == 200 {
      expect handed.text_at("code") == "no_room" and usable_and_cold(truck) == (2900, 0)
    } else {
      expect corrected.text_at("code") == "no_room" and handed.status() == 201
      expect usable_and_cold(truck) == (2700, 0)
    }
  })
}

// `attempt` sends the clerk's correction of 300 kg to 320, through some faults.
fn expect_whole_and_once(attempt: fn(scenarios.TestClient) -> scenarios.Reply) {
  with_city(city => {
    city.load(300)
    keyed = city.clerk.with_header("idempotency-key", "k")
    first = attempt(keyed)

    // If its client was cut off, it may still be running. So this all comes from one reply.
    shown = admin().get("/loads/1")
    saved = (
      shown.int_at("load.kg"),
      ints_in(shown, "aboard", "kg"),
      ints_in(shown, "corrections", "to_kg"),
    )
    expect saved == (320, [320], [320])
      or (saved == (300, [300], []) and first.end is not :status(200))

    expect correct(keyed, 1, kg: 320).int_at("kg") == 320
    expect corrections(1) == [(300, 320)] and balance("/balance") == [320, 0, 0, 0, 0, 320]
  })
}

test "whatever fails, a correction is saved whole or not at all, and a retry lists it once" {
  set_time_limit(5m)
  expect_whole_and_once(clerk => simulate(() => correct(clerk, 1, kg: 320)))
}

test "a correction that's saved after its client was cut off is listed once" {
  expect_whole_and_once(
    clerk => simulate(
      replay: "random_fault(step, 1), random_fault(step, 2), order(3828967648), dice(420371)",
      () => correct(clerk, 1, kg: 320),
    )
  )
}
