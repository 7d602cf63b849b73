import keys
import tasks
import server/scenarios { wait }
import ./scenes { balance, load, new_crew, new_user, reported_kg, usable_and_cold, with_server }

with scenarios
with Keys, keys.KeyChecks = scenes.secrets()

test "a discard takes the oldest mix first, and no more than is aboard" {
  with_server(() => {
    (clerk, crew) = (new_user("cleo", "clerk"), new_crew("T1"))
    _ = load(clerk, crew.truck, kg: 100)
    wait(3h)
    _ = load(clerk, crew.truck, kg: 500)

    expect crew.discard(601).text_at("code") == "not_enough_mix"
    expect usable_and_cold(crew.truck) == (500, 100)
    expect crew.discard(130).int_at("parts.size") == 2
    expect usable_and_cold(crew.truck) == (470, 0)
  })
}

test "a crew can say which load it discarded" {
  with_server(() => {
    (clerk, crew) = (new_user("cleo", "clerk"), new_crew("T1"))
    _ = load(clerk, crew.truck, kg: 100)
    wait(3h)
    _ = load(clerk, crew.truck, kg: 500)

    expect crew.discard(501, load_id: 2).text_at("code") == "not_enough_mix"
    expect crew.discard(50, load_id: 2).status() == 201
    expect usable_and_cold(crew.truck) == (450, 100)
  })
}

test "only a truck's own crew discards its mix" {
  with_server(() => {
    (clerk, crew, other) = (new_user("cleo", "clerk"), new_crew("T1"), new_crew("T2"))
    _ = load(clerk, crew.truck, kg: 100)
    for client in [clerk, other.client] {
      expect scenes.TestCrew { ..crew, client }.discard(1).status() == 403
    }
  })
}

test "two discards at once can't take the same mix" {
  with_server(() => {
    crew = new_crew("T1")
    _ = load(new_user("cleo", "clerk"), crew.truck, kg: 100)
    expect tasks.map_index(2, _ => crew.discard(60).status()).sorted() == [201, 409]
    expect usable_and_cold(crew.truck) == (40, 0)
  })
}

test "mix that's handed over, or handed back, expires when it always would have" {
  with_server(() => {
    (clerk, ann, bo) = (new_user("cleo", "clerk"), new_crew("T1"), new_crew("T2"))
    _ = load(clerk, ann.truck, kg: 500)
    wait(160m)
    _ = load(clerk, bo.truck, kg: 1000)

    expect ann.hand_over(bo.truck, kg: 300).status() == 201
    expect bo.hand_over(ann.truck, kg: 100).int_at("parts.0.load_id") == 1
    expect usable_and_cold(ann.truck) == (300, 0) and usable_and_cold(bo.truck) == (1200, 0)
    wait(10m)
    expect usable_and_cold(ann.truck) == (0, 300) and usable_and_cold(bo.truck) == (1000, 200)
  })
}

test "a handover is to another truck that has room, and takes only the load that it names" {
  with_server(() => {
    (clerk, ann, bo) = (new_user("cleo", "clerk"), new_crew("T1"), new_crew("T2", capacity_kg: 300))
    _ = load(clerk, ann.truck, kg: 500)
    expect ann.hand_over(ann.truck, kg: 10).status() == 400
    expect ann.hand_over(99, kg: 10).status() == 404
    expect ann.hand_over(bo.truck, kg: 301).text_at("code") == "no_room"

    wait(3h)
    _ = load(clerk, ann.truck, kg: 50)
    expect ann.hand_over(bo.truck, kg: 51, load_id: 2).text_at("code") == "not_enough_mix"
    expect ann.hand_over(bo.truck, kg: 50, load_id: 2).status() == 201
    expect usable_and_cold(ann.truck) == (0, 500) and usable_and_cold(bo.truck) == (50, 0)
  })
}

test "a handover that's recorded after its mix expired names the load, which stays cold" {
  scenes.with_city(city => {
    (a, b, hole) = (city.crew, new_crew("B"), city.add_hole())
    cold = city.load_cold(144, age: 3h)
    expires_at = city.clerk.get("/loads/{cold}").text_at("load.expires_at")

    refused = a.hand_over(b.truck, kg: 144)
    expect refused.status() == 409 and refused.text_at("code") == "cold_mix"
    expect refused.contains("load_id")
    expect a.hand_over(b.truck, kg: 144, load_id: cold).status() == 201
    expect balance("/trucks/{a.truck}/balance") == [144, 0, 0, 144, 0, 0]
    expect balance("/trucks/{b.truck}/balance") == [0, 144, 0, 0, 0, 144]
    expect usable_and_cold(b.truck) == (0, 144) and b.offered() == []
    expect b.client.get("/trucks/{b.truck}").text_at("lots.0.expires_at") == expires_at

    expect b.patch(hole, kg: 144).text_at("code") == "cold_mix"
    laid = b.patch(hole, kg: 144, load_id: cold)
    expect laid.status() == 201 and laid.int_at("cold_kg") == 144
  })
}

test "while a truck has cold mix, a handover that names no load isn't put down to its fresh one" {
  scenes.with_city(city => {
    (a, b, full) = (city.crew, scenes.add_truck("B"), scenes.add_truck("C"))
    cold = city.load_cold(144, age: 3h)
    fresh = load(city.clerk, a.truck, kg: 300).int_at("id")
    _ = load(city.clerk, full, kg: 3000)
    before = balance("/balance")

    for (refused, code) in [
      (a.hand_over(b, kg: 144), "cold_mix"),
      (a.hand_over(b, kg: 444), "cold_mix"),
      (a.hand_over(b, kg: 445), "not_enough_mix"),
      (a.hand_over(b, kg: 145, load_id: cold), "not_enough_mix"),
      (a.hand_over(full, kg: 144, load_id: cold), "no_room"),
      (a.hand_over(full, kg: 144), "no_room"),
      (a.hand_over(full, kg: 445), "no_room"),
    ] {
      expect refused.status() == 409 and refused.text_at("code") == code
    }

    expect balance("/balance") == before and usable_and_cold(a.truck) == (300, 144)

    expect a.hand_over(b, kg: 100, load_id: fresh).status() == 201
    expect a.discard(144).status() == 201
    expect a.hand_over(b, kg: 50).status() == 201
    expect usable_and_cold(a.truck) == (150, 0) and usable_and_cold(b) == (150, 0)
  })
}

test "a load and a handover at once can't overfill a truck" {
  with_server(() => {
    (clerk, ann, bo) = (new_user("cleo", "clerk"), new_crew("T1"), new_crew("T2", capacity_kg: 300))
    _ = load(clerk, ann.truck, kg: 500)
    statuses = tasks.map_index(2, i => {
      (if i == 0 {
        load(clerk, bo.truck, kg: 200)
      } else {
        ann.hand_over(bo.truck, kg: 200)
      }).status()
    })

    expect statuses.sorted() == [201, 409] and usable_and_cold(bo.truck) == (200, 0)
  })
}

test "a handover happens once and as a whole, whatever fails" {
  set_time_limit(5m)
  with_server(() => {
    (ann, bo) = (new_crew("T1"), new_crew("T2"))
    _ = load(new_user("cleo", "clerk"), ann.truck, kg: 500)
    keyed = scenes.TestCrew { ..ann, client: ann.client.with_header("idempotency-key", "k") }
    _ = simulate(() => keyed.hand_over(bo.truck, kg: 200))

    expect keyed.hand_over(bo.truck, kg: 200).status() == 201
    expect usable_and_cold(ann.truck) == (300, 0) and usable_and_cold(bo.truck) == (200, 0)
  })
}

test "of two loads that expire together, the one that was recorded first goes first" {
  scenes.with_city(city => {
    (crew, other, hole) = (city.crew, scenes.add_truck("T2"), city.add_hole(reported_kg(60)))
    loaded_at = scenes.moment("2027-03-01T08:30:00Z")
    for _ in 0..2 {
      _ = load(city.clerk, crew.truck, kg: 100, loaded_at: loaded_at)
    }

    replies = [crew.patch(hole, kg: 40), crew.hand_over(other, kg: 40), crew.discard(40)]
    expect replies.map(reply => scenes.ints_in(reply, "parts", "load_id")) == [[1], [1], [1, 2]]
  })
}

test "a crew can't use a load that isn't aboard, and is told that it has too little" {
  scenes.with_city(city => {
    (crew, other, hole) = (city.crew, scenes.add_truck("B"), city.add_hole())
    _ = city.load_cold(144, age: 3h)
    fresh = load(city.clerk, crew.truck, kg: 300).int_at("id")
    theirs = load(city.clerk, other, kg: 300).int_at("id")
    before = balance("/balance")

    for load_id in [theirs, 99] {
      for refused in [
        crew.patch(hole, 10, load_id),
        crew.hand_over(other, 10, load_id),
        crew.discard(10, load_id),
      ] {
        expect refused.status() == 409 and refused.text_at("code") == "not_enough_mix"
      }
    }

    expect balance("/balance") == before
    laid = crew.patch(hole, kg: 144)
    expect laid.status() == 201 and scenes.ints_in(laid, "parts", "load_id") == [fresh]
  })
}

test "each reason for refusing mix has its own words" {
  scenes.with_city(city => {
    (crew, other, hole) = (city.crew, scenes.add_truck("B"), city.add_hole())
    _ = city.load_cold(100)
    city.load(50)

    for refused in [crew.patch(hole, kg: 151), crew.hand_over(other, kg: 151), crew.discard(151)] {
      expect refused.text_at("error") == "The truck doesn't have enough mix for that."
    }

    expect crew.patch(hole, kg: 51).text_at("error")
      == "The truck doesn't have enough hot mix on record. If you laid cold mix, name its load in load_id. Otherwise send the patch again once the clerk has entered your load."
    for kg in [50, 51] {
      expect crew.hand_over(other, kg).text_at("error")
        == "The truck has cold mix aboard. Name the load that you handed over in load_id, even if it has gone cold since."
    }
  })
}
