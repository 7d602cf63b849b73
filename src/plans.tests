import keys
import tasks
import server/scenarios { Reply }
import server/test_db
import ./scenes {
  add_truck, assign, cm, hundredths_north, ints_in, moment, new_crew, plan, stop_ids, with_city,
}

with scenarios
with Keys, keys.KeyChecks = scenes.secrets()

// About ten minutes into a scene. With a fixed time, a preview and a plan have the same reply.
const soon = moment("2027-03-01T09:10:00Z")
const tomorrow = moment("2027-03-02T06:00:00Z")

// The holes that were added to one of a plan's trucks, and its load.
fn given(reply: Reply, at: Int = 0) -> (List<Int>, Int) {
  expect reply.status() == 201
  (
    json.decode<List<Int>>(reply.json_at("trucks.{at}.added_hole_ids")),
    reply.int_at("trucks.{at}.load_kg"),
  )
}

test "a preview shows a plan, which fills a truck's time up to the reserve" {
  with_city(city => {
    (dispatcher, truck) = (city.dispatcher, city.crew.truck)
    holes = List.filled_by(10, _ => city.add_hole())
    preview = plan(dispatcher, [truck], soon, is_preview: true)
    expect given(preview) == (copy holes[..8], 1152) and stop_ids(truck) == []

    made = plan(dispatcher, [truck], soon)
    expect made.status() == 201 and made.body == preview.body and stop_ids(truck) == holes[..8]
    sized = scenes.load_size(city.clerk, truck, soon)
    expect made.json_at("trucks.0")
      == `{"truck_id":1,"added_hole_ids":[1,2,3,4,5,6,7,8],` + sized.body.trim_prefix("\{")
    expect scenes.balance("/balance") == [0, 0, 0, 0, 0, 0]

    expect given(plan(dispatcher, [truck], soon)) == ([], 1152)
    expect given(plan(dispatcher, [truck], soon, reserve_minutes: 0)) == ([holes[8]], 1296)
    expect stop_ids(truck) == holes[..9]
  })
}

test "an ordinary hole may end just as the reserve begins, and an urgent one within it" {
  with_city(city => {
    (dispatcher, just_one) = (city.dispatcher, [city.crew.truck])
    hole = city.add_hole(cm(1500, 100, 5))  // 145 minutes
    expect given(plan(dispatcher, just_one, soon, reserve_minutes: 25, is_preview: true))
      == ([hole], 2700)
    expect given(plan(dispatcher, just_one, soon, reserve_minutes: 26, is_preview: true)) == ([], 0)

    _ = scenes.set_urgency(dispatcher, hole, is_urgent: true)
    expect given(plan(dispatcher, just_one, soon, reserve_minutes: 26, is_preview: true))
      == ([hole], 2700)
  })
}

test "the reserve is 20 minutes unless the dispatcher says otherwise" {
  with_city(city => {
    _over = city.add_hole(cm(778, 100, 10))   // 150 minutes and 6 seconds
    within = city.add_hole(cm(1555, 100, 5))  // 3 seconds under 150 minutes
    expect given(plan(city.dispatcher, [city.crew.truck], soon)) == ([within], 2799)
  })
}

test "a truck gets the urgent hole, then the oldest, and then each time the nearest" {
  with_city(city => {
    [a, b, c] = [4, 1, 3].map(north => city.add_hole(at: hundredths_north(north)))
      else panic("there are three")
    d = city.add_hole(at: hundredths_north(-2), is_urgent: true)
    expect given(plan(city.dispatcher, [city.crew.truck], soon)) == ([d, a, c, b], 576)
    expect stop_ids(city.crew.truck) == [d, a, c, b]
  })
}

test "two trucks share the holes, and a tie goes to the one that's listed first" {
  with_city(city => {
    both = [city.crew.truck, add_truck("B")]
    [a, b, c, d, e] = [3, -3, -2, 2, -1].map(north => city.add_hole(at: hundredths_north(north)))
      else panic("there are five")
    for listed in [copy both[..], both.reversed()] {
      preview = plan(city.dispatcher, listed, soon, is_preview: true)
      expect ints_in(preview, "trucks", "truck_id") == listed
      expect given(preview, 0) == ([a, d, e], 432) and given(preview, 1) == ([b, c], 288)
    }
  })
}

test "a plan goes by a truck's mix and stops, and names the urgent holes that it doesn't serve" {
  with_city(city => {
    (dispatcher, a, b) = (city.dispatcher, new_crew("A", capacity_kg: 500), city.crew)
    _ = scenes.City { ..city, crew: a }.load_cold(100)
    _ = scenes.load(city.clerk, a.truck, kg: 50)
    (p, q) = (city.add_hole(cm(500, 100, 5), is_urgent: true), city.add_hole())
    (u, w) = (city.add_hole(is_urgent: true), city.add_hole(is_urgent: true))
    for (crew, hole) in [(a, p), (a, q), (b, u)] { _ = assign(dispatcher, crew.truck, hole) }
    _ = dispatcher.post("/holes/{w}/withdraw", "")
    v = city.add_hole(cm(500, 100, 5), is_urgent: true)
    [r, s, t, _x] = List.filled_by(4, _ => city.add_hole()) else panic("there are four")
    city.load(100)
    expect b.patch(r, kg: 100, is_finished: false).status() == 201

    made = plan(dispatcher, [a.truck], soon)
    expect given(made) == ([r, s, t], 430) and made.int_at("trucks.0.discard_first_kg") == 100
    expect made.json_at("trucks.0.skipped_hole_ids") == "[{p}]"
    expect made.json_at("unserved_urgent_hole_ids") == "[{p},{v}]"
    expect stop_ids(a.truck) == [p, q, r, s, t] and stop_ids(b.truck) == [u]
  })
}

test "a plan isn't limited to 5 km, and leaves now unless it says when" {
  with_city(city => {
    far = city.add_hole(at: hundredths_north(30))
    made = plan(city.dispatcher, [city.crew.truck])
    expect given(made) == ([far], 144)
    expect made.text_at("trucks.0.expires_at").starts_with("2027-03-01T11:50:")
  })
}

test "a plan's stops take effect at once, even if it's for tomorrow" {
  with_city(city => {
    (crew, other, hole) = (city.crew, add_truck("B"), city.add_hole())
    city.load(150)
    expect crew.offered() == [hole]
    expect given(plan(city.dispatcher, [other], tomorrow)) == ([hole], 144)
    expect stop_ids(other) == [hole] and crew.offered() == []
  })
}

// This is the second exception to rule 12 in NOTES.md.
test "a skipped stop that comes to fit goes before a plan's stops, until it's removed" {
  with_city(city => {
    (crew, other) = (city.crew, new_crew("B"))
    far = city.add_hole(cm(100, 100, 6), hundredths_north(41))
    _ = assign(city.dispatcher, crew.truck, far)
    near = List.filled_by(4, _ => city.add_hole())
    made = plan(city.dispatcher, [crew.truck])
    expect given(made) == (near, 576) and made.json_at("trucks.0.skipped_hole_ids") == "[{far}]"
    city.load(576)

    _ = scenes.load(city.clerk, other.truck, kg: 384)
    for _ in 0..4 { expect other.patch(city.add_hole(), kg: 96).status() == 201 }
    expect city.clerk.get("/estimates").int_at("medium.percent") == 99

    diverted = crew.get_at("schedule", 0)
    expect ints_in(diverted, "visits", "hole_id") == [far]
      and diverted.int_at("visits.0.need_kg") == 143
    expect diverted.json_at("skipped_hole_ids") == json.encode(near)

    expect city.dispatcher.delete("/trucks/{crew.truck}/stops/{far}").status() == 204
    restored = crew.get_at("schedule", 0)
    expect ints_in(restored, "visits", "hole_id") == near
    expect ints_in(restored, "visits", "need_kg") == [96, 96, 96, 96]
      and restored.int_at("spare_kg") == 192
  })
}

test "a plan that's refused adds no stop" {
  with_city(city => {
    (dispatcher, truck) = (city.dispatcher, city.crew.truck)
    _ = city.add_hole()
    for (refused, field) in [
      (plan(dispatcher, [], soon), "truck_ids"),
      (plan(dispatcher, List.filled_by(51, i => i + 1), soon), "truck_ids"),
      (plan(dispatcher, [truck, truck], soon), "truck_ids"),
      (plan(dispatcher, [truck], soon, reserve_minutes: 121), "reserve_minutes"),
      (plan(dispatcher, [truck], soon, reserve_minutes: -1), "reserve_minutes"),
      (plan(dispatcher, [truck], moment("2027-03-01T08:59:00Z")), "leaves_at"),
      (plan(dispatcher, [truck], moment("9999-12-31T23:59:59Z")), "leaves_at"),
    ] {
      expect refused.status() == 400 and refused.text_at("field") == field
    }

    for is_preview in [false, true] {
      expect plan(dispatcher, [truck, 99], soon, is_preview: is_preview).status() == 404
      for client in [city.clerk, city.crew.client] {
        expect plan(client, [truck], soon, is_preview: is_preview).status() == 403
      }
    }

    expect stop_ids(truck) == []
  })
}

test "two plans and a crew's acceptance at once never share a hole" {
  set_time_limit(5m)
  with_city(city => {
    (a, b, c) = (add_truck("A"), add_truck("B"), city.crew)
    other = scenes.new_user("dora", "dispatcher")
    holes = List.filled_by(10, _ => city.add_hole())
    city.load(200)
    (for_a, for_b, accepted) = simulate(
      only: [],
      () => tasks.all(
        () => plan(city.dispatcher, [a], soon),
        () => plan(other, [b], soon),
        () => c.accept(holes[0]),
      ),
    )

    expect accepted.status() == 201 or accepted.text_at("code") == "taken"
    of_c: List<Int> = if accepted.status() == 201 { [holes[0]] } else { [] }
    (of_a, of_b) = (given(for_a).0, given(for_b).0)
    expect (of_a + of_b + of_c).sorted() == holes and max(of_a.size, of_b.size) == 8
    expect stop_ids(a) == of_a and stop_ids(b) == of_b and stop_ids(c.truck) == of_c
  })
}

test "two plans for one truck at once don't promise its time twice" {
  set_time_limit(5m)
  with_city(city => {
    (dispatcher, truck) = (city.dispatcher, city.crew.truck)
    holes = List.filled_by(3, _ => city.add_hole(cm(500, 100, 5)))  // 55 minutes
    _ = assign(dispatcher, truck, holes[2])
    replies = simulate(only: [], () => tasks.map_index(2, _ => plan(dispatcher, [truck], soon)))
    expect replies.map(reply => given(reply)).sorted() == [([], 1800), ([holes[0]], 1800)]
    expect stop_ids(truck) == [holes[2], holes[0]]
  })
}

test "a plan that meets a withdrawal and an assignment leaves both standing" {
  set_time_limit(5m)
  with_city(city => {
    (dispatcher, truck) = (city.dispatcher, city.crew.truck)
    [dropped, kept] = List.filled_by(2, _ => city.add_hole()) else panic("there are two")
    too_large = city.add_hole(cm(2000, 100, 10))
    (made, withdrawn, assigned) = simulate(
      only: [],
      () => tasks.all(
        () => plan(dispatcher, [truck], soon),
        () => dispatcher.post("/holes/{dropped}/withdraw", ""),
        () => assign(dispatcher, truck, too_large),
      ),
    )

    expect withdrawn.status() == 200 and assigned.status() == 201
    expect given(made) == ([kept], 144) or given(made) == ([dropped, kept], 288)
    was_assigned_first = made.int_at("trucks.0.skipped_hole_ids.size") == 1
    expect stop_ids(truck) == if was_assigned_first { [too_large, kept] } else { [kept, too_large] }
  })
}

test "whatever fails, a plan is saved whole or not at all, and a retry gets it once" {
  set_time_limit(5m)
  with_city(city => {
    both = [city.crew.truck, add_truck("B")]
    for _ in 0..4 { _ = city.add_hole() }
    dispatcher = city.dispatcher.with_header("idempotency-key", "monday")
    first = simulate(() => plan(dispatcher, both, tomorrow))

    // If its client was cut off, it may still be running. So one statement reads both trucks.
    saved = test_db.rows(
      "select truck_id, id from hole where truck_id is not null order by truck_id, stop_number"
    )
    expect saved == [["1", "1"], ["1", "3"], ["2", "2"], ["2", "4"]]
      or (saved == [] and first.end is not :status(201))

    again = plan(dispatcher, both, tomorrow)
    expect given(again, 0) == ([1, 3], 288) and given(again, 1) == ([2, 4], 288)
    expect stop_ids(both[0]) == [1, 3] and stop_ids(both[1]) == [2, 4]
  })
}
