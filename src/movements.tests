import keys
import tasks
import server/scenarios { wait }
import ./scenes { load, new_crew, new_user, usable_and_cold, with_server }

with scenarios
with Keys, keys.KeyChecks = scenes.secrets()

test "a discard takes the oldest mix first, and no more than is aboard" {
  with_server(() => {
    (clerk, crew) = (new_user("cleo", "clerk"), new_crew("T1"))
    _ = load(clerk, crew.truck, kg: 100)
    wait(3h)
    _ = load(clerk, crew.truck, kg: 500)

    expect crew.discard(601).text_at("code") == "not_enough_mix"
    expect usable_and_cold(crew.truck) == (500, 100)
    expect crew.discard(130).int_at("parts.size") == 2
    expect usable_and_cold(crew.truck) == (470, 0)
  })
}

test "a crew can say which load it discarded" {
  with_server(() => {
    (clerk, crew) = (new_user("cleo", "clerk"), new_crew("T1"))
    _ = load(clerk, crew.truck, kg: 100)
    wait(3h)
    _ = load(clerk, crew.truck, kg: 500)

    expect crew.post("discards", `{"kg":501,"load_id":2}`).text_at("code") == "not_enough_mix"
    expect crew.post("discards", `{"kg":50,"load_id":2}`).status() == 201
    expect usable_and_cold(crew.truck) == (450, 100)
  })
}

test "only a truck's own crew discards its mix" {
  with_server(() => {
    (clerk, crew, other) = (new_user("cleo", "clerk"), new_crew("T1"), new_crew("T2"))
    _ = load(clerk, crew.truck, kg: 100)
    for client in [clerk, other.client] {
      expect client.post("/trucks/{crew.truck}/discards", `{"kg":1}`).status() == 403
    }
  })
}

test "two discards at once can't take the same mix" {
  with_server(() => {
    crew = new_crew("T1")
    _ = load(new_user("cleo", "clerk"), crew.truck, kg: 100)
    expect tasks.map_index(2, _ => crew.discard(60).status()).sorted() == [201, 409]
    expect usable_and_cold(crew.truck) == (40, 0)
  })
}
