import keys
import tasks
import server/scenarios { anonymous, kill, set_peer, start }
import ./scenes { new_user, admin, with_server, with_token }

with scenarios
with Keys, keys.KeyChecks = scenes.secrets()

test "only the admin hands out tokens, and a new token ends the last one" {
  with_server(() => {
    clerk = new_user("cleo", "clerk")
    expect anonymous().post("/accounts/2/token", "").status() == 401
    expect clerk.post("/accounts/2/token", "").status() == 403
    expect admin().post("/accounts/2/token", "").status() == 201
    expect clerk.post("/accounts/2/token", "").status() == 401
  })
}

test "a crew's account needs a truck, and no other has one" {
  with_server(() => {
    _ = scenes.add_truck("T1")
    expect admin().post("/accounts", `{"name":"a","role":"crew"}`).status() == 400
    expect admin().post("/accounts", `{"name":"a","role":"clerk","truck_id":1}`).status() == 400
    expect admin().post("/accounts", `{"name":"a","role":"crew","truck_id":2}`).status() == 404
    expect admin().post("/accounts", `{"name":"a","role":"crew","truck_id":1}`).status() == 201
  })
}

test "the admin can find an account, as to end a lost token" {
  with_server(() => {
    _ = scenes.new_crew("T1")
    expect admin().get("/accounts").json_at("items.1")
      == `{"id":2,"name":"T1","role":"crew","truck_id":1}`
  })
}

// Its token is the setting ADMIN_TOKEN, which no request can end.
test "the first admin isn't given a new token" {
  with_server(() => {
    reply = admin().post("/accounts/1/token", "")
    expect reply.status() == 409 and reply.text_at("code") == "token_is_setting"
  })
}

// The first admin, a second admin, a clerk and a dispatcher.
type AccountId = Int where 1 <= it <= 4
type Renewal = by_request(AccountId) | by_setting
type Renewals = List<Renewal> where it.size <= 5

test "an account is signed in by the last token that it was given, and by no earlier one" (
  renewals: Renewals,
) {
  set_time_limit(2m)
  with_server(() => {
    // Each account's tokens, oldest first.
    var given: List<List<Text>> = [[copy scenes.admin_token]]
    for role in ["admin", "clerk", "dispatcher"] {
      id = admin().post("/accounts", `{"name":"a","role":"` + role + `"}`).int_at("id")
      given.push([admin().post("/accounts/{id}/token", "").text_at("token")])
    }

    var setting: Text = scenes.admin_token
    for renewal in renewals {
      match renewal {
        :by_request(id) => {
          reply = with_token("admin", setting).post("/accounts/{id}/token", "")
          if reply.status() != 409 or id != 1 { given[id - 1].push(reply.text_at("token")) }
        }
        :by_setting => {
          setting += " again"
          given[0].push(setting)
          kill()
          Keys.put("ADMIN_TOKEN", setting.bytes)
          start([])
        }
      }

      for tokens in given {
        expect tokens.map(token => with_token("holder", token).get("/trucks").status())
          == List.filled(tokens.size - 1, 401) + [200]
      }
    }
  })
}

test "a thief can't undo the end of a token by a request that began before it" {
  with_server(() => {
    thief = new_user("stolen", "admin").with_slow_body(2s)
    (held, renewed) = tasks.all(
      () => thief.post("/accounts/2/token", "\{        \}"),
      () => {
        scenarios.wait(1s)
        admin().post("/accounts/2/token", "")
      },
    )

    expect held.status() == 401
    expect with_token("owner", renewed.text_at("token")).get("/accounts").status() == 200
  })
}

test "of two admins who end each other's tokens at once, just one does" {
  with_server(() => {
    admins = [new_user("ada", "admin"), new_user("al", "admin")]
    set_peer("sql", :slow(100ms))
    statuses = tasks.map_index(2, i => admins[i].post("/accounts/{3 - i}/token", "").status())
    expect statuses.sorted() == [201, 401]
    expect admins.map(each => each.get("/accounts").status() == 200)
      == statuses.map(each => each == 201)
  })
}

test "an admin can end its own token, but only once" {
  with_server(() => {
    ada = new_user("ada", "admin")
    set_peer("sql", :slow(100ms))
    replies =
      tasks.map_index(2, _ => ada.post("/accounts/2/token", "")).sorted_by(reply => reply.status())
    expect replies.map(reply => reply.status()) == [201, 401]
    expect with_token("ada", replies[0].text_at("token")).get("/accounts").status() == 200
  })
}

test "a write that's retried with the account's new token is still recorded once" {
  with_server(() => {
    (clerk, truck) = (new_user("cleo", "clerk"), scenes.add_truck("T1"))
    first = scenes.load(clerk.with_header("idempotency-key", "k"), truck, kg: 500)
    renewed = scenes.with_new_token("cleo", account: 2)
    expect scenes.load(renewed.with_header("idempotency-key", "k"), truck, kg: 500).body
      == first.body
    expect scenes.usable_and_cold(truck) == (500, 0)
  })
}

fn discard_with_key(client: scenarios.TestClient) -> scenarios.Reply {
  scenes.TestCrew { client: client.with_header("idempotency-key", "k"), truck: 1 }.discard(10)
}

test "a retry with an ended token is refused, and one with the new token gets the first reply" {
  scenes.with_city(city => {
    city.load(100)
    first = discard_with_key(city.crew.client)
    renewed = scenes.with_new_token("T1", account: 4)

    expect discard_with_key(city.crew.client).status() == 401
    again = discard_with_key(renewed)
    expect first.status() == 201 and again.status() == 201 and again.body == first.body
    expect scenes.usable_and_cold(city.crew.truck) == (90, 0)
  })
}
