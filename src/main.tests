// These tests run the real server on a simulated network, disk and clock.
import json
import server/access_test { Customer }
import server/request_search
import server/scenarios { TestClient, anonymous, as_user, day, kill, start, stored_rows, wait }

fn with_server(scenario: fn()) { scenarios.run(main, scenario) }

fn sign_up(name: Str) -> TestClient {
  as_user(name).with_login(anonymous().post("/join", "name={name}&password={name}+password", :form))
}

// Returns the new group's path.
fn make_group(host: TestClient, name: Str) -> Text {
  made = host.post("/groups", json.object().put("title", "{name}'s").put("my_name", name).finish())
  "/groups/{made.text_at("id")}"
}

test "a group survives a crash" with scenarios {
  with_server(() => {
    _ = make_group(sign_up("ann"), "ann")
    kill()
    start([])
    expect stored_rows("groups").size == 1
  })
}

test "an old session needs the password to delete the account" with scenarios {
  with_server(() => {
    ann = sign_up("ann")
    wait(day)
    expect ann.delete("/me").status() == 403
    expect ann.call("DELETE", "/me", `{"password":"ann password"}`).status() == 204
  })
}

// The next two tests find each route by themselves, and copy the requests that are sent here.
fn set_up_customer(name: Str) -> Customer {
  host = sign_up(name)
  _ = make_group(host, name)
  Customer { people: [host] }
}

test "each route keeps groups apart" with scenarios {
  set_time_limit(5m)
  access_test.run(with_server, set_up_customer)
}

test "no sequence of requests breaks a rule" (seed: request_search.Seed) with scenarios {
  request_search.run(with_server, seed, set_up_customer)
}
