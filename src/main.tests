// These tests run the real server on a simulated network, disk and clock.
import server/access_test { Customer }
import server/request_search
import server/scenarios { TestClient, anonymous, as_user }

fn with_server(scenario: fn()) { scenarios.run(main, scenario) }

fn sign_up(name: Str) -> TestClient {
  as_user(name).with_login(anonymous().post("/join", "name={name}&password={name}+password", :form))
}

test "a member can create a script, and a stranger can't" with scenarios {
  with_server(() => {
    expect anonymous().post("/scripts", `{"title":"Tide"}`).status() == 401
    expect sign_up("cora").post("/scripts", `{"title":"Tide"}`).text_at("title") == "Tide"
  })
}

fn set_up_production(name: Str) -> Customer { Customer { people: [sign_up(name)] } }

// This sends thousands of generated requests, and fails if one breaks a rule in state.stet, causes
// a panic or gets a 500.
test "no sequence of requests breaks a rule" (seed: request_search.Seed) with scenarios {
  set_time_limit(5m)
  request_search.run(with_server, seed, set_up_production)
}
