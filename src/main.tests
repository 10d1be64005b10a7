// These tests run the real server on a simulated network, disk and clock.
import server/access_test { Customer }
import server/request_search
import server/scenarios { TestClient, anonymous, as_user, kill, start }

fn with_server(scene: fn()) {
  scenarios.run(main, settings: ["MANAGER_NAME=mia", "MANAGER_PASSWORD=mia password"], scene)
}

fn sign_up(name: Str) -> TestClient {
  as_user(name).with_login(anonymous().post("/join", "name={name}&password={name}+password", :form))
}

fn log_in(name: Str) -> TestClient {
  as_user(name)
    .with_login(anonymous().post("/login", "name={name}&password={name}+password", :form))
}

test "a manager defines a fact, and may reword it but not change its choices" with scenarios {
  with_server(() => {
    (mia, ann) = (log_in("mia"), sign_up("ann"))
    owns = `{"prompt":"Do you own it?","choices":["yes","no"]}`
    expect ann.put("/facts/owns_home", owns).status() == 403
    expect mia.put("/facts/Owns-Home", owns).status() == 404
    expect mia.put("/facts/owns_home", `{"prompt":" "}`).status() == 400
    expect mia.put("/facts/owns_home", owns).status() == 200
    expect mia.put("/facts/owns_home", owns.replace(" it", " the home")).status() == 200
    expect mia.put("/facts/owns_home", owns.replace("no", "partly")).status() == 409

    kill()
    start([])
    expect ann.get("/facts").text_at("facts.owns_home.prompt") == "Do you own the home?"
  })
}

// The next two tests find each route by themselves. If one of them can't make a request work, send
// that route one here.
fn set_up_customer(name: Str) -> Customer {
  (mia, owner, spare) = (log_in("mia"), sign_up(name), log_in(name))
  expect mia.put("/facts/receipt", `{"prompt":"Where is the receipt?"}`).status() == 200
  expect mia.put("/facts/owns_home", `{"prompt":"Do you own it?","choices":["yes","no"]}`).status()
    == 200
  Customer {
    people: [owner],
    staff: [mia],
    staff_only: ["PUT /facts/:name"],
    leavers: [(spare, spare.new_request("POST", "/logout", ""))],
  }
}

test "each route keeps customers apart" with scenarios {
  set_time_limit(5m)
  access_test.run(with_server, set_up_customer)
}

// This fails if a generated request breaks a rule in state.stet, causes a panic or gets a 500.
test "no sequence of requests breaks a rule" (seed: request_search.Seed) with scenarios {
  request_search.run(with_server, seed, set_up_customer)
}
