import server/access_test { Customer }
import server/request_search
import server/scenarios { anonymous }
import ./desk { log_in, sign_up }

fn with_server(scene: fn()) { scenarios.run(main, scene) }

test "a customer opens a conversation" with scenarios {
  with_server(() => {
    body = `{"subject":"My job won't start"}`
    expect anonymous().post("/conversations", body).status() == 401
    opened = sign_up("ann").post("/conversations", body)
    expect opened.status() == 201 and opened.text_at("customer") == "ann"
  })
}

// The next two tests find each route by themselves, starting from what this sends.
fn set_up_customer(name: Str) -> Customer {
  (owner, spare) = (sign_up(name), log_in(name))
  Customer { people: [owner], leavers: [(spare, spare.new_request("POST", "/logout", ""))] }
}

test "each route keeps customers apart" with scenarios {
  set_time_limit(5m)
  access_test.run(with_server, set_up_customer)
}

test "no sequence of requests breaks a rule" (seed: request_search.Seed) with scenarios {
  request_search.run(with_server, seed, set_up_customer)
}
