// Tests of the whole server, which find each route by themselves.
import server/access_test { Customer }
import server/request_search
import server/scenarios
import ./helpers { appoint, log_in, sign_up, submit, with_server }

fn set_up_customer(name: Str) -> Customer {
  (seller, spare) = (sign_up(name), log_in(name))
  admin = log_in("admin")
  expect admin.put("/tables/lookalikes", `{"replace":{"夕":"タ","力":"カ"}}`).status() == 204
  _ = submit(seller, "{name} book")
  Customer {
    people: [seller],
    staff: [admin, appoint("{name}-screener", "screener")],
    staff_only: ["/members/*", "/tables/*", "/normalize", "/terms/*"],
    leavers: [(spare, spare.new_request("POST", "/logout", ""))],
  }
}

test "each route keeps sellers apart" with scenarios {
  set_time_limit(5m)
  access_test.run(with_server, set_up_customer)
}

// This sends thousands of generated requests, and fails if one breaks a rule in state.stet, causes
// a panic or gets a 500.
test "no sequence of requests breaks a rule" (seed: request_search.Seed) with scenarios {
  request_search.run(with_server, seed, set_up_customer)
}
