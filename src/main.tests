// Tests of the whole server, which find each route by themselves.
import server/access_test { Customer }
import server/request_search
import server/scenarios
import ./helpers {
  appeal, appoint, find_counterfeit, log_in, put_stock, restrict, rule_on, sign_up, submit,
  with_server,
}

fn with_brand(scene: fn()) {
  with_server(() => {
    _ = restrict(log_in("admin"), "グッチ", "brand")
    scene()
  })
}

// The set-up takes a listing through each stage, so that the tests below can reach them all.
fn set_up_customer(name: Str) -> Customer {
  (seller, spare, admin) = (sign_up(name), log_in(name), log_in("admin"))
  screener = appoint("{name}-screener", "screener")
  authenticator = appoint("{name}-authenticator", "authenticator")
  expect admin.put("/tables/lookalikes", `{"replace":{"夕":"タ","力":"カ"}}`).status() == 204
  expect put_stock(admin, ["sold by"]).status() == 204

  _ = submit(seller, "{name} book")
  _ = submit(seller, "{name} グッチ")
  denied = rule_on(screener, appeal(seller, submit(seller, "グッチ製 {name}"), 0), "denied")
  expect rule_on(screener, appeal(seller, denied, 0), "upheld").status() == 200
  expect appeal(seller, submit(seller, "グッチ風 {name}"), 0, "グッチ風").status() == 201
  _ = find_counterfeit(screener, authenticator, submit(seller, "グッチの財布", "sold by {name}"))
  Customer {
    people: [seller],
    staff: [admin, screener, authenticator],
    staff_only: [
      "/members/*",
      "/tables/*",
      "/normalize",
      "/terms/*",
      "/stock-phrases/*",
      "/queues/*",
      "/appeals",
      "/exceptions/*",
      "/listings/:id/decisions",
      "/listings/:id/rulings",
    ],
    leavers: [(spare, spare.new_request("POST", "/logout", ""))],
  }
}

test "each route keeps sellers apart" with scenarios {
  set_time_limit(5m)
  access_test.run(with_brand, set_up_customer)
}

// This sends thousands of generated requests, and fails if one breaks a rule in state.stet, causes
// a panic or gets a 500.
test "no sequence of requests breaks a rule" (seed: request_search.Seed) with scenarios {
  set_time_limit(120s)
  request_search.run(with_brand, seed, set_up_customer)
}
