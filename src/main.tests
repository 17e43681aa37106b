// Tests that find every route by themselves, including any that's added later.
import server/access_test { Customer }
import server/request_search
import server/scenarios
import ./stall { log_in, sign_up, with_server }

with scenarios

fn set_up_seller(name: Str) -> Customer {
  (seller, spare) = (sign_up(name), log_in(name))
  _ = seller.post("/tastings", "\{\"cheese_a\":\"{name} aged\",\"cheese_b\":\"{name} young\"}")
  Customer { people: [seller], leavers: [(spare, spare.new_request("POST", "/logout", ""))] }
}

test "each route keeps sellers apart" {
  set_time_limit(5m)
  access_test.run(with_server, set_up_seller)
}

test "no sequence of requests breaks a rule" (seed: request_search.Seed) {
  request_search.run(with_server, seed, set_up_seller)
}
