// Tests that find every route by themselves, including any that's added later.
import json
import server/access_test { Customer }
import server/request_search
import server/scenarios
import ./stall { answer, hire_helper, log_in, odd_code, sign_up, with_server }

with scenarios

fn set_up_seller(name: Str) -> Customer {
  (seller, spare) = (sign_up(name), log_in(name))
  design = json.object().put("alpha", 0.2).put("beta", 0.2).put("noticing_share", 0.5)
  cheeses = json.object().put("cheese_a", "{name} aged").put("cheese_b", "{name} young")
  id = seller.post("/tastings", cheeses.object("design", design).finish()).text_at("id")
  helper = hire_helper(seller, id)
  plate = helper.post("/helper/plates", json.object().put("taster", "{name} taster").finish())
  _ = answer(plate, odd_code(plate), "{name} nutty")
  Customer {
    people: [seller, helper],
    refused: [(helper, "/tastings/*"), (seller, "/helper/*")],
    leavers: [(spare, spare.new_request("POST", "/logout", ""))],
  }
}

test "each route keeps sellers apart" {
  set_time_limit(5m)
  access_test.run(with_server, set_up_seller, [:shared_input("/tickets/*", "ticket")])
}

test "no sequence of requests breaks a rule" (seed: request_search.Seed) {
  request_search.run(with_server, seed, set_up_seller)
}
