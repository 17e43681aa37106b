// Steps that the scenes share. They run the real server on a simulated network, disk and clock.
import json
import server/scenarios { Reply, TestClient, anonymous, as_user, kill, power_loss, start }
import ./main

pub fn with_server(scene: fn()) { scenarios.run(main.main, scene) }

pub fn restart() {
  kill()
  start([])
}

// This also loses whatever the server hadn't synced.
pub fn restart_after_power_loss() {
  power_loss()
  start([])
}

pub fn sign_up(name: Str) -> TestClient {
  as_user(name).with_login(anonymous().post("/join", "name={name}&password={name}+password", :form))
}

pub fn log_in(name: Str) -> TestClient {
  as_user(name)
    .with_login(anonymous().post("/login", "name={name}&password={name}+password", :form))
}

pub const two_cheeses = `{"cheese_a":"Aged","cheese_b":"Young"}`

pub fn with_design(design: Str) -> Text {
  `{"cheese_a":"Aged","cheese_b":"Young","design":` + design + "}"
}

pub fn in_rounds(rounds: Int) -> Text { with_design("\{\"rounds\":{rounds}}") }

pub fn hire_helper(seller: TestClient, id: Str) -> TestClient {
  key = seller.post("/tastings/{id}/helper-key", "").text_at("key")
  as_user("{seller.name}'s helper").with_header("authorization", "Bearer {key}")
}

// A seller with an open tasting, which is at `path`, and her helper.
pub data Stall { seller: TestClient, helper: TestClient, id: Text, path: Text }

pub fn open_stall(name: Str = "ann", tasting: Str = two_cheeses) -> Stall {
  stall_of(sign_up(name), tasting)
}

pub fn stall_in_rounds(rounds: Int) -> Stall { open_stall(tasting: in_rounds(rounds)) }

pub fn stall_of(seller: TestClient, tasting: Str = two_cheeses) -> Stall {
  id = seller.post("/tastings", tasting).text_at("id")
  Stall { seller, helper: hire_helper(seller, id), id, path: "/tastings/{id}" }
}

// The same stall, whose seller and helper send this idempotency key.
pub fn Stall.under_key(self, key: Str) -> Stall {
  Stall {
    ..self,
    seller: @seller.with_header("idempotency-key", key),
    helper: @helper.with_header("idempotency-key", key),
  }
}

pub fn Stall.revoke_key(self) { expect @seller.delete("{@path}/helper-key").status() == 204 }

pub fn Stall.replace_key(edit self) {
  @revoke_key()
  @helper = hire_helper(@seller, @id)
}

pub fn Stall.serve(self, taster: Str) -> Reply {
  @helper.post("/helper/plates", json.object().put("taster", taster).finish())
}

pub fn Stall.cancel(self, number: Int) -> Reply {
  @helper.post("/helper/plates/{number}/cancel", "")
}

// Expects plates 1 to `count`, with all six orders in each block.
pub fn expect_whole_blocks(stall: Stall, count: Int) {
  plates = stall.helper.get("/helper/plates")
  expect plates.int_at("items.size") == count and plates.int_at("items.0.number") == count
  for first in 0..count by 6 {
    orders = List.filled_by(6, at => plates.text_at("items.{first + at}.order"))
    expect orders.sorted() == ["aab", "aba", "abb", "baa", "bab", "bba"]
  }
}

// These take the reply that served a plate, and find its odd sample from the cheeses' names alone.
fn code_where(plate: Reply, copies: Int) -> Int {
  cheeses = List.filled_by(3, at => plate.text_at("samples.{at}.cheese"))
  at = cheeses.find_where(cheese => cheeses.count(other => other == cheese) == copies)
    else panic("a plate has two samples alike and one different")
  plate.int_at("samples.{at}.code")
}

pub fn odd_code(plate: Reply) -> Int { code_where(plate, copies: 1) }

pub fn wrong_code(plate: Reply) -> Int { code_where(plate, copies: 2) }

pub fn ticket_path(plate: Reply) -> Text { "/tickets/{plate.text_at("ticket")}" }

pub fn answer(plate: Reply, code: Int, description: Str = "") -> Reply {
  body = json.object().put("code", code).put("description", description).finish()
  anonymous().post("{ticket_path(plate)}/answer", body)
}

// Serves new tasters, who pick rightly or wrongly in these numbers.
pub fn Stall.taste(self, right: Int, wrong: Int) {
  served = @seller.get(@path).int_at("plates")
  for at in 0..right + wrong {
    plate = @serve("taster {served + at}")
    expect answer(plate, if at < right { odd_code(plate) } else { wrong_code(plate) }).status()
      == 204
  }
}

pub fn Stall.close(self) -> Reply { @seller.post("{@path}/close", "") }

pub fn Stall.end_round(self) -> Reply { @seller.post("{@path}/end-round", "") }

pub fn is_refused(reply: Reply, code: Str, status: Int = 409) -> Bool {
  reply.status() == status and reply.text_at("error") == code
}

pub fn chance_at(reply: Reply, path: Str) -> Text {
  (reply.json_at("result.{path}").to_float() else panic("a chance is a number")).to_fixed(7)
}

// The verdict, and the p-value of the test that gave it, which is the difference test if neither
// did.
pub fn verdict_of(reply: Reply) -> Text {
  verdict = reply.text_at("result.verdict")
  name = if verdict == "similar_enough" { "similarity" } else { "difference" }
  "{verdict} {chance_at(reply, "{name}_test.p_value")}"
}
