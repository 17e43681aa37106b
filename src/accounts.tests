import json
import server/scenarios { Reply, anonymous, start }
import ./stall { sign_up, stall_of, with_server }

with scenarios

const right_text = "curds-and-whey-2027"

// The invitation may be any JSON.
fn join_with(name: Str, invitation: Str?) -> Reply {
  member = if invitation is some(sent) { `,"invitation":` + sent } else { "" }
  anonymous().post("/join", "\{\"name\":\"{name}\",\"password\":\"{name} password\"{member}}")
}

test "with an invitation set, only a new seller needs it" {
  with_server(() => {
    _ = sign_up("ann")
    start(["INVITATION={right_text}"])
    ann = stall_of(stall.log_in("ann"))
    ann.taste(right: 2, wrong: 1)
    expect ann.close().int_at("result.tasters") == 3

    refusal = join_with("bob", none)
    expect refusal.status() == 403 and refusal.text_at("error") == "not_invited"
    expect join_with("bob", `"Curds-and-whey-2027"`).body == refusal.body
    expect join_with("ann", none).body == refusal.body
    expect anonymous().post("/login", "name=bob&password=bob+password", :form).status() == 401

    expect join_with("ann", json.quote(right_text)).text_at("error") == "taken"
    expect join_with("bob", json.quote(right_text)).status() == 200
    expect stall.log_in("bob").get("/tastings").status() == 200
  })
}
