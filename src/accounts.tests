// Scenes of signing up, with and without an invitation.
import json
import server/scenarios {
  Reply, anonymous, checkpoint, kill, run_command, start, stored_rows, wait,
}
import ./stall { is_refused, sign_up, stall_of, with_server }

with scenarios

const right_text = "curds-and-whey-2027"
const not_text: List<Text> = ["null", "true", "2027", `["curds-and-whey-2027"]`]

// The invitation may be any JSON.
fn join_with(name: Str, invitation: Str?) -> Reply {
  member = if invitation is some(sent) { `,"invitation":` + sent } else { "" }
  anonymous().post("/join", "\{\"name\":\"{name}\",\"password\":\"{name} password\"{member}}")
}

test "with an invitation set, only a new seller needs it" {
  with_server(() => {
    _ = sign_up("ann")
    start(["INVITATION={right_text}"])
    ann = stall_of(stall.log_in("ann"))
    ann.taste(right: 2, wrong: 1)
    expect ann.close().int_at("result.tasters") == 3

    refusal = join_with("bob", none)
    expect is_refused(refusal, "not_invited", status: 403)
    expect join_with("bob", `"Curds-and-whey-2027"`).body == refusal.body
    expect join_with("ann", none).body == refusal.body
    expect anonymous().post("/login", "name=bob&password=bob+password", :form).status() == 401

    expect is_refused(join_with("ann", json.quote(right_text)), "taken")
    expect join_with("bob", json.quote(right_text)).status() == 200
    expect stall.log_in("bob").get("/tastings").status() == 200
  })
}

test "nothing but the exact text makes an account" (drawn: Text) {
  with_server(() => {
    start(["INVITATION={right_text}"])
    before = stored_rows()
    near_misses: List<Text> = ["", right_text[..18], "{right_text} ", "{right_text}\u{0}", drawn]
    for sent in near_misses.map(text => json.quote(text)) + not_text {
      expect is_refused(join_with("bob", sent), "not_invited", status: 403)
    }

    expect is_refused(anonymous().post("/join", drawn), "not_invited", status: 403)
    expect stored_rows() == before
    form = "name=bob&password=bob+password&invitation={right_text}"
    expect anonymous().post("/join", form, :form).status() == 200
    expect stored_rows() != before
  })
}

test "with no invitation set, one that's sent is ignored" {
  with_server(() => {
    for at, sent in not_text + [`""`, `"made up"`, `"\u0000"`] {
      expect join_with("seller{at}", sent).status() == 200
    }
  })
}

test "the server doesn't start with an invitation of under 16 characters" {
  too_short: Text = each("", "cheese", "ééééééééééééééé")
  with_server(() => {
    kill()
    refusal = run_command("INVITATION={too_short}")
    expect refusal.exit_code == 2
    expect refusal.stderr == "error: INVITATION: must have at least 16 characters\n"

    long_enough = "é".repeat(16)
    start(["INVITATION={long_enough}"])
    expect join_with("bob", json.quote(long_enough)).status() == 200
  })
}

test "the invitation is never in a reply or the log" {
  with_server(() => {
    since = checkpoint()
    start(["INVITATION={right_text}"])
    for sent in not_text + [json.quote("{right_text}!"), json.quote(right_text)] {
      for name in ["bob", "bob", ""] { expect not join_with(name, sent).contains(right_text) }
    }

    misplaced =
      anonymous().post("/join?invitation={right_text}", "name=cy&password=cy+password", :form)
    expect misplaced.status() == 403 and not misplaced.contains(right_text)
    wait(2m)  // The log may hold refusals back, to count them.
    expect since.was_logged("/join") and not since.was_logged(right_text)
  })
}
