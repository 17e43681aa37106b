// Tests that find every route by themselves, including any that's added later.
import json
import server/access_test { Customer }
import server/request_search
import server/scenarios { Reply, TestClient, anonymous }
import server/two_worlds
import ./stall {
  answer, hire_helper, in_rounds, log_in, odd_code, open_stall, sign_up, stall_in_rounds, stall_of,
  ticket_path, with_server, wrong_code,
}

with scenarios

fn set_up_seller(name: Str) -> Customer {
  (seller, spare) = (sign_up(name), log_in(name))
  design =
    json.object().put("alpha", 0.2).put("beta", 0.2).put("noticing_share", 0.5).put("rounds", 3)
  cheeses = json.object().put("cheese_a", "{name} aged").put("cheese_b", "{name} young")
  tasting = cheeses.object("design", design).finish()
  taster = json.object().put("taster", "{name} taster").finish()

  id = seller.post("/tastings", tasting).text_at("id")
  helper = hire_helper(seller, id)
  _ = helper.post("/helper/plates", taster)
  _ = helper.post("/helper/plates/1/cancel", "")
  plate = helper.post("/helper/plates", taster)
  _ = answer(plate, odd_code(plate), "{name} nutty")

  finished = seller.post("/tastings", tasting).text_at("id")
  earlier_plate = hire_helper(seller, finished).post("/helper/plates", taster)
  _ = answer(earlier_plate, odd_code(earlier_plate), "{name} sharp")
  _ = seller.post("/tastings/{finished}/end-round", "")
  _ = seller.post("/tastings/{finished}/close", "")
  _ = seller.get("/tastings/{finished}/answers")
  Customer {
    people: [seller, helper],
    refused: [(helper, "/tastings/*"), (seller, "/helper/*")],
    leavers: [(spare, spare.new_request("POST", "/logout", ""))],
  }
}

test "each route keeps sellers apart" {
  set_time_limit(5m)
  access_test.run(with_server, set_up_seller, [:shared_input("/tickets/*", "ticket")])
}

test "no sequence of requests breaks a rule" (seed: request_search.Seed) {
  request_search.run(with_server, seed, set_up_seller)
}

// The harness needs an owner who can tell the worlds apart, and no reply lets even the taster do
// that. So she jots down what she wrote, as a cheese's name in an account of her own.
fn answer_and_jot(taster: TestClient, plate: Reply, code: Int, description: Str) -> Reply {
  note = json.object().put("cheese_a", description).put("cheese_b", "none").finish()
  _ = taster.post("/tastings", note)
  answer(plate, code, description)
}

// Zoe is right in one world and wrong in the other. Then the others try every route but closing,
// and have to be sent the same in both. Her round is undecided either way.
test "nobody can learn a pick or a score while the tasting is open" {
  two_worlds.run(
    with_server,
    worlds => {
      (ann, zoe) = (stall_in_rounds(3), sign_up("zoe"))
      ann.taste(right: 1, wrong: 1)
      expect ann.end_round().status() == 200
      plate = ann.serve("Zoe")
      _ = worlds.secretly_either(
        owner: zoe,
        outsiders: [ann.seller, ann.helper, anonymous()],
        () => answer_and_jot(zoe, plate, odd_code(plate), "nuttier"),
        () => answer_and_jot(zoe, plate, wrong_code(plate), "saltier"),
      )
    },
    except: ["POST /tastings/:id/close"],
  )
}

// Everyone is right in one world and wrong in the other, so one would be different and the other
// similar enough. The others look after each answer, and try every route at the end, which is on a
// full block or just past two. Meanwhile Ann closes another tasting, and pages through its answers.
test "nor can they after many answers, on a full block, or through another tasting" {
  set_time_limit(5m)
  tasters = each(6, 13)
  two_worlds.run(
    with_server,
    worlds => {
      (ann, zoe) = (open_stall(), sign_up("zoe"))
      other = stall_of(ann.seller, in_rounds(2))
      other.taste(right: 2, wrong: 1)
      for number in 1..=tasters {
        plate = ann.serve("taster {number}")
        _ = worlds.secretly_either(
          owner: zoe,
          outsiders: [ann.seller, ann.helper, other.helper, anonymous()],
          () => answer_and_jot(zoe, plate, odd_code(plate), "nuttier"),
          () => answer_and_jot(zoe, plate, wrong_code(plate), "far too salty"),
        )

        expect ann.seller.get(ann.path).int_at("answers") == number
        expect ann.seller.get("/tastings").status() == 200
        expect ann.seller.get("{ann.path}/answers").status() == 409
        expect ann.end_round().status() == 409
        expect ann.helper.get("/helper/plates").status() == 200
        expect ann.cancel(number).status() == 409
        expect anonymous().get(ticket_path(plate)).status() == 200
        expect answer(plate, odd_code(plate)).status() == 409
      }

      expect ann.cancel(ann.serve("Max").int_at("number")).status() == 200
      expect other.end_round().status() == 200 and other.close().status() == 200
      worlds.also_get(["{other.path}/answers?limit=2", "/helper/plates?limit=6"])
    },
    except: ["POST /tastings/:id/close"],
  )
}
