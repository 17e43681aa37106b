// Scenes of who may use which route, even if a key or a token ends while its request is arriving.
import tasks
import server/scenarios { anonymous, Reply, served_routes, TestClient, wait }
import ./stall { hire_helper, in_rounds, log_in, open_stall, two_cheeses, with_server }

with scenarios

test "a helper's key opens the helper's routes, and no others" {
  with_server(() => {
    ann = open_stall()
    expect ann.helper.get("/helper/tasting").body == two_cheeses
    expect ann.helper.get(ann.path).status() == 401
    expect ann.helper.post("/tastings", two_cheeses).status() == 401
    expect ann.seller.get("/helper/tasting").status() == 401
    expect anonymous().get("/helper/tasting").status() == 401
  })
}

// Sends the headers at once, and ends the body after `meanwhile` has run.
fn held(
  client: TestClient,
  method: Str,
  path: Str,
  body: Str,
  meanwhile: concurrent fn(),
) -> Reply {
  (reply, _) = tasks.all(
    () => client.with_slow_body(2s).call(method, path, body),
    () => {
      wait(500ms)
      meanwhile()
    },
  )

  reply
}

test "a dismissed helper can't read the next helper's tickets" {
  with_server(() => {
    ann = open_stall()
    reply = held(ann.helper, "GET", "/helper/plates", "\{}", () => {
      var next = copy ann
      next.replace_key()
      for name in ["Zoe", "Max", "Ida"] { expect next.serve(name).status() == 201 }
    })

    expect reply.status() == 401
  })
}

test "a signed-out token doesn't show a later plate" {
  with_server(() => {
    ann = open_stall()
    ann.taste(right: 2, wrong: 1)
    reply = held(ann.seller, "GET", ann.path, "\{}", () => {
      expect ann.seller.post("/logout", "").status() == 204
      expect ann.serve("Zoe").int_at("number") == 4
    })

    expect reply.status() == 401
  })
}

const public_paths = ["/join", "/login", "/healthz", "/tickets/:ticket", "/tickets/:ticket/answer"]

// Meanwhile her successor sends the same request, so a write also finds a stored reply to repeat.
test "every route refuses a key or a token that ended while its request was arriving" {
  with_server(() => {
    for at, (method, pattern) in served_routes() {
      if public_paths.has(pattern) { continue }
      ann = open_stall("ann{at}", in_rounds(3))
      ann.taste(right: 1, wrong: 1)
      is_for_helper = pattern.starts_with("/helper/")
      path = pattern.replace(":id", ann.id).replace(":number", "1")
      body = match pattern {
        "/tastings" => two_cheeses
        "/helper/plates" => `{"taster":"Zoe"}`
        else => "\{}"
      }

      leaver = if is_for_helper { ann.helper } else { ann.seller }
      reply = held(leaver.with_header("idempotency-key", "1"), method, path, body, () => {
        successor = if is_for_helper {
          ann.revoke_key()
          hire_helper(ann.seller, ann.id)
        } else {
          expect ann.seller.post("/logout", "").status() == 204
          log_in(ann.seller.name)
        }

        expect successor.with_header("idempotency-key", "1").call(method, path, body).status()
          != 401
      })

      expect "{method} {pattern} {reply.status()}" == "{method} {pattern} 401"
    }
  })
}
