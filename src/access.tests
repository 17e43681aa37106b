// Scenes in which a key or a token ends while its request is still arriving.
import tasks
import server/scenarios { Reply, TestClient, wait }
import ./stall { open_stall, with_server }

with scenarios

// Sends the headers at once, and ends the body after `meanwhile` has run.
fn held(
  client: TestClient,
  method: Str,
  path: Str,
  body: Str,
  meanwhile: concurrent fn(),
) -> Reply {
  (reply, _) = tasks.all(
    () => client.with_slow_body(2s).call(method, path, body),
    () => {
      wait(500ms)
      meanwhile()
    },
  )

  reply
}

test "a dismissed helper can't read the next helper's tickets" {
  with_server(() => {
    ann = open_stall()
    reply = held(ann.helper, "GET", "/helper/plates", "\{}", () => {
      var next = copy ann
      next.replace_key()
      for name in ["Zoe", "Max", "Ida"] { expect next.serve(name).status() == 201 }
    })

    expect reply.status() == 401
  })
}

test "a signed-out token doesn't show a later plate" {
  with_server(() => {
    ann = open_stall()
    ann.taste(right: 2, wrong: 1)
    reply = held(ann.seller, "GET", ann.path, "\{}", () => {
      expect ann.seller.post("/logout", "").status() == 204
      expect ann.serve("Zoe").int_at("number") == 4
    })

    expect reply.status() == 401
  })
}
