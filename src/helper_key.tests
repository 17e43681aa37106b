// Scenes in which the seller issues and revokes her helper's key.
import tasks
import server/scenarios { stored_rows }
import ./stall { answer, hire_helper, is_refused, odd_code, open_stall, sign_up, with_server }

with scenarios

test "only the seller issues a key, and it works until she revokes it" {
  with_server(() => {
    ann = open_stall()
    (bo, key_path) = (sign_up("bo"), "{ann.path}/helper-key")
    expect bo.post(key_path, "").status() == 404 and bo.delete(key_path).status() == 404
    expect is_refused(ann.seller.post(key_path, ""), "key_exists")
    expect ann.helper.get("/helper/tasting").status() == 200

    expect ann.seller.delete(key_path).status() == 204
    replacement = hire_helper(ann.seller, ann.id)
    expect ann.helper.get("/helper/tasting").status() == 401
    expect replacement.get("/helper/tasting").status() == 200
  })
}

test "a dismissed helper can't make up a verdict with the tickets that they kept" {
  with_server(() => {
    ann = open_stall()
    kept = List.filled_by(6, at => ann.serve("nobody {at}"))
    ann.revoke_key()
    for plate in kept { _ = answer(plate, odd_code(plate)) }
    expect ann.close().text_at("result.verdict") == "undecided"
  })
}

test "no plate is served once the key's revocation has been saved" {
  with_server(() => {
    ann = open_stall()
    (plate, served_by_then) = simulate(
      only: [],
      () => tasks.all(
        () => ann.serve("Zoë"),
        () => {
          _ = ann.seller.delete("{ann.path}/helper-key")
          stored_rows("plates").size
        },
      ),
    )

    expect plate.status() == if served_by_then == 1 { 201 } else { 401 }
  })
}
