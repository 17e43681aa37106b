import server/scenarios { anonymous }
import ./stall { hire_helper, open_stall, sign_up, two_cheeses, with_server }

with scenarios

test "a helper's key opens the helper's routes, and no others" {
  with_server(() => {
    ann = open_stall()
    expect ann.helper.get("/helper/tasting").text_at("cheese_a") == "Aged"
    expect ann.helper.get(ann.path).status() == 401
    expect ann.helper.post("/tastings", two_cheeses).status() == 401
    expect ann.seller.get("/helper/tasting").status() == 401
    expect anonymous().get("/helper/tasting").status() == 401
  })
}

test "only the seller issues a key, and it works until she revokes it" {
  with_server(() => {
    ann = open_stall()
    (bo, key_path) = (sign_up("bo"), "{ann.path}/helper-key")
    expect bo.post(key_path, "").status() == 404 and bo.delete(key_path).status() == 404
    expect ann.seller.post(key_path, "").text_at("error") == "key_exists"
    expect ann.helper.get("/helper/tasting").status() == 200

    expect ann.seller.delete(key_path).status() == 204
    replacement = hire_helper(ann.seller, ann.id)
    expect ann.helper.get("/helper/tasting").status() == 401
    expect replacement.get("/helper/tasting").status() == 200
  })
}
