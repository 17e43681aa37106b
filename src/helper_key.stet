// The routes by which a seller issues and revokes her helper's key.
import codec
import error
import server/auth
import server/http { Request, Response, SignedIn }
import server/verbs { Verbs }
import ./access
import ./state { database, Tasting }

pub fn add_routes(edit router: http.Router<Text>) {
  router.write("POST /tastings/:id/helper-key", issue)
  router.write("DELETE /tastings/:id/helper-key", revoke)
}

// The key is shown just this once. It doesn't replace an earlier one, or a repeated request would
// lock the helper out in the middle of a market.
fn issue(caller: SignedIn<Text>, request: Request, id: Str) -> Response {
  key = auth.new_token()
  database.write(request, caller, (state, tx) => {
    tasting = access.own_tasting(state, tx.user_id, id)
    if tasting.helper_key_hash is not none {
      fail error.conflict("Revoke the helper's key first.", code: "key_exists")
    }

    (helper_key_hash, plates_before_key) = (codec.hex(key.hash), state.plates.count_under(id))
    state.tastings.put(id, Tasting { ..tasting, helper_key_hash, plates_before_key })
    http.json(201, "\{}").with_token("key", key)
  })
}

fn revoke(caller: SignedIn<Text>, request: Request, id: Str) -> Response {
  database.write(request, caller, (state, tx) => {
    tasting = access.own_tasting(state, tx.user_id, id)
    state.tastings.put(id, Tasting { ..tasting, helper_key_hash: none })
    http.empty(204)
  })
}
