// The routes by which a seller starts a tasting and looks at it. Her others are in
// src/helper_key.stet, src/judging.stet and src/seller_lists.stet.
import error
import json { Json }
import server/http { Created, Reply, Request, Response, SignedIn }
import server/verbs { Verbs }
import ./access
import ./design { Design }
import ./names { name_key, NewName }
import ./state { database, State, Tasting }
import ./tasting_view { TastingView }

pub fn add_routes(edit router: http.Router<Text>) {
  router.write("POST /tastings", create)
  router.read("GET /tastings/:id", show)
}

pub data NewTasting is Json { cheese_a: NewName, cheese_b: NewName, design: Design = Design {} }

fn create(caller: SignedIn<Text>, request: Request, new: NewTasting) -> Response {
  database.write(request, caller, (state, tx) => {
    id = tx.new_id()
    Created(start_tasting(edit state, tx.user_id, id, new)).respond()
  })
}

pub fn start_tasting(edit state: State, seller: Str, id: Str, new: NewTasting) -> TastingView {
  claim succeeds == (name_key(new.cheese_a) != name_key(new.cheese_b))
  claim if succeeds {
    result.is_as_saved(state, id)
      and (result.cheese_a, result.cheese_b, result.design)
        == (new.cheese_a, new.cheese_b, new.design)
  }

  NewTasting { cheese_a, cheese_b, design } = new
  if name_key(cheese_a) == name_key(cheese_b) {
    fail error.bad_request("Give the two cheeses different names.", code: "same_cheese")
  }

  tasting = Tasting { seller, cheese_a, cheese_b, design }
  state.tastings.insert(id, tasting)
  TastingView.of(state, id, tasting)
}

fn show(caller: SignedIn<Text>, request: Request, id: Str) -> TastingView {
  access.read_as(request, caller, state => look_at_tasting(state.as_judged([id]), caller.id, id))
}

pub fn look_at_tasting(state: State, seller: Str, id: Str) -> TastingView {
  claim succeeds == state.is_seller_of(seller, id)
  claim if succeeds { result.is_as_saved(state, id) }

  TastingView.of(state, id, access.own_tasting(state, seller, id))
}
