// The seller's routes.
import error
import json { Json }
import unicode
import server/http { Created, Reply, Request, Response, SignedIn }
import server/verbs { Verbs }
import ./design { Design, Risk, Share }
import ./state { database, Name, Tasting }

pub fn add_routes(edit router: http.Router<Text>) { router.write("POST /tastings", create) }

data TastingView is Json { id: Text, cheese_a: Text, cheese_b: Text, design: Design }

data NewTasting is Json { cheese_a: Name, cheese_b: Name, design: Design = Design {} }

fn create(caller: SignedIn<Text>, request: Request, new: NewTasting) -> Response {
  NewTasting { cheese_a, cheese_b, design } = new
  if unicode.name_key(cheese_a) == unicode.name_key(cheese_b) {
    fail error.bad_request("Give the two cheeses different names.", code: "same_cheese")
  }

  database.write(request, caller, (state, tx) => {
    id = tx.new_id()
    state.tastings.insert(id, Tasting { seller: tx.user_id, cheese_a, cheese_b, design })
    Created(TastingView { id, cheese_a, cheese_b, design }).respond()
  })
}
