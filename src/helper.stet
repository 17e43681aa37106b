// The routes for the helper, who prepares the plates. Their key says which tasting they work at.
import json { Json }
import server/http { Request, SignedIn }
import server/verbs { Verbs }
import ./access
import ./state { database }

pub fn add_routes(edit router: http.Router<Text>) {
  router.with(http.Options { caller_kinds: ["helper"] }, group => {
    group.read("GET /helper/tasting", show_tasting)
  })
}

data CheesesView is Json { cheese_a: Text, cheese_b: Text }

fn show_tasting(caller: SignedIn<Text>, request: Request) -> CheesesView {
  database.read(request, state => {
    (_, tasting) = access.helped_tasting(state, caller.id)
    CheesesView { cheese_a: tasting.cheese_a, cheese_b: tasting.cheese_b }
  })
}
