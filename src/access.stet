// Who may reach which tasting. Handlers find one only through these functions.
import error
import ./state { State, Tasting }

// Someone else's tasting gets 404, as if it didn't exist.
pub fn own_tasting(state: State, seller: Str, id: Str) -> Tasting {
  claim succeeds == (state.tastings.row(id) is some(tasting) and tasting.seller == seller)
  claim if succeeds { state.tastings.row(id) == some(result) }

  tasting = error.found(state.tastings.get(id))
  if tasting.seller != seller { fail error.not_found() }
  tasting
}
