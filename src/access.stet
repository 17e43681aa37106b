// Who may reach which tasting or plate. Handlers find one only through these functions.
import codec
import error
import server/auth
import server/http
import server/members
import server/rules
import server/saved_state
import ./state { database, helper_prefix, Plate, PlateKey, State, Tasting }

// A bearer token is a helper's key or a seller's session. Only the routes that list the kind
// "helper" take a key, and those take nothing else.
pub fn sign_in(request: http.SignInRequest) -> auth.SignIn<Text> {
  helper = auth.by_hash(request.bearer(), hash => {
    (id, _) =
      database.state().tastings.find(it => it.helper_key_hash, codec.hex(hash)) else return :unknown
    :found("{helper_prefix}{id}", 0)
  })

  if helper is :known(_) { return auth.restrict_to_routes_of_kind("helper", helper) }
  members.identify_caller(request, database.members())
}

// `sign_in` runs when a request's headers arrive, and the key or token may have ended since. The
// store checks that for a write, but not for a read.
pub fn read_as<T: Copy + Owned>(
  request: http.Request,
  caller: http.SignedIn<Text>,
  look: pure fn(State) -> T fails error.Error,
) -> T {
  // This comes first, so that a session which is live below was also live in this State.
  saved = database.state()
  actor = rules.caller(caller)
  if caller.id.starts_with(helper_prefix) {
    (_, tasting) = helped_tasting(saved, caller.id)
    if not actor.is_key_valid(hash => tasting.helper_key_hash == codec.hex(hash)) {
      fail error.new(401, code: "key_revoked")
    }
  } else if not database.members().list_sessions(actor).any(session => session.is_current) {
    fail error.new(401, code: "bad_key")
  }

  saved_state.read(request, saved, look)
}

// Someone else's tasting gets 404, as if it didn't exist.
pub fn own_tasting(state: State, seller: Str, id: Str) -> Tasting {
  claim succeeds == (state.tastings.row(id) is some(tasting) and tasting.seller == seller)
  claim if succeeds { state.tastings.row(id) == some(result) }

  tasting = error.found(state.tastings.get(id))
  if tasting.seller != seller { fail error.not_found() }
  tasting
}

// The one tasting that a helper works at, and its id.
pub fn helped_tasting(state: State, helper: Str) -> (Text, Tasting) {
  id = helper.strip_prefix(helper_prefix) else panic("only helpers reach a helper's route")
  (id, error.found(state.tastings.get(id)))
}

pub fn ticketed_plate(state: State, ticket: Str) -> (PlateKey, Plate) {
  error.found(state.plates.find(it => it.ticket, ticket))
}

pub fn check_open(state: State, id: Str) {
  if state.is_closed(id) {
    fail error.conflict("This tasting has closed.", code: "closed")
  }
}
