// Who a caller is, whether her key or token is still in force, and which tastings and plates she
// may reach. A handler gets to a tasting through these functions, and from there to its rows.
import codec
import error
import server/auth
import server/http
import server/members
import server/rules
import server/saved_state
import ./state { database, Plate, PlateKey, State, Tasting }

// A helper has no account. She's signed in as this prefix and the id of her tasting.
const helper_prefix = "helper:"

pub fn helper_of(id: Str) -> Text { "{helper_prefix}{id}" }

// The id of this user's tasting, or none if she isn't a helper.
pub fn tasting_helped_by(user: Str) -> Str? { user.strip_prefix(helper_prefix) }

// A bearer token is a helper's key or a seller's session. Only the routes that list the kind
// "helper" take a key, and those take nothing else.
pub fn sign_in(request: http.SignInRequest) -> auth.SignIn<Text> {
  helper = auth.by_hash(request.bearer(), hash => {
    (id, _) =
      database.state().tastings.find(it => it.helper_key_hash, codec.hex(hash)) else return :unknown
    :found(helper_of(id), 0)
  })

  if helper is :known(_) { return auth.restrict_to_routes_of_kind("helper", helper) }
  members.identify_caller(request, database.members())
}

// `sign_in` runs when a request's headers arrive, and the key or token may have ended since. So the
// store calls this at the start of each write. It checks a seller's session itself.
pub fn check_writer(state: State, user: saved_state.AppUser) {
  id = tasting_helped_by(user.id) else return
  if not is_key_in_force(state, id, user.key_hash) { fail key_revoked() }
}

// The store checks nobody for a read, so every signed-in read comes through here.
pub fn read_as<T: Copy + Owned>(
  request: http.Request,
  caller: http.SignedIn<Text>,
  look: pure fn(State) -> T fails error.Error,
) -> T {
  // This comes first, so that a session which is live below was also live in this State.
  saved = database.state()
  actor = rules.caller(caller)
  if tasting_helped_by(caller.id) is some(id) {
    if not actor.is_key_valid(hash => is_key_in_force(saved, id, codec.hex(hash))) {
      fail key_revoked()
    }
  } else if not database.members().list_sessions(actor).any(session => session.is_current) {
    fail error.new(401, code: "bad_key")
  }

  saved_state.read(request, saved, look)
}

fn is_key_in_force(state: State, id: Str, key_hash: Text?) -> Bool {
  state.tastings.get(id) is some(tasting) and tasting.helper_key_hash == key_hash
}

fn key_revoked() -> error.Error { error.new(401, code: "key_revoked") }

pub fn is_own_tasting(state: State, seller: Str, id: Str) -> Bool {
  claim result == state.is_seller_of(seller, id)

  state.tastings.get(id)?.seller == seller
}

// Someone else's tasting gets 404, as if it didn't exist.
pub fn own_tasting(state: State, seller: Str, id: Str) -> Tasting {
  claim succeeds == (state.tastings.row(id) is some(tasting) and tasting.seller == seller)
  claim if succeeds { state.tastings.row(id) == some(result) }

  tasting = error.found(state.tastings.get(id))
  if tasting.seller != seller { fail error.not_found() }
  tasting
}

// The one tasting that a helper works at, and its id.
pub fn helped_tasting(state: State, helper: Str) -> (Text, Tasting) {
  id = tasting_helped_by(helper) else panic("only helpers reach a helper's route")
  (id, error.found(state.tastings.get(id)))
}

// A plate of the tasting that a helper works at.
pub fn helped_plate(state: State, helper: Str, number: Int) -> (Tasting, PlateKey, Plate) {
  (id, tasting) = helped_tasting(state, helper)
  key = (id, number)
  (tasting, key, error.found(state.plates.get(key)))
}

pub fn ticketed_plate(state: State, ticket: Str) -> (PlateKey, Plate) {
  error.found(state.plates.find(it => it.ticket, ticket))
}

pub fn check_open(state: State, id: Str) {
  if state.is_closed(id) {
    fail error.conflict("This tasting has closed.", code: "closed")
  }
}
