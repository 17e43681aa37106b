// Keeps the idempotency key of each ended round for good. The store forgets a key after a day, and
// a later repeat would then spend another round.
import codec
import error
import server/http { Request }
import server/rules
import ./access
import ./state { RoundRequest, State, Try }

// The hashes of an idempotency key, and of the request that it came with.
pub type RoundKey { key_hash: Text, request_hash: Text }

pub fn RoundKey.sent_with(request: Request, body: http.Body) -> RoundKey? {
  key = try request.header("idempotency-key")
  RoundKey {
    key_hash: rules.hash_key(key),
    request_hash: rules.hash_key("{request.target()} {codec.hex(body.bytes)}"),
  }
}

// The try that this key has already made in this tasting, if any.
pub fn RoundKey.earlier_try(self, state: State, seller: Str, id: Str) -> Try? {
  // The 404 is left to the write, so that the store can refuse a reused key first.
  if not access.is_own_tasting(state, seller, id) { return none }
  earlier = try state.round_requests.get((id, @key_hash))
  if earlier.hash != @request_hash {
    fail error.conflict("this key was already used for a different request", code: "key_reused")
  }

  earlier.tried
}

pub fn RoundKey.remember(self, edit state: State, id: Str, tried: Try) {
  state.round_requests.insert((id, @key_hash), RoundRequest { hash: @request_hash, tried })
}
