// A try at a verdict is saved in two changes, since the store may refuse either for its size. The
// first makes the try count, and reads no pick. The second saves how it ended.
//
// The second may come much later on a full server. Until then, a read works the ending out with
// `State.as_judged`, and a write has to save it first.
import error
import server/http { Request, Response }
import server/rules
import server/saved_state
import ./state { database, State }

pub fn save_judgment(id: Str) {
  // A try that isn't on the disk yet could be written along with this change, and refused with it.
  on_disk = database.state().unjudged.get(id) else return
  database.change(rules.no_caller(), (state, tx) => {
    tx.allow_when_full()  // It swaps one small row for another, or for a number.
    if state.unjudged.get(id) == on_disk { state.judge_try(id) }
  })
}

// No client is sent this status.
const locked = 423

// Like `database.write`, but runs `make_change` only when its tasting has no try left to judge.
// `tasting_of` is given the user, and finds that tasting's id.
pub inline fn write(
  request: Request,
  actor: rules.Actor<Text>,
  tasting_of: pure fn(State, Str) -> Text fails error.Error,
  make_change: saved_state.Edit<State, Response>,
) -> Response {
  loop {
    reply = database.write(request, actor, (state, tx) => {
      if state.unjudged.has(tasting_of(state, tx.user_id)) {
        tx.rollback()
        return http.empty(locked)
      }

      make_change(edit state, edit tx)
    })

    if reply.status != locked { return reply }
    save_judgment(tasting_of(database.state(), rules.name_and_role(actor).0))
  }
}
