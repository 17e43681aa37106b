// Odd Cheese Out runs three-sample blind tastings, and decides whether customers can tell two
// cheeses apart. NOTES.md lists the rules that must always hold, and README.md says what's proved
// and what's only tested.

import cores
import settings
import system
import server/config
import server/http
import server/members
import server/saved_state
import ./access
import ./accounts
import ./answer
import ./helper
import ./helper_key
import ./invitation { Invitation }
import ./judging
import ./scoring
import ./sealed
import ./secrecy
import ./seller
import ./seller_lists
import ./state { database }
import ./taster

// No other code can get hold of a saved answer, to read, compare or encode it.
claim never uses sealed.Sealed.unseal except [
  state.State.answer_count,
  state.State.is_answered,
  state.State.unsealed_answer,
  state.State.judge,
  state.all_changed_keys,
]

claim never uses sealed.Sealed.change except [state.State.record_answer]
claim never uses state.all_changed_keys except [state.State.rules]

// No other route can save a pick, and so get round this function's claims.
claim never uses state.State.record_answer except [taster.save_answer]

// Any route can read the tickets, but none may answer in a taster's place.
claim never uses taster.save_answer except [taster.take_answer]

// Routes reach the answers only through the functions that src/secrecy.stet covers.
claim never uses state.State.answer_count except [
  judging.add_try,
  judging.view_after,
  seller.look_at_tasting,
  seller.start_tasting,
]

claim never uses state.State.is_answered except [
  helper.add_plate,
  helper.cancel_plate,
  helper.check_may_serve,
  helper.check_not_canceled,
  helper.plates_page,
  state.State.rules,
  taster.save_answer,
  taster.ticket_view,
]

claim never uses state.State.unsealed_answer except [seller_lists.answers_page]

// Only judging, and the pages of a closed tasting, look inside an answer.
claim never uses answer.Answer.reveal_pick except [state.State.judge, seller_lists.answers_page]
claim never uses answer.Answer.reveal_description except [seller_lists.answers_page]

// Only a try that's saved is judged, so no route can learn the score from a try that it puts in a
// copy of the State, or in a write that's given up.
claim never uses state.State.record_try except [judging.add_try]
claim never uses judging.add_try except [judging.save_closing_try, judging.save_round_try]
claim never uses state.State.judge except [state.State.judge_try]
claim never uses state.State.judge_try except [judging.save_ending, state.State.as_judged]

claim never uses state.State.as_judged except [
  judging.finish,
  seller.show,
  seller_lists.list_answers,
  seller_lists.list_tastings,
  taster.show,
]

// A caller is checked again before she's shown the State, unless it's to say how her try ended.
claim never uses saved_state.Database.read except [judging.finish, taster.show]

claim never uses saved_state.Database.state except [
  access.read_as,
  access.sign_in,
  judging.save_ending,
  judging.write,
  saved_state.Database.read,
]

// Nobody gets an account unless the invitation admitted them in that request. package.stet rules
// out the other ways to make one.
claim before members.sign_up_by_name(_, _) inside accounts.join { Invitation.admits returned true }

fn add_routes(edit router: http.Router<Text>) {
  accounts.add_routes(edit router)
  seller.add_routes(edit router)
  seller_lists.add_routes(edit router)
  helper_key.add_routes(edit router)
  judging.add_routes(edit router)
  helper.add_routes(edit router)
  taster.add_routes(edit router)
  router.health("/healthz", () => true)
}

// HOSTS lists the names that the server answers to, and DATA is the folder for its data.
fn main() {
  system.private_file_modes()  // so that this machine's other users can't read what it saves
  host = settings.host("HOST") else "127.0.0.1"
  port = settings.port("PORT") else 8080
  needed_to_join = Invitation.from_settings()

  http_config = http.Config {
    max_body: 65_536,
    logged_params: ["id"],  // The log shows each write's :id, so it mustn't be a secret.
  }

  // Check the settings first, since opening the data may upgrade it, and that can't be undone.
  http_config.validate(host)
  with saved_state.Store = database.open(), settings.Given = settings.give(needed_to_join) {
    cores.each(config.core_count(port), _ => {
      http.serve(
        host,
        port,
        http_config,
        access.sign_in,
        http.coded_errors,
        add_routes,
        store: database.upkeep(),
      )
    })
  }
}
