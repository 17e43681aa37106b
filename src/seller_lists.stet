// The seller's lists: her tastings, and a closed tasting's answers.
import error
import json { Json }
import server/http { Request, SignedIn }
import server/verbs { Verbs }
import ./access
import ./paging { Page, Wanted }
import ./state { State, Tasting }
import ./triangle { Order, Position }
import ./verdict { Verdict }

pub fn add_routes(edit router: http.Router<Text>) {
  router.read("GET /tastings", list_tastings)
  router.read("GET /tastings/:id/answers", list_answers)
}

// A list leaves out `further_tasters`, which takes a search to find.
pub data TastingSummary { id: Text, cheese_a: Text, cheese_b: Text, verdict: Verdict? }
pub TastingSummary is Json { writes_null = true }

fn list_tastings(caller: SignedIn<Text>, request: Request, wanted: Wanted) -> Page<TastingSummary> {
  access.read_as(request, caller, state => {
    ids = state.unjudged.all().keys().filter(id => access.is_own_tasting(state, caller.id, id))
    tastings_page(state.as_judged(ids), caller.id, wanted)
  })
}

pub fn tastings_page(state: State, seller: Str, wanted: Wanted) -> Page<TastingSummary> {
  claim every item in result.items {
    state.tastings.row(item.id) is some(tasting)
      and tasting.seller == seller
      and (item.cheese_a, item.cheese_b) == (tasting.cheese_a, tasting.cheese_b)
      and item.verdict == state.outcome(item.id)?.verdict
  }

  newest_first = state.tastings.all_with_key(it => it.seller, seller).reversed()
  page = newest_first.page(wanted.from, wanted.limit, (id, tasting) => {
    Tasting { cheese_a, cheese_b, .. } = tasting
    some(TastingSummary { id, cheese_a, cheese_b, verdict: state.outcome(id)?.verdict })
  })

  Page { items: page.items, next: page.next }
}

pub data AnswerView is Json {
  plate: Int,
  order: Order,
  pick: Position,
  picked_cheese: Text,
  is_correct: Bool,
  description: Text,
}

spec fn AnswerView.is_as_saved(self, state: State, id: Str) -> Bool {
  state.tastings.row(id) is some(tasting)
    and state.plates.row((id, @plate)) is some(plate)
    and state.saved_answer((id, @plate)) is some(answer)
    and @order == plate.layout.order
    and @pick == answer.reveal_pick()
    and @picked_cheese
      == (if @order.cheese_at(@pick) is :a { tasting.cheese_a } else { tasting.cheese_b })
    and @is_correct == state.is_right((id, @plate), answer)
    and @description == answer.reveal_description()
}

fn list_answers(
  caller: SignedIn<Text>,
  request: Request,
  id: Str,
  wanted: Wanted,
) -> Page<AnswerView> {
  access.read_as(
    request,
    caller,
    state => answers_page(state.as_judged([id]), caller.id, id, wanted),
  )
}

pub fn answers_page(state: State, seller: Str, id: Str, wanted: Wanted) -> Page<AnswerView> {
  claim succeeds == (state.is_seller_of(seller, id) and state.is_closed(id))
  claim if succeeds {
    every view in result.items { view.is_as_saved(state, id) }
  }

  tasting = access.own_tasting(state, seller, id)
  if not state.is_closed(id) {
    fail error.conflict("The answers are sealed until the tasting closes.", code: "still_open")
  }

  page = state.plates.all().under(id).page(wanted.from, wanted.limit, (key, plate) => {
    answer = try state.unsealed_answer(key)
    order = plate.layout.order
    AnswerView {
      plate: key.1,
      order,
      pick: answer.reveal_pick(),
      picked_cheese: tasting.name_of(order.cheese_at(answer.reveal_pick())),
      is_correct: order.is_odd(answer.reveal_pick()),
      description: answer.reveal_description(),
    }
  })

  Page { items: page.items, next: page.next }
}
