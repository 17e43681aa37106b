// The routes for the helper, who prepares the plates. Their key says which tasting they work at.
import codec
import error
import json { Json }
import server/http { Created, Reply, Request, Response, SignedIn }
import server/rules
import server/store
import server/verbs { Verbs }
import ./access
import ./judging
import ./names { NewName }
import ./paging { Page, Wanted }
import ./state { max_plates, max_plates_per_seller, Plate, PlateKey, State, Tasting }
import ./triangle { block_size, Layout, Order, Position }

pub fn add_routes(edit router: http.Router<Text>) {
  router.with(http.Options { caller_kinds: ["helper"] }, group => {
    group.read("GET /helper/tasting", show_tasting)
    group.write("POST /helper/plates", serve)
    group.read("GET /helper/plates", list_plates)
    group.write("POST /helper/plates/:number/cancel", cancel)
  })
}

data CheesesView is Json { cheese_a: Text, cheese_b: Text }

fn show_tasting(caller: SignedIn<Text>, request: Request) -> CheesesView {
  access.read_as(request, caller, state => {
    (_, tasting) = access.helped_tasting(state, caller.id)
    CheesesView { cheese_a: tasting.cheese_a, cheese_b: tasting.cheese_b }
  })
}

pub data SampleView { position: Position, code: Int, cheese: Text }

pub data PlateView is Json {
  number: Int,
  taster: Text,
  order: Order,
  samples: List<SampleView>,
  ticket: Text,
  is_answered: Bool,
  is_canceled: Bool,
}

// The view is of the tasting's saved plate of that number. From left to right, it has the saved
// code of each position, and the name of the cheese that the saved order puts there.
pub spec fn PlateView.is_as_saved(self, state: State, id: Str) -> Bool {
  state.tastings.row(id) is some(tasting)
    and state.plates.row((id, @number)) is some(plate)
    and @taster == plate.taster
    and @ticket == plate.ticket
    and @order == plate.layout.order
    and @is_answered == (state.saved_answer((id, @number)) is not none)
    and @is_canceled == state.is_canceled((id, @number))
    and @samples.size == 3
    and @samples[0].is_of(tasting, @order, :left, plate.layout.codes.left)
    and @samples[1].is_of(tasting, @order, :middle, plate.layout.codes.middle)
    and @samples[2].is_of(tasting, @order, :right, plate.layout.codes.right)
}

spec fn SampleView.is_of(
  self,
  tasting: Tasting,
  order: Order,
  position: Position,
  code: Int,
) -> Bool {
  @position == position
    and @code == code
    and @cheese == if order.cheese_at(position) is :a { tasting.cheese_a } else { tasting.cheese_b }
}

fn view_of(state: State, tasting: Tasting, key: PlateKey, plate: Plate) -> PlateView {
  Layout { order, codes } = plate.layout
  samples = Position.all.map(position => SampleView {
    position,
    code: codes.at(position),
    cheese: tasting.name_of(order.cheese_at(position)),
  })

  PlateView {
    number: key.1,
    taster: plate.taster,
    order,
    samples,
    ticket: plate.ticket,
    is_answered: state.is_answered(key),
    is_canceled: state.is_canceled(key),
  }
}

fn helped_id(state: State, helper: Str) -> Text { access.helped_tasting(state, helper).0 }

data NewPlate is Json { taster: NewName }

fn serve(caller: SignedIn<Text>, request: Request, new: NewPlate) -> Response {
  reply = judging.write(request, rules.caller(caller), helped_id, (state, tx) => {
    check_may_serve(state, tx.user_id, new.taster)
    layout = triangle.deal(unfinished_block(state, helped_id(state, tx.user_id)))
    plate = Plate { taster: new.taster, layout, ticket: codec.hex(Random.bytes(16)) }
    Created(add_plate(edit state, tx.user_id, plate)).respond()
  })

  // A stored reply shows the plate as it was when it was served.
  if reply.is_repeat {
    number = json.parse(reply.bytes() else panic("a plate's reply has no token")).at("number").int()
    access.read_as(request, caller, state => check_not_canceled(state, caller.id, number))
  }

  reply
}

pub fn check_not_canceled(state: State, helper: Str, number: Int) {
  (id, _) = access.helped_tasting(state, helper)
  if state.is_canceled((id, number)) {
    fail error.conflict(
      "That plate was canceled. Ask for a new one, under a new idempotency key.",
      code: "ticket_canceled",
    )
  }
}

// Someone who has had their turn is refused here, before any cheese is cut or a serving order is
// used up.
pub fn check_may_serve(state: State, helper: Str, taster: Str) {
  (id, tasting) = access.helped_tasting(state, helper)
  access.check_open(state, id)
  if state.has_served(id, taster) {
    fail error.conflict("A taster of that name has had a plate.", code: "already_served")
  }

  if state.plates.count_under(id) >= max_plates {
    fail error.conflict("A tasting has at most {max_plates} plates.", code: "tasting_full")
  }

  if state.plate_count_of(tasting.seller) >= max_plates_per_seller {
    fail error.conflict("A seller has at most {max_plates_per_seller} plates.", code: "seller_full")
  }
}

// The plates so far in the block that the tasting's next plate will be in.
pub fn unfinished_block(state: State, id: Str) -> List<Layout> {
  spec count = state.plates.count_in(:under(id))
  spec first = count + 1 - count % block_size
  claim result.size == count % block_size
  claim every number in first..count + 1 {
    state.plates.row((id, number)) is some(plate) and plate.layout == result[number - first]
  }

  served = state.plates.count_under(id)
  var block = List<Layout>()
  for number in served + 1 - served % block_size..served + 1 {
    plate = state.plates.get((id, number)) else panic("plates are numbered without gaps")
    block.push(plate.layout)
  }

  block
}

// Saves the plate as the next of the helper's tasting.
pub fn add_plate(edit state: State, helper: Str, plate: Plate) -> PlateView {
  claim if succeeds {
    access.tasting_helped_by(helper) is some(id)
      and (old state).plates.row((id, result.number)) is none
      and state.plates.row((id, result.number)) == some(plate)
      and result.is_as_saved(state, id)
  }

  (id, tasting) = access.helped_tasting(state, helper)
  key = (id, state.plates.count_under(id) + 1)
  state.plates.insert(key, plate)
  view_of(state, tasting, key, plate)
}

fn cancel(caller: SignedIn<Text>, request: Request, number: Int) -> Response {
  // A repeat is harmless, and a stored reply would hide that the tasting has closed.
  judging.write(request, rules.caller(caller).ignore_idempotency_key(), helped_id, (state, tx) => {
    http.json_of(200, cancel_plate(edit state, tx.user_id, number))
  })
}

pub fn cancel_plate(edit state: State, helper: Str, number: Int) -> PlateView {
  claim succeeds
    == (access.tasting_helped_by(helper) is some(id)
      and (old state).tastings.row(id) is not none
      and (old state).plates.row((id, number)) is not none
      and not (old state).is_closed(id)
      and (old state).saved_answer((id, number)) is none)
  claim if succeeds {
    access.tasting_helped_by(helper) is some(id)
      and result.is_as_saved(state, id)
      and result.number == number
      and result.is_canceled
  }

  // The helper's key, the plates and the answers stay as they were, and no other plate is canceled.
  claim state.differs_only_in_canceling(old state)
  claim if access.tasting_helped_by(helper) is some(id) {
    every other: PlateKey {
      other == (id, number) or state.is_canceled(other) == (old state).is_canceled(other)
    }
  }

  // A refusal or a repeat changes nothing.
  claim if fails
      or (access.tasting_helped_by(helper) is some(id) and (old state).is_canceled((id, number))) {
    identical(state, old state)
  }

  (tasting, key, plate) = access.helped_plate(state, helper, number)
  access.check_open(state, key.0)
  if state.is_answered(key) {
    fail error.conflict("This plate has an answer, which has to count.", code: "already_answered")
  }

  if not state.is_canceled(key) { state.canceled_by_helper.insert(key, ()) }
  view_of(state, tasting, key, plate)
}

fn list_plates(caller: SignedIn<Text>, request: Request, wanted: Wanted) -> Page<PlateView> {
  access.read_as(request, caller, state => plates_page(state, caller.id, wanted))
}

pub fn plates_page(state: State, helper: Str, wanted: Wanted) -> Page<PlateView> {
  claim if succeeds {
    access.tasting_helped_by(helper) is some(id)
      and every view in result.items { view.is_as_saved(state, id) }
  }

  (id, tasting) = access.helped_tasting(state, helper)
  page = newest_plates(state, id, wanted)
  items = page.items.map(((key, plate)) => view_of(state, tasting, key, plate))
  Page { items, next: page.next }
}

// This reads no answer, so that src/secrecy.stet can prove that none decides what's on a page.
fn newest_plates(state: State, id: Str, wanted: Wanted) -> store.Page<(PlateKey, Plate)> {
  newest_first = state.plates.all().under(id).reversed()
  newest_first.page(wanted.from, wanted.limit, (key, plate) => some((key, plate)))
}
