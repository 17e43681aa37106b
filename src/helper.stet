// The routes for the helper, who prepares the plates. Their key says which tasting they work at.
import codec
import error
import json { Json }
import server/http { Created, Reply, Request, Response, SignedIn }
import server/verbs { Verbs }
import ./access
import ./paging { Page, Wanted }
import ./state { database, max_plates, Name, Plate, State, taster_key, Tasting }
import ./triangle { block_size, Layout, Order, Position }

pub fn add_routes(edit router: http.Router<Text>) {
  router.with(http.Options { caller_kinds: ["helper"] }, group => {
    group.read("GET /helper/tasting", show_tasting)
    group.write("POST /helper/plates", serve)
    group.read("GET /helper/plates", list_plates)
  })
}

data CheesesView is Json { cheese_a: Text, cheese_b: Text }

fn show_tasting(caller: SignedIn<Text>, request: Request) -> CheesesView {
  database.read(request, state => {
    (_, tasting) = access.helped_tasting(state, caller.id)
    CheesesView { cheese_a: tasting.cheese_a, cheese_b: tasting.cheese_b }
  })
}

data SampleView { position: Position, code: Int, cheese: Text }

data PlateView is Json {
  number: Int,
  taster: Text,
  order: Order,
  samples: List<SampleView>,
  ticket: Text,
  is_answered: Bool,
}

fn view_of(tasting: Tasting, number: Int, plate: Plate, is_answered: Bool) -> PlateView {
  Layout { order, codes } = plate.layout
  samples = Position.all.map(position => SampleView {
    position,
    code: codes.at(position),
    cheese: tasting.name_of(order.cheese_at(position)),
  })

  PlateView { number, taster: plate.taster, order, samples, ticket: plate.ticket, is_answered }
}

data NewPlate is Json { taster: Name }

// Someone who comes back is refused here, before any cheese is cut or a serving order is used up.
fn serve(caller: SignedIn<Text>, request: Request, new: NewPlate) -> Response {
  database.write(request, caller, (state, tx) => {
    (id, tasting) = access.helped_tasting(state, tx.user_id)
    access.check_open(state, id)
    if state.plates.find(it => it.taster, taster_key(id, new.taster)) is not none {
      fail error.conflict("A taster of that name has had a plate.", code: "already_served")
    }

    served = state.plates.count_under(id)
    if served >= max_plates {
      fail error.conflict("A tasting has at most {max_plates} plates.", code: "tasting_full")
    }

    layout = triangle.deal(unfinished_block(state, id, served))
    plate = Plate { taster: new.taster, layout, ticket: codec.hex(Random.bytes(16)) }
    state.plates.insert((id, served + 1), plate)
    Created(view_of(tasting, served + 1, plate, is_answered: false)).respond()
  })
}

fn unfinished_block(state: State, id: Str, served: Size) -> List<Layout> {
  spec first = served + 1 - served % block_size
  claim result.size == served % block_size
  claim every number in first..served + 1 {
    state.plates.row((id, number)) is some(plate) and plate.layout == result[number - first]
  }

  var block = List<Layout>()
  for number in served + 1 - served % block_size..served + 1 {
    plate = state.plates.get((id, number)) else panic("plates are numbered without gaps")
    block.push(plate.layout)
  }

  block
}

fn list_plates(caller: SignedIn<Text>, request: Request, wanted: Wanted) -> Page<PlateView> {
  database.read(request, state => {
    (id, tasting) = access.helped_tasting(state, caller.id)
    newest_first = state.plates.all().under(id).reversed()
    page = newest_first.page(wanted.from, wanted.limit, (key, plate) => {
      some(view_of(tasting, key.1, plate, state.is_answered(key)))
    })

    Page { items: page.items, next: page.next }
  })
}
