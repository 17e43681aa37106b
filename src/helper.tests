// Scenes in which the helper serves plates.
import tasks
import server/scenarios
import ./stall { expect_whole_blocks, is_refused, open_stall, restart, two_cheeses, with_server }

with scenarios

test "a plate tells the helper which cheese goes under each code" {
  with_server(() => {
    ann = open_stall()
    for number in 1..=6 {
      plate = ann.serve("taster {number}")
      expect plate.status() == 201 and plate.int_at("number") == number
      for at, position in ["left", "middle", "right"] {
        cheese = if plate.text_at("order")[at] == 'a' { "Aged" } else { "Young" }
        expect plate.text_at("samples.{at}.position") == position
        expect plate.text_at("samples.{at}.cheese") == cheese
      }

      expect ann.helper.get("/helper/plates").json_at("items.0") == plate.body
    }
  })
}

test "each block has all six orders, across a restart and beside another tasting" {
  with_server(() => {
    (ann, bo) = (open_stall("ann"), open_stall("bo"))
    for number in 1..=18 {
      expect ann.serve("taster {number}").status() == 201
      expect bo.serve("taster {number}").status() == 201
      if number == 8 { restart() }
    }

    expect_whole_blocks(ann, 18)
    expect_whole_blocks(bo, 18)
  })
}

test "plates that are asked for at the same time still make a whole block" {
  with_server(() => {
    ann = open_stall()
    _ = simulate(only: [], () => tasks.map_index(6, i => ann.serve("taster {i}")))
    expect_whole_blocks(ann, 6)
  })
}

test "the helper is shown the same cheeses whether 31 tasters are all right or all wrong" {
  with_server(() => {
    (ann, bo) = (open_stall("ann"), open_stall("bo"))
    ann.taste(right: 31, wrong: 0)
    bo.taste(right: 0, wrong: 31)
    expect ann.helper.get("/helper/tasting").body == two_cheeses
    expect bo.helper.get("/helper/tasting").body == two_cheeses
  })
}

test "a page has 50 plates, unless the helper asks for 1 to 200" {
  with_server(() => {
    ann = open_stall()
    for number in 1..=51 { expect ann.serve("taster {number}").status() == 201 }
    usual = ann.helper.get("/helper/plates")
    expect usual.int_at("items.size") == 50 and usual.json_at("next") != "null"
    longest = ann.helper.get("/helper/plates?limit=200")
    expect longest.int_at("items.size") == 51 and longest.json_at("next") == "null"

    for query in ["limit=0", "limit=201", "limit=x", "from=%FF"] {
      expect is_refused(ann.helper.get("/helper/plates?{query}"), "bad_request", status: 400)
    }
  })
}
