// Scenes in which the seller starts, watches and closes a tasting, and reads its answers.
import tasks
import server/scenarios { anonymous, TestClient }
import ./stall {
  answer, is_refused, odd_code, open_stall, restart_after_power_loss, sign_up, ticket_path,
  two_cheeses, with_design, with_server, wrong_code,
}

with scenarios

fn pages_of(client: TestClient, path_and_query: Str) -> List<scenarios.Reply> {
  var pages = List<scenarios.Reply>(), from = ""
  loop {
    page = client.get("{path_and_query}&from={from}")
    pages.push(page)
    if page.json_at("next") == "null" { return pages }
    from = page.text_at("next")
  }
}

test "a tasting has the usual risks unless the seller chooses others" {
  with_server(() => {
    ann = sign_up("ann")
    usual = ann.post("/tastings", two_cheeses)
    expect usual.status() == 201
    expect usual.json_at("design")
      == `{"alpha":0.050,"beta":0.050,"noticing_share":0.30,"rounds":1}`

    chosen = ann.post("/tastings", with_design(`{"alpha":0.001,"noticing_share":0.5,"rounds":4}`))
    expect chosen.json_at("design")
      == `{"alpha":0.001,"beta":0.050,"noticing_share":0.50,"rounds":4}`
  })
}

test "a tasting needs a seller, two cheeses and risks in range" {
  with_server(() => {
    expect anonymous().post("/tastings", two_cheeses).status() == 401

    ann = sign_up("ann")
    refused: List<Text> = [
      `{"cheese_a":"Aged"}`,
      `{"cheese_a":"Aged","cheese_b":" "}`,
      `{"cheese_a":"Aged","cheese_b":" AGED"}`,
      `{"cheese_a":"Aged","cheese_b":"\u200b"}`,
      `{"cheese_a":" \u2060 ","cheese_b":"Young"}`,
      with_design(`{"alpha":0}`),
      with_design(`{"alpha":0.0501}`),
      with_design(`{"beta":0.201}`),
      with_design(`{"noticing_share":0.09}`),
      with_design(`{"noticing_share":30}`),
      with_design(`{"rounds":0}`),
      with_design(`{"rounds":5}`),
      with_design(`{"rounds":1.5}`),
    ]

    for body in refused { expect ann.post("/tastings", body).status() == 400 }
  })
}

test "a seller finds her own tastings, newest first, and nobody else does" {
  with_server(() => {
    (ann, bo) = (sign_up("ann"), sign_up("bo"))
    ids = List.filled_by(3, _ => ann.post("/tastings", two_cheeses).text_at("id"))

    first_page = ann.get("/tastings?limit=2")
    expect first_page.int_at("items.size") == 2 and first_page.text_at("items.0.id") == ids[2]
    last_page = ann.get("/tastings?limit=2&from={first_page.text_at("next")}")
    expect last_page.text_at("items.0.id") == ids[0] and last_page.json_at("next") == "null"
    expect ann.get("/tastings/{ids[0]}").text_at("cheese_b") == "Young"

    expect bo.get("/tastings").int_at("items.size") == 0
    expect bo.get("/tastings/{ids[0]}").status() == 404
  })
}

test "a seller has at most 1,000 tastings, even if one has closed" {
  with_server(() => {
    ann = sign_up("ann")
    ids = List.filled_by(1_000, _ => ann.post("/tastings", two_cheeses).text_at("id"))
    refusal = ann.post("/tastings", two_cheeses)
    expect is_refused(refusal, "conflict")
    expect refusal.text_at("message") == "You have too many tastings."

    expect ann.post("/tastings/{ids[0]}/close", "").status() == 200
    again = ann.post("/tastings", two_cheeses)
    expect again.status() == 409 and again.body == refusal.body
    listed = pages_of(ann, "/tastings?limit=200").flat_map(page => {
      List.filled_by(page.int_at("items.size"), at => page.text_at("items.{at}.id"))
    })

    expect listed == ids.reversed()
    expect sign_up("bo").post("/tastings", two_cheeses).status() == 201
  })
}

test "closing gives the verdict for the answers that came" {
  (right, expected) =
    each((13, "different"), (12, "undecided"), (9, "undecided"), (8, "similar_enough"))
  with_server(() => {
    ann = open_stall()
    ann.taste(right, wrong: 24 - right)
    _ = ann.serve("someone who walked away")
    open_stall("bo").taste(right: 3, wrong: 0)
    expect ann.seller.get(ann.path).json_at("result") == "null"

    closed = ann.close()
    expect closed.text_at("result.verdict") == expected
    expect closed.int_at("result.tasters") == 24 and closed.int_at("result.correct") == right
    expect closed.int_at("further_tasters") == if expected == "undecided" { 42 } else { 0 }
    expect ann.seller.get("/tastings").text_at("items.0.verdict") == expected
    expect closed.int_at("plates") == 25 and closed.int_at("answers") == 24

    restart_after_power_loss()
    expect ann.seller.get(ann.path).body == closed.body
  })
}

test "a tasting is judged by its own design" {
  with_server(() => {
    ann = open_stall(tasting: with_design(`{"alpha":0.01,"beta":0.2}`))
    ann.taste(right: 5, wrong: 1)  // At the usual alpha, this is different.
    closed = ann.close()
    expect closed.text_at("result.verdict") == "undecided"
    expect closed.json_at("result.difference_test.allowed") == "0.01"
    expect closed.json_at("result.similarity_test.allowed") == "0.2"
  })
}

test "a tasting that nobody came to is undecided" {
  with_server(() => {
    expect open_stall().close().text_at("result.verdict") == "undecided"
  })
}

test "only the seller closes a tasting, and then nothing more is taken" {
  with_server(() => {
    ann = open_stall()
    plate = ann.serve("Zoë")
    expect sign_up("bo").post("{ann.path}/close", "").status() == 404
    closed = ann.close()

    for refused in [ann.serve("Yann"), answer(plate, odd_code(plate)), ann.close()] {
      expect is_refused(refused, "closed")
    }

    expect anonymous().get(ticket_path(plate)).json_at("is_closed") == "true"
    expect ann.seller.get(ann.path).body == closed.body
  })
}

test "an answer that races with closing is counted if, and only if, it's accepted" {
  with_server(() => {
    ann = open_stall()
    plate = ann.serve("Zoë")
    (answered, closed) =
      simulate(only: [], () => tasks.all(() => answer(plate, odd_code(plate)), () => ann.close()))
    expect (answered.status(), closed.int_at("result.correct")) is (204, 1) | (409, 0)
  })
}

test "an open tasting counts down the tasters that it needs, whatever the score" {
  right = each(0, 8, 22)
  with_server(() => {
    ann = open_stall(tasting: with_design(`{"noticing_share":0.5}`))
    expect ann.seller.get(ann.path).int_at("further_tasters") == 23
    ann.taste(right, wrong: 22 - right)
    _ = ann.serve("someone who walked away")
    expect ann.seller.get(ann.path).int_at("further_tasters") == 1
    ann.taste(right: 1, wrong: 0)
    expect ann.seller.get(ann.path).int_at("further_tasters") == 0
    expect ann.close().text_at("result.verdict") != "undecided"
  })
}

test "the first answers and their descriptions are shown once the tasting has closed" {
  with_server(() => {
    ann = open_stall()
    plates = ["Zoë", "Yann", "Xia"].map(name => ann.serve(name))
    _ = answer(plates[2], wrong_code(plates[2]), "saltier")
    _ = answer(plates[2], odd_code(plates[2]), "no, this one")
    _ = answer(plates[0], odd_code(plates[0]), "nuttier")
    expect is_refused(ann.seller.get("{ann.path}/answers"), "still_open")

    expect ann.close().int_at("result.correct") == 1
    answers = ann.seller.get("{ann.path}/answers")
    expect answers.int_at("items.size") == 2
    for (item, number, is_correct, description) in [
      (0, 1, true, "nuttier"),
      (1, 3, false, "saltier"),
    ] {
      expect answers.int_at("items.{item}.plate") == number
      expect answers.json_at("items.{item}.is_correct") == "{is_correct}"
      expect answers.text_at("items.{item}.description") == description

      plate = plates[number - 1]
      at = ["left", "middle", "right"].find(answers.text_at("items.{item}.pick"))
        else panic("no such position")
      expect plate.int_at("samples.{at}.code")
        == if is_correct { odd_code(plate) } else { wrong_code(plate) }
      expect plate.text_at("samples.{at}.cheese") == answers.text_at("items.{item}.picked_cheese")
    }

    expect sign_up("bo").get("{ann.path}/answers").status() == 404
  })
}

// The claims say that each item on a page is right, but not that none is left out.
test "pages of answers leave out just the plates that got none" {
  limit = each(1, 2, 4)
  with_server(() => {
    (ann, bo) = (open_stall(), open_stall("bo"))
    bo.taste(right: 2, wrong: 0)
    answered = [2, 3, 6, 7]
    for number in 1..=9 {
      plate = ann.serve("taster {number}")
      if answered.has(number) { expect answer(plate, odd_code(plate)).status() == 204 }
    }

    expect ann.close().status() == 200
    var listed = List<Int>()
    for page in pages_of(ann.seller, "{ann.path}/answers?limit={limit}") {
      expect page.int_at("items.size") == limit
      for at in 0..limit { listed.push(page.int_at("items.{at}.plate")) }
    }

    expect listed == answered
  })
}

test "a garbled cursor gives the first page of any list" {
  with_server(() => {
    ann = open_stall()
    ann.taste(right: 2, wrong: 1)
    expect ann.close().status() == 200
    for (caller, path) in [
      (ann.seller, "{ann.path}/answers"),
      (ann.seller, "/tastings"),
      (ann.helper, "/helper/plates"),
    ] {
      page = caller.get("{path}?limit=2&from=garbled")
      expect page.status() == 200 and page.body == caller.get("{path}?limit=2").body
    }
  })
}
