import server/scenarios { anonymous }
import ./stall { sign_up, two_cheeses, with_server }

with scenarios

fn with_design(design: Str) -> Text {
  `{"cheese_a":"Aged","cheese_b":"Young","design":` + design + "}"
}

test "a tasting has the usual risks unless the seller chooses others" {
  with_server(() => {
    ann = sign_up("ann")
    usual = ann.post("/tastings", two_cheeses)
    expect usual.status() == 201
    expect usual.json_at("design") == `{"alpha":0.050,"beta":0.050,"noticing_share":0.30}`

    chosen = ann.post("/tastings", with_design(`{"alpha":0.001,"noticing_share":0.5}`))
    expect chosen.json_at("design") == `{"alpha":0.001,"beta":0.050,"noticing_share":0.50}`
  })
}

test "a tasting needs a seller, two cheeses and risks in range" {
  with_server(() => {
    expect anonymous().post("/tastings", two_cheeses).status() == 401

    ann = sign_up("ann")
    refused: List<Text> = [
      `{"cheese_a":"Aged"}`,
      `{"cheese_a":"Aged","cheese_b":" "}`,
      `{"cheese_a":"Aged","cheese_b":" AGED"}`,
      with_design(`{"alpha":0}`),
      with_design(`{"alpha":0.0501}`),
      with_design(`{"beta":0.201}`),
      with_design(`{"noticing_share":0.09}`),
      with_design(`{"noticing_share":30}`),
    ]

    for body in refused { expect ann.post("/tastings", body).status() == 400 }
  })
}

test "a seller finds her own tastings, newest first, and nobody else does" {
  with_server(() => {
    (ann, bo) = (sign_up("ann"), sign_up("bo"))
    ids = List.filled_by(3, _ => ann.post("/tastings", two_cheeses).text_at("id"))

    first_page = ann.get("/tastings?limit=2")
    expect first_page.int_at("items.size") == 2 and first_page.text_at("items.0.id") == ids[2]
    last_page = ann.get("/tastings?limit=2&from={first_page.text_at("next")}")
    expect last_page.text_at("items.0.id") == ids[0] and last_page.json_at("next") == "null"
    expect ann.get("/tastings/{ids[0]}").text_at("cheese_b") == "Young"

    expect bo.get("/tastings").int_at("items.size") == 0
    expect bo.get("/tastings/{ids[0]}").status() == 404
  })
}
