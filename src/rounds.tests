// Scenes of a tasting that's run in rounds.
import server/scenarios
import ./stall {
  answer, chance_at, in_rounds, is_refused, open_stall, restart, sign_up, Stall, stall_in_rounds,
  stall_of, verdict_of, with_design, with_server, wrong_code,
}

with scenarios

test "a round that has a verdict closes the tasting for good" {
  (right, expected) = each((14, "different 0.0103407"), (7, "similar_enough 0.0146316"))
  with_server(() => {
    ann = stall_in_rounds(3)
    ann.taste(right, wrong: 24 - right)
    ended = ann.end_round()
    expect ended.status() == 200 and verdict_of(ended) == expected
    expect chance_at(ended, "difference_test.allowed") == "0.0166667"
    expect chance_at(ended, "similarity_test.allowed") == "0.0166667"
    expect ended.json_at("undecided_rounds") == "[]" and ended.int_at("further_tasters") == 0

    expect ann.seller.get("{ann.path}/answers").int_at("items.size") == 24
    for reply in [ann.serve("Yann"), ann.end_round(), ann.close()] {
      expect is_refused(reply, "closed")
    }

    expect ann.seller.get(ann.path).body == ended.body
  })
}

test "an undecided round leaves the tasting open, and looks the same whatever the score" {
  with_server(() => {
    low = stall_in_rounds(3)
    high = stall_of(low.seller, in_rounds(3))
    replies = [(low, 8), (high, 13)].map(((ann, right)) => {
      ann.taste(right, wrong: 24 - right)
      expect ann.seller.get(ann.path).int_at("further_tasters") == 42
      ended = ann.end_round()
      expect ended.json_at("result") == "null" and ended.json_at("undecided_rounds") == "[24]"
      expect ended.int_at("further_tasters") == 49
      expect is_refused(ann.seller.get("{ann.path}/answers"), "still_open")
      expect is_refused(ann.end_round(), "no_new_answers")
      ended.body.replace(ann.id, "")
    })

    expect replies[0] == replies[1]
    closed = high.close()
    expect verdict_of(closed) == "different 0.0284411"
    expect closed.json_at("result.difference_test.allowed") == "0.05"
  })
}

// The first round is undecided with 10 right of 24, and the second has reached 48 answers.
fn second_evening(right: Int) -> Stall {
  ann = stall_in_rounds(3)
  ann.taste(right: 10, wrong: 14)
  waiting = [ann.serve("Zoë"), ann.serve("Yann")]
  expect ann.end_round().json_at("undecided_rounds") == "[24]"
  restart()

  for plate in waiting { expect answer(plate, wrong_code(plate)).status() == 204 }
  ann.taste(right: right - 10, wrong: 32 - right)
  ann
}

test "the key, tickets, blocks and who has been served carry on into the next round" {
  with_server(() => {
    ann = second_evening(right: 20)
    expect is_refused(ann.serve("taster 0"), "already_served")
    newest_first = ann.helper.get("/helper/plates")
    expect newest_first.int_at("items.18.number") == 30
    orders = List.filled_by(6, at => newest_first.text_at("items.{18 + at}.order"))
    expect orders.sorted() == ["aab", "aba", "abb", "baa", "bab", "bba"]
  })
}

test "a second round's verdict counts the first try" {
  (right, expected) = each((23, "different 0.0308476"), (18, "similar_enough 0.0292812"))
  with_server(() => {
    ended = second_evening(right).end_round()
    expect verdict_of(ended) == expected and ended.json_at("undecided_rounds") == "[24]"
    expect chance_at(ended, "difference_test.allowed") == "0.0333333"
  })
}

test "a second round can be undecided too" {
  right = each(19..=22)
  with_server(() => {
    ended = second_evening(right).end_round()
    expect ended.json_at("result") == "null" and ended.json_at("undecided_rounds") == "[24,48]"
    expect ended.int_at("further_tasters") == 39
  })
}

test "only closing ends the last round" {
  right = each(27..=30)
  with_server(() => {
    ann = second_evening(right: 20)
    expect ann.end_round().status() == 200
    ann.taste(right: right - 20, wrong: 38 - right)
    expect is_refused(ann.end_round(), "last_round")

    closed = ann.close()
    match right {
      27 => expect verdict_of(closed) == "similar_enough 0.0447419"
      28 => expect closed.text_at("result.verdict") == "undecided"
      29 => expect verdict_of(closed) == "undecided 0.0585194"
      else => expect verdict_of(closed) == "different 0.0434997"
    }

    expect closed.int_at("further_tasters") == if right is 28 | 29 { 21 } else { 0 }
  })
}

test "rounds that were planned but never ended cost nothing" {
  with_server(() => {
    ann = stall_in_rounds(3)
    ann.taste(right: 29, wrong: 37)
    expect verdict_of(ann.close()) == "different 0.0469199"
  })
}

const loosest: Text = with_design(`{"alpha":0.2,"beta":0.2,"noticing_share":0.9,"rounds":2}`)

test "a round that could give its score away is refused, whatever the score is" {
  with_server(() => {
    seller = sign_up("ann")
    refusals = List.filled_by(4, right => {
      ann = stall_of(seller, loosest)
      ann.taste(right, wrong: 3 - right)
      (before, refusal) = (seller.get(ann.path), ann.end_round())
      expect is_refused(refusal, "would_show_score") and seller.get(ann.path).body == before.body
      refusal.body
    })

    expect refusals.all(body => body == refusals[0])
  })
}

test "a round in which no score is undecided can end" {
  (right, expected) = each((3, "similar_enough"), (4, "different"))
  with_server(() => {
    ann = open_stall(tasting: loosest)
    ann.taste(right, wrong: 5 - right)
    expect ann.end_round().text_at("result.verdict") == expected
  })
}

test "a round needs its seller, a round to follow it, and from 1 to 300 answers" {
  with_server(() => {
    (ann, bo) = (stall_in_rounds(2), open_stall("bo"))
    expect is_refused(bo.end_round(), "last_round")
    expect is_refused(ann.end_round(), "no_new_answers")

    ann.taste(right: 100, wrong: 201)
    expect is_refused(ann.end_round(), "too_many_answers")
    expect bo.seller.post("{ann.path}/end-round", "").status() == 404
    expect ann.helper.post("{ann.path}/end-round", "").status() == 401
  })
}

test "a round can end with exactly 300 answers" {
  with_server(() => {
    ann = stall_in_rounds(3)
    ann.taste(right: 100, wrong: 200)
    ended = ann.end_round()
    expect ended.status() == 200 and ended.text_at("result.verdict") == "similar_enough"
  })
}

test "a round with too many answers is refused first for being the last, or closed" {
  with_server(() => {
    ann = open_stall()
    ann.taste(right: 100, wrong: 201)
    expect is_refused(ann.end_round(), "last_round")
    expect ann.close().status() == 200 and is_refused(ann.end_round(), "closed")
  })
}
