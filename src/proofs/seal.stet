// What src/secrecy.stet needs to know about the private tables.
part of state

// The same plates are answered in both, but in a tasting that's open, any number of them may have
// other picks and descriptions. Everything else is the same.
pub spec fn State.differs_only_under_seal(self, other: State) -> Bool {
  // A new table won't compile until it's listed here.
  State { tastings, plates, canceled_by_helper, unjudged, round_requests, answers, outcomes } = self
  identical(tastings, other.tastings)
    and identical(plates, other.plates)
    and identical(canceled_by_helper, other.canceled_by_helper)
    and identical(unjudged, other.unjudged)
    and identical(round_requests, other.round_requests)
    and identical(outcomes, other.outcomes)
    and (every id: Text { @saved_answer_count(id) == other.saved_answer_count(id) })
    and every key: PlateKey {
      (answers.unseal().row(key) is none) == (other.answers.unseal().row(key) is none)
        and (outcomes.row(key.0) is none
          or answers.unseal().row(key) == other.answers.unseal().row(key))
    }
}

pub spec fn State.has_same_answers(self, other: State, id: Str) -> Bool {
  every key: PlateKey {
    key.0 != id or @answers.unseal().row(key) == other.answers.unseal().row(key)
  }
}

// The prover can't tell by itself that a walk finds the same rows in two tables.
pub proof fn same_answers_are_listed_alike(a: State, b: State, id: Str) {
  require a.has_same_answers(b, id)
  claim identical(
    a.answers.unseal().all().under(id).to_list(),
    b.answers.unseal().all().under(id).to_list(),
  )

  walk_lists_answers(a, id)
  walk_lists_answers(b, id)
  lists_agree(
    a.answers.unseal().all().under(id).to_list(),
    b.answers.unseal().all().under(id).to_list(),
    a,
    b,
    id,
  )
}

spec fn lists_answers(rows: [(PlateKey, Answer)], state: State, id: Str) -> Bool {
  (every row in rows {
    row.0.0 == id and state.answers.unseal().row(row.0) == some(row.1)
  })
    and (every key: PlateKey {
      key.0 != id or state.answers.unseal().row(key) is none or any row in rows { row.0 == key }
    })
    and rows.strictly_sorted((first, second) => first.0.1 < second.0.1)
}

proof fn walk_lists_answers(state: State, id: Str) {
  claim lists_answers(state.answers.unseal().all().under(id).to_list(), state, id)
}

proof fn lists_agree(
  in_a: [(PlateKey, Answer)],
  in_b: [(PlateKey, Answer)],
  a: State,
  b: State,
  id: Str,
) {
  require a.has_same_answers(b, id), lists_answers(in_a, a, id), lists_answers(in_b, b, id)
  claim in_a == in_b

  // Both have the same rows, in the order of their plates.
  same_members_sorted(in_a, in_b, (first, second) => first.0.1 < second.0.1)
}
