// The stored data, and the rules that every change to it has to pass.
import error
import server/saved_state { Tx }
import server/store
import ./design { Design }

pub type Name = Text where 1 <= it.char_count() <= 100 and not it.is_blank()

pub data Tasting {
  seller: Text,
  cheese_a: Name,
  cheese_b: Name,
  design: Design,
  helper_key_hash: Text? = none,
}

pub data TastingIndexes { seller: store.Index<Text>, helper_key_hash: store.Index<Text> }

TastingIndexes is store.Indexes<Text, Tasting> {
  fn add_keys(edit self, _id: Text, tasting: Tasting) {
    @seller.add(tasting.seller)
    if tasting.helper_key_hash is some(hash) { @helper_key_hash.add_unique(hash) }
  }
}

pub type State {
  pub tastings: store.Table<Text, Tasting, store.InMemory, TastingIndexes> = store.Table(),
}

pub State is store.Tables

pub const database = saved_state.Database<State>.new()

// A helper is signed in as this prefix and the id of their tasting.
pub const helper_prefix = "helper:"

const max_tastings = 1_000

pub State is saved_state.Stored {
  keeps_members = true

  // A helper's key may have been revoked since their request began.
  fn check_caller(self, user: saved_state.AppUser, _now: Moment) {
    id = user.id.strip_prefix(helper_prefix) else return
    if not (@tastings.get(id) is some(tasting) and tasting.helper_key_hash == user.key_hash) {
      fail error.new(401, code: "key_revoked")
    }
  }

  fn rules(before: State, after: State, edit tx: Tx) {
    State { tastings } = after  // A new table won't compile until it's listed here.

    by_its_seller = tastings.all_old_rows(before.tastings, row => row.seller == tx.user_id)
      and tastings.all_new_values(before.tastings, row => row.seller, id => id == tx.user_id)
    tx.guard_rule("only its seller changes a tasting", by_its_seller)

    question_is_fixed = tastings.all_changes(before.tastings, (_, old_row, new_row) => {
      (some(was), some(now)) = (old_row, new_row) else return true
      was.cheese_a == now.cheese_a and was.cheese_b == now.cheese_b and was.design == now.design
    })

    tx.guard_rule("a tasting's cheeses and risks never change", question_is_fixed)

    tx.guard_rule(
      "a seller has at most 1,000 tastings",
      tastings.count_by(it => it.seller, tx.user_id) <= max_tastings,
      message: "You have too many tastings.",
    )
  }
}
