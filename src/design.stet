// The choices that a seller makes before the first plate, which say how strong the evidence for a
// verdict has to be.
import json { Json }

// The chance of a wrong verdict that the seller accepts.
pub type Risk = Decimal(3) where 0.001 <= it <= 0.2

// A share of her customers.
pub type Share = Decimal(2) where 0.1 <= it <= 0.9

pub type Rounds = Int where 1 <= it <= 4

// How many answers a tasting had in all, at the end of each round that was undecided.
pub type RoundSizes = List<Size> where it.size <= 3

// - `alpha` is the risk of "different" when nobody can tell the cheeses apart.
// - `beta` is the risk of "similar enough" when `noticing_share` of customers, or more, can.
// - `rounds` is the most tries at a verdict, of which closing is the last.
pub data Design is Json {
  alpha: Risk = 0.05,
  beta: Risk = 0.05,
  noticing_share: Share = 0.3,
  rounds: Rounds = 1,
}
