// The record of what was submitted, and of the answer that it got.
import json { Json }
import server/saved_state { Tx }
import server/store
import ./calculator { Outcome, Supply }
import ./products { Days, OnHand }
import ./stock { Basis }

pub type Directions = Text where 1 <= it.size <= 2_000
pub type Note = Text where 1 <= it.size <= 2_000

// `by` is a name and not an id, so that it still says who it was once their account is gone.
pub data Stamp { by: Text, at: Moment }
pub Stamp is Json

pub fn stamp(tx: Tx) -> Stamp {
  member = tx.members.get(tx.user_id) else panic("only a member's change is stamped")
  Stamp { by: member.name, at: tx.now }
}

pub data Clarified {
  directions: Directions,
  supply_days: Days?,
  supply: Supply,
  on_hand: OnHand? = none,
}

pub type Decision = clarified(Clarified) | declined(Note)

// A pharmacist's answer to a referral.
pub data Review { stamp: Stamp, decision: Decision }

pub data Calculation {
  product_code: Text,
  directions: Directions,
  supply_days: Days?,
  submitted: Stamp,
  outcome: Outcome,
  review: Review? = none,
  on_hand: OnHand? = none,
  basis: Basis? = none,  // What `on_hand` was counted in. Older rows don't say.
}

pub fn Calculation.is_waiting(self) -> Bool {
  // The routes and `State.rules` both let a waiting row change, so an answer must never be one.
  claim if @outcome is :calculated(_) or @review is not none { not result }

  @outcome is :referred(_) and @review is none
}

// The index's one key, under which it has the referrals that have no answer yet.
pub const waiting = "waiting"

pub data Queue { status: store.Index<Text> }

pub Queue is store.Indexes<Text, Calculation> {
  fn add_keys(edit self, _id: Text, calculation: Calculation) {
    if calculation.is_waiting() { @status.add(waiting) }
  }
}
