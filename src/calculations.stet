// The record of what was submitted, and of the answer that it got.
import json { Json }
import server/saved_state { Tx }
import ./calculator { Outcome }
import ./products { Days }

pub type Directions = Text where 1 <= it.size <= 2_000

// `by` is a name and not an id, so that it still says who it was once their account is gone.
pub data Stamp { by: Text, at: Moment }
pub Stamp is Json

pub fn stamp(tx: Tx) -> Stamp {
  member = tx.members.get(tx.user_id) else panic("only a member's change is stamped")
  Stamp { by: member.name, at: tx.now }
}

pub data Calculation {
  product_code: Text,
  directions: Directions,
  supply_days: Days?,
  submitted: Stamp,
  outcome: Outcome,
}
