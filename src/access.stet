// Who may do what. The service is for one pharmacy, whose staff all see the same data.
import error
import server/http
import server/saved_state { Tx }
import server/verbs

// Each role can do all that the lower ones can. An admin is the pharmacist in charge, who also
// manages the accounts.
pub table Role | rank: Int {
  technician   | 0
  pharmacist   | 1
  admin        | 2
}

// A handler names the least role that may call it by the type of its first parameter.
pub type Technician = http.SignedIn<Text>
pub type Pharmacist = verbs.HasRole<Text, 1>
pub type Admin = http.Staff<Text>

pub fn is_pharmacist(rank: Int) -> Bool {
  claim if rank <= Role.technician.rank { not result }

  rank >= Role.pharmacist.rank
}

// A `Pharmacist` has been checked already, but the proofs of `State.rules` only know the role that
// the change itself has tested.
pub fn check_pharmacist(tx: Tx) {
  if not is_pharmacist(tx.role) { fail error.forbidden() }
}
