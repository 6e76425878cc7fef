// Who may do what. The service is for one pharmacy, whose staff all see the same data.
import server/http
import server/verbs

// Each role can do all that the lower ones can. An admin is the pharmacist in charge, who also
// manages the accounts.
pub table Role | rank: Int {
  technician   | 0
  pharmacist   | 1
  admin        | 2
}

// A handler names the least role that may call it by the type of its first parameter.
pub type Technician = http.SignedIn<Text>
pub type Pharmacist = verbs.HasRole<Text, 1>
pub type Admin = http.Staff<Text>

pub fn is_pharmacist(rank: Int) -> Bool { rank >= Role.pharmacist.rank }
